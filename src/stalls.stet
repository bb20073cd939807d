// The route that shows coaches where people stall.
import json { Json }
import server/http { Request }
import server/members { Member }
import server/verbs { Verbs }
import ./access { Coach }
import ./state { database }
import ./sudoku/cells { CellName, Digits }
import ./sudoku/facts { Fact }
import ./sudoku/grid { Marks, Status }
import ./sudoku/hints { hinted_facts, HintedFact, Level }
import ./sudoku/stall { Reason, Standing, tally }

pub fn add_routes(edit router: http.Router<Text>) { router.read("GET /puzzles/:id/stalls", show) }

data SolverResponse {
  id: Text,
  name: Text,
  status: Status,
  stalled: Reason?,
  usable_tips: Int,
  wrong_cells: List<CellName>,
  digits: Digits,
  candidates: Map<CellName, Marks>,
  uploaded_at: Moment,
  progressed_at: Moment,
  hints: List<HintResponse>,
  hints_used: Int,
}

SolverResponse is Json { writes_null = true }

data HintResponse { fact: Fact, level: Level, opened_at: Moment }
data NotStarted { id: Text, name: Text }
data CellCount { cell: CellName, solvers: Int }
data FactCount { fact: Fact, solvers: Int }

data StallsResponse {
  solvers: List<SolverResponse>,
  not_started: List<NotStarted>,
  wrong_cells: List<CellCount>,
  open_cells: List<CellCount>,
  missing_facts: List<FactCount>,
  hinted_facts: List<HintedFact>,
}

StallsResponse is Json

type Minutes = Int where 0 <= it <= 1_000_000
data StallsQuery is http.Query { idle_minutes: Minutes = 10 }

fn show(coach: Coach, request: Request, id: Str, query: StallsQuery) -> StallsResponse {
  (people, idle_since) = (database.members(), Clock.now() - 1m * query.idle_minutes)
  database.read(request, state => {
    var solvers = access.standings_for(state, coach, people, id, idle_since)
    solvers.sort_by(((_, standing)) => (standing.stalled is none, standing.attempt.progressed_at))
    standings = solvers.map(((_, standing)) => standing)
    StallsResponse {
      solvers: solvers.map(((member, standing)) => describe(member, standing)),
      not_started: access.not_started_for(state, coach, people, id)
        .map(member => NotStarted { id: member.id, name: member.name }),
      wrong_cells: tally(standings, it => it.wrong_cells)
        .map(((cell, count)) => CellCount { cell, solvers: count }),
      open_cells: tally(standings, it => it.open_cells)
        .map(((cell, count)) => CellCount { cell, solvers: count }),
      missing_facts: tally(standings, it => it.missing_facts.keys())
        .map(((fact, count)) => FactCount { fact, solvers: count }),
      hinted_facts: hinted_facts(standings.map(it => it.attempt.hints)),
    }
  })
}

fn describe(member: Member, standing: Standing) -> SolverResponse {
  Standing { attempt, status, stalled, usable_tips, wrong_cells, .. } = standing
  hints = attempt.hints.by_conclusion.map((fact, hint) => {
    HintResponse { fact, level: hint.level, opened_at: hint.opened_at }
  })

  SolverResponse {
    id: member.id,
    name: member.name,
    status,
    stalled,
    usable_tips,
    wrong_cells,
    digits: attempt.grid.digits(),
    candidates: attempt.grid.candidates(),
    uploaded_at: attempt.uploaded_at,
    progressed_at: attempt.progressed_at,
    hints,
    hints_used: attempt.hints.used(),
  }
}
