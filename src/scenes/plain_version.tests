// Drawn series of requests, whose replies are compared with a plain version of the service. Most of
// that is in sudoku/model.tests.
import json
import random
import server/scenarios { kill, Reply, start, TestClient, wait }
import ../main { with_server }
import ../sudoku/facts { Fact }
import ../sudoku/grid { Grid }
import ../sudoku/model
import ../sudoku/samples { drawn_grid, make_grid, make_tip, true_fact, true_tip }
import ../sudoku/tip { Tip }
import ./clients {
  admit, hints_of, log_in, new_puzzle, open_tip, post_tip, set_role, sign_up, upload, upload_grid,
}
import ./replies {
  expect_feed, field_names, hinted_facts_in, hints_in, items_in, names_in, roles_seen_by, solver_in,
}

with scenarios

type Pick = Int where 0 <= it <= 5
type Action = post(premise: Pick, conclusion: Pick) | remove_oldest | upload(Pick) | crash
type Actions = List<Action> where it.size <= 16

// The last fact is false, and the last grid has a mistake.
const fact_choices: List<Text> = ["r1c1=5", "r1c3=4", "r1c3<>1", "r1c4=6", "r1c4<>2", "r1c4=2"]
const grid_choices: List<Text> = ["", "r1c3:24", "r1c3=4", "r1c4:6", "r1c3:124 r1c4=6", "r1c3:12"]

// What the plain version knows of one solver: each grid that they uploaded and when, and the
// conclusion of each tip that they opened.
data Solver {
  name: Text,
  uploads: List<(Grid, Moment)> = [],
  openings: List<Fact> = [],
  is_on_team: Bool = true,
}

fn Solver.grid(self) -> Grid {
  if @uploads.last() is some((grid, _)) { grid } else { make_grid("") }
}

fn Solver.level_of(self, tip: Tip) -> Int { model.expected_level(@openings, tip.conclusion) }

fn Solver.open(edit self, conclusion: Fact) {
  if @uploads.is_empty() { @uploads.push((make_grid(""), Clock.now())) }
  @openings.push(conclusion)
}

fn Solver.progressed_at(self) -> Moment {
  @uploads[model.last_progress(@uploads.map(((grid, _)) => grid))].1
}

fn cell_name(cell: Int) -> Text { "r{cell / 9 + 1}c{cell % 9 + 1}" }

fn expect_counts(report: Reply, list: Str, field: Str, expected: Set<(Text, Int)>) {
  counts = items_in(report, list).map(item => (item.text_at(field), item.int_at("solvers")))
  expect Set.of(counts) == expected and counts.size == expected.size
  expect counts.map(((_, count)) => -count).is_sorted()
}

fn expect_report(report: Reply, solvers: [Solver], posted: [Tip]) {
  var listed = solvers.filter_map(solver => {
    (grid, _) = try solver.uploads.last()
    if not solver.is_on_team { return none }
    row = model.expected_row(grid, posted, is_idle: Clock.now() - solver.progressed_at() >= 10m)
    (solver, grid, row)
  })

  listed.sort_by(((solver, _, row)) => (row.stalled is none, solver.progressed_at()))
  expect names_in(report, "solvers") == listed.map(((solver, _, _)) => solver.name)
  for at, entry in items_in(report, "solvers") {
    (_, grid, row) = listed[at]
    expect entry.text_at("status") == row.status
    expect entry.json_at("stalled") == json.encode(row.stalled)
    expect entry.int_at("usable_tips") == row.usable_tips
    expect entry.json_at("wrong_cells") == json.encode(row.wrong_cells.map(cell_name))
    expect entry.text_at("digits") == "{grid.digits()}"
    expect entry.json_at("candidates") == json.encode(grid.candidates())
  }

  waiting = solvers.filter(solver => solver.is_on_team and solver.uploads.is_empty())
  expect names_in(report, "not_started") == waiting.map(solver => solver.name)

  rows = listed.map(((_, _, row)) => row)
  wrong = model.expected_counts(rows, row => row.wrong_cells.map(cell_name))
  open = model.expected_counts(rows, row => row.open_cells.map(cell_name))
  missing = model.expected_counts(rows, row => row.missing_facts.map(fact => "{fact}"))
  expect_counts(report, "wrong_cells", "cell", wrong)
  expect_counts(report, "open_cells", "cell", open)
  expect_counts(report, "missing_facts", "fact", missing)
}

const fields_by_level: List<Text> = [
  "id author level posted_at unlocks",
  "id author level box posted_at unlocks",
  "id author level box cell premises posted_at unlocks",
  "id author level box cell premises conclusion text posted_at unlocks",
]

fn box_number(cell: Int) -> Int {
  ["111222333", "444555666", "777888999"].map(row => row.repeat(3)).join("")[cell] - '0'
}

fn expect_entry(entry: Str, tip: Tip, level: Int) {
  (shown, cell) = (json.parse(entry), Int(tip.conclusion.cell))
  expect field_names(entry) == fields_by_level[level] and shown.at("level").int() == level
  if level >= 1 { expect shown.at("box").int() == box_number(cell) }
  if level >= 2 {
    expect shown.at("cell").text() == cell_name(cell)
    expect shown.at("premises").decode<List<Fact>>() == tip.premises
  }

  if level == 3 { expect shown.at("conclusion").text() == "{tip.conclusion}" }
}

fn expect_hints(report: Reply, solvers: [Solver]) {
  for solver in solvers {
    if solver.uploads.is_empty() { continue }
    levels = model.expected_hints(solver.openings)
    (hints, used) = hints_in(solver_in(report, solver.name))
    expect hints == levels.map(((fact, level)) => {
      json.object().put("fact", "{fact}").put("level", level).finish()
    })

    expect used == levels.sum(((_, level)) => level)
  }

  expected = model.expected_hinted_facts(solvers.map(solver => solver.openings))
  expect hinted_facts_in(report)
    == expected.map(((fact, opened, revealed)) => "{fact} ({opened}, {revealed})")
}

fn expect_look_back(reply: Reply, solver: Solver) {
  levels = model.expected_hints(solver.openings)
  (hints, used) = hints_in(reply)
  expect hints == levels.map(((fact, level)) => {
    var entry = json.object().put("level", level).put("box", box_number(fact.cell))
    if level >= 2 { entry = entry.put("cell", cell_name(fact.cell)) }
    if level == 3 { entry = entry.put("fact", "{fact}") }
    entry.finish()
  })

  expect used == levels.sum(((_, level)) => level)
}

test "the server's feed agrees with a plain version" (actions: Actions) {
  set_time_limit(5m)
  with_server(() => {
    head = log_in("head")
    (ann, puzzle) = (admit(head, "ann"), new_puzzle(head))
    var grid = make_grid(""), posted = List<Tip>(), ids = List<Text>()
    for action in actions {
      match action {
        :post(premise, conclusion) => {
          reply = post_tip(head, puzzle, fact_choices[premise], fact_choices[conclusion])
          expect reply.status() == if premise == 5 or conclusion == 5 { 422 } else { 201 }
          if reply.status() == 201 {
            posted.push(make_tip(fact_choices[premise], fact_choices[conclusion]))
            ids.push(reply.text_at("id"))
          }
        }
        :remove_oldest => if not ids.is_empty() {
          expect head.delete("{puzzle}/tips/{ids.remove(0)}").status() == 204
          _ = posted.remove(0)
        }
        :upload(pick) => {
          expect upload(ann, puzzle, grid_choices[pick]).status() == 200
          grid = make_grid(grid_choices[pick])
        }
        :crash => {
          kill()
          start([])
        }
      }

      expect_feed(ann.get("{puzzle}/feed"), ids, model.expected_feed(grid, posted))
    }
  })
}

test "members' roles agree with a plain version, over any starts and changes of role" (seed: u64) {
  set_time_limit(5m)
  with_server(() => {
    var rng = random.new(seed), newest_head = log_in("head")
    var roles = Map<Text, Text>(), clients = Map<Text, TestClient>()
    roles["head"] = "head_coach"
    clients["head"] = newest_head

    for _ in 0..12 {
      name = ["head", "ann", "bob", "cyd", "dee", "ed"][rng.below(6)]
      if rng.below(2) == 0 {
        is_good_password = rng.below(4) > 0
        password = if is_good_password { "{name} password" } else { Text("x") }
        start(["COACH_NAME={name}", "COACH_PASSWORD={password}"])
        if is_good_password and not roles.has(name) {
          for other in roles.keys() {
            if roles[other] == "head_coach" { roles[other] = "outsider" }
          }

          newest_head = log_in(name)
          roles[name] = "head_coach"
          clients[name] = newest_head
        }
      } else if roles.get(name) != "head_coach" {
        if not clients.has(name) { clients[name] = sign_up(name) }
        roles[name] = ["outsider", "solver", "coach", "head_coach"][rng.below(4)]
        expect set_role(newest_head, clients[name], roles[name]).status() == 200
      }

      expect roles_seen_by(newest_head) == roles.map((member, role) => "{member}: {role}")
      for member, role in roles {
        expect clients[member].get("/puzzles").status()
          == if role == "outsider" { 403 } else { 200 }
      }
    }
  })
}

test "the server's stall report agrees with a plain version" (seed: u64) {
  set_time_limit(5m)
  with_server(() => {
    var rng = random.new(seed), posted = List<Tip>()
    var solvers = ["ann", "bob", "cyd"].map(name => Solver { name })
    head = log_in("head")
    clients = solvers.map(solver => admit(head, solver.name))
    (puzzle, other_puzzle) = (new_puzzle(head), new_puzzle(head))
    _ = post_tip(head, other_puzzle, "", "r9c1=3")
    _ = upload(head, other_puzzle, "r9c1=1")

    for _ in 0..16 {
      who = rng.below(3)
      match rng.below(8) {
        0..=3 => if solvers[who].is_on_team {
          grid = drawn_grid(edit rng)
          expect upload_grid(clients[who], puzzle, grid).status() == 200
          solvers[who].uploads.push((grid, Clock.now()))
        }
        4 | 5 => {
          tip = true_tip(edit rng)
          premises = tip.premises.map(fact => "{fact}").join(" ")
          expect post_tip(head, puzzle, premises, "{tip.conclusion}").status() == 201
          posted.push(tip)
        }
        6 => {
          solvers[who].is_on_team = not solvers[who].is_on_team
          role = if solvers[who].is_on_team { "solver" } else { "outsider" }
          expect set_role(head, clients[who], role).status() == 200
        }
        else => wait(6m)
      }

      // No number of these waits makes just ten minutes, where a request's own time would matter.
      wait(70s)
      expect_report(head.get("{puzzle}/stalls"), solvers, posted)
    }
  })
}

test "a guided puzzle's feeds, openings, hints and report agree with a plain version" (seed: u64) {
  set_time_limit(5m)
  with_server(() => {
    var rng = random.new(seed), posted = List<Tip>(), ids = List<Text>()
    var solvers = ["ann", "bob"].map(name => Solver { name })
    head = log_in("head")
    clients = solvers.map(solver => admit(head, solver.name))
    puzzle = new_puzzle(head, guided: true)

    for _ in 0..24 {
      while posted.size < 4 {
        premises = List.filled_by(rng.below(2), _ => true_fact(edit rng))
        tip = Tip { premises, conclusion: true_fact(edit rng) }
        words = premises.map(fact => "{fact}").join(" ")
        ids.push(post_tip(head, puzzle, words, "{tip.conclusion}").text_at("id"))
        posted.push(tip)
      }

      (who, pick) = (rng.below(2), rng.below(4))
      match rng.below(10) {
        0..=4 => for _ in 0..=rng.below(3) {
          grid = solvers[who].grid()
          reply = open_tip(clients[who], puzzle, ids[pick])
          if model.expected_feed(grid, posted).first_where(it => it.0 == pick)
              is some((_, unlocks)) {
            solvers[who].open(posted[pick].conclusion)
            expect reply.text_at("id") == ids[pick] and reply.int_at("unlocks") == unlocks
            expect_entry(reply.body, posted[pick], solvers[who].level_of(posted[pick]))
          } else {
            expect reply.status() == if model.has_mistake(grid) { 409 } else { 404 }
          }
        }
        5 | 6 => {
          grid = drawn_grid(edit rng)
          expect upload_grid(clients[who], puzzle, grid).status() == 200
          solvers[who].uploads.push((grid, Clock.now()))
        }
        7 | 8 => {
          expect head.delete("{puzzle}/tips/{ids.remove(pick)}").status() == 204
          _ = posted.remove(pick)
        }
        else => {
          kill()
          start([])
        }
      }

      for at, solver in solvers {
        expect_look_back(hints_of(clients[at], puzzle), solver)
        feed = clients[at].get("{puzzle}/feed")
        expected = model.expected_feed(solver.grid(), posted)
        expect_feed(feed, ids, expected)
        for place, (tip, _) in expected {
          expect_entry(feed.json_at("tips.{place}"), posted[tip], solver.level_of(posted[tip]))
        }
      }

      wait(70s)  // As above, this never makes just ten minutes.
      report = head.get("{puzzle}/stalls")
      expect_report(report, solvers, posted)
      expect_hints(report, solvers)
    }
  })
}
