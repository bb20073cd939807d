// Who may do what. Handlers look inside rows only through these functions, and don't test the
// caller themselves.
import error
import server/http
import server/members { Member, Members }
import server/private_rows { Private }
import server/verbs
import ./roles { Role }
import ./state { PostedPuzzle, PostedTip, State }
import ./sudoku/attempt { Attempt }
import ./sudoku/cells { Digits }
import ./sudoku/feed { Feed, is_usable }
import ./sudoku/grid { Grid, Status }
import ./sudoku/puzzle { Puzzle }
import ./sudoku/stall { Standing }
import ./sudoku/tip { Tip }

// A solver, or anyone who ranks above one.
pub type Teammate = verbs.HasRole<Text, 1>

// A coach or the head coach.
pub type Coach = http.Staff<Text>

expect Role.solver.rank == 1

fn is_coach(teammate: Teammate) -> Bool { teammate.caller.role >= Role.coach.rank }

// Reads any row. It's private, so that each function below decides what its caller gets of one.
fn open<T>(stored: Private<T>) -> read T {
  stored.read(private_rows.read_as(stored.owner)) else panic("a row's owner can read it")
}

// The part of a puzzle that one teammate may see.
pub data VisiblePuzzle { title: Text, givens: Digits, solution: Digits?, posted_at: Moment }

pub fn read_puzzle(reader: Teammate, stored: Private<PostedPuzzle>) -> VisiblePuzzle {
  claim (result.solution is not none) == (reader.caller.role >= Role.coach.rank)

  PostedPuzzle { title, puzzle, posted_at } = open(stored)
  solution = if is_coach(reader) { some(puzzle.solved()) } else { none }
  VisiblePuzzle { title, givens: puzzle.givens, solution, posted_at }
}

pub fn puzzle_for(state: State, reader: Teammate, id: Str) -> VisiblePuzzle {
  read_puzzle(reader, error.found(state.puzzles.get(id)))
}

fn find_puzzle(state: State, id: Str) -> Puzzle { open(error.found(state.puzzles.get(id))).puzzle }

pub fn agrees_with_solution(state: State, puzzle_id: Str, tip: Tip) -> Bool {
  tip.agrees_with(find_puzzle(state, puzzle_id))
}

// A tip's author and the coaches may read it at any time, and remove it.
pub fn manages_tip(teammate: Teammate, stored: Private<PostedTip>) -> Bool {
  stored.owner == teammate.caller.id or is_coach(teammate)
}

pub fn read_tip(reader: Teammate, stored: Private<PostedTip>) -> PostedTip? {
  claim if result is not none {
    stored.owner == reader.caller.id or reader.caller.role >= Role.coach.rank
  }

  if manages_tip(reader, stored) { open(stored) } else { none }
}

// Someone who hasn't uploaded a grid has just the givens.
pub fn own_grid(state: State, reader: Teammate, puzzle_id: Str) -> (Grid, Status) {
  puzzle = find_puzzle(state, puzzle_id)
  grid = match state.grids.get((puzzle_id, reader.caller.id)) {
    some(stored) => open(stored).grid
    none => Grid.of_givens(puzzle.givens)
  }

  (grid, grid.status(puzzle))
}

// Returns the row to save for an upload.
pub fn next_attempt(
  state: State,
  solver: Teammate,
  puzzle_id: Str,
  grid: Grid,
  now: Moment,
) -> Attempt {
  previous = state.grids.get((puzzle_id, solver.caller.id)).map(stored => open(stored))
  Attempt(find_puzzle(state, puzzle_id), previous, grid, now)
}

pub data FeedItem { id: Text, author_id: Text, posted: PostedTip, unlocks: Size }

// This is the only way in which a solver gets someone else's tip.
pub fn feed_for(state: State, reader: Teammate, puzzle_id: Str) -> (Status, List<FeedItem>) {
  claim if succeeds {
    (grid, status) = own_grid(state, reader, puzzle_id)
    result.0 == status
      and every item in result.1 { status is not :mistake and is_usable(item.posted.tip, grid) }
  }

  (grid, _) = own_grid(state, reader, puzzle_id)
  rows = state.tips.all().under(puzzle_id).to_list()
  feed = Feed(find_puzzle(state, puzzle_id), grid, rows.map(((_, stored)) => open(stored).tip))
  items = feed.entries.map(entry => {
    ((_, id), stored) = rows[entry.at]
    FeedItem { id, author_id: stored.owner, posted: open(stored), unlocks: entry.unlocks }
  })

  (feed.status, items)
}

// This is the only way to see someone else's grid. It leaves out those who have left the team.
pub fn standings_for(
  state: State,
  _: Coach,
  people: Members,
  puzzle_id: Str,
  idle_since: Moment,
) -> List<(Member, Standing)> {
  puzzle = find_puzzle(state, puzzle_id)
  tips = state.tips.all().under(puzzle_id).values().map(stored => open(stored).tip)
  state.grids.all().under(puzzle_id).values().filter_map(stored => {
    member = try people.get(stored.owner)
    if member.role < Role.solver.rank { return none }
    attempt = open(stored)
    (member, Standing(puzzle, tips, attempt, is_idle: attempt.progressed_at <= idle_since))
  })
}
