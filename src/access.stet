// Who may do what. Handlers look inside rows only through these functions, and don't test the
// caller themselves.
import error
import server/http
import server/members { Member, Members }
import server/private_rows { Private }
import server/saved_state { Tx }
import server/verbs
import ./covering { covered_hint, covered_tip, VisibleHint, VisibleTip, whole_tip }
import ./roles { Role }
import ./state { PostedPuzzle, PostedTip, State }
import ./sudoku/attempt { Attempt }
import ./sudoku/cells { Digits }
import ./sudoku/facts { Fact }
import ./sudoku/feed { count_unlocked, Feed, is_in_feed, is_usable }
import ./sudoku/grid { Grid, Status }
import ./sudoku/hints { Hints, top_level }
import ./sudoku/puzzle { Puzzle }
import ./sudoku/stall { Standing }
import ./sudoku/tip { Tip }

// A solver, or anyone who ranks above one.
pub type Teammate = verbs.HasRole<Text, 1>

// A coach or the head coach.
pub type Coach = http.Staff<Text>

expect Role.solver.rank == 1

fn is_coach(teammate: Teammate) -> Bool { teammate.caller.role >= Role.coach.rank }

// Reads any row. It's private, so that each function below decides what its caller gets of one.
fn read_row<T>(stored: Private<T>) -> read T {
  claim never panics

  stored.read(private_rows.read_as(stored.owner)) else panic("a row's owner can read it")
}

// The part of a puzzle that one teammate may see.
pub data VisiblePuzzle {
  title: Text,
  givens: Digits,
  solution: Digits?,
  posted_at: Moment,
  guided: Bool,
}

pub fn read_puzzle(reader: Teammate, stored: Private<PostedPuzzle>) -> VisiblePuzzle {
  claim (result.solution is not none) == (reader.caller.role >= Role.coach.rank)

  PostedPuzzle { title, puzzle, posted_at, guided } = read_row(stored)
  solution = if is_coach(reader) { some(puzzle.solved()) } else { none }
  VisiblePuzzle { title, givens: puzzle.givens, solution, posted_at, guided }
}

pub fn puzzle_for(state: State, reader: Teammate, id: Str) -> VisiblePuzzle {
  claim fails == (state.puzzles.row(id) is none)
  claim if succeeds { result.givens == find_puzzle(state, id).givens }

  read_puzzle(reader, error.found(state.puzzles.get(id)))
}

fn find_puzzle(state: State, id: Str) -> Puzzle {
  claim if state.puzzles.row(id) is some(stored) {
    succeeds and result == read_row(stored).puzzle
  } else {
    fails
  }

  read_row(error.found(state.puzzles.get(id))).puzzle
}

type TipRow = ((Text, Text), Private<PostedTip>)

spec fn stored_tips(state: State, puzzle_id: Str) -> [TipRow] {
  state.tips.entries().filter(((key, _)) => key.0 == puzzle_id)
}

// Ids rise with time, so the oldest tip comes first.
fn find_tips(state: State, puzzle_id: Str) -> List<TipRow> {
  claim every (key, stored) in result {
    key.0 == puzzle_id and identical(state.tips.row(key), some(stored))
  }

  claim every id: Text {
    if state.tips.row((puzzle_id, id)) is not none {
      any (key, _) in result { key.1 == id }
    }
  }

  claim every j in 0..result.size {
    every i in 0..j { result[i].0.1 < result[j].0.1 }
  }

  claim identical(result, stored_tips(state, puzzle_id))

  rows = state.tips.all().under(puzzle_id).to_list()
  spec expected = stored_tips(state, puzzle_id)
  prove rows.strictly_sorted((a, b) => a.0.1 < b.0.1)
  prove expected.strictly_sorted((a, b) => a.0.1 < b.0.1)
  prove every row in rows {
    any other in expected { identical(row, other) }
  }

  prove every row in expected {
    any other in rows { identical(row, other) }
  }

  proof same_members_sorted(rows, expected, (a, b) => a.0.1 < b.0.1)
  rows
}

pub fn agrees_with_solution(state: State, puzzle_id: Str, tip: Tip) -> Bool {
  claim fails == (state.puzzles.row(puzzle_id) is none)
  claim if state.puzzles.row(puzzle_id) is some(posted) {
    succeeds and result == tip.agrees_with(read_row(posted).puzzle)
  }

  tip.agrees_with(find_puzzle(state, puzzle_id))
}

// A tip's author and the coaches may read it at any time, and remove it.
pub fn manages_tip(teammate: Teammate, stored: Private<PostedTip>) -> Bool {
  stored.owner == teammate.caller.id or is_coach(teammate)
}

pub fn read_tip(reader: Teammate, stored: Private<PostedTip>) -> PostedTip? {
  claim (result is not none)
    == (stored.owner == reader.caller.id or reader.caller.role >= Role.coach.rank)

  if manages_tip(reader, stored) { read_row(stored) } else { none }
}

// Someone who hasn't uploaded a grid has just the givens.
pub fn own_grid(state: State, reader: Teammate, puzzle_id: Str) -> (Grid, Status) {
  claim fails == (state.puzzles.row(puzzle_id) is none)
  claim if state.puzzles.row(puzzle_id) is some(posted) {
    puzzle = read_row(posted).puzzle
    succeeds
      and result.1 == result.0.status(puzzle)
      and result.0 == match state.grids.row((puzzle_id, reader.caller.id)) {
        some(uploaded) => read_row(uploaded).grid
        none => Grid.of_givens(puzzle.givens)
      }
  }

  puzzle = find_puzzle(state, puzzle_id)
  grid = match state.grids.get((puzzle_id, reader.caller.id)) {
    some(stored) => read_row(stored).grid
    none => Grid.of_givens(puzzle.givens)
  }

  (grid, grid.status(puzzle))
}

fn find_attempt(state: State, puzzle_id: Str, member_id: Str) -> Attempt? {
  read_row(try state.grids.get((puzzle_id, member_id)))
}

// Returns the row to save for an upload. It's private even from its owner, since its hints name
// conclusions that may still be covered.
pub fn row_after_upload(state: State, tx: Tx, puzzle_id: Str, grid: Grid) -> Private<Attempt> {
  previous = find_attempt(state, puzzle_id, tx.user_id)
  Private(tx.user_id, Attempt(find_puzzle(state, puzzle_id), previous, grid, tx.now))
}

fn find_hints(state: State, puzzle_id: Str, member_id: Str) -> Hints {
  find_attempt(state, puzzle_id, member_id)?.hints else Hints {}
}

pub spec fn level_for(state: State, puzzle_id: Str, member_id: Str, conclusion: Fact) -> Int {
  stored = state.grids.row((puzzle_id, member_id)) else return 0
  read_row(stored).hints.by_conclusion.get(conclusion)?.level else 0
}

pub spec fn is_guided(state: State, puzzle_id: Str) -> Bool {
  state.puzzles.row(puzzle_id) is some(stored) and read_row(stored).guided
}

// Whether `shown` has every field that's due at this level, as it was posted, and no other.
spec fn shows_just(shown: VisibleTip, posted: PostedTip, guided: Bool, level: Int) -> Bool {
  Tip { premises, conclusion } = posted.tip
  shown.level == only_if(guided, level)
    and shown.box == only_if(guided and level >= 1, box_number(conclusion))
    and shown.cell?.cell == only_if(guided and level >= 2, conclusion.cell)
    and shown.premises == only_if(not guided or level >= 2, premises)
    and shown.conclusion == only_if(not guided or level == 3, conclusion)
    and shown.text == only_if(not guided or level == 3, posted.text)
}

// Boxes are numbered 1 to 9, in reading order.
spec fn box_number(fact: Fact) -> Int {
  (row, column) = (Int(fact.cell) / 9, Int(fact.cell) % 9)
  3 * (row / 3) + column / 3 + 1
}

spec fn only_if<T: Exact>(is_shown: Bool, value: T) -> T? {
  if is_shown { value } else { none }
}

// Whether `shown` is just what a member's feed should show of a stored tip.
pub spec fn is_due(
  state: State,
  puzzle_id: Str,
  member_id: Str,
  tip_id: Str,
  shown: VisibleTip,
) -> Bool {
  stored = state.tips.row((puzzle_id, tip_id)) else return false
  level = level_for(state, puzzle_id, member_id, read_row(stored).tip.conclusion)
  shows_just(shown, read_row(stored), is_guided(state, puzzle_id), level)
}

pub data FeedItem { id: Text, author_id: Text, tip: VisibleTip, posted_at: Moment, unlocks: Size }

// This is the only way in which a solver gets someone else's tip.
pub fn feed_for(state: State, reader: Teammate, puzzle_id: Str) -> (Status, List<FeedItem>) {
  claim fails == (state.puzzles.row(puzzle_id) is none)
  claim if succeeds { result.0 == own_grid(state, reader, puzzle_id).1 }
  claim if succeeds and result.0 is :mistake { result.1.is_empty() }

  // Each item is one of this puzzle's tips, which the reader can use.
  claim if succeeds {
    (grid, _) = own_grid(state, reader, puzzle_id)
    every item in result.1 {
      state.tips.row((puzzle_id, item.id)) is some(stored)
        and item.author_id == stored.owner
        and item.posted_at == read_row(stored).posted_at
        and is_usable(read_row(stored).tip, grid)
    }
  }

  // Each is whole, or on a guided puzzle shows just what the reader's level for it allows.
  claim if succeeds {
    every item in result.1 {
      is_due(state, puzzle_id, reader.caller.id, item.id, item.tip)
    }
  }

  // No usable tip is left out.
  claim if succeeds {
    (grid, status) = own_grid(state, reader, puzzle_id)
    status is :mistake or every id: Text {
      if state.tips.row((puzzle_id, id)) is some(stored) and is_usable(read_row(stored).tip, grid) {
        any item in result.1 { item.id == id }
      }
    }
  }

  // Each count is over all of this puzzle's tips.
  claim if succeeds {
    (grid, _) = own_grid(state, reader, puzzle_id)
    tips = stored_tips(state, puzzle_id).map(((_, stored)) => read_row(stored).tip)
    every item in result.1 {
      state.tips.row((puzzle_id, item.id)) is some(stored)
        and item.unlocks == count_unlocked(tips, grid, read_row(stored).tip.conclusion)
    }
  }

  // The most unlocks come first, then the oldest, and no tip comes twice.
  claim if succeeds {
    every j in 0..result.1.size {
      every i in 0..j {
        (earlier, later) = (result.1[i], result.1[j])
        earlier.id != later.id
          and (earlier.unlocks > later.unlocks
            or (earlier.unlocks == later.unlocks and earlier.id < later.id))
      }
    }
  }

  (grid, _) = own_grid(state, reader, puzzle_id)
  rows = find_tips(state, puzzle_id)
  feed = Feed(find_puzzle(state, puzzle_id), grid, rows.map(((_, stored)) => read_row(stored).tip))
  guided = puzzle_for(state, reader, puzzle_id).guided
  hints = find_hints(state, puzzle_id, reader.caller.id)
  items = feed.entries.map(entry => {
    ((_, id), stored) = rows[entry.at]
    posted = read_row(stored)
    tip = if guided {
      covered_tip(posted, hints.level_of(posted.tip.conclusion))
    } else {
      whole_tip(posted)
    }

    FeedItem {
      id,
      author_id: stored.owner,
      tip,
      posted_at: posted.posted_at,
      unlocks: entry.unlocks,
    }
  })

  (feed.status, items)
}

// Opening a tip with no grid counts as a first upload, of the givens.
fn attempt_or_first(state: State, tx: Tx, puzzle_id: Str) -> Attempt {
  claim fails == (state.puzzles.row(puzzle_id) is none)
  claim if succeeds {
    identical(result, match state.grids.row((puzzle_id, tx.user_id)) {
      some(stored) => read_row(stored)
      none => Attempt {
        grid: Grid.of_givens(find_puzzle(state, puzzle_id).givens),
        uploaded_at: tx.now,
        progressed_at: tx.now,
      }
    })
  }

  puzzle = find_puzzle(state, puzzle_id)
  find_attempt(state, puzzle_id, tx.user_id)
    else Attempt(puzzle, none, Grid.of_givens(puzzle.givens), tx.now)
}

pub spec fn conclusion_of(state: State, puzzle_id: Str, tip_id: Str) -> Fact? {
  read_row(try state.tips.row((puzzle_id, tip_id))).tip.conclusion
}

// Whether a puzzle is guided, and has this tip in the reader's feed.
pub spec fn can_open(state: State, reader: Teammate, puzzle_id: Str, tip_id: Str) -> Bool {
  if not is_guided(state, puzzle_id) { return false }
  (grid, status) = own_grid(state, reader, puzzle_id) catch _ { return false }
  stored = state.tips.row((puzzle_id, tip_id)) else return false
  status is not :mistake and is_usable(read_row(stored).tip, grid)
}

// Returns the row to save when the change's user opens a tip, or none if it isn't in their feed.
pub fn row_after_opening(state: State, tx: Tx, puzzle_id: Str, tip_id: Str) -> Private<Attempt>? {
  claim fails == (state.puzzles.row(puzzle_id) is none)
  claim if succeeds {
    grid = attempt_or_first(state, tx, puzzle_id).grid
    (result is not none)
      == (grid.status(find_puzzle(state, puzzle_id)) is not :mistake
        and state.tips.row((puzzle_id, tip_id)) is some(stored)
        and is_usable(read_row(stored).tip, grid))
  }

  // Only that tip's level changes, and not the grid or its times.
  claim if succeeds and result is some(row) {
    (was, now) = (attempt_or_first(state, tx, puzzle_id), read_row(row))
    row.owner == tx.user_id
      and identical(now, Attempt { ..was, hints: now.hints })
      and every fact: Fact {
        level = was.hints.level_of(fact)
        now.hints.level_of(fact)
          == if conclusion_of(state, puzzle_id, tip_id) == fact { min(level + 1, 3) } else { level }
      }
  }

  puzzle = find_puzzle(state, puzzle_id)
  tip = read_row(try state.tips.get((puzzle_id, tip_id))).tip
  var attempt = attempt_or_first(state, tx, puzzle_id)
  if not is_in_feed(puzzle, attempt.grid, tip) { return none }
  attempt.hints.open(tip.conclusion, tx.now)
  Private(tx.user_id, attempt)
}

// Whether `shown` has just as much of a conclusion as a feed does at this level.
pub spec fn tells_just(shown: VisibleHint, conclusion: Fact, level: Int) -> Bool {
  shown.box == only_if(level >= 1, box_number(conclusion))
    and shown.cell?.cell == only_if(level >= 2, conclusion.cell)
    and shown.fact == only_if(level == 3, conclusion)
}

// A hint's fact is a tip's conclusion, so for a solver it's covered as it is in their feed.
pub fn own_hints(state: State, reader: Teammate, puzzle_id: Str) -> List<VisibleHint> {
  claim fails == (state.puzzles.row(puzzle_id) is none)
  claim if succeeds and state.grids.row((puzzle_id, reader.caller.id)) is none { result.is_empty() }

  // There's an entry for each of the reader's stored hints, in order, and no other.
  claim if succeeds and state.grids.row((puzzle_id, reader.caller.id)) is some(stored) {
    opened = read_row(stored).hints.by_conclusion.entry_list()
    result.size == opened.size and every at, shown in result {
      (fact, hint) = (opened[at].key, opened[at].value)
      shown.level == hint.level
        and shown.opened_at == hint.opened_at
        and tells_just(
          shown,
          fact,
          if reader.caller.role >= Role.coach.rank { 3 } else { hint.level },
        )
    }
  }

  if not state.puzzles.has(puzzle_id) { fail error.not_found() }
  find_hints(state, puzzle_id, reader.caller.id).by_conclusion.map((fact, hint) => {
    covered_hint(fact, hint, shown_level: if is_coach(reader) { top_level } else { hint.level })
  })
}

// This is the only way to see someone else's grid. It leaves out those who have left the team.
pub fn standings_for(
  state: State,
  _: Coach,
  people: Members,
  puzzle_id: Str,
  idle_since: Moment,
) -> List<(Member, Standing)> {
  puzzle = find_puzzle(state, puzzle_id)
  tips = state.tips.all().under(puzzle_id).values().map(stored => read_row(stored).tip)
  state.grids.all().under(puzzle_id).values().filter_map(stored => {
    member = try people.get(stored.owner)
    if member.role < Role.solver.rank { return none }
    attempt = read_row(stored)
    (member, Standing(puzzle, tips, attempt, is_idle: attempt.progressed_at <= idle_since))
  })
}

// Those whose role is exactly solver and who have no grid for the puzzle, in the order they joined.
pub fn not_started_for(state: State, _: Coach, people: Members, puzzle_id: Str) -> List<Member> {
  people.list().items.filter(member => {
    member.role == Role.solver.rank and not state.grids.has((puzzle_id, member.id))
  })
}
