// Who may do what. Handlers look inside rows only through this module, and don't test the caller
// themselves. This file has the callers, and what they get of a puzzle, a tip or their own grid.
part access/feed, access/hints, access/report, access/specs

import error
import server/http
import server/members { Member, Members }
import server/private_rows { Private }
import server/saved_state { Tx }
import server/verbs
import ./covering { covered_hint, covered_tip, VisibleHint, VisibleTip, whole_tip }
import ./roles { Role }
import ./state { PostedPuzzle, PostedTip, State }
import ./sudoku/attempt { Attempt }
import ./sudoku/cells { Digits }
import ./sudoku/facts { Fact }
import ./sudoku/feed { count_unlocked, Feed, is_in_feed, is_usable }
import ./sudoku/grid { Grid, Status }
import ./sudoku/hints { Hints, top_level }
import ./sudoku/puzzle { Puzzle }
import ./sudoku/stall { Standing }
import ./sudoku/tip { Tip }

// A solver, or anyone who ranks above one.
pub type Teammate = verbs.HasRole<Text, 1>

// A coach or the head coach.
pub type Coach = http.Staff<Text>

expect Role.solver.rank == 1

fn is_coach(teammate: Teammate) -> Bool { teammate.caller.role >= Role.coach.rank }

// Reads any row. It's private, so that this module's functions decide what a caller gets of one.
fn read_row<T>(stored: Private<T>) -> read T {
  claim never panics

  stored.read(private_rows.read_as(stored.owner)) else panic("a row's owner can read it")
}

// The part of a puzzle that one teammate may see.
pub data VisiblePuzzle {
  title: Text,
  givens: Digits,
  solution: Digits?,
  posted_at: Moment,
  guided: Bool,
}

pub fn without_solution(posted: PostedPuzzle) -> VisiblePuzzle {
  PostedPuzzle { title, puzzle, posted_at, guided } = posted
  VisiblePuzzle { title, givens: puzzle.givens, solution: none, posted_at, guided }
}

pub fn read_puzzle(reader: Teammate, stored: Private<PostedPuzzle>) -> VisiblePuzzle {
  claim (result.solution is not none) == (reader.caller.role >= Role.coach.rank)

  posted = read_row(stored)
  var visible = without_solution(posted)
  if is_coach(reader) { visible.solution = posted.puzzle.solved() }
  visible
}

pub fn puzzle_for(state: State, reader: Teammate, id: Str) -> VisiblePuzzle {
  claim fails == (state.puzzles.row(id) is none)
  claim if succeeds { result.givens == find_puzzle(state, id).givens }

  read_puzzle(reader, error.found(state.puzzles.get(id)))
}

fn find_puzzle(state: State, id: Str) -> Puzzle {
  claim if state.puzzles.row(id) is some(stored) {
    succeeds and result == read_row(stored).puzzle
  } else {
    fails
  }

  read_row(error.found(state.puzzles.get(id))).puzzle
}

pub fn agrees_with_solution(state: State, puzzle_id: Str, tip: Tip) -> Bool {
  claim fails == (state.puzzles.row(puzzle_id) is none)
  claim if state.puzzles.row(puzzle_id) is some(posted) {
    succeeds and result == tip.agrees_with(read_row(posted).puzzle)
  }

  tip.agrees_with(find_puzzle(state, puzzle_id))
}

// A tip's author and the coaches may read it at any time, and remove it.
pub fn manages_tip(teammate: Teammate, stored: Private<PostedTip>) -> Bool {
  stored.owner == teammate.caller.id or is_coach(teammate)
}

pub fn read_tip(reader: Teammate, stored: Private<PostedTip>) -> PostedTip? {
  claim (result is not none)
    == (stored.owner == reader.caller.id or reader.caller.role >= Role.coach.rank)

  if manages_tip(reader, stored) { read_row(stored) } else { none }
}

// Someone who hasn't uploaded a grid has just the givens.
pub fn own_grid(state: State, reader: Teammate, puzzle_id: Str) -> (Grid, Status) {
  claim fails == (state.puzzles.row(puzzle_id) is none)
  claim if state.puzzles.row(puzzle_id) is some(posted) {
    puzzle = read_row(posted).puzzle
    succeeds
      and result.1 == result.0.status(puzzle)
      and result.0 == match state.grids.row((puzzle_id, reader.caller.id)) {
        some(uploaded) => read_row(uploaded).grid
        none => Grid.of_givens(puzzle.givens)
      }
  }

  puzzle = find_puzzle(state, puzzle_id)
  grid = match state.grids.get((puzzle_id, reader.caller.id)) {
    some(stored) => read_row(stored).grid
    none => Grid.of_givens(puzzle.givens)
  }

  (grid, grid.status(puzzle))
}

fn find_attempt(state: State, puzzle_id: Str, member_id: Str) -> Attempt? {
  read_row(try state.grids.get((puzzle_id, member_id)))
}

// Returns the row to save for an upload. It's private even from its owner, since its hints name
// conclusions that may still be covered.
pub fn row_after_upload(state: State, tx: Tx, puzzle_id: Str, grid: Grid) -> Private<Attempt> {
  previous = find_attempt(state, puzzle_id, tx.user_id)
  Private(tx.user_id, Attempt(find_puzzle(state, puzzle_id), previous, grid, tx.now))
}

fn find_hints(state: State, puzzle_id: Str, member_id: Str) -> Hints {
  find_attempt(state, puzzle_id, member_id)?.hints else Hints {}
}
