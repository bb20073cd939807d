// Who may do what. Handlers look inside rows only through these functions, and don't test the
// caller themselves.
import error
import server/http
import server/private_rows { Private }
import server/verbs
import ./roles { Role }
import ./state { PostedPuzzle, State }
import ./sudoku/cells { Digits }

// A solver, or anyone who ranks above one.
pub type Teammate = verbs.HasRole<Text, 1>

// A coach or the head coach.
pub type Coach = http.Staff<Text>

expect Role.solver.rank == 1

fn is_coach(teammate: Teammate) -> Bool { teammate.caller.role >= Role.coach.rank }

// Reads any row. It's private, so that each function below decides what its caller gets of one.
fn open<T>(stored: Private<T>) -> read T {
  stored.read(private_rows.read_as(stored.owner)) else panic("a row's owner can read it")
}

// The part of a puzzle that one teammate may see.
pub data VisiblePuzzle { title: Text, givens: Digits, solution: Digits?, posted_at: Moment }

pub fn read_puzzle(reader: Teammate, stored: Private<PostedPuzzle>) -> VisiblePuzzle {
  claim (result.solution is not none) == (reader.caller.role >= Role.coach.rank)

  PostedPuzzle { title, puzzle, posted_at } = open(stored)
  solution = if is_coach(reader) { some(puzzle.solved()) } else { none }
  VisiblePuzzle { title, givens: puzzle.givens, solution, posted_at }
}

pub fn puzzle_for(state: State, reader: Teammate, id: Str) -> VisiblePuzzle {
  read_puzzle(reader, error.found(state.puzzles.get(id)))
}
