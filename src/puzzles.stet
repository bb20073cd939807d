// The routes for the team's puzzles.
import error
import json { Json }
import server/http { Created, Reply, Request, Response }
import server/private_rows { Private }
import server/verbs { Verbs }
import ./access { Coach }
import ./state { database, PostedPuzzle, Title }
import ./sudoku/cells { Digits }
import ./sudoku/puzzle { Flaw, Puzzle }

pub fn add_routes(edit router: http.Router<Text>) { router.write("POST /puzzles", post) }

data NewPuzzle is Json { title: Title, givens: Digits, solution: Digits }
data PuzzleResponse is Json { id: Text, title: Text, givens: Digits, posted_at: Moment }

fn post(coach: Coach, request: Request, new: NewPuzzle) -> Response {
  puzzle = Puzzle(new.givens, new.solution) catch flaw { fail refusal(flaw) }
  database.write(request, coach, (state, tx) => {
    id = tx.new_id()
    posted = PostedPuzzle { title: new.title, puzzle, posted_at: tx.now }
    state.puzzles.insert(id, Private(tx.user_id, posted))
    Created(PuzzleResponse { id, title: new.title, givens: new.givens, posted_at: tx.now })
      .respond()
  })
}

fn refusal(flaw: Flaw) -> error.Error {
  match flaw {
    :solution_has_gap => error.new(422, "The solution has an empty cell.", code: "bad_solution")
    :solution_repeats_digit => {
      error.new(422, "The solution repeats a digit in a row, column or box.", code: "bad_solution")
    }
    :given_differs => error.new(422, "A given differs from the solution.", code: "bad_givens")
  }
}
