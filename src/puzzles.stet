// The routes for the team's puzzles.
import error
import json { Json }
import server/http { Created, Reply, Request, Response }
import server/private_rows { Private }
import server/verbs { Verbs }
import ./access { Coach, Teammate, VisiblePuzzle }
import ./paging { PageQuery }
import ./state { database, PostedPuzzle, State, Title }
import ./sudoku/cells { Digits }
import ./sudoku/puzzle { Flaw, Puzzle }
import ./sudoku/uniqueness

pub fn add_routes(edit router: http.Router<Text>) {
  router.write("POST /puzzles", post)
  router.read("GET /puzzles", list)
  router.read("GET /puzzles/:id", show)
  router.write("DELETE /puzzles/:id", delete)
}

pub data PuzzleResponse is Json {
  id: Text,
  title: Text,
  givens: Digits,
  solution: Digits? = none,
  posted_at: Moment,
  guided: Bool,
}

fn describe(id: Str, visible: VisiblePuzzle) -> PuzzleResponse {
  VisiblePuzzle { title, givens, solution, posted_at, guided } = visible
  PuzzleResponse { id, title, givens, solution, posted_at, guided }
}

data NewPuzzle is Json { title: Title, givens: Digits, solution: Digits, guided: Bool = false }

// The reply leaves out the solution, though it's to a coach. They get that by reading the puzzle.
fn post(coach: Coach, request: Request, new: NewPuzzle) -> Response {
  puzzle = Puzzle(new.givens, new.solution) catch flaw { fail refusal(flaw) }
  if not request.compute(() => uniqueness.has_one_solution(puzzle)) {
    fail error.new(422, "The givens have more than one solution.", code: "many_solutions")
  }

  database.write(request, coach, (state, tx) => {
    id = tx.new_id()
    posted = PostedPuzzle { title: new.title, puzzle, posted_at: tx.now, guided: new.guided }
    state.puzzles.insert(id, Private(tx.user_id, posted))
    Created(describe(id, access.without_solution(posted))).respond()
  })
}

fn refusal(flaw: Flaw) -> error.Error {
  match flaw {
    :solution_has_gap => error.new(422, "The solution has an empty cell.", code: "bad_solution")
    :solution_repeats_digit => {
      error.new(422, "The solution repeats a digit in a row, column or box.", code: "bad_solution")
    }
    :given_differs => error.new(422, "A given differs from the solution.", code: "bad_givens")
  }
}

pub data PuzzlesResponse { puzzles: List<PuzzleResponse>, next: Text? }
pub PuzzlesResponse is Json { writes_null = true }

fn list(reader: Teammate, request: Request, query: PageQuery) -> PuzzlesResponse {
  database.read(request, state => page_for(state, reader, query))
}

// Ids rise with time, so the newest puzzle comes first.
pub fn page_for(state: State, reader: Teammate, query: PageQuery) -> PuzzlesResponse {
  // The list says no more of a puzzle than asking for that one does.
  claim every listed in result.puzzles { identical(listed, find(state, reader, listed.id)) }

  page = state.puzzles.all().reversed().page(query.from, query.limit, (id, stored) => {
    describe(id, access.read_puzzle(reader, stored))
  })

  PuzzlesResponse { puzzles: page.items, next: page.next }
}

fn show(reader: Teammate, id: Str) -> PuzzleResponse { find(database.state(), reader, id) }

pub fn find(state: State, reader: Teammate, id: Str) -> PuzzleResponse {
  describe(id, access.puzzle_for(state, reader, id))
}

fn delete(coach: Coach, request: Request, id: Str) -> Response {
  database.write(request, coach, (state, _) => {
    if not state.puzzles.has(id) { fail error.not_found() }
    state.remove_puzzle(id)
    http.empty(204)
  })
}
