// The routes for a teammate's own grid.
import json { Json }
import server/http { Request, Response }
import server/private_rows { Private }
import server/verbs { Verbs }
import ./access { Teammate }
import ./state { database, State }
import ./sudoku/cells { CellName, Digits }
import ./sudoku/grid { Grid, Marks, Status }

pub fn add_routes(edit router: http.Router<Text>) {
  router.write("PUT /puzzles/:id/grid", upload)
  router.read("GET /puzzles/:id/grid", show)
}

data GridResponse is Json { status: Status, digits: Digits, candidates: Map<CellName, Marks> }

fn describe(state: State, reader: Teammate, id: Str) -> GridResponse {
  (grid, status) = access.own_grid(state, reader, id)
  GridResponse { status, digits: grid.digits(), candidates: grid.candidates() }
}

data Upload is Json { digits: Digits, candidates: Map<CellName, Marks> = Map() }

// A grid with a mistake is saved like any other, since that's what stops its owner's tips.
fn upload(teammate: Teammate, request: Request, id: Str, new: Upload) -> Response {
  database.write(request, teammate.caller, (state, tx) => {
    grid = Grid(access.puzzle_for(state, teammate, id).givens, new.digits, new.candidates)
    attempt = access.next_attempt(state, teammate, id, grid, tx.now)
    state.grids.put((id, tx.user_id), Private(tx.user_id, attempt))
    http.json_of(200, describe(state, teammate, id))
  })
}

fn show(reader: Teammate, id: Str) -> GridResponse { describe(database.state(), reader, id) }
