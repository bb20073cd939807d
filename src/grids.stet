// The routes for a teammate's own grid.
import json { Json }
import server/http { Request, Response }
import server/saved_state { Tx }
import server/verbs { Verbs }
import ./access { Teammate }
import ./state { database, State }
import ./sudoku/cells { CellName, Digits }
import ./sudoku/grid { Grid, Marks, Status }

pub fn add_routes(edit router: http.Router<Text>) {
  router.write("PUT /puzzles/:id/grid", upload)
  router.read("GET /puzzles/:id/grid", show)
}

pub data GridResponse is Json { status: Status, digits: Digits, candidates: Map<CellName, Marks> }

pub fn describe(state: State, reader: Teammate, id: Str) -> GridResponse {
  claim if succeeds {
    (grid, status) = access.own_grid(state, reader, id)
    result.status == status
      and result.digits == grid.digits()
      and result.candidates == grid.candidates()
  }

  (grid, status) = access.own_grid(state, reader, id)
  GridResponse { status, digits: grid.digits(), candidates: grid.candidates() }
}

pub data Upload is Json { digits: Digits, candidates: Map<CellName, Marks> = Map() }

fn upload(teammate: Teammate, request: Request, id: Str, new: Upload) -> Response {
  database.write(request, teammate.caller, (state, tx) => {
    save(edit state, tx, teammate, id, new)
    http.json_of(200, describe(state, teammate, id))
  })
}

// A grid with a mistake is saved like any other, since that's what stops its owner's tips.
pub fn save(edit state: State, tx: Tx, teammate: Teammate, id: Str, new: Upload) {
  claim fails == ((old state).puzzles.row(id) is none)

  // It's the grid that they're judged by from now on.
  claim if succeeds and tx.user_id == teammate.caller.id {
    access.own_grid(state, teammate, id).0
      == Grid(access.puzzle_for(state, teammate, id).givens, new.digits, new.candidates)
  }

  // Nothing else is saved, which could give the grid away.
  claim identical(state, State { ..old state, grids: state.grids })
  claim if succeeds {
    state.grids.differs_only_at((old state).grids, (id, tx.user_id))
  }

  grid = Grid(access.puzzle_for(state, teammate, id).givens, new.digits, new.candidates)
  state.grids.put((id, tx.user_id), access.row_after_upload(state, tx, id, grid))
}

fn show(reader: Teammate, id: Str) -> GridResponse { describe(database.state(), reader, id) }
