// The route by which a teammate looks back at the hints that they've used.
import json { Json }
import server/http
import server/verbs { Verbs }
import ./access { Teammate }
import ./covering { VisibleHint }
import ./state { database, State }

pub fn add_routes(edit router: http.Router<Text>) { router.read("GET /puzzles/:id/hints", show) }

pub data HintsResponse is Json { hints: List<VisibleHint>, hints_used: Int }

fn show(reader: Teammate, id: Str) -> HintsResponse { describe(database.state(), reader, id) }

pub fn describe(state: State, reader: Teammate, id: Str) -> HintsResponse {
  claim fails == (state.puzzles.row(id) is none)
  claim if succeeds {
    result.hints == access.own_hints(state, reader, id).0
      and result.hints_used == result.hints.sum(hint => hint.level)
  }

  (hints, hints_used) = access.own_hints(state, reader, id)
  HintsResponse { hints, hints_used }
}
