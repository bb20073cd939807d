// The routes for posting, listing and removing tips.
import error
import json { Json }
import server/http { Created, Reply, Request, Response }
import server/members { Members }
import server/private_rows { Private }
import server/saved_state { Tx }
import server/store
import server/verbs { Verbs }
import ./access { Teammate }
import ./paging { PageQuery }
import ./roles { Role }
import ./state { database, Explanation, PostedTip, State, TipIndexes }
import ./sudoku/facts { Fact }
import ./sudoku/tip { Premises, Tip }

pub fn add_routes(edit router: http.Router<Text>) {
  router.write("POST /puzzles/:id/tips", post)
  router.read("GET /puzzles/:id/tips", list)
  router.write("DELETE /puzzles/:id/tips/:tip_id", delete)
}

// `author` is a name, or none once they've deleted their account.
pub data TipResponse {
  id: Text,
  author: Text?,
  premises: List<Fact>,
  conclusion: Fact,
  text: Text,
  posted_at: Moment,
}

pub TipResponse is Json { writes_null = true }

pub fn describe(people: Members, id: Str, author_id: Str, posted: PostedTip) -> TipResponse {
  PostedTip { tip: Tip { premises, conclusion }, text, posted_at } = posted
  TipResponse { id, author: people.get(author_id)?.name, premises, conclusion, text, posted_at }
}

pub data NewTip is Json { premises: Premises, conclusion: Fact, text: Explanation = "" }

fn post(author: Teammate, request: Request, id: Str, new: NewTip) -> Response {
  database.write(request, author.caller, (state, tx) => {
    tip_id = tx.new_id()
    Created(save(edit state, tx, id, tip_id, new)).respond()
  })
}

pub fn save(edit state: State, tx: Tx, id: Str, tip_id: Str, new: NewTip) -> TipResponse {
  // A true tip isn't refused here, and it's saved as it was sent, under its author's name.
  claim succeeds
    == ((old state).puzzles.row(id) is not none and access.agrees_with_solution(old state, id, Tip {
      premises: new.premises,
      conclusion: new.conclusion,
    }))

  claim if succeeds {
    sent = Tip { premises: new.premises, conclusion: new.conclusion }
    state.tips.row((id, tip_id))
        == Private(tx.user_id, PostedTip { tip: sent, text: new.text, posted_at: tx.now })
      and state.tips.differs_only_at((old state).tips, (id, tip_id))
  }

  tip = Tip { premises: new.premises, conclusion: new.conclusion }

  // Saying which fact is false would give away more of the solution.
  if not access.agrees_with_solution(state, id, tip) {
    fail error.new(422, "The tip contradicts the solution.", code: "contradicts_solution")
  }

  posted = PostedTip { tip, text: new.text, posted_at: tx.now }
  state.tips.insert((id, tip_id), Private(tx.user_id, posted))
  describe(tx.members, tip_id, tx.user_id, posted)
}

pub data TipsResponse { tips: List<TipResponse>, next: Text? }
pub TipsResponse is Json { writes_null = true }

fn list(reader: Teammate, request: Request, id: Str, query: PageQuery) -> TipsResponse {
  people = database.members()
  database.read(request, state => page_for(state, people, reader, id, query))
}

pub fn page_for(
  state: State,
  people: Members,
  reader: Teammate,
  id: Str,
  query: PageQuery,
) -> TipsResponse {
  // Otherwise a solver could read a tip here that their feed holds back.
  claim if succeeds and reader.caller.role < Role.coach.rank {
    every listed in result.tips { state.tips.row((id, listed.id))?.owner == reader.caller.id }
  }

  if not state.puzzles.has(id) { fail error.not_found() }
  read_page(state.tips, people, reader, id, query)
}

// This is given only the tips, so that privacy.stet needn't look inside it.
fn read_page(
  tips: store.Table<(Text, Text), Private<PostedTip>, store.InMemory, TipIndexes>,
  people: Members,
  reader: Teammate,
  id: Str,
  query: PageQuery,
) -> TipsResponse {
  page = tips.all().under(id).page(query.from, query.limit, ((_, tip_id), stored) => {
    describe(people, tip_id, stored.owner, try access.read_tip(reader, stored))
  })

  TipsResponse { tips: page.items, next: page.next }
}

fn delete(teammate: Teammate, request: Request, id: Str, tip_id: Str) -> Response {
  database.write(request, teammate.caller, (state, _) => {
    remove(edit state, teammate, id, tip_id)
    http.empty(204)
  })
}

pub fn remove(edit state: State, teammate: Teammate, id: Str, tip_id: Str) {
  stored = error.found(state.tips.get((id, tip_id)))
  if not access.manages_tip(teammate, stored) { fail error.forbidden() }
  state.tips.remove((id, tip_id))
}
