// The routes for a teammate's feed, and for opening its tips on a guided puzzle.
import error
import format
import json { Json }
import server/http { Request, Response }
import server/members { Members }
import server/saved_state { Tx }
import server/verbs { Verbs }
import ./access { FeedItem, Teammate }
import ./covering { VisibleTip }
import ./paging { PageSize }
import ./state { database, State }
import ./sudoku/grid { Status }

pub fn add_routes(edit router: http.Router<Text>) {
  router.read("GET /puzzles/:id/feed", show)
  router.write("POST /puzzles/:id/feed/:tip_id/open", open)
}

pub data FeedQuery { offset: Size = 0, limit: PageSize = 50 }
pub FeedQuery is http.Query

// `author` is a name, or none once they've deleted their account.
pub data FeedTip {
  id: Text,
  author: Text?,
  tip: format.Flat<VisibleTip>,
  posted_at: Moment,
  unlocks: Int,
}

pub FeedTip is Json { writes_null = true }

// `total` counts all the usable tips, and `tips` is one page of them.
pub data FeedResponse is Json { status: Status, message: Text, total: Int, tips: List<FeedTip> }

fn show(reader: Teammate, request: Request, id: Str, query: FeedQuery) -> FeedResponse {
  people = database.members()
  database.read(request, state => page_for(state, people, reader, id, query))
}

pub fn page_for(
  state: State,
  people: Members,
  reader: Teammate,
  id: Str,
  query: FeedQuery,
) -> FeedResponse {
  claim fails == (state.puzzles.row(id) is none)
  claim if succeeds {
    (status, usable) = access.feed_for(state, reader, id)
    result.status == status
      and result.total == usable.size
      and result.tips.size == min(max(usable.size - query.offset, 0), query.limit)
      and every at, shown in result.tips { shows(people, shown, usable[query.offset + at]) }
  }

  (status, usable) = access.feed_for(state, reader, id)
  page = usable[min(query.offset, usable.size)..].first_items(query.limit)
  FeedResponse {
    status,
    message: message_for(status, has_tips: not usable.is_empty()),
    total: usable.size,
    tips: page.map(item => describe(people, item)),
  }
}

fn open(reader: Teammate, request: Request, id: Str, tip_id: Str) -> Response {
  database.write(request, reader.caller, (state, tx) => {
    raise_level(edit state, tx, reader, id, tip_id)
    http.json_of(200, entry_for(state, tx.members, reader, id, tip_id))
  })
}

pub fn raise_level(edit state: State, tx: Tx, reader: Teammate, id: Str, tip_id: Str) {
  if not access.puzzle_for(state, reader, id).guided {
    fail error.conflict("This puzzle isn't guided.", code: "not_guided")
  }

  (_, status) = access.own_grid(state, reader, id)
  if status is :mistake { fail error.conflict("{mistake_message}", code: "mistake") }
  state.grids.put((id, tx.user_id), error.found(access.row_after_opening(state, tx, id, tip_id)))
}

// The entry for a tip that the reader has just opened.
pub fn entry_for(state: State, people: Members, reader: Teammate, id: Str, tip_id: Str) -> FeedTip {
  claim fails == (state.puzzles.row(id) is none)
  claim if succeeds {
    result.id == tip_id
      and any item in access.feed_for(state, reader, id).1 { shows(people, result, item) }
  }

  (_, usable) = access.feed_for(state, reader, id)
  opened = usable.first_where(item => item.id == tip_id) else panic("an opened tip is in the feed")
  describe(people, opened)
}

fn describe(people: Members, item: FeedItem) -> FeedTip {
  FeedItem { id, author_id, tip, posted_at, unlocks } = item
  FeedTip { id, author: people.get(author_id)?.name, tip: format.Flat(tip), posted_at, unlocks }
}

spec fn shows(people: Members, shown: FeedTip, item: FeedItem) -> Bool {
  shown.id == item.id
    and shown.author == people.get(item.author_id)?.name
    and shown.tip.value == item.tip
    and shown.posted_at == item.posted_at
    and shown.unlocks == item.unlocks
}

const mistake_message: Literal =
  "Your grid has a mistake. Mend it and upload it again to get more tips."

table message_for(status: Status, has_tips: Bool) -> Str {
  :mistake     | _     => mistake_message
  :solved      | _     => "You've solved this puzzle."
  :in_progress | true  => "You're ready for these tips."
  :in_progress | false => "No tip fits your grid yet."
}
