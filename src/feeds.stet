// The route for a teammate's feed.
import format
import json { Json }
import server/http { Request }
import server/members { Members }
import server/verbs { Verbs }
import ./access { FeedItem, Teammate }
import ./paging { PageSize }
import ./state { database, State }
import ./sudoku/grid { Status }
import ./tips { TipResponse }

pub fn add_routes(edit router: http.Router<Text>) { router.read("GET /puzzles/:id/feed", show) }

pub data FeedQuery { offset: Size = 0, limit: PageSize = 50 }
pub FeedQuery is http.Query

pub data FeedTip is Json { tip: format.Flat<TipResponse>, unlocks: Int }

// `total` counts all the usable tips, and `tips` is one page of them.
pub data FeedResponse is Json { status: Status, message: Text, total: Int, tips: List<FeedTip> }

fn show(reader: Teammate, request: Request, id: Str, query: FeedQuery) -> FeedResponse {
  people = database.members()
  database.read(request, state => page_for(state, people, reader, id, query))
}

pub fn page_for(
  state: State,
  people: Members,
  reader: Teammate,
  id: Str,
  query: FeedQuery,
) -> FeedResponse {
  claim fails == (state.puzzles.row(id) is none)
  claim if succeeds {
    (status, usable) = access.feed_for(state, reader, id)
    result.status == status
      and result.total == usable.size
      and result.tips.size == min(max(usable.size - query.offset, 0), query.limit)
      and every at, shown in result.tips { shows(people, shown, usable[query.offset + at]) }
  }

  (status, usable) = access.feed_for(state, reader, id)
  page = usable[min(query.offset, usable.size)..].first_items(query.limit)
  FeedResponse {
    status,
    message: message_for(status, has_tips: not usable.is_empty()),
    total: usable.size,
    tips: page.map(item => FeedTip {
      tip: format.Flat(tips.describe(people, item.id, item.author_id, item.posted)),
      unlocks: item.unlocks,
    }),
  }
}

spec fn shows(people: Members, shown: FeedTip, item: FeedItem) -> Bool {
  tip = shown.tip.value
  tip.id == item.id
    and tip.author == people.get(item.author_id)?.name
    and tip.premises == item.posted.tip.premises
    and tip.conclusion == item.posted.tip.conclusion
    and tip.text == item.posted.text
    and tip.posted_at == item.posted.posted_at
    and shown.unlocks == item.unlocks
}

table message_for(status: Status, has_tips: Bool) -> Str {
  :mistake     | _     => "Your grid has a mistake. Mend it and upload it again to get more tips."
  :solved      | _     => "You've solved this puzzle."
  :in_progress | true  => "You're ready for these tips."
  :in_progress | false => "No tip fits your grid yet."
}
