// How the scenes read the server's replies.
import json
import server/scenarios { Reply, TestClient, wait }
import ./clients { upload }

// The items of a list in a reply. Each can be read as if it were a reply of its own.
pub fn items_in(reply: Reply, list: Str) -> List<Reply> {
  List.filled_by(reply.int_at("{list}.size"), at => {
    Reply { end: reply.end, body: reply.json_at("{list}.{at}") }
  })
}

// One field of each item in a list.
pub fn texts_in(reply: Reply, list: Str, field: Str) -> List<Text> {
  items_in(reply, list).map(item => item.text_at(field))
}

pub fn names_in(reply: Reply, list: Str) -> List<Text> { texts_in(reply, list, "name") }

pub fn field_names(object: Str) -> Text {
  json.decode<Map<Text, json.RawJson>>(object).keys().join(" ")
}

pub fn expect_bad_field(refusal: Reply, field: Str) {
  expect refusal.status() == 400 and refusal.text_at("field") == field
}

// Each member, as in "ann: solver", in the order that they joined.
pub fn roles_seen_by(coach: TestClient) -> List<Text> {
  items_in(coach.get("/members"), "members")
    .map(member => "{member.text_at("name")}: {member.text_at("role")}")
}

// The conclusions of the tips in the reader's feed, in order.
pub fn feed_of(reader: TestClient, puzzle: Str, query: Str = "") -> List<Text> {
  texts_in(reader.get("{puzzle}/feed{query}"), "tips", "conclusion")
}

// The levels of the tips in the reader's feed, in order.
pub fn levels_of(reader: TestClient, puzzle: Str) -> List<Int> {
  items_in(reader.get("{puzzle}/feed"), "tips").map(tip => tip.int_at("level"))
}

// `expected` has each tip's position in `ids`, and its `unlocks`.
pub fn expect_feed(feed: Reply, ids: [Text], expected: [(Int, Int)]) {
  expect feed.int_at("total") == expected.size
  expect items_in(feed, "tips").map(tip => (tip.text_at("id"), tip.int_at("unlocks")))
    == expected.map(((at, unlocks)) => (ids[at], unlocks))
}

// One solver's entry in a stall report.
pub fn solver_in(report: Reply, name: Str) -> Reply {
  items_in(report, "solvers").first_where(solver => solver.text_at("name") == name)
    else panic("they aren't in the report")
}

// Uploads a grid after a minute, and returns whether the report says that it got its sender
// further. They have to be the only one with a grid.
pub fn gets_further(coach: TestClient, solver: TestClient, puzzle: Str, entries: Str) -> Bool {
  before = coach.get("{puzzle}/stalls").text_at("solvers.0.progressed_at")
  wait(1m)
  expect upload(solver, puzzle, entries).status() == 200
  report = coach.get("{puzzle}/stalls")
  after = report.text_at("solvers.0.progressed_at")
  expect after == before or after == report.text_at("solvers.0.uploaded_at")
  after != before
}

// The `hints` and `hints_used` of a look back, or of a solver's entry in a stall report. Each hint
// is its JSON without `opened_at`, which has to be its last field.
pub fn hints_in(reply: Reply) -> (List<Text>, Int) {
  untimed = items_in(reply, "hints").map(hint => {
    expect field_names(hint.body).ends_with(" opened_at")
    hint.body.replace(",\"opened_at\":{hint.json_at("opened_at")}", "")
  })

  (untimed, reply.int_at("hints_used"))
}

// Each is as in "r5c5=5 (2, 1)", with its `solvers` and `revealed`.
pub fn hinted_facts_in(report: Reply) -> List<Text> {
  items_in(report, "hinted_facts")
    .map(it => "{it.text_at("fact")} ({it.int_at("solvers")}, {it.int_at("revealed")})")
}
