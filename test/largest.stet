// Runs the built server on the largest puzzle that its quotas allow: 5,000 tips, each with the most
// premises and the longest text, and then on a guided one like it. Last, a solver looks back at the
// most hints that the puzzle allows. It prints how long the heaviest requests take.
import exec
import json
import tasks
import web
import ./served { givens, post_puzzle, send, sign_up_team, solver_count, start, true_facts }

// The true facts that the givens don't hold, which is one for each candidate of each empty cell.
const open_fact_count = 153

fn timed_get(client: web.Client, what: Str, path: Url) -> json.Doc {
  began = Clock.monotonic()
  reply = json.parse(client.get(path).body)
  Console.print("{what}: {Clock.monotonic() - began}")
  reply
}

// Posts a puzzle and all the tips that it can have, and returns its id.
fn post_largest(head: web.Client, solvers: [web.Client], guided: Bool) -> Text {
  id = post_puzzle(head, guided)
  for solver in solvers {
    _ = send(solver, "PUT", "/puzzles/{id}/grid", json.object().put("digits", givens).finish())
  }

  // The first author's tips only need a given. The next one's need r1c3, and each places one of
  // five digits in the last row. The rest need it all.
  last_row = ["r9c1=3", "r9c2=4", "r9c3=5", "r9c4=2", "r9c6=6"]
  facts = true_facts()
  _ = tasks.map_index(5, author => {
    premises = match author {
      0 => List.filled(729, Text("r1c1=5"))
      1 => List.filled(729, Text("r1c3=4"))
      else => facts
    }

    for at in 0..1_000 {
      conclusion = if author == 1 { last_row[at % 5] } else { facts[at % 729] }
      tip = json.object()
        .put("premises", premises)
        .put("conclusion", conclusion)
        .put("text", "🧩".repeat(2_000))
      _ = send(solvers[author], "POST", "/puzzles/{id}/tips", tip.finish())
    }
  })

  id
}

// Every solver opens their first tip all the way, at the same time.
fn open_together(head: web.Client, solvers: [web.Client], id: Str) {
  feed = timed_get(solvers[0], "guided feed", "/puzzles/{id}/feed?limit=200")
  path: Url = "/puzzles/{id}/feed/{feed.at("tips").item(0).at("id").text()}/open"
  began = Clock.monotonic()
  _ = tasks.map_index(solver_count, at => {
    for level in 1..=3 {
      entry = json.parse(solvers[at].request(path, web.Request { method: "POST" }).body)
      if entry.at("level").int() != level or entry.at("unlocks").int() != 5 {
        panic("an opening has the wrong entry")
      }
    }
  })

  Console.print("{3 * solver_count} openings: {Clock.monotonic() - began}")
  report = timed_get(head, "guided stalls", "/puzzles/{id}/stalls")
  if report.at("hinted_facts").item(0).at("revealed").int() != solver_count {
    panic("the report has the wrong count of hints")
  }
}

// The solver opens every conclusion that a feed can have, all the way, and looks back at them.
fn look_back_at_all(head: web.Client, solver: web.Client) {
  id = post_puzzle(head, guided: true)
  for fact in true_facts() {
    tip = json.object().put("premises", List<Text>()).put("conclusion", fact)
    _ = send(head, "POST", "/puzzles/{id}/tips", tip.finish())
  }

  feed = json.parse(solver.get("/puzzles/{id}/feed?limit=200").body)
  for tip in feed.at("tips").items() {
    for _ in 0..3 {
      _ = send(solver, "POST", "/puzzles/{id}/feed/{tip.at("id").text()}/open")
    }
  }

  used = timed_get(solver, "hints", "/puzzles/{id}/hints")
  if used.at("hints").items().count() != open_fact_count
      or used.at("hints_used").int() != 3 * open_fact_count {
    panic("the look back has the wrong count")
  }
}

fn main() {
  var server = start()
  (head, solvers) = sign_up_team()
  id = post_largest(head, solvers, guided: false)
  one_more = web.Request { method: "POST", body: :json(`{"premises":[],"conclusion":"r1c3=4"}`) }
  :response(refusal) = head.send("/puzzles/{id}/tips", one_more) else panic("there was no reply")
  if refusal.status != 409 { panic("a tip over the quota wasn't refused") }

  // The tips are really on the disk.
  _ = exec.stop(server, :kill, 0s)
  server = start()

  first = timed_get(solvers[0], "feed", "/puzzles/{id}/feed?limit=200").at("tips").item(0).tree()
  if first.at("conclusion").text() != "r1c3=4" or first.at("unlocks").int() != 5 {
    panic("the feed has the wrong tip first")
  }

  wanted = timed_get(head, "stalls", "/puzzles/{id}/stalls?idle_minutes=0")
  if wanted.at("missing_facts").item(0).at("solvers").int() != solver_count {
    panic("the report has the wrong count")
  }

  _ = timed_get(solvers[4], "own tips", "/puzzles/{id}/tips?limit=200")
  _ = head.request("/puzzles/{id}", web.Request { method: "DELETE" })
  open_together(head, solvers, post_largest(head, solvers, guided: true))
  look_back_at_all(head, solvers[0])
  if exec.stop(server, :term, 10s) is not :exited(0) { panic("the server didn't stop cleanly") }
}
