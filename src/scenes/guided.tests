// Covered tips, opening them, and what the stall report shows of that.
import json
import server/scenarios { kill, start, wait }
import ../main { with_server }
import ../sudoku/samples { givens }
import ./clients {
  admit, delete_account, log_in, open_tip, path_of, post_guided_puzzle, post_puzzle, post_tip,
  set_role, sign_up, upload, upload_solution,
}
import ./lesson { Lesson, Team }
import ./replies {
  expect_feed, field_names, gets_further, hinted_facts_in, hints_in, levels_of, names_in, solver_in,
}

with scenarios

test "a puzzle is guided only if it's posted so, and says which wherever it's shown" {
  with_server(() => {
    head = log_in("head")
    ann = admit(head, "ann")
    posted = [post_guided_puzzle(head), post_guided_puzzle(head, "false"), post_puzzle(head)]
    for at, guided in ["true", "false", "false"] {
      expect posted[at].json_at("guided") == guided
      for reader in [ann, head] {
        expect reader.get(path_of(posted[at])).json_at("guided") == guided
        expect reader.get("/puzzles").json_at("puzzles.{2 - at}.guided") == guided
      }
    }

    for guided in [`"yes"`, "1", "null"] { expect post_guided_puzzle(head, guided).status() == 400 }
  })
}

test "a guided feed starts with every tip covered, even for its author and a coach" {
  with_server(() => {
    Team { head, ann, bob, .. } = Team()
    Lesson { puzzle, p, q, p2, .. } = Lesson(head, bob)
    feed = ann.get("{puzzle}/feed")
    expect_feed(feed, [p, p2, q], [(0, 1), (1, 1), (2, 0)])
    for at in 0..3 {
      expect field_names(feed.json_at("tips.{at}")) == "id author level posted_at unlocks"
      expect feed.int_at("tips.{at}.level") == 0 and feed.text_at("tips.{at}.author") == "bob"
    }

    for reader in [bob, head] {
      expect reader.get("{puzzle}/feed").body == feed.body
      listed = reader.get("{puzzle}/tips")
      for at in 0..4 {
        expect field_names(listed.json_at("tips.{at}"))
          == "id author premises conclusion text posted_at"
      }
    }

    expect delete_account(bob).status() == 204
    expect ann.get("{puzzle}/feed").body == feed.body.replace(`"bob"`, "null")
  })
}

test "an unguided feed has whole tips, with no level, box or cell" {
  with_server(() => {
    Team { head, ann, bob, .. } = Team()
    feed = ann.get("{Lesson(head, bob, guided: false).puzzle}/feed")
    for at in 0..3 {
      expect field_names(feed.json_at("tips.{at}"))
        == "id author premises conclusion text posted_at unlocks"
    }
  })
}

test "each opening shows more of the tips with that conclusion, to that reader alone" {
  with_server(() => {
    Team { head, ann, bob, cyd } = Team()
    Lesson { puzzle, p, p2, .. } = Lesson(head, bob)
    unopened = cyd.get("{puzzle}/feed").body

    first = open_tip(ann, puzzle, p)
    expect first.status() == 200 and first.int_at("level") == 1 and first.int_at("box") == 5
    expect field_names(first.body) == "id author level box posted_at unlocks"

    second = open_tip(ann, puzzle, p2)
    expect second.body.contains(`"level":2,"box":5,"cell":"r5c5","premises":["r5c4=8"]`)
    feed = ann.get("{puzzle}/feed")
    expect levels_of(ann, puzzle) == [2, 2, 0] and feed.json_at("tips.1") == second.body
    expect feed.json_at("tips.0.premises") == json.encode(["r5c5<>7", "r5c5<>9"])
    expect field_names(feed.json_at("tips.0"))
      == "id author level box cell premises posted_at unlocks"

    third = open_tip(ann, puzzle, p)
    expect third.int_at("level") == 3 and third.text_at("conclusion") == "r5c5=5"
    expect third.text_at("text") == "Look at the middle."
    expect field_names(third.body)
      == "id author level box cell premises conclusion text posted_at unlocks"
    expect open_tip(ann, puzzle, p).body == third.body
    expect head.get("{puzzle}/stalls").int_at("solvers.0.hints_used") == 3
    expect cyd.get("{puzzle}/feed").body == unopened
  })
}

test "a tip that isn't in the feed gets the same 404 as one that doesn't exist, and starts nobody" {
  with_server(() => {
    Team { head, ann, bob, .. } = Team()
    Lesson { puzzle, p, r, .. } = Lesson(head, bob)
    refusals = [r, "0".repeat(32), Lesson(head, bob).p].map(id => open_tip(ann, puzzle, id))
    for refusal in refusals {
      expect refusal.status() == 404 and refusal.body == refusals[0].body
    }

    expect open_tip(ann, "/puzzles/none", p).status() == 404
    expect open_tip(sign_up("zed"), puzzle, p).status() == 403
    expect names_in(head.get("{puzzle}/stalls"), "not_started") == ["ann", "bob", "cyd"]
  })
}

test "an unguided puzzle refuses an opening, whatever the grid and the tip are" {
  with_server(() => {
    Team { head, ann, bob, cyd } = Team()
    Lesson { puzzle, p, .. } = Lesson(head, bob, guided: false)
    _ = upload(cyd, puzzle, "r1c3=1")
    for refusal in [
      open_tip(ann, puzzle, p),
      open_tip(cyd, puzzle, p),
      open_tip(ann, puzzle, "no"),
    ] {
      expect refusal.status() == 409 and refusal.text_at("error") == "not_guided"
    }

    expect names_in(head.get("{puzzle}/stalls"), "not_started") == ["ann", "bob"]
  })
}

test "a mistake stops openings, and levels outlast any upload and a restart" {
  with_server(() => {
    Team { head, ann, bob, .. } = Team()
    Lesson { puzzle, p, q, r, .. } = Lesson(head, bob)
    for _ in 0..2 { _ = open_tip(ann, puzzle, p) }
    _ = upload(ann, puzzle, "r1c3=1")
    for refusal in [open_tip(ann, puzzle, p), open_tip(ann, puzzle, "none")] {
      expect refusal.status() == 409 and refusal.text_at("error") == "mistake"
      expect refusal.text_at("message") == ann.get("{puzzle}/feed").text_at("message")
    }

    _ = upload(ann, puzzle, "r5c5=5")
    expect_feed(ann.get("{puzzle}/feed"), [q, r], [(0, 0), (1, 0)])
    expect levels_of(ann, puzzle) == [0, 0] and open_tip(ann, puzzle, p).status() == 404

    kill()
    start([])
    _ = upload(ann, puzzle, "")
    expect levels_of(ann, puzzle) == [2, 2, 0]
  })
}

test "an opening that's repeated with its idempotency key gets the first reply, and opens no more" {
  with_server(() => {
    Team { head, ann, bob, .. } = Team()
    Lesson { puzzle, q, .. } = Lesson(head, bob)
    repeater = ann.with_header("idempotency-key", "k")
    first = open_tip(repeater, puzzle, q)
    expect first.int_at("level") == 1 and open_tip(repeater, puzzle, q).body == first.body
    expect levels_of(ann, puzzle) == [0, 0, 1]
    expect open_tip(ann.with_header("idempotency-key", "new"), puzzle, q).int_at("level") == 2

    _ = upload(ann, puzzle, "r1c3=1")
    expect open_tip(repeater, puzzle, q).body == first.body
  })
}

test "a first opening counts as uploading the givens, and a later one moves no time" {
  with_server(() => {
    Team { head, ann, bob, .. } = Team()
    Lesson { puzzle, q, .. } = Lesson(head, bob)
    expect open_tip(ann, puzzle, q).int_at("box") == 3
    first = head.get("{puzzle}/stalls")
    expect names_in(first, "solvers") == ["ann"]
      and names_in(first, "not_started") == ["bob", "cyd"]
    expect first.text_at("solvers.0.digits") == givens

    wait(1m)
    expect open_tip(ann, puzzle, q).int_at("level") == 2
    opened_at = first.text_at("solvers.0.hints.0.opened_at")
    for report in [first, head.get("{puzzle}/stalls")] {
      for time in ["uploaded_at", "progressed_at", "hints.0.opened_at"] {
        expect report.text_at("solvers.0.{time}") == opened_at
      }
    }

    expect not gets_further(head, ann, puzzle, "")
  })
}

test "a level outlasts its tip, and goes for later tips of that puzzle alone" {
  with_server(() => {
    Team { head, ann, bob, .. } = Team()
    Lesson { puzzle, q, .. } = Lesson(head, bob)
    for _ in 0..2 { _ = open_tip(ann, puzzle, q) }
    expect bob.delete("{puzzle}/tips/{q}").status() == 204
    expect hints_in(solver_in(head.get("{puzzle}/stalls"), "ann"))
      == ([`{"fact":"r3c9<>2","level":2}`], 2)
    _ = post_tip(bob, puzzle, "r1c1=5", "r3c9<>2")
    expect levels_of(ann, puzzle) == [0, 0, 2]
    expect levels_of(ann, Lesson(head, bob).puzzle) == [0, 0, 0]
  })
}

test "the report shows where the team's present members needed help, even once they've solved it" {
  with_server(() => {
    Team { head, ann, bob, cyd } = Team()
    Lesson { puzzle, p, q, r, p2 } = Lesson(head, bob)
    for id in [q, p, p, p] { _ = open_tip(ann, puzzle, id) }
    for id in [p2, q, q] { _ = open_tip(cyd, puzzle, id) }
    _ = upload(cyd, puzzle, "r5c5=5")
    for _ in 0..3 { _ = open_tip(cyd, puzzle, r) }
    upload_solution(ann, puzzle)

    stalls = "{puzzle}/stalls"
    report = head.get(stalls)
    expect hints_in(solver_in(report, "ann"))
      == ([`{"fact":"r3c9<>2","level":1}`, `{"fact":"r5c5=5","level":3}`], 4)
    expect hints_in(solver_in(report, "cyd"))
      == (
        [
          `{"fact":"r5c5=5","level":1}`,
          `{"fact":"r3c9<>2","level":2}`,
          `{"fact":"r5c2=2","level":3}`,
        ],
        6,
      )
    expect hinted_facts_in(report) == ["r5c5=5 (2, 1)", "r3c9<>2 (2, 0)", "r5c2=2 (1, 1)"]

    _ = set_role(head, ann, "outsider")
    expect hinted_facts_in(head.get(stalls)) == ["r5c2=2 (1, 1)", "r3c9<>2 (1, 0)", "r5c5=5 (1, 0)"]
    _ = set_role(head, ann, "solver")
    expect head.get(stalls).body == report.body
    expect delete_account(cyd).status() == 204
    expect hinted_facts_in(head.get(stalls)) == ["r5c5=5 (1, 1)", "r3c9<>2 (1, 0)"]
  })
}

test "with nothing opened, the report has no hints" {
  guided = each(true, false)
  with_server(() => {
    head = log_in("head")
    puzzle = Lesson(head, head, guided).puzzle
    _ = upload(head, puzzle, "")
    report = head.get("{puzzle}/stalls")
    expect hints_in(solver_in(report, "head")) == ([], 0) and report.json_at("hinted_facts") == "[]"
  })
}
