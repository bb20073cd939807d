// The stall report. What it shows of hints is in guided.tests.
import json
import server/scenarios { kill, start, wait }
import ../main { with_server }
import ./clients {
  admit, delete_account, id_of, log_in, new_puzzle, post_tip, set_role, sign_up, upload,
}
import ./replies { gets_further, items_in, names_in }

with scenarios

test "a coach sees who has stalled, why and where" {
  with_server(() => {
    head = log_in("head")
    puzzle = new_puzzle(head)
    _ = post_tip(head, puzzle, "", "r1c3=4")
    _ = post_tip(head, puzzle, "r1c4=6", "r1c6=8")
    for (name, entries) in [("ann", "r9c1=3"), ("bob", "r9c1=1"), ("cyd", "r1c3=4")] {
      _ = upload(admit(head, name), puzzle, entries)
      wait(1m)
    }

    report = head.get("{puzzle}/stalls")
    expect names_in(report, "solvers") == ["bob", "cyd", "ann"]
    expect items_in(report, "solvers").map(solver => solver.json_at("stalled"))
      == [`"mistake"`, `"no_tips"`, "null"]
    expect report.json_at("wrong_cells") == `[{"cell":"r9c1","solvers":1}]`
    expect report.json_at("open_cells.0") == `{"cell":"r1c4","solvers":2}`
    expect report.json_at("missing_facts") == `[{"fact":"r1c4=6","solvers":1}]`
    expect log_in("ann").get("{puzzle}/stalls").status() == 403
    expect head.get("/puzzles/none/stalls").status() == 404
  })
}

test "a premise that would supply the rest of a tip's is a missing fact, once for each solver" {
  with_server(() => {
    head = log_in("head")
    (ann, bob, puzzle) = (admit(head, "ann"), admit(head, "bob"), new_puzzle(head))
    _ = upload(ann, puzzle, "")
    for premises in ["r5c5=5 r5c2<>5", "r5c5=5"] {
      expect post_tip(bob, puzzle, premises, "r5c2=2").status() == 201
      expect head.get("{puzzle}/stalls").json_at("missing_facts")
        == `[{"fact":"r5c5=5","solvers":1}]`
    }
  })
}

test "a fact isn't missing if it's no premise, leaves another lacking or gives the conclusion" {
  with_server(() => {
    head = log_in("head")
    (ann, bob, puzzle) = (admit(head, "ann"), admit(head, "bob"), new_puzzle(head))
    for (premises, conclusion) in [
      ("r5c2<>5 r5c7<>5", "r5c2=2"),
      ("r5c5=5 r1c3<>1", "r5c2=2"),
      ("r5c5=5 r5c2<>5", "r5c7<>5"),
    ] {
      expect post_tip(bob, puzzle, premises, conclusion).status() == 201
    }

    _ = upload(ann, puzzle, "")
    report = head.get("{puzzle}/stalls")
    expect report.text_at("solvers.0.stalled") == "no_tips"
      and report.json_at("missing_facts") == "[]"
  })
}

test "a solver stalls after ten minutes without progress, however often they upload" {
  with_server(() => {
    head = log_in("head")
    (ann, puzzle) = (admit(head, "ann"), new_puzzle(head))
    _ = post_tip(head, puzzle, "", "r1c3=4")
    _ = upload(ann, puzzle, "")
    wait(9m)
    _ = upload(ann, puzzle, "")
    expect head.get("{puzzle}/stalls").json_at("solvers.0.stalled") == "null"
    wait(1m)
    expect head.get("{puzzle}/stalls").text_at("solvers.0.stalled") == "no_progress"
    expect head.get("{puzzle}/stalls?idle_minutes=11").json_at("solvers.0.stalled") == "null"
    _ = upload(ann, puzzle, "r9c1=3")
    expect head.get("{puzzle}/stalls").json_at("solvers.0.stalled") == "null"
  })
}

test "a new right digit is progress without the old marks, which still count after a restart" {
  with_server(() => {
    head = log_in("head")
    (ann, puzzle) = (admit(head, "ann"), new_puzzle(head))
    marks = "r1c3:4 r1c4:6 r1c6:8 r1c7:9 r1c8:1 r1c9:2"
    _ = upload(ann, puzzle, marks)
    expect gets_further(head, ann, puzzle, "r5c5=5")

    kill()
    start([])
    for entries in [marks, "{marks} r5c5=5", "r7c9=4 r1c3=1"] {
      expect not gets_further(head, ann, puzzle, entries)
    }

    expect gets_further(head, ann, puzzle, "r7c9=4")
  })
}

test "those who have left the team aren't in the report" {
  with_server(() => {
    head = log_in("head")
    (ann, bob, puzzle) = (admit(head, "ann"), admit(head, "bob"), new_puzzle(head))
    for solver in [ann, bob] { _ = upload(solver, puzzle, "") }
    expect set_role(head, ann, "outsider").status() == 200 and delete_account(bob).status() == 204
    report = head.get("{puzzle}/stalls")
    expect report.int_at("solvers.size") == 0 and report.json_at("not_started") == "[]"
  })
}

test "a coach sees which solvers haven't uploaded a grid" {
  with_server(() => {
    head = log_in("head")
    (ann, bob, cyd) = (admit(head, "ann"), admit(head, "bob"), admit(head, "cyd"))
    _ = (sign_up("zed"), admit(head, "dee", "coach"))
    puzzle = new_puzzle(head)
    _ = upload(ann, puzzle, "")
    _ = upload(bob, new_puzzle(head), "")
    expect cyd.get("{puzzle}/feed").status() == 200 and cyd.get("{puzzle}/grid").status() == 200
    report = head.get("{puzzle}/stalls")
    expect names_in(report, "solvers") == ["ann"]
    expect names_in(report, "not_started") == ["bob", "cyd"]
    expect report.int_at("open_cells.0.solvers") == 1

    _ = upload(bob, puzzle, "r1c3=1")
    expect head.get("{puzzle}/stalls").json_at("not_started")
      == "[{json.object().put("id", id_of(cyd)).put("name", "cyd").finish()}]"
    _ = set_role(head, cyd, "outsider")
    expect head.get("{puzzle}/stalls").json_at("not_started") == "[]"
  })
}

test "everyone who hasn't started is listed, in the members' order, even past a page of those" {
  set_time_limit(5m)
  with_server(() => {
    head = log_in("head")
    names = List.filled_by(201, at => "solver{201 - at}")
    for name in names { _ = admit(head, name) }
    expect names_in(head.get("/members?limit=200"), "members")[1..] == names[..199]
    expect names_in(head.get("{new_puzzle(head)}/stalls"), "not_started") == names
  })
}
