// Looking back at one's own hints.
import server/scenarios { anonymous, kill, Reply, start, TestClient, wait }
import ../main { with_server }
import ./clients { hints_of, open_tip, set_role, sign_up, upload, upload_solution }
import ./lesson { Lesson, p_at_2, p_at_3, q_at_1, q_at_1_for_coach, q_at_3, r_at_3, Team }
import ./replies { field_names, hints_in, levels_of, names_in, solver_in }

with scenarios

const no_hints = `{"hints":[],"hints_used":0}`

// Ann opens Q and then P's conclusion all the way, a minute at a time. Returns her look back.
fn use_hints(ann: TestClient, lesson: Lesson) -> Reply {
  Lesson { puzzle, p, q, p2, .. } = lesson
  for id in [q, q, q, p, p2, p] {
    expect open_tip(ann, puzzle, id).status() == 200
    wait(1m)
  }

  hints_of(ann, puzzle)
}

test "looking back opens nothing, and isn't starting" {
  with_server(() => {
    Team { head, ann, bob, .. } = Team()
    puzzle = Lesson(head, bob).puzzle
    reply = hints_of(ann, puzzle)
    expect reply.status() == 200 and reply.body == no_hints
    expect names_in(head.get("{puzzle}/stalls"), "not_started") == ["ann", "bob", "cyd"]
    expect levels_of(ann, puzzle) == [0, 0, 0]
  })
}

test "looking back lists each opened conclusion once, as the report does" {
  with_server(() => {
    Team { head, ann, bob, .. } = Team()
    lesson = Lesson(head, bob)
    used = use_hints(ann, lesson)
    expect hints_in(used) == ([q_at_3, p_at_3], 6)
    report = head.get("{lesson.puzzle}/stalls")
    expect hints_in(solver_in(report, "ann"))
      == ([`{"fact":"r3c9<>2","level":3}`, `{"fact":"r5c5=5","level":3}`], 6)
    for time in ["hints.0.opened_at", "hints.1.opened_at"] {
      expect used.text_at(time) == report.text_at("solvers.0.{time}")
    }

    expect open_tip(ann, lesson.puzzle, lesson.p).status() == 200
    expect hints_of(ann, lesson.puzzle).body == used.body
  })
}

test "everyone looks back at just their own hints, for just that puzzle" {
  with_server(() => {
    Team { head, ann, bob, cyd } = Team()
    lesson = Lesson(head, bob)
    (puzzle, used) = (lesson.puzzle, use_hints(ann, lesson))
    _ = upload(cyd, puzzle, "r5c5=5")
    for _ in 0..3 { _ = open_tip(cyd, puzzle, lesson.r) }
    expect hints_in(hints_of(cyd, puzzle)) == ([r_at_3], 3)
    expect hints_of(ann, puzzle).body == used.body
    for other in [bob, head] { expect hints_of(other, puzzle).body == no_hints }
    for guided in [true, false] {
      expect hints_of(ann, Lesson(head, bob, guided).puzzle).body == no_hints
    }
  })
}

test "a look back is the same after a mistake, the solution, a tip's removal and a restart" {
  with_server(() => {
    Team { head, ann, bob, .. } = Team()
    lesson = Lesson(head, bob)
    (puzzle, used) = (lesson.puzzle, use_hints(ann, lesson))
    expect upload(ann, puzzle, "r1c3=1").text_at("status") == "mistake"
    expect hints_of(ann, puzzle).body == used.body

    upload_solution(ann, puzzle)
    expect ann.get("{puzzle}/feed").int_at("total") == 0
    expect bob.delete("{puzzle}/tips/{lesson.q}").status() == 204
    kill()
    start([])
    expect hints_of(ann, puzzle).body == used.body
  })
}

test "looking back is refused as the feed is, for a role or an unknown puzzle" {
  with_server(() => {
    Team { head, ann, bob, .. } = Team()
    lesson = Lesson(head, bob)
    (puzzle, used) = (lesson.puzzle, use_hints(ann, lesson))
    for (caller, path, status) in [
      (sign_up("zed"), puzzle, 403),
      (anonymous(), puzzle, 401),
      (ann, "/puzzles/none", 404),
    ] {
      refusal = hints_of(caller, path)
      expect refusal.status() == status and refusal.body == caller.get("{path}/feed").body
    }

    _ = set_role(head, ann, "outsider")
    expect hints_of(ann, puzzle).status() == 403
    _ = set_role(head, ann, "solver")
    expect hints_of(ann, puzzle).body == used.body
    expect head.delete(puzzle).status() == 204
    expect hints_of(ann, puzzle).status() == 404
  })
}

test "looking back shows a solver each hint's box, its cell from level 2, and its fact at 3" {
  with_server(() => {
    Team { head, ann, bob, .. } = Team()
    Lesson { puzzle, p, q, .. } = Lesson(head, bob)
    for id in [q, p, p] { _ = open_tip(ann, puzzle, id) }
    expect hints_in(hints_of(ann, puzzle)) == ([q_at_1, p_at_2], 3)

    _ = open_tip(ann, puzzle, p)
    used = hints_of(ann, puzzle)
    expect hints_in(used) == ([q_at_1, p_at_3], 4)
    expect used.text_at("hints.0.opened_at")
      == head.get("{puzzle}/stalls").text_at("solvers.0.hints.0.opened_at")

    upload_solution(ann, puzzle)
    expect bob.delete("{puzzle}/tips/{q}").status() == 204
    expect hints_of(ann, puzzle).body == used.body
  })
}

test "a coach looks back at a hint's box, cell and fact, and the report has just its fact" {
  with_server(() => {
    Team { head, bob, .. } = Team()
    Lesson { puzzle, q, .. } = Lesson(head, bob)
    _ = open_tip(head, puzzle, q)
    expect hints_in(hints_of(head, puzzle)) == ([q_at_1_for_coach], 1)
    reported = head.get("{puzzle}/stalls").json_at("solvers.0.hints.0")
    expect field_names(reported) == "fact level opened_at"
  })
}

test "a covered fact is hidden from its tip's author, and shown to a coach while they are one" {
  with_server(() => {
    Team { head, bob, .. } = Team()
    Lesson { puzzle, q, .. } = Lesson(head, bob)
    _ = open_tip(bob, puzzle, q)
    for (role, entry) in [("coach", q_at_1_for_coach), ("solver", q_at_1)] {
      _ = set_role(head, bob, role)
      expect hints_in(hints_of(bob, puzzle)) == ([entry], 1)
    }
  })
}
