// Each of these runs many times, with a crash, a power loss or a disk fault at each write and sync
// in turn.
import tasks
import server/scenarios { power_loss, start }
import ../main { with_server }
import ../sudoku/samples { solution }
import ./clients {
  admit, id_of, log_in, new_puzzle, open_tip, path_of, post_puzzle, post_tip, start_with_coach,
  upload,
}
import ./lesson { Lesson }
import ./replies { feed_of, levels_of, roles_seen_by }

with scenarios

test "whatever fails, an accepted opening is kept, and a retry doesn't open twice" {
  set_time_limit(5m)
  with_server(() => {
    head = log_in("head")
    Lesson { puzzle, q, .. } = Lesson(head, head)
    ann = admit(head, "ann").with_header("idempotency-key", "k")
    reply = simulate(() => open_tip(ann, puzzle, q))
    if reply.end is :status(200) { expect levels_of(ann, puzzle) == [0, 0, 1] }
    expect open_tip(ann, puzzle, q).int_at("level") == 1 and levels_of(ann, puzzle) == [0, 0, 1]
  })
}

test "whatever fails, accepted tips and grids are kept, and a retry doesn't post a tip twice" {
  set_time_limit(5m)
  with_server(() => {
    head = log_in("head")
    (ann, puzzle) = (admit(head, "ann"), new_puzzle(head))
    poster = head.with_header("idempotency-key", "k")
    replies = simulate(() => tasks.map_index(2, i => {
      if i == 0 { post_tip(poster, puzzle, "", "r1c3=4") } else { upload(ann, puzzle, "r9c1=1") }
    }))

    // A call that was cut off has no status, and may or may not have been saved.
    if replies[0].end is :status(201) { expect feed_of(head, puzzle) == ["r1c3=4"] }
    if replies[1].end is :status(200) {
      expect ann.get("{puzzle}/feed").text_at("status") == "mistake"
    }

    expect post_tip(poster, puzzle, "", "r1c3=4").status() == 201
    expect feed_of(head, puzzle) == ["r1c3=4"]
  })
}

test "whatever fails, an accepted puzzle is kept, and a dismissed solver stays out" {
  set_time_limit(5m)
  with_server(() => {
    head = log_in("head")
    ann = admit(head, "ann")
    role_path = "/members/{id_of(ann)}/role"
    replies = simulate(() => tasks.map_index(2, i => {
      if i == 0 { post_puzzle(head) } else { head.put(role_path, `{"role":"outsider"}`) }
    }))

    if replies[0].end is :status(201) {
      expect head.get(path_of(replies[0])).text_at("solution") == solution
    }

    if replies[1].end is :status(200) { expect ann.get("/puzzles").status() == 403 }
  })
}

test "whatever fails in a start, it makes the only head coach or changes no role" {
  set_time_limit(5m)
  with_server(() => {
    head = log_in("head")
    (dee, _) = (admit(head, "dee", "coach"), admit(head, "cyd", "head_coach"))
    simulate(() => start_with_coach("head2"))

    // These are sorted, since a clock that's set back can list the new member before older ones.
    replaced: List<Text> = ["cyd: outsider", "dee: coach", "head2: head_coach", "head: outsider"]
    roles = roles_seen_by(dee).sorted()
    expect roles == replaced or roles == ["cyd: head_coach", "dee: coach", "head: head_coach"]

    start_with_coach("head2")
    power_loss()
    start(["COACH_NAME="])
    expect roles_seen_by(dee).sorted() == replaced
  })
}
