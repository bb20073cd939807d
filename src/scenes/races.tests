// Requests that arrive at the same time, tried in many orders.
import tasks
import server/scenarios
import ../main { with_server }
import ../sudoku/samples { givens }
import ./clients {
  admit, hints_of, id_of, log_in, new_puzzle, open_tip, post_puzzle, post_tip, upload,
}
import ./lesson { Lesson, q_at_2, q_at_3, Team }
import ./replies { feed_of, hints_in, levels_of }

with scenarios

test "a tip or a grid that races its puzzle's removal is saved first or refused" {
  with_server(() => {
    head = log_in("head")
    (ann, bob, puzzle) = (admit(head, "ann"), admit(head, "bob"), new_puzzle(head))
    statuses = simulate(only: [], () => tasks.map_index(3, i => match i {
      0 => post_tip(ann, puzzle, "", "r1c3=4").status()
      1 => upload(bob, puzzle, "r1c3=4").status()
      else => head.delete(puzzle).status()
    }))

    expect statuses[0] is 201 | 404 and statuses[1] is 200 | 404 and statuses[2] == 204
    expect ann.get("{puzzle}/feed").status() == 404
  })
}

test "teammates who upload at once each get their own feed" {
  with_server(() => {
    head = log_in("head")
    puzzle = new_puzzle(head)
    _ = post_tip(head, puzzle, "", "r1c3=4")
    _ = post_tip(head, puzzle, "r1c3=4", "r1c4=6")
    solvers = ["ann", "bob", "cyd"].map(name => admit(head, name))
    feeds = simulate(only: [], () => tasks.map_index(3, i => {
      _ = upload(solvers[i], puzzle, ["", "r1c3=4", "r1c3=2"][i])
      feed_of(solvers[i], puzzle).join(" ")
    }))

    expect feeds == ["r1c3=4", "r1c4=6", ""]
  })
}

test "a coach's puzzle that races their dismissal is saved first or refused" {
  with_server(() => {
    head = log_in("head")
    cyd = admit(head, "cyd", "coach")
    role_path = "/members/{id_of(cyd)}/role"
    statuses = simulate(only: [], () => tasks.map_index(2, i => {
      if i == 0 {
        post_puzzle(cyd).status()
      } else {
        head.put(role_path, `{"role":"solver"}`).status()
      }
    }))

    expect statuses[0] is 201 | 403 and statuses[1] == 200
    expect head.get("/puzzles").int_at("puzzles.size") == if statuses[0] == 201 { 1 } else { 0 }
  })
}

test "openings that race each other and an upload each count once" {
  with_server(() => {
    Team { head, ann, bob, cyd } = Team()
    Lesson { puzzle, p, p2, .. } = Lesson(head, bob)
    replies = simulate(only: [], () => tasks.map_index(4, i => match i {
      0 => open_tip(ann, puzzle, p)
      1 => open_tip(ann, puzzle, p2)
      2 => open_tip(cyd, puzzle, p)
      else => upload(ann, puzzle, "r1c3=4")
    }))

    expect replies[..2].map(reply => reply.int_at("level")).sorted() == [1, 2]
    expect levels_of(ann, puzzle) == [2, 2, 0] and levels_of(cyd, puzzle) == [1, 1, 0]
    expect ann.get("{puzzle}/grid").text_at("digits") == "534" + givens[3..]
  })
}

test "a look back that races an opening shows all of it or none" {
  with_server(() => {
    Team { head, ann, bob, .. } = Team()
    Lesson { puzzle, q, .. } = Lesson(head, bob)
    for _ in 0..2 { _ = open_tip(ann, puzzle, q) }
    replies = simulate(only: [], () => tasks.map_index(2, i => {
      if i == 0 { open_tip(ann, puzzle, q) } else { hints_of(ann, puzzle) }
    }))

    (seen, after) = (hints_in(replies[1]), hints_in(hints_of(ann, puzzle)))
    expect after == ([q_at_3], 3)
    expect seen == after or seen == ([q_at_2], 2)
  })
}

test "two openings at once with the same idempotency key open one level" {
  with_server(() => {
    head = log_in("head")
    puzzle = new_puzzle(head, guided: true)
    tip_id = post_tip(head, puzzle, "", "r1c3=4").text_at("id")
    repeater = head.with_header("idempotency-key", "k")
    levels = simulate(only: [], () => tasks.map_index(2, _ => {
      open_tip(repeater, puzzle, tip_id).int_at("level")
    }))

    expect levels == [1, 1] and levels_of(head, puzzle) == [1]
  })
}
