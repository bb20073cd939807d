// Posting, listing and removing tips.
import server/scenarios { wait }
import ../main { with_server }
import ./clients { admit, delete_account, log_in, new_puzzle, post_tip }

with scenarios

test "a tip that contradicts the solution is refused" {
  with_server(() => {
    head = log_in("head")
    (ann, puzzle) = (admit(head, "ann"), new_puzzle(head))
    for (premises, conclusion) in [("", "r1c3=2"), ("", "r1c3<>4"), ("r1c4=2", "r1c3=4")] {
      reply = post_tip(ann, puzzle, premises, conclusion)
      expect reply.status() == 422 and reply.text_at("error") == "contradicts_solution"
    }

    expect post_tip(ann, puzzle, "r1c1=5", "r1c3").status() == 400
    expect post_tip(ann, "/puzzles/none", "r1c1=5", "r1c3=4").status() == 404
    expect head.get("{puzzle}/tips").int_at("tips.size") == 0
  })
}

test "only its author and the coaches can list or remove a tip" {
  with_server(() => {
    head = log_in("head")
    (ann, bob, puzzle) = (admit(head, "ann"), admit(head, "bob"), new_puzzle(head))
    [first, second] = ["r1c3=4", "r1c3<>2"].map(conclusion => {
      "{puzzle}/tips/{post_tip(ann, puzzle, "r1c1=5", conclusion).text_at("id")}"
    }) else panic("there are two")

    expect [ann, bob, head].map(reader => reader.get("{puzzle}/tips").int_at("tips.size"))
      == [2, 0, 2]
    expect bob.delete(first).status() == 403
    expect ann.delete(first).status() == 204 and head.delete(second).status() == 204
    expect head.get("{puzzle}/tips").int_at("tips.size") == 0
  })
}

test "a tip is removed once, and only by its own puzzle's path" {
  with_server(() => {
    head = log_in("head")
    (ann, puzzle, other_puzzle) = (admit(head, "ann"), new_puzzle(head), new_puzzle(head))
    id = post_tip(ann, puzzle, "", "r1c3=4").text_at("id")
    expect ann.delete("{other_puzzle}/tips/{id}").status() == 404
    expect ann.delete("{puzzle}/tips/{id}").status() == 204
    expect ann.delete("{puzzle}/tips/{id}").status() == 404
  })
}

test "a tip outlasts its author's account, without their name" {
  with_server(() => {
    head = log_in("head")
    (ann, puzzle) = (admit(head, "ann"), new_puzzle(head))
    expect post_tip(ann, puzzle, "", "r1c3=4").text_at("author") == "ann"
    expect delete_account(ann).status() == 204
    wait(1m)
    expect head.get("{puzzle}/tips").json_at("tips.0.author") == "null"
  })
}
