// Posting, listing and removing tips.
import server/scenarios { wait }
import ../main { with_server }
import ./clients { admit, delete_account, log_in, new_puzzle, post_tip }
import ./replies { expect_bad_field, texts_in }

with scenarios

test "a tip that contradicts the solution is refused" {
  with_server(() => {
    head = log_in("head")
    (ann, puzzle) = (admit(head, "ann"), new_puzzle(head))
    for (premises, conclusion) in [("", "r1c3=2"), ("", "r1c3<>4"), ("r1c4=2", "r1c3=4")] {
      reply = post_tip(ann, puzzle, premises, conclusion)
      expect reply.status() == 422 and reply.text_at("error") == "contradicts_solution"
    }

    expect post_tip(ann, puzzle, "r1c1=5", "r1c3").status() == 400
    expect post_tip(ann, "/puzzles/none", "r1c1=5", "r1c3=4").status() == 404
    expect head.get("{puzzle}/tips").int_at("tips.size") == 0
  })
}

test "a tip has up to 2,000 characters of text, and 729 premises" {
  with_server(() => {
    head = log_in("head")
    (ann, puzzle) = (admit(head, "ann"), new_puzzle(head))
    expect post_tip(ann, puzzle, "", "r1c3=4", "é".repeat(2_000)).status() == 201
    expect_bad_field(post_tip(ann, puzzle, "", "r1c3=4", "é".repeat(2_001)), "text")
    expect post_tip(ann, puzzle, "r1c1=5 ".repeat(729), "r1c3=4").status() == 201
    expect_bad_field(post_tip(ann, puzzle, "r1c1=5 ".repeat(730), "r1c3=4"), "premises")
  })
}

test "tips are listed oldest first, and a solver's pages skip other people's" {
  with_server(() => {
    head = log_in("head")
    (ann, bob, puzzle) = (admit(head, "ann"), admit(head, "bob"), new_puzzle(head))
    for (author, conclusion) in [
      (ann, "r1c3=4"),
      (bob, "r1c4=6"),
      (bob, "r1c6=8"),
      (ann, "r1c7=9"),
    ] {
      _ = post_tip(author, puzzle, "", conclusion)
    }

    first = ann.get("{puzzle}/tips?limit=1")
    second = ann.get("{puzzle}/tips?limit=1&from={first.text_at("next")}")
    expect texts_in(first, "tips", "conclusion") == ["r1c3=4"]
    expect texts_in(second, "tips", "conclusion") == ["r1c7=9"] and second.json_at("next") == "null"
    expect texts_in(head.get("{puzzle}/tips"), "tips", "conclusion")
      == ["r1c3=4", "r1c4=6", "r1c6=8", "r1c7=9"]
  })
}

test "only its author and the coaches can list or remove a tip" {
  with_server(() => {
    head = log_in("head")
    (ann, bob, puzzle) = (admit(head, "ann"), admit(head, "bob"), new_puzzle(head))
    [first, second] = ["r1c3=4", "r1c3<>2"].map(conclusion => {
      "{puzzle}/tips/{post_tip(ann, puzzle, "r1c1=5", conclusion).text_at("id")}"
    }) else panic("there are two")

    expect [ann, bob, head].map(reader => reader.get("{puzzle}/tips").int_at("tips.size"))
      == [2, 0, 2]
    expect bob.delete(first).status() == 403
    expect ann.delete(first).status() == 204 and head.delete(second).status() == 204
    expect head.get("{puzzle}/tips").int_at("tips.size") == 0
  })
}

test "a tip is removed once, and only by its own puzzle's path" {
  with_server(() => {
    head = log_in("head")
    (ann, puzzle, other_puzzle) = (admit(head, "ann"), new_puzzle(head), new_puzzle(head))
    id = post_tip(ann, puzzle, "", "r1c3=4").text_at("id")
    expect ann.delete("{other_puzzle}/tips/{id}").status() == 404
    expect ann.delete("{puzzle}/tips/{id}").status() == 204
    expect ann.delete("{puzzle}/tips/{id}").status() == 404
  })
}

test "a tip outlasts its author's account, without their name" {
  with_server(() => {
    head = log_in("head")
    (ann, puzzle) = (admit(head, "ann"), new_puzzle(head))
    expect post_tip(ann, puzzle, "", "r1c3=4").text_at("author") == "ann"
    expect delete_account(ann).status() == 204
    wait(1m)
    expect head.get("{puzzle}/tips").json_at("tips.0.author") == "null"
  })
}
