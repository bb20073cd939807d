// Which tips a feed has, and in what order.
import server/scenarios
import ../main { with_server }
import ./clients { admit, log_in, new_puzzle, post_tip, upload, upload_solution }
import ./replies { expect_feed, feed_of }

with scenarios

test "each reader's feed follows their own grid, and has only this puzzle's tips" {
  with_server(() => {
    head = log_in("head")
    (ann, bob, puzzle) = (admit(head, "ann"), admit(head, "bob"), new_puzzle(head))
    _ = post_tip(head, puzzle, "r1c1=5", "r1c3=4")
    _ = post_tip(head, puzzle, "r1c3=4", "r1c4=6", "Look along the top row.")
    _ = post_tip(head, new_puzzle(head), "", "r9c1=3")
    _ = upload(ann, puzzle, "r1c3=4")
    expect feed_of(ann, puzzle) == ["r1c4=6"] and feed_of(bob, puzzle) == ["r1c3=4"]
    expect ann.get("{puzzle}/feed").text_at("tips.0.text") == "Look along the top row."
    expect ann.get("/puzzles/none/feed").status() == 404
  })
}

test "a reader with a mistake is told so, and gets no tips until it's mended" {
  with_server(() => {
    head = log_in("head")
    (ann, puzzle) = (admit(head, "ann"), new_puzzle(head))
    _ = post_tip(head, puzzle, "", "r1c3=4")
    _ = upload(ann, puzzle, "r9c1=1")
    feed = ann.get("{puzzle}/feed")
    expect feed.text_at("status") == "mistake" and feed.text_at("message").contains("mistake")
    expect feed.int_at("total") == 0 and feed.int_at("tips.size") == 0
    _ = upload(ann, puzzle, "r9c1=3")
    expect feed_of(ann, puzzle) == ["r1c3=4"]
  })
}

test "a feed's message goes by the grid and the whole feed, and not by the page" {
  with_server(() => {
    head = log_in("head")
    (ann, bob, puzzle) = (admit(head, "ann"), admit(head, "bob"), new_puzzle(head))
    feed = "{puzzle}/feed"
    expect ann.get(feed).text_at("message") == "No tip fits your grid yet."

    _ = post_tip(bob, puzzle, "", "r1c3=4")
    past_the_end = ann.get("{feed}?offset=9")
    expect past_the_end.json_at("tips") == "[]"
    for page in [ann.get(feed), past_the_end] {
      expect page.text_at("message") == "You're ready for these tips."
    }

    _ = upload(ann, puzzle, "r1c3=1")
    expect ann.get(feed).text_at("message")
      == "Your grid has a mistake. Mend it and upload it again to get more tips."
    upload_solution(ann, puzzle)
    expect ann.get(feed).text_at("message") == "You've solved this puzzle."
  })
}

test "the tips that unlock the most come first, and then the oldest" {
  with_server(() => {
    head = log_in("head")
    puzzle = new_puzzle(head)
    for conclusion in ["r1c3=4", "r1c4=6", "r1c6=8"] { _ = post_tip(head, puzzle, "", conclusion) }
    _ = post_tip(head, puzzle, "r1c6=8", "r1c7=9")
    expect feed_of(head, puzzle) == ["r1c6=8", "r1c3=4", "r1c4=6"]
    expect head.get("{puzzle}/feed").int_at("tips.0.unlocks") == 1
  })
}

test "tips with the same conclusion count as one in unlocks, and each is still shown" {
  with_server(() => {
    head = log_in("head")
    (ann, puzzle) = (admit(head, "ann"), new_puzzle(head))
    ids = [
      ("", "r5c5=5"),
      ("", "r7c9=4"),
      ("r5c5=5", "r5c2=2"),
      ("r5c5=5", "r5c2=2"),
      ("r5c2<>5", "r5c2=2"),
      ("r7c9=4", "r3c9=7"),
      ("r7c9=4", "r7c6=7"),
    ].map(((premises, conclusion)) => post_tip(head, puzzle, premises, conclusion).text_at("id"))

    expect_feed(ann.get("{puzzle}/feed"), ids, [(1, 2), (0, 1)])
    _ = upload(ann, puzzle, "r5c5=5")
    expect_feed(ann.get("{puzzle}/feed"), ids, [(1, 2), (2, 0), (3, 0), (4, 0)])
  })
}

test "a mark for a given digit is shown back, but makes no difference to the feed" {
  with_server(() => {
    head = log_in("head")
    (ann, puzzle) = (admit(head, "ann"), new_puzzle(head))
    _ = post_tip(head, puzzle, "r1c3<>1 r1c3<>2 r1c3<>5", "r1c3=4")
    _ = post_tip(head, puzzle, "", "r1c3<>5")
    _ = upload(ann, puzzle, "r1c3:45")
    expect feed_of(ann, puzzle) == ["r1c3=4"]
    expect ann.get("{puzzle}/feed").int_at("tips.0.unlocks") == 0
    expect ann.get("{puzzle}/grid").json_at("candidates") == `{"r1c3":[4,5]}`

    _ = upload(ann, puzzle, "r1c3:5")
    expect ann.get("{puzzle}/feed").text_at("status") == "mistake" and feed_of(ann, puzzle) == []
  })
}

test "placing a digit brings up a tip, even if its old marks are left in" {
  with_server(() => {
    head = log_in("head")
    (ann, puzzle) = (admit(head, "ann"), new_puzzle(head))
    _ = post_tip(head, puzzle, "r5c2<>5", "r5c2=2")
    _ = upload(ann, puzzle, "r5c2:25")
    expect feed_of(ann, puzzle) == []

    _ = upload(ann, puzzle, "r5c2:25 r5c5=5")
    expect feed_of(ann, puzzle) == ["r5c2=2"]
    report = head.get("{puzzle}/stalls")
    expect report.int_at("solvers.0.usable_tips") == 1
    expect report.json_at("solvers.0.stalled") == "null"
  })
}

test "a feed comes a page at a time" {
  with_server(() => {
    head = log_in("head")
    puzzle = new_puzzle(head)
    for conclusion in ["r1c3=4", "r1c4=6", "r1c6=8"] { _ = post_tip(head, puzzle, "", conclusion) }
    expect feed_of(head, puzzle, "?offset=1&limit=1") == ["r1c4=6"]
    expect feed_of(head, puzzle, "?offset=9") == []
    expect head.get("{puzzle}/feed?limit=1").int_at("total") == 3
  })
}
