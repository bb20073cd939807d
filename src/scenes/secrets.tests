// What a caller mustn't be able to tell. Most of these run two servers that differ only in a
// secret, and compare every byte that they send.
import server/scenarios { anonymous }
import server/two_worlds
import ../main { with_server }
import ./clients {
  admit, log_in, new_puzzle, open_tip, post_puzzle, post_tip, set_role, sign_up, upload,
}
import ./lesson { Lesson, Team }
import ./replies { feed_of, levels_of }

with scenarios

test "a solver can't tell whether someone else has a grid, or what's in it" {
  set_time_limit(5m)
  is_first_upload = each(true, false)
  two_worlds.run(with_server, worlds => {
    head = log_in("head")
    (ann, bob, outsider) = (admit(head, "ann"), admit(head, "bob"), sign_up("zed"))
    puzzle = new_puzzle(head)
    tip_id = post_tip(ann, puzzle, "", "r1c3=4").text_at("id")
    _ = post_tip(bob, puzzle, "r1c3=4", "r1c4=6")
    outsiders = [bob, outsider, anonymous()]
    if is_first_upload {
      _ = worlds.secretly(owner: ann, outsiders, () => upload(ann, puzzle, "r1c3=4 r1c4:26"))
    } else {
      _ = worlds.secretly_either(
        owner: ann,
        outsiders,
        first: () => upload(ann, puzzle, "r1c3=4 r1c4:26"),
        second: () => upload(ann, puzzle, "r1c3=2"),
      )
    }

    // Bob has no grid at first, and then the one that Ann may have.
    _ = feed_of(bob, puzzle)
    for other in outsiders { _ = open_tip(other, puzzle, tip_id) }
    _ = upload(bob, puzzle, "r1c3=4 r1c4:26")
    _ = post_tip(bob, puzzle, "r1c3=4", "r1c6=8")
    worlds.also_get(["{puzzle}/feed?limit=1", "{puzzle}/tips?limit=1"])
  })
}

test "a solver can't tell what someone else has opened, even of their own tips" {
  set_time_limit(5m)
  two_worlds.run(with_server, worlds => {
    Team { head, ann, bob, cyd } = Team()
    Lesson { puzzle, p, .. } = Lesson(head, bob)
    _ = worlds.secretly(owner: ann, outsiders: [bob, cyd], () => open_tip(ann, puzzle, p))
    for other in [bob, cyd] {
      expect levels_of(other, puzzle) == [0, 0, 0]
      expect open_tip(other, puzzle, p).int_at("level") == 1
      _ = upload(other, puzzle, "r1c3=4")
    }

    for other in [bob, cyd] { _ = post_tip(other, puzzle, "", "r5c5=5") }
  })
}

test "a solver can't tell two tips apart by fields that are above their level" {
  set_time_limit(5m)
  (level, premises, conclusion) =
    each((0, "r1c1=5", "r1c3=4"), (1, "r1c1=5", "r4c4=7"), (2, "r5c4=8", "r6c4<>5"))

  // One more opening is meant to tell. So is a trial tip once there's a level to share, as below.
  var except: List<Str> = ["POST /puzzles/:id/feed/:tip_id/open"]
  if level > 0 { except.push("POST /puzzles/:id/tips") }
  two_worlds.run(with_server, worlds => {
    head = log_in("head")
    (ann, bob) = (admit(head, "ann"), admit(head, "bob"))
    puzzle = new_puzzle(head, guided: true)
    posted = worlds.secretly_either(
      owner: bob,
      outsiders: [ann],
      first: () => post_tip(bob, puzzle, "r5c4=8", "r6c4=9", "Look at the middle."),
      second: () => post_tip(bob, puzzle, premises, conclusion, "Look again."),
    )

    for _ in 0..level {
      expect open_tip(ann, puzzle, posted.text_at("id")).status() == 200
    }

    expect levels_of(ann, puzzle) == [level]
    _ = upload(ann, puzzle, "r9c1=3")
    _ = post_tip(ann, puzzle, "", "r9c2=4")
  }, except)
}

test "a trial tip that guesses a covered conclusion shares its level, as README.md warns" {
  with_server(() => {
    Team { head, ann, bob, .. } = Team()
    Lesson { puzzle, q, .. } = Lesson(head, bob)
    _ = open_tip(ann, puzzle, q)
    for guess in ["r3c9<>4", "r3c9<>2"] { _ = post_tip(ann, puzzle, "", guess) }
    expect levels_of(ann, puzzle) == [0, 0, 1, 0, 1]
  })
}

test "an outsider can't tell that there's a puzzle" {
  set_time_limit(5m)
  two_worlds.run(with_server, worlds => {
    head = log_in("head")
    dismissed = admit(head, "ann")
    expect set_role(head, dismissed, "outsider").status() == 200
    outsiders = [dismissed, sign_up("zed"), anonymous()]
    id = worlds.secretly(owner: head, outsiders, () => post_puzzle(head)).text_at("id")
    for outsider in outsiders {
      _ = post_tip(outsider, "/puzzles/{id}", "", "r1c3=2")
      _ = upload(outsider, "/puzzles/{id}", "r1c3=2")
      _ = open_tip(outsider, "/puzzles/{id}", "none")
    }
  })
}

// The givens settle the solution, so two worlds can't differ in that alone.
test "a solver is told the same of any mistake, and of any false tip" {
  with_server(() => {
    head = log_in("head")
    (ann, puzzle) = (admit(head, "ann"), new_puzzle(head))
    _ = post_tip(head, puzzle, "", "r1c3=4")
    feeds = ["r1c3=2", "r9c1=1", "r1c3:12", "r1c1=1", "r1c3=1 r1c4=2"].map(entries => {
      _ = upload(ann, puzzle, entries)
      ann.get("{puzzle}/feed").body
    })

    refusals = [
      ("", "r1c3=2"),
      ("", "r9c1<>3"),
      ("r1c4=2", "r1c3=4"),
      ("r1c4=2 r1c6=2", "r1c3=1"),
    ].map(((premises, conclusion)) => post_tip(ann, puzzle, premises, conclusion).body)
    expect Set.of(feeds).size == 1 and Set.of(refusals).size == 1
  })
}
