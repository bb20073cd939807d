import ./samples { parse_fact }

test "each opening raises one conclusion's level by one, up to 3" {
  var hints = Hints {}
  for level in [1, 2, 3, 3] {
    hints.open(parse_fact("r5c5=5"), Moment.epoch())
    expect hints.level_of(parse_fact("r5c5=5")) == level
    expect hints.level_of(parse_fact("r5c5<>7")) == 0
  }
}

test "hints keep the order and times of their first openings, even if the clock stops or goes back" {
  var hints = Hints {}
  for (fact, second) in [("r5c5=5", 9), ("r3c9<>2", 9), ("r1c3=4", 2), ("r5c5=5", 20)] {
    hints.open(parse_fact(fact), Moment.from_seconds(second))
  }

  expect hints.by_conclusion.map((fact, hint) => "{fact} at {hint.opened_at.seconds()}")
    == ["r5c5=5 at 9", "r3c9<>2 at 9", "r1c3=4 at 2"]
}

// The facts are separated by spaces.
fn after_opening(facts: Str) -> Hints {
  var hints = Hints {}
  for fact in facts.words() { hints.open(parse_fact(fact), Moment.epoch()) }
  hints
}

test "hinted facts go by most solvers, then most revealed, then lowest row, column and digit" {
  everyones = [
    after_opening("r2c2<>1 r1c4<>1 r1c3<>9 r1c3=4 r1c3<>2 r9c2=4 r9c2=4"),
    after_opening(""),
    after_opening("r9c1=3 r9c1=3 r9c1=3 r9c2=4"),
  ]
  expect hinted_facts(everyones).map(it => "{it.fact} {it.solvers} {it.revealed}") == [
    "r9c2=4 2 0", "r9c1=3 1 1", "r1c3<>2 1 0", "r1c3=4 1 0", "r1c3<>9 1 0", "r1c4<>1 1 0",
    "r2c2<>1 1 0",
  ]
}
