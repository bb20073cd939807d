import random
import ./cells { Digit }
import ./model
import ./samples {
  digits, drawn_grid, make_grid, make_tip, sample_puzzle, solution, true_fact, true_tip,
}

fn shown(entries: Str, tips: [Tip]) -> List<Int> {
  Feed(sample_puzzle(), make_grid(entries), tips).entries.map(entry => Int(entry.at))
}

test "a tip is shown once the grid holds all its premises, until it holds the conclusion" {
  tips = [make_tip("r1c4=6 r1c3<>1", "r1c3=4")]
  expect shown(each("", "r1c4=6", "r1c3:24", "r1c4:6 r1c3:24"), tips) == []
  expect shown("r1c4=6 r1c3:24", tips) == [0]
  expect shown("r1c4=6 r1c3=4", tips) == []
}

test "a tip that rules out a digit is shown until the digit is gone" {
  tips = [make_tip("", "r1c3<>2")]
  expect shown(each("", "r1c3:124"), tips) == [0]
  expect shown(each("r1c3:14", "r1c3=4", "r2c3=2"), tips) == []
}

test "a mistake anywhere empties the feed" {
  feed = Feed(sample_puzzle(), make_grid(each("r9c1=1", "r9c1:12")), [make_tip("", "r1c3=4")])
  expect feed == Feed { status: :mistake, entries: [] }
}

test "a solved grid needs no tips" {
  feed = Feed(sample_puzzle(), Grid.of_givens(digits(solution)), [make_tip("", "r1c3=4")])
  expect feed == Feed { status: :solved, entries: [] }
}

fn ranked(grid: Grid, tips: [Tip]) -> List<(Int, Int)> {
  Feed(sample_puzzle(), grid, tips).entries.map(entry => (Int(entry.at), Int(entry.unlocks)))
}

test "the tip that unlocks the most comes first, and ties keep their order" {
  tips = [
    make_tip("", "r9c1=3"),
    make_tip("", "r1c4=6"),
    make_tip("", "r1c3=4"),
    make_tip("", "r5c5=5"),
    make_tip("r1c4=6", "r1c6=8"),
    make_tip("r1c3=4", "r2c2=7"),
    make_tip("r1c3<>2 r2c3<>4", "r2c3=2"),  // Placing r1c3 rules out both of these.
    make_tip("r1c3=4 r1c4=6", "r1c7=9"),    // This takes two steps.
    make_tip("r1c3=4", "r1c9<>4"),          // By the time that this is ready, it's spent.
  ]
  expect ranked(make_grid(""), tips) == [(2, 2), (1, 1), (0, 0), (3, 0)]
}

test "an unlocked tip counts even if a usable one has its conclusion" {
  tips = [make_tip("", "r5c2=2"), make_tip("", "r5c5=5"), make_tip("r5c5=5", "r5c2=2")]
  expect ranked(make_grid(""), tips) == [(1, 1), (0, 0)]
}

test "a copy of a tip changes no tip's unlocks, and is shown whenever the original is" (seed: u64) {
  var rng = random.new(seed)
  (grid, tips) = (drawn_grid(edit rng), List.filled_by(30, _ => true_tip(edit rng)))
  copied = rng.below(30)
  before = ranked(grid, tips)
  added = before.filter(((at, _)) => at == copied).map(((_, unlocks)) => (30, unlocks))
  expect ranked(grid, tips + [tips[copied]]).sorted() == (before + added).sorted()
}

test "the feed agrees with a plain version, and following it never makes a mistake" (seed: u64) {
  var rng = random.new(seed), grid = make_grid("")
  tips = List.filled_by(30, _ => true_tip(edit rng))

  // Some readers have out-of-date marks, and some a mistake.
  for _ in 0..rng.below(4) {
    marks = List.filled_by(9, at => Digit(at + 1)).filter(_ => rng.below(5) > 0)
    grid.squares[true_fact(edit rng).cell] = :penciled(marks)
  }

  loop {
    feed = ranked(grid, tips)
    expect feed == model.expected_feed(grid, tips)
    expect (grid.status(sample_puzzle()) is :mistake) == model.has_mistake(grid)
    (at, _) = rng.choice(feed) else break
    grid = model.follow(grid, tips[at].conclusion)
    expect not model.has_mistake(grid)
  }
}

test "a mark for a digit that its cell sees makes no difference to a feed" (seed: u64) {
  var rng = random.new(seed)
  (grid, tips) = (drawn_grid(edit rng), List.filled_by(30, _ => true_tip(edit rng)))
  if model.has_mistake(grid) { return }

  var tidied = copy grid
  for cell, square in grid.squares {
    if square is :penciled(_) {
      tidied.squares[cell] = :penciled(model.possible_digits(grid, cell))
    }
  }

  expect Feed(sample_puzzle(), grid, tips) == Feed(sample_puzzle(), tidied, tips)
}
