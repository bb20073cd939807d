import ./samples { digits, make_grid, make_tip, sample_puzzle, solution }

fn shown(entries: Str, tips: [Tip]) -> List<Int> {
  Feed(sample_puzzle(), make_grid(entries), tips).entries.map(entry => Int(entry.at))
}

test "a tip is shown once the grid holds all its premises, until it holds the conclusion" {
  tips = [make_tip("r1c4=6 r1c3<>1", "r1c3=4")]
  expect shown(each("", "r1c4=6", "r1c3:24", "r1c4:6 r1c3:24"), tips) == []
  expect shown("r1c4=6 r1c3:24", tips) == [0]
  expect shown("r1c4=6 r1c3=4", tips) == []
}

test "a tip that rules out a digit is shown until the digit is gone" {
  tips = [make_tip("", "r1c3<>2")]
  expect shown(each("", "r1c3:124"), tips) == [0]
  expect shown(each("r1c3:14", "r1c3=4", "r2c3=2"), tips) == []
}

test "a mistake anywhere empties the feed" {
  feed = Feed(sample_puzzle(), make_grid(each("r9c1=1", "r9c1:12")), [make_tip("", "r1c3=4")])
  expect feed == Feed { status: :mistake, entries: [] }
}

test "a solved grid needs no tips" {
  feed = Feed(sample_puzzle(), Grid.of_givens(digits(solution)), [make_tip("", "r1c3=4")])
  expect feed == Feed { status: :solved, entries: [] }
}
