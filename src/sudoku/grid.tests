import ./samples { digits, givens, make_grid, parse_fact, sample_puzzle, solution }

fn holds(grid: Grid, fact: Str) -> Bool { grid.holds(parse_fact(fact)) }

test "a filled cell holds its digit, and rules out the others" {
  grid = make_grid("r1c3=4")
  expect holds(grid, each("r1c3=4", "r1c3<>1", "r1c3<>2"))
  expect not holds(grid, each("r1c3<>4", "r1c3=2"))
}

test "a cell with no marks rules out the digits in its row, column and box" {
  grid = make_grid("")
  expect holds(grid, each("r1c3<>7", "r4c2<>9", "r1c3<>6"))
  expect not holds(grid, each("r1c3<>1", "r1c3<>2", "r1c3<>4", "r1c3=4"))
}

test "a penciled cell rules out what its marks leave out, and the digits that it sees" {
  grid = make_grid("r1c3:47 r1c4:6")
  expect holds(grid, each("r1c3<>1", "r1c3<>2"))
  expect holds(grid, "r1c3<>7")  // The row has a 7, though the solver hasn't rubbed out the mark.
  expect not holds(grid, each("r1c3<>4", "r1c3=4", "r1c4=6"))  // One mark isn't a placed digit.
}

test "a mark is overruled by a digit in its row, column or box, and by nothing else" {
  expect holds(make_grid("r4c2:123456789"), each("r4c2<>6", "r4c2<>9", "r4c2<>7"))
  expect not holds(make_grid("r4c2:123456789 r4c3:1 r5c2:2"), each("r4c2<>1", "r4c2<>2"))
}

test "a wrong digit, a changed given and marks without the right digit are mistakes" {
  expect make_grid(each("r1c3=2", "r1c1=1", "r1c3:12", "r9c7=3")).status(sample_puzzle())
    == :mistake
  expect make_grid(each("", "r1c3=4", "r1c3:4", "r1c3:123456789")).status(sample_puzzle())
    == :in_progress
  expect Grid.of_givens(digits(solution)).status(sample_puzzle()) == :solved
  expect Grid.of_givens(digits(solution[..80] + "1")).status(sample_puzzle()) == :mistake
}

test "an upload may leave out givens, and its empty or covered marks are dropped" {
  marks: List<(CellName, Marks)> = [(CellName { cell: 0 }, [1]), (CellName { cell: 2 }, [])]
  expect Grid(digits(givens), digits(".".repeat(81)), Map.of_pairs(marks)) == make_grid("")
}

test "a grid is made again from its digits and candidates" {
  grid = make_grid("r1c3=4 r1c4:26")
  expect "{grid.digits()}" == "534" + givens[3..]
  expect Grid(digits(givens), grid.digits(), grid.candidates()) == grid
}
