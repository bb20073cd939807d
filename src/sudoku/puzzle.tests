import ./samples { digits, givens, sample_puzzle, solution }

test "a puzzle keeps its givens and its solution" {
  expect "{sample_puzzle().givens}" == givens
  expect sample_puzzle().solution[..3] == [5, 3, 4]
}

test "a solution has to be complete" {
  expect Puzzle(digits(givens), digits(solution[..80] + ".")) fails :solution_has_gap
}

test "a solution can't repeat a digit in a row, in a column or in a box" {
  in_columns = "35" + solution[2..]
  in_rows = "6" + solution[1..9] + "5" + solution[10..]
  in_boxes = List.filled_by(81, cell => "{(cell / 9 + cell % 9) % 9 + 1}").join("")
  flawed = digits(each(in_columns, in_rows, in_boxes))
  expect Puzzle(flawed, flawed) fails :solution_repeats_digit
}

test "the givens have to be part of the solution" {
  expect Puzzle(digits(givens[..80] + "1"), digits(solution)) fails :given_differs
}
