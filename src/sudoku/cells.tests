fn peers_of(cell: Cell) -> List<Int> {
  List.filled_by(81, other => other).filter(other => are_peers(cell, Cell(other)))
}

test "a cell's peers are the rest of its row, its column and its box" {
  expect peers_of(14)
    == [3, 4, 5, 9, 10, 11, 12, 13, 15, 16, 17, 21, 22, 23, 32, 41, 50, 59, 68, 77]
  for cell in 0..81 { expect peers_of(Cell(cell)).size == 20 }
}

test "digits read back from their text" (digits: Digits) {
  expect Digits.read("{digits}") == digits
}

test "digits are exactly 81 digits or gaps" {
  expect Digits.read("0".repeat(81)) == Digits.read(".".repeat(81))
  expect Digits.read(".".repeat(each(0, 80, 82))) is none
  expect Digits.read(".".repeat(80) + each("x", " ", ":")) is none
  expect Digits.read(".".repeat(79) + "é") is none
}
