test "every fact reads back from its text" {
  for cell in 0..81 {
    for digit in 1..=9 {
      for kind in Kind.all {
        fact = Fact { cell: Cell(cell), kind, digit: Digit(digit) }
        expect Fact.read("{fact}") == fact
      }
    }
  }
}

test "a fact names its row and then its column" {
  expect Fact.read("r2c3=4") == Fact { cell: 11, kind: :placed, digit: 4 }
  expect Fact.read("r9c9<>1") == Fact { cell: 80, kind: :ruled_out, digit: 1 }
}

test "anything else isn't a fact" {
  text = each("", "r1c1", "r1c1=", "r0c1=1", "r1c10=1", "r1c1=0", "r1c1=12", "r1c1<>=1", "r1c1=é")
  expect Fact.read(text) is none
}
