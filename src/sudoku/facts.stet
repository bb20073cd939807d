// The facts that tips are made of.
import ./cells { are_peers, Cell, CellName, Digit, parse_digit }

pub table Kind | sign: Str {
  placed       | "="
  ruled_out    | "<>"
}

// As text, "r1c3=4" says that row 1, column 3 is a 4, and "r1c3<>2" that it isn't a 2.
pub data Fact { cell: Cell, kind: Kind, digit: Digit }

// Whether writing this fact into a grid makes it hold `other`. A solver who places a digit rules
// out the cell's other digits, and that digit in its peers.
pub fn Fact.implies(self, other: Fact) -> Bool {
  if @kind is :ruled_out or other.kind is :placed { return self == other }
  if @digit == other.digit { are_peers(@cell, other.cell) } else { @cell == other.cell }
}

pub Fact is Shown {
  fn text(self) -> Text { "{CellName { cell: @cell }}{@kind.sign}{@digit}" }
}

pub Fact is FromText {
  misfit = "must be a fact such as r1c3=4 or r1c3<>2"

  fn read(text: Str) -> Fact? {
    for kind in Kind.all {
      (name, rest) = text.cut_text(kind.sign)
      [digit] = (rest else continue).bytes else return none
      return Fact { cell: (try CellName.read(name)).cell, kind, digit: try parse_digit(digit) }
    }

    none
  }
}
