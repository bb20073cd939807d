// The geometry of a 9 by 9 grid.

// Cells are numbered row by row, from the top left.
pub type Cell = u8 where it < 81
pub type Digit = u8 where 1 <= it <= 9

pub fn row_of(cell: Cell) -> Int { Int(cell) / 9 }

pub fn column_of(cell: Cell) -> Int { Int(cell) % 9 }

pub fn box_of(cell: Cell) -> Int { row_of(cell) / 3 * 3 + column_of(cell) / 3 }

// Peers are two cells in the same row, column or box, which therefore can't hold the same digit.
pub fn are_peers(a: Cell, b: Cell) -> Bool {
  // Three rows make a band of 27 cells, and the boxes cut each band after every third column.
  claim result
    == (a != b
      and (a / 9 == b / 9 or a % 9 == b % 9 or (a / 27 == b / 27 and a % 9 / 3 == b % 9 / 3)))

  a != b and (row_of(a) == row_of(b) or column_of(a) == column_of(b) or box_of(a) == box_of(b))
}

// A cell as solvers write it, from "r1c1" at the top left to "r9c9".
pub data CellName { cell: Cell }

pub CellName is Shown {
  fn text(self) -> Text { "r{row_of(@cell) + 1}c{column_of(@cell) + 1}" }
}

pub CellName is FromText {
  misfit = "must be a cell from r1c1 to r9c9"

  fn read(text: Str) -> CellName? {
    ['r', row, 'c', column] = text.bytes else return none
    CellName { cell: (try parse_digit(row) - 1) * 9 + (try parse_digit(column) - 1) }
  }
}

// A digit or a gap for each cell. As text, it's 81 characters, with "." or "0" for a gap.
pub data Digits { cells: [Digit?; 81] }

pub Digits is Shown {
  fn text(self) -> Text {
    @cells.map(cell => if cell is some(digit) { "{digit}" } else { "." }).join("")
  }
}

pub Digits is FromText {
  misfit = "must be 81 characters, each 1 to 9, or . or 0 for an empty cell"

  fn read(text: Str) -> Digits? {
    claim (result is not none)
      == (text.size == 81 and every byte in text.bytes { byte is '.' | '0'..='9' })
    claim if result is some(digits) {
      every cell in 0..81 {
        (digits.cells[cell] else 0) == if text[cell] == '.' { 0 } else { text[cell] - '0' }
      }
    }

    if text.size != 81 { return none }
    var cells: [Digit?; 81] = [none; 81]
    for cell, byte in text.bytes {
      if byte is not '.' | '0' { cells[cell] = try parse_digit(byte) }
    }

    Digits { cells }
  }
}

pub fn parse_digit(byte: u8) -> Digit? {
  if byte is '1'..='9' { Digit(byte - '0') } else { none }
}
