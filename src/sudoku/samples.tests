// The puzzle that most tests use.
//
//     5 3 . | . 7 . | . . .      5 3 4 | 6 7 8 | 9 1 2
//     6 . . | 1 9 5 | . . .      6 7 2 | 1 9 5 | 3 4 8
//     . 9 8 | . . . | . 6 .      1 9 8 | 3 4 2 | 5 6 7
//     ------+-------+------      ------+-------+------
//     8 . . | . 6 . | . . 3      8 5 9 | 7 6 1 | 4 2 3
//     4 . . | 8 . 3 | . . 1      4 2 6 | 8 5 3 | 7 9 1
//     7 . . | . 2 . | . . 6      7 1 3 | 9 2 4 | 8 5 6
//     ------+-------+------      ------+-------+------
//     . 6 . | . . . | 2 8 .      9 6 1 | 5 3 7 | 2 8 4
//     . . . | 4 1 9 | . . 5      2 8 7 | 4 1 9 | 6 3 5
//     . . . | . 8 . | . 7 9      3 4 5 | 2 8 6 | 1 7 9
import ./cells { CellName, Digit, Digits }
import ./facts { Fact }
import ./grid { Grid }
import ./puzzle { Puzzle }
import ./tip { Tip }

pub const givens =
  "53..7....6..195....98....6.8...6...34..8.3..17...2...6.6....28....419..5....8..79"

pub const solution =
  "534678912672195348198342567859761423426853791713924856961537284287419635345286179"

pub fn digits(text: Str) -> Digits { Digits.read(text) else panic("these aren't 81 digits") }

pub fn sample_puzzle() -> Puzzle {
  Puzzle(digits(givens), digits(solution)) catch _ { panic("the sample is flawed") }
}

pub fn parse_fact(text: Str) -> Fact { Fact.read(text) else panic("this isn't a fact") }

// The premises are separated by spaces.
pub fn make_tip(premises: Str, conclusion: Str) -> Tip {
  Tip {
    premises: premises.words().map(word => parse_fact(word)),
    conclusion: parse_fact(conclusion),
  }
}

// The sample's givens, with entries such as "r1c3=4" for a digit and "r1c4:26" for marks.
pub fn make_grid(entries: Str) -> Grid {
  var grid = Grid.of_givens(digits(givens))
  for entry in entries.words() {
    name = CellName.read(entry[..4]) else panic("this isn't a cell")
    marks = entry.bytes[5..].map(byte => Digit(byte - '0'))
    grid.squares[name.cell] = if entry[4] == '=' { :filled(marks[0]) } else { :penciled(marks) }
  }

  grid
}
