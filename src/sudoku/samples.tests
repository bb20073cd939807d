// The puzzle that most tests use.
//
//     5 3 . | . 7 . | . . .      5 3 4 | 6 7 8 | 9 1 2
//     6 . . | 1 9 5 | . . .      6 7 2 | 1 9 5 | 3 4 8
//     . 9 8 | . . . | . 6 .      1 9 8 | 3 4 2 | 5 6 7
//     ------+-------+------      ------+-------+------
//     8 . . | . 6 . | . . 3      8 5 9 | 7 6 1 | 4 2 3
//     4 . . | 8 . 3 | . . 1      4 2 6 | 8 5 3 | 7 9 1
//     7 . . | . 2 . | . . 6      7 1 3 | 9 2 4 | 8 5 6
//     ------+-------+------      ------+-------+------
//     . 6 . | . . . | 2 8 .      9 6 1 | 5 3 7 | 2 8 4
//     . . . | 4 1 9 | . . 5      2 8 7 | 4 1 9 | 6 3 5
//     . . . | . 8 . | . 7 9      3 4 5 | 2 8 6 | 1 7 9
import random
import ./cells { Cell, CellName, Digit, Digits }
import ./facts { Fact }
import ./grid { Grid }
import ./puzzle { Puzzle }
import ./tip { Tip }

pub const givens =
  "53..7....6..195....98....6.8...6...34..8.3..17...2...6.6....28....419..5....8..79"

pub const solution =
  "534678912672195348198342567859761423426853791713924856961537284287419635345286179"

pub fn digits(text: Str) -> Digits { Digits.read(text) else panic("these aren't 81 digits") }

pub fn sample_puzzle() -> Puzzle {
  Puzzle(digits(givens), digits(solution)) catch _ { panic("the sample is flawed") }
}

pub fn parse_fact(text: Str) -> Fact { Fact.read(text) else panic("this isn't a fact") }

// The premises are separated by spaces.
pub fn make_tip(premises: Str, conclusion: Str) -> Tip {
  Tip {
    premises: premises.words().map(word => parse_fact(word)),
    conclusion: parse_fact(conclusion),
  }
}

// The sample's givens, with entries such as "r1c3=4" for a digit and "r1c4:26" for marks.
pub fn make_grid(entries: Str) -> Grid {
  var grid = Grid.of_givens(digits(givens))
  for entry in entries.words() {
    name = CellName.read(entry[..4]) else panic("this isn't a cell")
    marks = entry.bytes[5..].map(byte => Digit(byte - '0'))
    grid.squares[name.cell] = if entry[4] == '=' { :filled(marks[0]) } else { :penciled(marks) }
  }

  grid
}

// A true fact about one of a few cells, so that facts often meet.
pub fn true_fact(edit rng: random.Rng) -> Fact {
  cell = [2, 3, 5, 10, 11, 18, 29, 40][rng.below(8)]
  right = Digit(solution[cell] - '0')
  digit = if rng.below(4) == 0 { right } else { Digit(rng.below(9) + 1) }
  Fact { cell: Cell(cell), kind: if digit == right { :placed } else { :ruled_out }, digit }
}

pub fn true_tip(edit rng: random.Rng) -> Tip {
  premises = List.filled_by(rng.below(4), _ => true_fact(edit rng))
  Tip { premises, conclusion: true_fact(edit rng) }
}

// A grid that's solved, or has a few entries in the cells of `true_fact`. Some of those are wrong.
pub fn drawn_grid(edit rng: random.Rng) -> Grid {
  var grid = Grid.of_givens(digits(if rng.below(6) == 0 { solution } else { givens }))
  for _ in 0..rng.below(5) {
    cell = true_fact(edit rng).cell
    grid.squares[cell] = match rng.below(10) {
      0 => :filled(Digit(rng.below(9) + 1))
      1..=5 => :filled(Digit(solution[cell] - '0'))
      else => {
        gone = List.filled_by(rng.below(4), _ => rng.below(9) + 1)
        :penciled(List.filled_by(9, at => Digit(at + 1)).filter(digit => not gone.has(Int(digit))))
      }
    }
  }

  grid
}
