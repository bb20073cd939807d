// Why neither kind of choice in `narrowest_choice` misses a solution.
part of uniqueness

proof fn open_placements_suffice(digits: Digits, cell: Cell, candidates: [Placement]) {
  require digits.cells[cell] is none
  require every digit: Digit {
    if is_open(digits, Placement { cell, digit }) { candidates.has(Placement { cell, digit }) }
  }

  claim misses_no_solution(candidates, digits)

  prove every other: Puzzle {
    if completes(other, digits) {
      candidates.has(Placement { cell, digit: other.solution[cell] })
    }
  }
}

// The nine cells of a unit.
spec fn cell_in(unit: Int, at: Int) -> Cell {
  require 0 <= unit < 27, 0 <= at < 9
  claim is_in(result, unit)

  if unit < 9 {
    Cell(unit * 9 + at)
  } else if unit < 18 {
    Cell(at * 9 + unit - 9)
  } else {
    Cell((unit - 18) / 3 * 27 + (unit - 18) % 3 * 3 + at / 3 * 9 + at % 3)
  }
}

// Nine different digits are all the digits.
proof fn every_unit_has_every_digit(puzzle: Puzzle, unit: Int, digit: Digit) {
  require 0 <= unit < 27
  claim any cell: Cell { is_in(cell, unit) and puzzle.solution[cell] == digit }

  spec cells = range_list(0, 9).map(at => cell_in(unit, at))

  // They're all each other's peers, which is why their digits differ.
  prove every i in 0..9 {
    every j in 0..i { are_peers(cells[i], cells[j]) }
  }

  pigeonhole_in_range(cells, cell => Int(puzzle.solution[cell]), 1, 10)
}

proof fn places_suffice(digits: Digits, places: [List<Placement>], unit: Int, digit: Digit) {
  require 0 <= unit < 27, places.size == 27 * 9, not unit_has(digits, unit, digit)
  require every placement: Placement {
    if is_open(digits, placement) { is_listed(places, placement) }
  }

  claim misses_no_solution(places[unit * 9 + digit - 1], digits)

  prove every other: Puzzle {
    if completes(other, digits) {
      any choice in places[unit * 9 + digit - 1] { other.solution[choice.cell] == choice.digit }
    }
  } by {
    every_unit_has_every_digit(other, unit, digit)
    prove every cell: Cell {
      if is_in(cell, unit) and other.solution[cell] == digit {
        places[unit * 9 + digit - 1].has(Placement { cell, digit })
      }
    }
  }
}
