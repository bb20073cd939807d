// Whether a puzzle has just one solution. With a second, a correct grid could be called a mistake.
part uniqueness_proofs

import ./cells { are_peers, box_of, Cell, column_of, Digit, Digits, row_of }
import ./grid { Grid }
import ./puzzle { Puzzle }

// Whether the solution of `other` has all of these digits.
spec fn completes(other: Puzzle, digits: Digits) -> Bool {
  every cell: Cell {
    if digits.cells[cell] is some(digit) { other.solution[cell] == digit }
  }
}

pub fn has_one_solution(puzzle: Puzzle) -> Bool {
  claim every other: Puzzle {
    if result and other.givens == puzzle.givens { other.solution == puzzle.solution }
  }

  not leads_to_other_solution(puzzle, puzzle.givens)
}

// A grid that's right by any solution of the givens isn't called a mistake by the stored one.
pub proof fn a_correct_grid_is_never_a_mistake(puzzle: Puzzle, other: Puzzle, grid: Grid) {
  require has_one_solution(puzzle), other.givens == puzzle.givens
  claim if grid.status(other) is not :mistake { grid.status(puzzle) is not :mistake }
}

data Placement { cell: Cell, digit: Digit }

fn leads_to_other_solution(puzzle: Puzzle, digits: Digits) -> Bool {
  claim every other: Puzzle {
    if completes(other, digits) and other.solution != puzzle.solution { result }
  }

  choices = narrowest_choice(digits) else return digits != puzzle.solved()

  // A puzzle with few givens has other solutions close to the known one, so looking there first
  // avoids a long search of dead ends.
  ordered = choices.sorted_by(choice => choice.digit != puzzle.solution[choice.cell])
  for choice in ordered {
    var next = copy digits
    next.cells[choice.cell] = choice.digit

    // allow(may-not-terminate): each call fills in one more of the 81 cells.
    if leads_to_other_solution(puzzle, next) { return true }
  }

  false
}

// Whether every way to complete these digits makes one of these placements.
spec fn misses_no_solution(choices: [Placement], digits: Digits) -> Bool {
  every other: Puzzle {
    if completes(other, digits) {
      any choice in choices { other.solution[choice.cell] == choice.digit }
    }
  }
}

// Any solution has exactly one of an empty cell's candidates, and exactly one of the places for a
// digit that a unit lacks. Returns the shortest such list, or none if the grid is full.
fn narrowest_choice(digits: Digits) -> List<Placement>? {
  claim if result is some(choices) {
    misses_no_solution(choices, digits)
  } else {
    every cell: Cell { digits.cells[cell] is not none }
  }

  is_used = used_digits(digits)
  var choices = List<List<Placement>>(), places = List.filled(27 * 9, List<Placement>())
  for cell, entry in digits.cells {
    invariant every done in 0..cell { digits.cells[done] is not none or choices.size > 0 }
    invariant every placement: Placement {
      if placement.cell < cell and is_open(digits, placement) { is_listed(places, placement) }
    }

    if entry is not none { continue }
    candidates = candidates_for(Cell(cell), is_used)

    prove misses_no_solution(candidates, digits) by {
      open_placements_suffice(digits, Cell(cell), candidates)
    }

    if candidates.size <= 1 { return candidates }
    add_places(edit places, candidates)
    choices.push(candidates)
  }

  spec all_places = places
  for at, placements in take places {
    invariant every listed in choices { misses_no_solution(listed, digits) }

    if not is_used[at / 9][at % 9] {
      proof places_suffice(digits, all_places, at / 9, Digit(at % 9 + 1))
      choices.push(placements)
    }
  }

  choices.min_by(placements => placements.size)
}

// For each unit, whether it has each digit.
fn used_digits(digits: Digits) -> [[Bool; 9]; 27] {
  claim every unit in 0..27 {
    every digit: Digit { result[unit][digit - 1] == unit_has(digits, unit, digit) }
  }

  var is_used = [[false; 9]; 27]
  for cell, entry in digits.cells {
    invariant every unit in 0..27 {
      every digit: Digit {
        is_used[unit][digit - 1] == any done: Cell {
          done < cell and is_in(done, unit) and digits.cells[done] == digit
        }
      }
    }

    digit = entry else continue
    for unit in units_of(Cell(cell)) { is_used[unit][digit - 1] = true }
  }

  is_used
}

fn candidates_for(cell: Cell, is_used: [[Bool; 9]; 27]) -> List<Placement> {
  claim every digit: Digit {
    result.has(Placement { cell, digit })
      or any unit in 0..27 { is_in(cell, unit) and is_used[unit][digit - 1] }
  }

  units = units_of(cell)
  var candidates = List<Placement>()
  for digit in 1..10 {
    if units.any(unit => is_used[unit][digit - 1]) { continue }
    candidates.push(Placement { cell, digit: Digit(digit) })
  }

  candidates
}

// `places` has a list for each unit and digit.
fn add_places(edit places: List<List<Placement>>, candidates: [Placement]) {
  require places.size == 27 * 9
  claim places.size == 27 * 9
  claim every placement: Placement {
    if is_listed(old places, placement) or candidates.has(placement) {
      is_listed(places, placement)
    }
  }

  for placement in candidates {
    for unit in units_of(placement.cell) { places[unit * 9 + placement.digit - 1].push(placement) }
  }
}

// The 27 units are the rows, then the columns, then the boxes.
fn units_of(cell: Cell) -> [Int; 3] { [row_of(cell), 9 + column_of(cell), 18 + box_of(cell)] }

spec fn is_in(cell: Cell, unit: Int) -> Bool {
  unit == row_of(cell) or unit == 9 + column_of(cell) or unit == 18 + box_of(cell)
}

spec fn unit_has(digits: Digits, unit: Int, digit: Digit) -> Bool {
  any cell: Cell { is_in(cell, unit) and digits.cells[cell] == digit }
}

// Whether the cell is empty, and none of its units has the digit yet.
spec fn is_open(digits: Digits, placement: Placement) -> Bool {
  digits.cells[placement.cell] is none and every unit in 0..27 {
    if is_in(placement.cell, unit) { not unit_has(digits, unit, placement.digit) }
  }
}

spec fn is_listed(places: [List<Placement>], placement: Placement) -> Bool {
  places.size == 27 * 9 and every unit in 0..27 {
    if is_in(placement.cell, unit) { places[unit * 9 + placement.digit - 1].has(placement) }
  }
}
