// Whether a puzzle has just one solution. With a second, a correct grid could be called a mistake.
import ./cells { box_of, Cell, column_of, Digit, Digits, row_of }
import ./puzzle { Puzzle }

pub fn has_one_solution(puzzle: Puzzle) -> Bool {
  not leads_to_other_solution(puzzle, puzzle.givens)
}

data Placement { cell: Cell, digit: Digit }

fn leads_to_other_solution(puzzle: Puzzle, digits: Digits) -> Bool {
  choices = narrowest_choice(digits) else return digits != puzzle.solved()

  // A puzzle with few givens has other solutions close to the known one, so looking there first
  // avoids a long search of dead ends.
  for choice in choices.sorted_by(choice => choice.digit != puzzle.solution[choice.cell]) {
    var next = copy digits
    next.cells[choice.cell] = choice.digit

    // allow(may-not-terminate): each call fills in one more of the 81 cells.
    if leads_to_other_solution(puzzle, next) { return true }
  }

  false
}

// Any solution has exactly one of an empty cell's candidates, and exactly one of the places for a
// digit that a unit lacks. Returns the shortest such list, or none if the grid is full.
fn narrowest_choice(digits: Digits) -> List<Placement>? {
  var is_used = [[false; 9]; 27]
  for cell, entry in digits.cells {
    digit = entry else continue
    for unit in units_of(Cell(cell)) { is_used[unit][digit - 1] = true }
  }

  var choices = List<List<Placement>>(), places = List.filled(27 * 9, List<Placement>())
  for cell, entry in digits.cells {
    if entry is not none { continue }
    units = units_of(Cell(cell))
    var candidates = List<Placement>()
    for digit in 1..=9 {
      if units.any(unit => is_used[unit][digit - 1]) { continue }
      placement = Placement { cell: Cell(cell), digit: Digit(digit) }
      candidates.push(placement)
      for unit in units { places[unit * 9 + digit - 1].push(placement) }
    }

    if candidates.size <= 1 { return candidates }
    choices.push(candidates)
  }

  for at, placements in take places {
    if not is_used[at / 9][at % 9] { choices.push(placements) }
  }

  choices.min_by(placements => placements.size)
}

// The 27 units are the rows, then the columns, then the boxes.
fn units_of(cell: Cell) -> [Int; 3] { [row_of(cell), 9 + column_of(cell), 18 + box_of(cell)] }
