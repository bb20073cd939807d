// A puzzle and its solution.
import server/store
import ./cells { are_peers, Cell, Digit, Digits }
import ./facts { Fact }

pub type Puzzle { pub readonly givens: Digits, pub readonly solution: [Digit; 81] }
  // No row, column or box of the solution repeats a digit, so each has every digit once.
  claim every a in 0..81 {
    every b in 0..81 {
      if are_peers(Cell(a), Cell(b)) { @solution[a] != @solution[b] }
    }
  }
  claim every cell in 0..81 {
    if @givens.cells[cell] is some(digit) { digit == @solution[cell] }
  }

pub Puzzle is store.Row
pub Puzzle is Equal

pub type Flaw = solution_has_gap | solution_repeats_digit | given_differs

pub fn Puzzle.new(givens: Digits, solved: Digits) -> Puzzle {
  // A sound puzzle is never refused.
  claim succeeds == every a: Cell {
    solved.cells[a] is not none
      and (givens.cells[a] is none or givens.cells[a] == solved.cells[a])
      and every b: Cell {
        if are_peers(a, b) { solved.cells[a] != solved.cells[b] }
      }
  }

  claim if succeeds { result.givens == givens }
  claim if succeeds {
    every cell in 0..81 { solved.cells[cell] == result.solution[cell] }
  }

  var solution: [Digit; 81] = [1; 81]
  for cell in 0..81 {
    solution[cell] = solved.cells[cell] else fail Flaw.solution_has_gap
  }

  for a in 0..81 {
    for b in 0..81 {
      if are_peers(Cell(a), Cell(b)) and solution[a] == solution[b] {
        fail Flaw.solution_repeats_digit
      }
    }
  }

  for cell in 0..81 {
    if givens.cells[cell] is some(digit) and digit != solution[cell] { fail Flaw.given_differs }
  }

  // Without these two steps, the search for the first claim's proof can get stuck.
  prove every cell: Cell { solved.cells[cell] == solution[cell] }
  prove every a: Cell {
    every b: Cell {
      if are_peers(a, b) { solution[a] != solution[b] }
    }
  }

  Puzzle { givens, solution }
}

pub fn Puzzle.solved(self) -> Digits {
  var cells: [Digit?; 81] = [none; 81]
  for cell, digit in @solution { cells[cell] = digit }
  Digits { cells }
}

pub fn Puzzle.is_true(self, fact: Fact) -> Bool {
  match fact.kind {
    :placed => @solution[fact.cell] == fact.digit
    :ruled_out => @solution[fact.cell] != fact.digit
  }
}
