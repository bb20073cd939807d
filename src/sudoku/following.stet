// What following a tip does to a grid. A feed counts what each tip unlocks by `Fact.implies`,
// without writing anything in, and this proves that writing would give the same answer.
import ./cells { are_peers, Cell, Digit }
import ./facts { Fact }
import ./grid { Grid, Square }
import ./puzzle { Puzzle }

// The grid with `step` written in.
pub spec fn follow(grid: Grid, step: Fact) -> Grid {
  claim every cell: Cell { result.squares[cell] == square_after(grid, step, cell) }

  var squares = grid.squares
  for cell in 0..81 {
    invariant every done in 0..cell { squares[done] == square_after(grid, step, Cell(done)) }
    squares[cell] = square_after(grid, step, Cell(cell))
  }

  Grid { squares }
}

// Placing a digit fills its cell, and rubs it out of its peers' marks. Ruling one out rubs it out
// of its own cell, which is first penciled in if it was blank.
spec fn square_after(grid: Grid, step: Fact, cell: Cell) -> Square {
  square = grid.squares[cell]
  match step.kind {
    :placed if cell == step.cell => :filled(step.digit)
    :placed if are_peers(step.cell, cell) and square is :penciled(_) => {
      :penciled(marks_without(step.digit, grid, cell))
    }
    :ruled_out if cell == step.cell and square is not :filled(_) => {
      :penciled(marks_without(step.digit, grid, cell))
    }
    else => square
  }
}

spec fn marks_without(gone: Digit, grid: Grid, cell: Cell) -> [Digit] {
  opaque

  claim result.size <= 9
  claim every digit: Digit {
    result.has(digit) == (digit != gone and grid.allows(cell, digit))
  }

  all: [Digit] = [1, 2, 3, 4, 5, 6, 7, 8, 9]
  all.filter(digit => digit != gone and grid.allows(cell, digit))
}

// Writing a true fact into a correct grid adds just what that fact implies, and loses nothing.
pub proof fn writing_adds_what_is_implied(puzzle: Puzzle, grid: Grid, step: Fact) {
  require grid.status(puzzle) is not :mistake, puzzle.is_true(step)
  claim every fact: Fact {
    follow(grid, step).holds(fact) == (grid.holds(fact) or step.implies(fact))
  }
}
