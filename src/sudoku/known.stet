// The facts that a grid holds, worked out once, since a feed asks about each many times.
import ./cells { Cell, Digit }
import ./facts { Fact }
import ./grid { Grid }

pub type Known { by_cell: List<List<Answers>> }
  where by_cell.size == 81 and every answers in by_cell { answers.size == 9 }

data Answers { is_placed: Bool, is_ruled_out: Bool }

pub fn Known.new(grid: Grid) -> Known {
  claim every fact: Fact { result.has(fact) == grid.holds(fact) }

  Known {
    by_cell: List.filled_by(81, cell => List.filled_by(9, at => Answers {
      is_placed: grid.holds(Fact { cell: Cell(cell), kind: :placed, digit: Digit(at + 1) }),
      is_ruled_out: grid.holds(Fact { cell: Cell(cell), kind: :ruled_out, digit: Digit(at + 1) }),
    })),
  }
}

pub fn Known.has(self, fact: Fact) -> Bool {
  answers = @by_cell[fact.cell][fact.digit - 1]
  if fact.kind is :placed { answers.is_placed } else { answers.is_ruled_out }
}
