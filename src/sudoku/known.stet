// A set of facts, such as those that a grid holds, which a feed asks about many times. It's a table
// of flags, since one is saved with each grid and a Set of facts takes five times the room.
import server/store
import ./cells { Cell, Digit }
import ./facts { Fact, Kind }
import ./grid { Grid }

pub type Known { by_cell: [[Answers; 9]; 81] }

pub Known is store.Row
pub Known is Equal

data Answers { is_placed: Bool, is_ruled_out: Bool }

pub fn Known.empty() -> Known {
  claim every fact: Fact { not result.has(fact) }

  Known { by_cell: [[Answers { is_placed: false, is_ruled_out: false }; 9]; 81] }
}

pub fn Known.new(grid: Grid) -> Known {
  claim every fact: Fact { result.has(fact) == grid.holds(fact) }

  Known.empty().with_facts_of(grid)
}

pub fn Known.with_facts_of(self, grid: Grid) -> Known {
  claim every fact: Fact { result.has(fact) == (@has(fact) or grid.holds(fact)) }

  var by_cell = @by_cell
  for cell in 0..81 {
    for at in 0..9 {
      placed = Fact { cell: Cell(cell), kind: :placed, digit: Digit(at + 1) }
      ruled_out = Fact { ..placed, kind: :ruled_out }
      by_cell[cell][at] = Answers {
        is_placed: @has(placed) or grid.holds(placed),
        is_ruled_out: @has(ruled_out) or grid.holds(ruled_out),
      }
    }
  }

  Known { by_cell }
}

pub fn Known.has(self, fact: Fact) -> Bool {
  answers = @by_cell[fact.cell][fact.digit - 1]
  if fact.kind is :placed { answers.is_placed } else { answers.is_ruled_out }
}

// Whether the grid holds a fact that isn't one of these.
pub fn Known.lacks_fact_of(self, grid: Grid) -> Bool {
  claim result == any fact: Fact { grid.holds(fact) and not @has(fact) }

  for cell in 0..81 {
    for digit in 1..10 {
      for kind in Kind.all {
        fact = Fact { cell: Cell(cell), kind, digit: Digit(digit) }
        if grid.holds(fact) and not @has(fact) { return true }
      }
    }
  }

  false
}
