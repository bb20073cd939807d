// A tip: from these premises, that conclusion.
import ./facts { Fact }
import ./puzzle { Puzzle }

// A solution has 729 true facts: each cell's digit, and the eight that it isn't.
pub type Premises = List<Fact> where it.size <= 729

pub data Tip { premises: Premises, conclusion: Fact }

pub fn Tip.agrees_with(self, puzzle: Puzzle) -> Bool {
  claim result == every fact in @premises + [@conclusion] {
    (fact.kind is :placed) == (puzzle.solution[fact.cell] == fact.digit)
  }

  puzzle.is_true(@conclusion) and @premises.all(premise => puzzle.is_true(premise))
}
