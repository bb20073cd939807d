// Whether a solver has stalled, why, and where.
import ./attempt { Attempt }
import ./cells { Cell, CellName }
import ./facts { Fact }
import ./feed { is_unlocked }
import ./gap { Gap }
import ./grid { Grid, Status }
import ./known { Known }
import ./puzzle { Puzzle }
import ./tip { Tip }

pub type Reason = mistake | no_tips | no_progress

table reason_for(status: Status, has_tips: Bool, is_idle: Bool) -> Reason? {
  :solved      | _     | _     => none
  :mistake     | _     | _     => :mistake
  :in_progress | false | _     => :no_tips
  :in_progress | true  | true  => :no_progress
  :in_progress | true  | false => none
}

// How one solver is doing. Each of `missing_facts` is all that they need to write in for some tip.
pub data Standing {
  attempt: Attempt,
  status: Status,
  stalled: Reason?,
  usable_tips: Size,
  wrong_cells: List<CellName>,
  open_cells: List<CellName>,
  missing_facts: Set<Fact>,
}

// Whether `step` is a premise that the grid lacks, and writing it in would make the tip usable.
spec fn is_one_step_away(tip: Tip, grid: Grid, step: Fact) -> Bool {
  tip.premises.has(step) and not grid.holds(step) and is_unlocked(tip, grid, step)
}

pub fn Standing.new(puzzle: Puzzle, tips: [Tip], attempt: Attempt, is_idle: Bool) -> Standing {
  claim every fact: Fact {
    result.missing_facts.has(fact)
      == (attempt.grid.status(puzzle) is not :mistake
        and any tip in tips { is_one_step_away(tip, attempt.grid, fact) })
  }

  grid = attempt.grid
  (status, known) = (grid.status(puzzle), Known(grid))
  var usable_tips: Size = 0, missing_facts = Set<Fact>()
  if status is not :mistake {
    for at, tip in tips {
      invariant every fact: Fact {
        missing_facts.has(fact) == any done in tips[..at] { is_one_step_away(done, grid, fact) }
      }

      gap = Gap(tip, known)
      if gap.is_ready() { usable_tips += 1 }
      if unlocking_premise(gap) is some(fact) { missing_facts.add(fact) }
    }
  }

  names = List.filled_by(81, cell => CellName { cell: Cell(cell) })
  Standing {
    attempt,
    status,
    stalled: reason_for(status, has_tips: usable_tips > 0, is_idle),
    usable_tips,
    wrong_cells: names.filter(name => grid.is_wrong_at(puzzle, name.cell)),
    open_cells: names.filter(name => grid.squares[name.cell] is not :filled(_)),
    missing_facts,
  }
}

// Returns the missing premise whose writing in would make the tip usable. There can't be two.
fn unlocking_premise(gap: Gap) -> Fact? {
  claim every fact: Fact {
    (result == fact) == (gap.missing.has(fact) and gap.is_unlocked_by(fact))
  }

  // Only a placed digit supplies other facts, and no other fact supplies it.
  step = try (gap.missing.first_where(premise => premise.kind is :placed) else gap.missing.first())
  if gap.is_unlocked_by(step) { step } else { none }
}

// Counts how many of the stalled solvers have each item, with the commonest first.
pub fn tally<T: Key + Copy + Owned>(
  standings: [Standing],
  items_of: fn(Standing) -> List<T>,
) -> List<(T, Int)> {
  var counts = Map<T, Int>()
  for standing in standings {
    if standing.stalled is none { continue }
    for item in items_of(standing) { counts.increment(item) }
  }

  counts.map((item, count) => (item, count)).sorted_by(((_, count)) => -count)
}
