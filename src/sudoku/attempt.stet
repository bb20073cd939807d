// A solver's latest grid, when they last got further, and which tips they've opened.
import server/store
import ./facts { Fact }
import ./grid { Grid }
import ./hints { Hints }
import ./known { Known }
import ./puzzle { Puzzle }

// `earlier_facts` are those that any of their correct grids before `grid` held, so that neither
// uploading the same grid again nor redoing a step counts as progress. A row that was saved without
// them has only `grid` to go by.
pub data Attempt {
  grid: Grid,
  uploaded_at: Moment,
  progressed_at: Moment,
  earlier_facts: Known = Known.empty(),
  hints: Hints = Hints {},
}

// Progress once went by a field `best_score`. Rows on disk may still have it, and can only be read
// while it's listed here.
pub Attempt is store.Row { removed = ["best_score"] }

pub fn Attempt.new(puzzle: Puzzle, previous: Attempt?, grid: Grid, now: Moment) -> Attempt {
  claim result.grid == grid

  last = previous else return Attempt { grid, uploaded_at: now, progressed_at: now }
  earlier_facts = last.facts_so_far(puzzle)
  is_further = grid.status(puzzle) is not :mistake and earlier_facts.lacks_fact_of(grid)
  progressed_at = if is_further { now } else { last.progressed_at }
  Attempt { grid, uploaded_at: now, progressed_at, earlier_facts, hints: last.hints }
}

fn Attempt.facts_so_far(self, puzzle: Puzzle) -> Known {
  if @grid.status(puzzle) is :mistake { return @earlier_facts }
  @earlier_facts.with_facts_of(@grid)
}

// What's stored for a solver who has made these uploads, each a grid and its time.
spec fn attempt_after(puzzle: Puzzle, uploads: [(Grid, Moment)]) -> Attempt? {
  (grid, now) = try uploads.last()
  Attempt(puzzle, attempt_after(puzzle, uploads[..uploads.size - 1]), grid, now)
}

spec fn shows(puzzle: Puzzle, grid: Grid, fact: Fact) -> Bool {
  grid.status(puzzle) is not :mistake and grid.holds(fact)
}

// The first upload starts the clock. After that, a solver gets further exactly when their correct
// grid holds a fact that none of their earlier correct ones did.
pub proof fn progress_is_a_new_fact(
  puzzle: Puzzle,
  earlier: [(Grid, Moment)],
  grid: Grid,
  now: Moment,
) {
  spec previous = attempt_after(puzzle, earlier)
  spec has_new_fact = any fact: Fact {
    shows(puzzle, grid, fact) and every (other, _) in earlier { not shows(puzzle, other, fact) }
  }

  claim Attempt(puzzle, previous, grid, now).progressed_at
    == if previous is some(stored) and not has_new_fact { stored.progressed_at } else { now }

  facts_so_far_are_all_those_shown(puzzle, earlier)
}

proof fn facts_so_far_are_all_those_shown(puzzle: Puzzle, uploads: [(Grid, Moment)]) {
  claim if attempt_after(puzzle, uploads) is some(stored) {
    every fact: Fact {
      stored.facts_so_far(puzzle).has(fact)
        == any (grid, _) in uploads { shows(puzzle, grid, fact) }
    }
  }

  if not uploads.is_empty() {
    facts_so_far_are_all_those_shown(puzzle, uploads[..uploads.size - 1])
  }
}
