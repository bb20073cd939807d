// A solver's latest grid, and when they last got further.
import ./cells { Cell, Digit }
import ./facts { Fact, Kind }
import ./grid { Grid }
import ./puzzle { Puzzle }

// `best_score` is the most facts that any of their correct grids has held, so that neither
// uploading the same grid again nor redoing a step counts as progress.
pub data Attempt { grid: Grid, uploaded_at: Moment, best_score: Int, progressed_at: Moment }

pub fn Attempt.new(puzzle: Puzzle, previous: Attempt?, grid: Grid, now: Moment) -> Attempt {
  claim result.grid == grid

  var attempt = Attempt { grid, uploaded_at: now, best_score: 0, progressed_at: now }
  if previous is some(earlier) { attempt = Attempt { ..earlier, grid, uploaded_at: now } }

  score = count_facts(grid)
  if score > attempt.best_score and grid.status(puzzle) is not :mistake {
    attempt.best_score = score
    attempt.progressed_at = now
  }

  attempt
}

fn count_facts(grid: Grid) -> Int {
  var total = 0
  for cell in 0..81 {
    for digit in 1..=9 {
      total += Kind.all.count(kind => grid.holds(Fact {
        cell: Cell(cell),
        kind,
        digit: Digit(digit),
      }))
    }
  }

  total
}

// What's stored for a solver who has made these uploads, each a grid and its time.
spec fn attempt_after(puzzle: Puzzle, uploads: [(Grid, Moment)]) -> Attempt? {
  (grid, now) = try uploads.last()
  Attempt(puzzle, attempt_after(puzzle, uploads[..uploads.size - 1]), grid, now)
}

spec fn shows(puzzle: Puzzle, grid: Grid, fact: Fact) -> Bool {
  grid.status(puzzle) is not :mistake and grid.holds(fact)
}

// The first upload starts the clock. After that, a solver gets further exactly when their correct
// grid holds a fact that none of their earlier correct ones did.
pub proof fn progress_is_a_new_fact(
  puzzle: Puzzle,
  earlier: [(Grid, Moment)],
  grid: Grid,
  now: Moment,
) {
  spec previous = attempt_after(puzzle, earlier)
  spec has_new_fact = any fact: Fact {
    shows(puzzle, grid, fact) and every (other, _) in earlier { not shows(puzzle, other, fact) }
  }

  claim Attempt(puzzle, previous, grid, now).progressed_at
    == if previous is some(stored) and not has_new_fact { stored.progressed_at } else { now }
}
