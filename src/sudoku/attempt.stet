// A solver's latest grid, and when they last got further.
import ./cells { Cell, Digit }
import ./facts { Fact, Kind }
import ./grid { Grid }
import ./puzzle { Puzzle }

// `best_score` is the most facts that any of their correct grids has held, so that neither
// uploading the same grid again nor redoing a step counts as progress.
pub data Attempt { grid: Grid, uploaded_at: Moment, best_score: Int, progressed_at: Moment }

pub fn Attempt.new(puzzle: Puzzle, previous: Attempt?, grid: Grid, now: Moment) -> Attempt {
  claim result.grid == grid

  var attempt = Attempt { grid, uploaded_at: now, best_score: 0, progressed_at: now }
  if previous is some(earlier) { attempt = Attempt { ..earlier, grid, uploaded_at: now } }

  score = count_facts(grid)
  if score > attempt.best_score and grid.status(puzzle) is not :mistake {
    attempt.best_score = score
    attempt.progressed_at = now
  }

  attempt
}

fn count_facts(grid: Grid) -> Int {
  var total = 0
  for cell in 0..81 {
    for digit in 1..=9 {
      total += Kind.all.count(kind => grid.holds(Fact {
        cell: Cell(cell),
        kind,
        digit: Digit(digit),
      }))
    }
  }

  total
}
