// Which tips a reader is shown.
import ./grid { Grid, Status }
import ./known { Known }
import ./puzzle { Puzzle }
import ./tip { Tip }

// `at` is the tip's position in the list that the feed was made from.
pub data Entry { at: Size }
pub data Feed { status: Status, entries: List<Entry> }

pub spec fn is_usable(tip: Tip, grid: Grid) -> Bool {
  not grid.holds(tip.conclusion) and every premise in tip.premises { grid.holds(premise) }
}

pub fn Feed.new(puzzle: Puzzle, grid: Grid, tips: [Tip]) -> Feed {
  claim result.status == grid.status(puzzle)
  claim if result.status is :mistake { result.entries.is_empty() }
  claim every entry in result.entries { entry.at < tips.size and is_usable(tips[entry.at], grid) }
  claim if result.status is not :mistake {
    every at in 0..tips.size {
      if is_usable(tips[at], grid) {
        any entry in result.entries { entry.at == at }
      }
    }
  }

  status = grid.status(puzzle)
  if status is :mistake { return Feed { status, entries: [] } }

  known = Known(grid)
  var entries = List<Entry>()
  for at, tip in tips {
    if is_ready(tip, known) { entries.push(Entry { at }) }
  }

  Feed { status, entries }
}

fn is_ready(tip: Tip, known: Known) -> Bool {
  not known.has(tip.conclusion) and tip.premises.all(premise => known.has(premise))
}
