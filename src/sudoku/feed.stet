// Which tips a reader is shown, and in what order.
import ./cells { are_peers, Cell, Digit }
import ./facts { Fact }
import ./following { follow, writing_adds_what_is_implied }
import ./gap { Gap }
import ./grid { Grid, Status }
import ./known { Known }
import ./puzzle { Puzzle }
import ./tip { Tip }

// `at` is the tip's position in the list that the feed was made from.
pub data Entry { at: Size, unlocks: Size }
pub data Feed { status: Status, entries: List<Entry> }

pub spec fn is_usable(tip: Tip, grid: Grid) -> Bool {
  not grid.holds(tip.conclusion) and every premise in tip.premises { grid.holds(premise) }
}

spec fn holds_after(grid: Grid, step: Fact, fact: Fact) -> Bool {
  grid.holds(fact) or step.implies(fact)
}

// A tip that isn't usable now, and will be once `step` is written into the grid.
pub spec fn is_unlocked(tip: Tip, grid: Grid, step: Fact) -> Bool {
  not is_usable(tip, grid)
    and not holds_after(grid, step, tip.conclusion)
    and every premise in tip.premises { holds_after(grid, step, premise) }
}

// A tip's `unlocks`: how many different conclusions there are among the tips that `step` unlocks.
pub spec fn count_unlocked(tips: [Tip], grid: Grid, step: Fact) -> Int {
  unlocked_conclusions(tips, grid, step).size
}

spec fn unlocked_conclusions(tips: [Tip], grid: Grid, step: Fact) -> [Fact] {
  opaque

  claim result.all_distinct(fact => fact)
  claim every fact: Fact {
    result.has(fact) == any tip in tips { is_unlocked(tip, grid, step) and tip.conclusion == fact }
  }

  SpecSet.of(tips.filter(tip => is_unlocked(tip, grid, step)).map(tip => tip.conclusion)).keys()
}

proof fn same_facts_count_the_same(a: [Fact], b: [Fact]) {
  require a.all_distinct(fact => fact), b.all_distinct(fact => fact)
  require every fact: Fact { a.has(fact) == b.has(fact) }
  claim a.size == b.size

  pigeonhole(a, fact => fact, b)
  pigeonhole(b, fact => fact, a)
}

// Posting a copy of a tip never changes any tip's `unlocks`, wherever it comes among the others.
pub proof fn a_copy_changes_no_count(
  older: [Tip],
  newer: [Tip],
  copied: Tip,
  grid: Grid,
  step: Fact,
) {
  require (older + newer).has(copied)
  claim count_unlocked(older + [copied] + newer, grid, step)
    == count_unlocked(older + newer, grid, step)

  same_facts_count_the_same(
    unlocked_conclusions(older + [copied] + newer, grid, step),
    unlocked_conclusions(older + newer, grid, step),
  )
}

// So what a tip is said to unlock is just what newly appears for a reader who follows it.
pub proof fn unlocked_tips_appear(puzzle: Puzzle, grid: Grid, followed: Tip, other: Tip) {
  require grid.status(puzzle) is not :mistake, followed.agrees_with(puzzle)
  claim is_unlocked(other, grid, followed.conclusion)
    == (not is_usable(other, grid) and is_usable(other, follow(grid, followed.conclusion)))

  writing_adds_what_is_implied(puzzle, grid, followed.conclusion)
}

// Following a tip that agrees with the solution never makes a correct grid hold anything false.
pub proof fn following_a_tip_is_safe(puzzle: Puzzle, grid: Grid, tip: Tip, fact: Fact) {
  require grid.status(puzzle) is not :mistake, tip.agrees_with(puzzle)
  claim if holds_after(grid, tip.conclusion, fact) { puzzle.is_true(fact) }
  claim follow(grid, tip.conclusion).status(puzzle) is not :mistake

  // And the tip is then done with.
  claim not is_usable(tip, follow(grid, tip.conclusion))

  writing_adds_what_is_implied(puzzle, grid, tip.conclusion)
}

// Tips that unlock equally many stay in the order that they're given in.
spec fn ranks_above(a: Entry, b: Entry) -> Bool {
  a.unlocks > b.unlocks or (a.unlocks == b.unlocks and a.at < b.at)
}

pub fn Feed.new(puzzle: Puzzle, grid: Grid, tips: [Tip]) -> Feed {
  claim result.status == grid.status(puzzle)
  claim if result.status is :mistake {
    result.entries.is_empty()
  } else {
    result.entries == rank_usable(grid, tips)
  }

  status = grid.status(puzzle)
  Feed { status, entries: if status is :mistake { [] } else { rank_usable(grid, tips) } }
}

// Whether a feed for this grid would have this tip. That doesn't depend on the other tips.
pub fn is_in_feed(puzzle: Puzzle, grid: Grid, tip: Tip) -> Bool {
  claim result == (grid.status(puzzle) is not :mistake and is_usable(tip, grid))

  grid.status(puzzle) is not :mistake and Gap(tip, Known(grid)).is_ready()
}

// Whether two grids differ only in marks for digits that are filled in a peer of the marked cell.
spec fn differ_only_in_old_marks(first: Grid, second: Grid) -> Bool {
  every cell: Cell {
    match (first.squares[cell], second.squares[cell]) {
      (:penciled(some_marks), :penciled(other_marks)) => every digit: Digit {
        some_marks.has(digit) == other_marks.has(digit) or any peer: Cell {
          are_peers(cell, peer) and first.squares[peer] == :filled(digit)
        }
      }
      (square, other) => square == other
    }
  }
}

// In a correct grid, such marks make no difference to the feed.
pub proof fn old_marks_change_no_feed(puzzle: Puzzle, first: Grid, second: Grid, tips: [Tip]) {
  require first.status(puzzle) is not :mistake, differ_only_in_old_marks(first, second)
  claim Feed(puzzle, first, tips) == Feed(puzzle, second, tips)

  prove every fact: Fact { first.holds(fact) == second.holds(fact) }
  prove first.status(puzzle) == second.status(puzzle)
  prove every step: Fact {
    count_unlocked(tips, first, step) == count_unlocked(tips, second, step)
  } by {
    same_facts_count_the_same(
      unlocked_conclusions(tips, first, step),
      unlocked_conclusions(tips, second, step),
    )
  }

  same_members_sorted(rank_usable(first, tips), rank_usable(second, tips), ranks_above)
}

// This isn't given the puzzle, so neither a count nor the order can give away the solution.
fn rank_usable(grid: Grid, tips: [Tip]) -> List<Entry> {
  claim every entry in result { entry.at < tips.size and is_usable(tips[entry.at], grid) }
  claim every at in 0..tips.size {
    if is_usable(tips[at], grid) {
      any entry in result { entry.at == at }
    }
  }

  claim every entry in result {
    entry.unlocks == count_unlocked(tips, grid, tips[entry.at].conclusion)
  }

  claim every j in 0..result.size {
    every i in 0..j { ranks_above(result[i], result[j]) }
  }

  // No tip is shown twice.
  claim result.all_distinct(entry => entry.at)

  known = Known(grid)
  gaps = tips.map(tip => Gap(tip, known))
  prove every i in 0..tips.size { gaps[i].is_ready() == is_usable(tips[i], grid) }

  // Many tips can share a conclusion, and so a count.
  var counts = Map<Fact, Size>(), entries = List<Entry>()
  for at, gap in gaps {
    invariant every step, count in counts { count == count_unlocked(tips, grid, step) }

    invariant every entry in entries {
      entry.at < at and entry.unlocks == count_unlocked(tips, grid, tips[entry.at].conclusion)
    }

    invariant every done in 0..at {
      if gaps[done].is_ready() {
        any entry in entries { entry.at == done }
      }
    }

    invariant every j in 0..entries.size {
      every i in 0..j { entries[i].at < entries[j].at }
    }

    if not gap.is_ready() { continue }
    step = gap.conclusion
    if not counts.has(step) {
      unlocked = conclusions_unlocked_by(step, gaps)
      prove every i in 0..tips.size {
        gaps[i].is_unlocked_by(step) == is_unlocked(tips[i], grid, step)
      }

      proof same_facts_count_the_same(unlocked.keys(), unlocked_conclusions(tips, grid, step))
      counts[step] = unlocked.size
    }

    entries.push(Entry { at, unlocks: counts[step] })
  }

  entries.sort_by_int(entry => -entry.unlocks)
  entries
}

fn conclusions_unlocked_by(step: Fact, gaps: [Gap]) -> Set<Fact> {
  claim every fact: Fact {
    result.has(fact) == any gap in gaps { gap.is_unlocked_by(step) and gap.conclusion == fact }
  }

  Set.of(gaps.filter_map(gap => if gap.is_unlocked_by(step) { gap.conclusion } else { none }))
}
