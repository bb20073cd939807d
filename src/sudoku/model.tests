// A slow, plain version of the feed, written from README.md. It shares no logic with the real one,
// and counts what a tip unlocks by following it on a copy of the grid.
import ./cells { Digit }
import ./facts { Fact }
import ./grid { Grid }
import ./samples { solution }
import ./tip { Tip }

fn see_each_other(a: Int, b: Int) -> Bool {
  a != b and (a / 9 == b / 9 or a % 9 == b % 9 or (a / 27 == b / 27 and a % 9 / 3 == b % 9 / 3))
}

fn possible_digits(grid: Grid, cell: Int) -> List<Digit> {
  match grid.squares[cell] {
    :filled(digit) => [digit]
    :penciled(marks) => marks
    :blank => {
      var left = List.filled_by(9, at => Digit(at + 1))
      for other, square in grid.squares {
        if square is :filled(seen) and see_each_other(cell, other) {
          left.retain(digit => digit != seen)
        }
      }

      left
    }
  }
}

fn holds(grid: Grid, fact: Fact) -> Bool {
  match fact.kind {
    :placed => grid.squares[fact.cell] == :filled(fact.digit)
    :ruled_out => not possible_digits(grid, fact.cell).has(fact.digit)
  }
}

pub fn follow(grid: Grid, step: Fact) -> Grid {
  var next = copy grid
  for cell, square in grid.squares {
    is_rubbed_out = match step.kind {
      :placed => square is :penciled(_) and see_each_other(cell, step.cell)
      :ruled_out => cell == step.cell and square is not :filled(_)
    }

    if is_rubbed_out {
      next.squares[cell] =
        :penciled(possible_digits(grid, cell).filter(digit => digit != step.digit))
    }
  }

  if step.kind is :placed { next.squares[step.cell] = :filled(step.digit) }
  next
}

pub fn has_mistake(grid: Grid) -> Bool {
  any cell in 0..81 {
    not possible_digits(grid, cell).has(Digit(solution[cell] - '0'))
  }
}

fn usable_positions(grid: Grid, tips: [Tip]) -> List<Int> {
  List.filled_by(tips.size, at => at).filter(at => {
    tips[at].premises.all(premise => holds(grid, premise)) and not holds(grid, tips[at].conclusion)
  })
}

// Returns the position of each tip in the feed, and how many it unlocks.
pub fn expected_feed(grid: Grid, tips: [Tip]) -> List<(Int, Int)> {
  if has_mistake(grid) { return [] }
  now = usable_positions(grid, tips)
  counted = now.map(at => {
    later = usable_positions(follow(grid, tips[at].conclusion), tips)
    (at, Int(later.count(other => not now.has(other))))
  })

  counted.sorted_by(((at, unlocks)) => (-unlocks, at))
}
