// Slow, plain versions of the feed and the stall report, written from README.md and NOTES.md. They
// share no logic with the real ones, and find what a step unlocks by taking it on a copy of the
// grid.
import ./cells { Cell, Digit }
import ./facts { Fact }
import ./grid { Grid }
import ./samples { solution }
import ./tip { Tip }

fn see_each_other(a: Int, b: Int) -> Bool {
  a != b and (a / 9 == b / 9 or a % 9 == b % 9 or (a / 27 == b / 27 and a % 9 / 3 == b % 9 / 3))
}

// The digits that a cell allows by itself, whatever is in the others.
fn written_digits(grid: Grid, cell: Int) -> List<Digit> {
  match grid.squares[cell] {
    :filled(digit) => [digit]
    :penciled(marks) => marks
    :blank => List.filled_by(9, at => Digit(at + 1))
  }
}

pub fn possible_digits(grid: Grid, cell: Int) -> List<Digit> {
  var left = written_digits(grid, cell)
  if grid.squares[cell] is :filled(_) { return left }
  for other, square in grid.squares {
    if square is :filled(seen) and see_each_other(cell, other) {
      left.retain(digit => digit != seen)
    }
  }

  left
}

fn holds(grid: Grid, fact: Fact) -> Bool {
  match fact.kind {
    :placed => grid.squares[fact.cell] == :filled(fact.digit)
    :ruled_out => not possible_digits(grid, fact.cell).has(fact.digit)
  }
}

pub fn follow(grid: Grid, step: Fact) -> Grid {
  var next = copy grid
  for cell, square in grid.squares {
    is_rubbed_out = match step.kind {
      :placed => square is :penciled(_) and see_each_other(cell, step.cell)
      :ruled_out => cell == step.cell and square is not :filled(_)
    }

    if is_rubbed_out {
      next.squares[cell] =
        :penciled(possible_digits(grid, cell).filter(digit => digit != step.digit))
    }
  }

  if step.kind is :placed { next.squares[step.cell] = :filled(step.digit) }
  next
}

pub fn has_mistake(grid: Grid) -> Bool {
  any cell in 0..81 {
    not possible_digits(grid, cell).has(Digit(solution[cell] - '0'))
  }
}

fn usable_positions(grid: Grid, tips: [Tip]) -> List<Int> {
  List.filled_by(tips.size, at => at).filter(at => {
    tips[at].premises.all(premise => holds(grid, premise)) and not holds(grid, tips[at].conclusion)
  })
}

// Returns the position of each tip in the feed, and how many different conclusions it unlocks.
pub fn expected_feed(grid: Grid, tips: [Tip]) -> List<(Int, Int)> {
  if has_mistake(grid) { return [] }
  now = usable_positions(grid, tips)
  counted = now.map(at => {
    later = usable_positions(follow(grid, tips[at].conclusion), tips)
    var conclusions = List<Fact>()
    for other in later {
      if not now.has(other) { conclusions.push_unique(tips[other].conclusion) }
    }

    (at, Int(conclusions.size))
  })

  counted.sorted_by(((at, unlocks)) => (-unlocks, at))
}

// The stall report

// How one solver is doing, with cells as numbers.
pub data Row {
  status: Text,
  stalled: Text?,
  usable_tips: Int,
  wrong_cells: List<Int>,
  open_cells: List<Int>,
  missing_facts: List<Fact>,
}

pub fn expected_row(grid: Grid, tips: [Tip], is_idle: Bool) -> Row {
  cells = List.filled_by(81, cell => cell)
  wrong_cells =
    cells.filter(cell => not written_digits(grid, cell).has(Digit(solution[cell] - '0')))
  open_cells = cells.filter(cell => grid.squares[cell] is not :filled(_))
  var row = Row {
    status: "in_progress",
    stalled: none,
    usable_tips: 0,
    wrong_cells,
    open_cells,
    missing_facts: [],
  }

  if has_mistake(grid) { return Row { ..row, status: "mistake", stalled: "mistake" } }
  if open_cells.is_empty() { return Row { ..row, status: "solved" } }

  for tip in tips {
    for fact in tip.premises.filter(premise => not holds(grid, premise)) {
      if usable_positions(follow(grid, fact), [tip]) == [0] { row.missing_facts.push_unique(fact) }
    }
  }

  row.usable_tips = usable_positions(grid, tips).size
  if is_idle { row.stalled = "no_progress" }
  if row.usable_tips == 0 { row.stalled = "no_tips" }
  row
}

// Each item that a stalled solver has, and how many of them have it, in no particular order.
pub fn expected_counts<T: Key + Copy + Owned>(
  rows: [Row],
  items_of: fn(Row) -> List<T>,
) -> Set<(T, Int)> {
  lists = rows.filter(row => row.stalled is not none).map(row => items_of(row))
  Set.of(
    lists.flat_map(items => items.map(item => (item, Int(lists.count(list => list.has(item))))))
  )
}

// Which of a solver's uploads last got them further. The first one starts the clock.
pub fn last_progress(uploads: [Grid]) -> Int {
  correct_facts = uploads.map(grid => if has_mistake(grid) { Set() } else { held_facts(grid) })
  for at in reverse 1..uploads.size {
    if correct_facts[at].any(fact => not correct_facts[..at].any(facts => facts.has(fact))) {
      return at
    }
  }

  0
}

fn held_facts(grid: Grid) -> Set<Fact> {
  var found = Set<Fact>()
  for cell, square in grid.squares {
    if square is :filled(digit) { found.add(Fact { cell: Cell(cell), kind: :placed, digit }) }
    possible = possible_digits(grid, cell)
    for digit in List.filled_by(9, at => Digit(at + 1)) {
      if not possible.has(digit) {
        found.add(Fact { cell: Cell(cell), kind: :ruled_out, digit })
      }
    }
  }

  found
}

// Guided puzzles. A reader's `openings` has the conclusion of each tip that they opened, in order.

pub fn expected_level(openings: [Fact], conclusion: Fact) -> Int {
  min(openings.count(fact => fact == conclusion), 3)
}

// Each opened conclusion and its level, in the order that they were first opened.
pub fn expected_hints(openings: [Fact]) -> List<(Fact, Int)> {
  Set.of(openings).map(fact => (fact, expected_level(openings, fact)))
}

// Each opened fact, how many readers opened it, and how many of those reached level 3.
pub fn expected_hinted_facts(readers: [List<Fact>]) -> List<(Fact, Int, Int)> {
  counted = Set.of(readers.flat_map(openings => openings)).map(fact => {
    revealed = readers.count(openings => expected_level(openings, fact) == 3)
    (fact, Int(readers.count(openings => openings.has(fact))), Int(revealed))
  })

  counted.sorted_by(((fact, opened, revealed)) => {
    (-opened, -revealed, fact.cell / 9, fact.cell % 9, fact.digit)
  })
}
