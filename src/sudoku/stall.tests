import random
import ./grid { Grid }
import ./model
import ./samples {
  digits, drawn_grid, true_tip, make_grid, make_tip, parse_fact, sample_puzzle, solution,
}

fn standing_of(grid: Grid, is_idle: Bool = false) -> Standing {
  tips = [
    make_tip("", "r1c3=4"),
    make_tip("r1c4=6 r1c4=6", "r1c6=8"),
    make_tip("r9c1=3 r9c2=4", "r9c3=5"),
    make_tip("r5c5=5", "r5c5<>9"),  // Getting this premise would leave the tip nothing to say.
  ]
  Standing(sample_puzzle(), tips, Attempt(sample_puzzle(), none, grid, Moment.epoch()), is_idle)
}

test "a solver stalls on a mistake, for lack of tips, or by making no progress" {
  is_idle = each(true, false)
  expect standing_of(make_grid("r9c1=1"), is_idle).stalled == :mistake
  expect standing_of(make_grid("r1c3=4"), is_idle).stalled == :no_tips
  expect standing_of(make_grid(""), is_idle).stalled
    == if is_idle { some(:no_progress) } else { none }
  expect standing_of(Grid.of_givens(digits(solution)), is_idle).stalled is none
}

test "a standing names the wrong cells" {
  standing = standing_of(make_grid("r1c3=2 r1c4:2 r1c6=8"))
  expect standing.wrong_cells.map(name => "{name}") == ["r1c3", "r1c4"]
  expect standing.usable_tips == 0 and standing.open_cells.size == 49
}

test "a cell with the right mark isn't wrong because a peer is filled with that digit" {
  expect standing_of(make_grid("r1c3:14 r1c4=4")).wrong_cells.map(name => "{name}") == ["r1c4"]
}

test "a missing fact is all that has to be written in for some tip" {
  expect standing_of(make_grid("r1c3=4")).missing_facts.keys() == [parse_fact("r1c4=6")]
  expect standing_of(make_grid("r1c6=8")).missing_facts.is_empty()
}

test "a tally counts only stalled solvers, and has the commonest first" {
  standings =
    ["r1c3=4 r1c6=8 r9c1=3", "r1c3=4", "r1c3=4", ""].map(entries => standing_of(make_grid(entries)))
  expect tally(standings, standing => standing.missing_facts.keys())
    == [(parse_fact("r1c4=6"), 2), (parse_fact("r9c2=4"), 1)]
}

fn numbers(names: [CellName]) -> List<Int> { names.map(name => Int(name.cell)) }

fn expect_tally<T: Key + Copy + Owned>(counts: [(T, Int)], expected: Set<(T, Int)>) {
  expect Set.of(counts) == expected and counts.size == expected.size
  expect counts.map(((_, count)) => -count).is_sorted()
}

test "standings and their tallies agree with a plain version" (seed: u64) {
  var rng = random.new(seed), standings = List<Standing>(), rows = List<model.Row>()
  tips = List.filled_by(rng.below(12), _ => true_tip(edit rng))
  for _ in 0..rng.below(7) {
    (grid, is_idle) = (drawn_grid(edit rng), rng.below(2) == 0)
    attempt = Attempt(sample_puzzle(), none, grid, Moment.epoch())
    standing = Standing(sample_puzzle(), tips, attempt, is_idle)
    row = model.expected_row(grid, tips, is_idle)
    expect standing.status.name == row.status
    expect standing.stalled.map(reason => Text(reason.name)) == row.stalled
    expect standing.usable_tips == row.usable_tips
    expect numbers(standing.wrong_cells) == row.wrong_cells
    expect numbers(standing.open_cells) == row.open_cells
    expect standing.missing_facts == Set.of(row.missing_facts)
    standings.push(standing)
    rows.push(row)
  }

  expect_tally(
    tally(standings, it => numbers(it.wrong_cells)),
    model.expected_counts(rows, it => it.wrong_cells),
  )
  expect_tally(
    tally(standings, it => numbers(it.open_cells)),
    model.expected_counts(rows, it => it.open_cells),
  )
  expect_tally(
    tally(standings, it => it.missing_facts.keys()),
    model.expected_counts(rows, it => it.missing_facts),
  )
}
