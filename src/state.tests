// These tests break each rule in `State.rules` on purpose. The routes never do, so nothing else
// would notice if a rule were weakened or removed.
import ./sudoku/samples { sample_puzzle }

fn posted_puzzle(title: Title) -> Private<PostedPuzzle> {
  Private("cy", PostedPuzzle { title, puzzle: sample_puzzle(), posted_at: Moment.epoch() })
}

// The coach Cy has posted the puzzle "p".
fn sample_state() -> State {
  var state = State {}
  state.puzzles.put("p", posted_puzzle("Warm-up"))
  state
}

// Returns whether the rules let this member make this edit to the sample state.
fn is_allowed(user_id: Str, role: Role, make_edit: fn(edit State)) -> Bool {
  before = sample_state()
  var after = copy before, tx = saved_state.fake_tx(user_id, Moment.epoch(), role.rank)
  make_edit(edit after)
  saved_state.run_rules(before, after, edit tx)
  tx.broken_rule is none
}

test "only a coach posts or removes a puzzle" {
  role = each(Role.all)
  is_coach = role is :coach | :head_coach
  expect is_allowed("cy", role, state => state.puzzles.put("q", posted_puzzle("New"))) == is_coach
  expect is_allowed("cy", role, state => state.puzzles.remove("p")) == is_coach
}

test "a puzzle is never edited" {
  expect not is_allowed("cy", :coach, state => state.puzzles.put("p", posted_puzzle("New")))
}

test "there are at most 5,000 puzzles" {
  (row, total) = (posted_puzzle("New"), each(5_000, 5_001))
  expect is_allowed("cy", :coach, state => for i in 1..total { state.puzzles.put("{i}", row) })
    == (total == 5_000)
}
