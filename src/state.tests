// These tests break each rule in `State.rules` on purpose. The routes never do, so nothing else
// would notice if a rule were weakened or removed.
import ./sudoku/samples { make_grid, make_tip, parse_fact, sample_puzzle }

fn posted_puzzle(title: Title) -> Private<PostedPuzzle> {
  Private("cyd", PostedPuzzle { title, puzzle: sample_puzzle(), posted_at: Moment.epoch() })
}

fn posted_tip(author: Str, conclusion: Str = "r1c3=4") -> Private<PostedTip> {
  Private(author, PostedTip { tip: make_tip("", conclusion), text: "", posted_at: Moment.epoch() })
}

fn saved_grid(owner: Str, entries: Str = "") -> Private<Attempt> {
  Private(owner, Attempt(sample_puzzle(), none, make_grid(entries), Moment.epoch()))
}

// The coach Cyd has posted the puzzle "p", and Ann has a grid and the tip "t" for it.
fn sample_state() -> State {
  var state = State {}
  state.puzzles.put("p", posted_puzzle("Warm-up"))
  state.tips.put(("p", "t"), posted_tip("ann"))
  state.grids.put(("p", "ann"), saved_grid("ann"))
  state
}

// Returns whether the rules let this member make this edit to the sample state.
fn is_allowed(user_id: Str, role: Role, make_edit: fn(edit State)) -> Bool {
  is_allowed_in(sample_state(), user_id, role, make_edit)
}

fn is_allowed_in(before: State, user_id: Str, role: Role, make_edit: fn(edit State)) -> Bool {
  var after = copy before, tx = saved_state.fake_tx(user_id, Moment.epoch(), role.rank)
  make_edit(edit after)
  saved_state.run_rules(before, after, edit tx)
  tx.broken_rule is none
}

test "only a coach posts or removes a puzzle" {
  role = each(Role.all)
  is_coach = role is :coach | :head_coach
  expect is_allowed("cyd", role, state => state.puzzles.put("q", posted_puzzle("New"))) == is_coach
  expect is_allowed("cyd", role, state => state.remove_puzzle("p")) == is_coach
}

test "a puzzle is never edited" {
  expect not is_allowed("cyd", :coach, state => state.puzzles.put("p", posted_puzzle("New")))
}

test "there are at most 5,000 puzzles" {
  (row, total) = (posted_puzzle("New"), each(5_000, 5_001))
  expect is_allowed("cyd", :coach, state => for i in 1..total { state.puzzles.put("{i}", row) })
    == (total == 5_000)
}

test "a tip agrees with its puzzle's solution" {
  expect is_allowed("bob", :solver, state => state.tips.put(("p", "u"), posted_tip("bob")))
  expect not is_allowed("bob", :solver, state => state.tips.put(("q", "u"), posted_tip("bob")))
  false_tip = posted_tip("bob", "r1c3=2")
  expect not is_allowed("bob", :solver, state => state.tips.put(("p", "u"), false_tip))
}

test "a tip is posted by its author, and only removed by them or a coach" {
  expect not is_allowed("cyd", :coach, state => state.tips.put(("p", "u"), posted_tip("ann")))
  expect not is_allowed("bob", :solver, state => state.tips.put(("p", "t"), posted_tip("bob")))
  expect not is_allowed("bob", :solver, state => state.tips.remove(("p", "t")))
  expect is_allowed("ann", :solver, state => state.tips.remove(("p", "t")))
  expect is_allowed("cyd", :coach, state => state.tips.remove(("p", "t")))
}

fn add_tips(edit state: State, author: Str, count: Int) {
  for i in 0..count { state.tips.put(("p", "{author}{i}"), posted_tip(author)) }
}

test "a puzzle has at most 5,000 tips, and 1,000 by one author" {
  expect is_allowed("bob", :solver, state => add_tips(edit state, "bob", 1_000))
  expect not is_allowed("bob", :solver, state => add_tips(edit state, "bob", 1_001))

  var crowded = sample_state()
  add_tips(edit crowded, "others", 4_998)
  expect is_allowed_in(crowded, "bob", :solver, state => add_tips(edit state, "bob", 1))
  expect not is_allowed_in(crowded, "bob", :solver, state => add_tips(edit state, "bob", 2))
}

test "a removed puzzle leaves nothing behind" {
  leaves_tip = each(true, false)
  expect not is_allowed("cyd", :coach, state => {
    state.puzzles.remove("p")
    if leaves_tip { state.grids.clear() } else { state.tips.clear() }
  })
}

test "only its owner changes a grid, while its puzzle lasts" {
  changed = saved_grid("ann", "r1c3=4")
  expect is_allowed("ann", :solver, state => state.grids.put(("p", "ann"), changed))
  expect not is_allowed("ann", :solver, state => state.grids.put(("q", "ann"), changed))
  expect not is_allowed("cyd", :coach, state => state.grids.put(("p", "ann"), changed))
  expect not is_allowed("bob", :solver, state => state.grids.put(("p", "bob"), changed))
  expect not is_allowed("cyd", :coach, state => state.grids.remove(("p", "ann")))
}

// Saves a grid whose owner has opened one conclusion to this level.
fn set_level(edit state: State, owner: Str, level: Int) {
  var attempt = Attempt(sample_puzzle(), none, make_grid(""), Moment.epoch())
  for _ in 0..level { attempt.hints.open(parse_fact("r1c3=4"), Moment.epoch()) }
  state.grids.put(("p", owner), Private(owner, attempt))
}

test "a level never falls, and rises by one at a time" {
  (was, now) = (each(0..4), each(0..4))
  var before = sample_state()
  set_level(edit before, "ann", was)
  expect is_allowed_in(before, "ann", :solver, state => set_level(edit state, "ann", now))
    == (now == was or now == was + 1)
  expect is_allowed("bob", :solver, state => set_level(edit state, "bob", now)) == (now <= 1)
}

test "a removed member's grids are deleted, and nothing else is" {
  var state = sample_state(), tx = saved_state.fake_tx("ann", Moment.epoch())
  state.grids.put(("p", "bob"), saved_grid("bob"))
  state.remove_member(edit tx, "ann")
  expect state.grids.all().keys() == [("p", "bob")] and state.tips.size() == 1
}
