// The terms in which the claims speak of the stored data, and of what a level shows. None of this
// runs. It restates covering.stet on purpose, so that one slip can't change both.
part of access

pub spec fn posted_puzzle(state: State, puzzle_id: Str) -> PostedPuzzle? {
  read_row(try state.puzzles.row(puzzle_id))
}

pub spec fn uploaded_grid(state: State, puzzle_id: Str, member_id: Str) -> Grid? {
  read_row(try state.grids.row((puzzle_id, member_id))).grid
}

spec fn stored_tips(state: State, puzzle_id: Str) -> [TipRow] {
  state.tips.entries().filter(((key, _)) => key.0 == puzzle_id)
}

pub spec fn is_guided(state: State, puzzle_id: Str) -> Bool {
  state.puzzles.row(puzzle_id) is some(stored) and read_row(stored).guided
}

pub spec fn conclusion_of(state: State, puzzle_id: Str, tip_id: Str) -> Fact? {
  read_row(try state.tips.row((puzzle_id, tip_id))).tip.conclusion
}

pub spec fn level_for(state: State, puzzle_id: Str, member_id: Str, conclusion: Fact) -> Int {
  stored = state.grids.row((puzzle_id, member_id)) else return 0
  read_row(stored).hints.by_conclusion.get(conclusion)?.level else 0
}

// Whether a puzzle is guided, and has this tip in the reader's feed.
pub spec fn can_open(state: State, reader: Teammate, puzzle_id: Str, tip_id: Str) -> Bool {
  if not is_guided(state, puzzle_id) { return false }
  (grid, status) = own_grid(state, reader, puzzle_id) catch _ { return false }
  stored = state.tips.row((puzzle_id, tip_id)) else return false
  status is not :mistake and is_usable(read_row(stored).tip, grid)
}

// Whether `shown` is just what a member's feed should show of a stored tip.
pub spec fn is_due(
  state: State,
  puzzle_id: Str,
  member_id: Str,
  tip_id: Str,
  shown: VisibleTip,
) -> Bool {
  stored = state.tips.row((puzzle_id, tip_id)) else return false
  level = level_for(state, puzzle_id, member_id, read_row(stored).tip.conclusion)
  shows_just(shown, read_row(stored), is_guided(state, puzzle_id), level)
}

// Whether `shown` has every field that's due at this level, as it was posted, and no other.
spec fn shows_just(shown: VisibleTip, posted: PostedTip, guided: Bool, level: Int) -> Bool {
  Tip { premises, conclusion } = posted.tip
  shown.level == only_if(guided, level)
    and shown.box == only_if(guided and level >= 1, box_number(conclusion))
    and shown.cell?.cell == only_if(guided and level >= 2, conclusion.cell)
    and shown.premises == only_if(not guided or level >= 2, premises)
    and shown.conclusion == only_if(not guided or level == 3, conclusion)
    and shown.text == only_if(not guided or level == 3, posted.text)
}

// Whether `shown` has just as much of a conclusion as a feed does at this level.
pub spec fn tells_just(shown: VisibleHint, conclusion: Fact, level: Int) -> Bool {
  shown.box == only_if(level >= 1, box_number(conclusion))
    and shown.cell?.cell == only_if(level >= 2, conclusion.cell)
    and shown.fact == only_if(level == 3, conclusion)
}

// Boxes are numbered 1 to 9, in reading order.
spec fn box_number(fact: Fact) -> Int {
  (row, column) = (Int(fact.cell) / 9, Int(fact.cell) % 9)
  3 * (row / 3) + column / 3 + 1
}

spec fn only_if<T: Exact>(is_shown: Bool, value: T) -> T? {
  if is_shown { value } else { none }
}
