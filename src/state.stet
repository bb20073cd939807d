// The stored data, and the rules that it follows. Rows are kept in memory, and each change is
// synced to a log on disk before its response is sent.
import server/private_rows { Private }
import server/saved_state { Tx }
import server/store
import ./roles { Role }
import ./sudoku/attempt { Attempt }
import ./sudoku/hints { Hints }
import ./sudoku/puzzle { Puzzle }
import ./sudoku/tip { Tip }

const max_puzzles = 5_000
const max_tips_per_puzzle = 5_000
const max_tips_per_puzzle_and_author = 1_000

pub type Title = Text where 1 <= it.char_count() <= 200
pub type Explanation = Text where it.char_count() <= 2_000

pub data PostedPuzzle { title: Title, puzzle: Puzzle, posted_at: Moment, guided: Bool = false }
pub data PostedTip { tip: Tip, text: Explanation, posted_at: Moment }

pub data TipIndexes { puzzle_and_author: store.Index<(Text, Text)> }

pub TipIndexes is store.Indexes<(Text, Text), Private<PostedTip>> {
  fn add_keys(edit self, key: (Text, Text), stored: Private<PostedTip>) {
    @puzzle_and_author.add((key.0, stored.owner))
  }
}

pub data GridIndexes { member: store.Index<Text> }

pub GridIndexes is store.Indexes<(Text, Text), Private<Attempt>> {
  fn add_keys(edit self, key: (Text, Text), _stored: Private<Attempt>) { @member.add(key.1) }
}

// Handlers can only read a `Private` row through access.stet. The rules below read rows too, but
// give nothing of them out.
pub type State {
  // By id. Each row's owner is the coach who posted it.
  pub puzzles: store.Table<Text, Private<PostedPuzzle>> = store.Table(),

  // By puzzle and id. Each row's owner is its author.
  pub tips: store.Table<(Text, Text), Private<PostedTip>, store.InMemory, TipIndexes> =
    store.Table(),

  // By puzzle and member. Only the latest upload is kept. The member's levels are here too, since
  // opening a tip gives them a grid, and the two are deleted together.
  pub grids: store.Table<(Text, Text), Private<Attempt>, store.InMemory, GridIndexes> =
    store.Table(),
}

pub State is store.Tables

pub const database = saved_state.Database<State>.new()

pub fn State.remove_puzzle(edit self, id: Str) {
  @puzzles.remove(id)
  _ = @tips.remove_range(:under(id))
  _ = @grids.remove_range(:under(id))
}

// Runs as a member who has deleted their account. Their puzzles and tips stay with the team.
pub fn State.remove_member(edit self, edit tx: Tx, _member_id: Str) {
  // A new table won't compile until it's listed here.
  State { puzzles: _, tips: _, grids: _ } = self
  for key in @grids.all_with_key(it => it.member, tx.user_id).keys() { @grids.remove(key) }
}

pub State is saved_state.Stored {
  keeps_members = true

  // This runs after every change, whichever route made it. If a rule is broken, nothing is saved.
  // Each that's followed by a `proved require` is also proved of every route.
  fn rules(before: State, after: State, edit tx: Tx) {
    // A new table won't compile until it's listed here.
    State { puzzles: _, tips: _, grids: _ } = after

    tx.guard_rule(
      "only a coach posts or removes a puzzle",
      puzzles_change_by_coach(before, after, tx),
    )

    unedited = tx.keeps_rule("a puzzle is never edited", puzzles_are_unedited(before, after))
    proved require unedited

    tx.guard_rule(
      "there are at most 5,000 puzzles",
      puzzles_fit(after),
      message: "The team has too many puzzles.",
    )

    are_true =
      tx.keeps_rule("a tip agrees with its puzzle's solution", tips_are_true(before, after))
    proved require are_true

    tx.guard_rule(
      "a tip is posted by its author, and only removed by them or a coach",
      tips_change_by_author(before, after, tx),
    )

    tx.guard_rule(
      "a puzzle has at most 5,000 tips, and 1,000 by one author",
      tips_fit(before, after, tx),
      message: "This puzzle has too many tips, or too many of yours.",
    )

    by_owner = tx.keeps_rule(
      "only its owner changes a grid, while its puzzle lasts",
      grids_change_by_owner(before, after, tx),
    )
    proved require by_owner

    by_one = tx.keeps_rule(
      "a level never falls, and rises by one at a time",
      levels_rise_by_one(before, after),
    )
    proved require by_one

    nothing_left = tx.keeps_rule(
      "a removed puzzle leaves nothing behind",
      removed_puzzles_leave_nothing(before, after),
    )
    proved require nothing_left

    if not tx.skips_proof {
      proved require if before.has_only_true_tips() { after.has_only_true_tips() }
    }
  }
}

// Reads any row, for the rules. A claim in main.stet lets nothing but `State.rules` lead here, so
// this isn't shared with access.stet's function of the same name.
fn read_row<T>(stored: Private<T>) -> read T {
  claim never panics

  stored.read(private_rows.read_as(stored.owner)) else panic("a row's owner can read it")
}

fn is_coach(tx: Tx) -> Bool { tx.role >= Role.coach.rank }

fn puzzles_change_by_coach(before: State, after: State, tx: Tx) -> Bool {
  after.puzzles.all_changes(before.puzzles, (_, _, _) => is_coach(tx))
}

// Tips are checked against the solution once, as they're posted, so it mustn't change.
fn puzzles_are_unedited(before: State, after: State) -> Bool {
  after.puzzles.all_changes(before.puzzles, (_, was, now) => was is none or now is none)
}

fn puzzles_fit(after: State) -> Bool { after.puzzles.size() <= max_puzzles }

fn tips_are_true(before: State, after: State) -> Bool {
  after.tips.all_changes(before.tips, ((puzzle_id, _), _, now) => {
    stored_tip = now else return true
    stored_puzzle = after.puzzles.get(puzzle_id) else return false
    read_row(stored_tip).tip.agrees_with(read_row(stored_puzzle).puzzle)
  })
}

// A coach may also remove a tip, and nobody may edit one.
fn tips_change_by_author(before: State, after: State, tx: Tx) -> Bool {
  after.tips.all_changes(before.tips, (_, was, now) => match (was, now) {
    (none, some(added)) => added.owner == tx.user_id
    (some(removed), none) => removed.owner == tx.user_id or is_coach(tx)
    else => false
  })
}

fn tips_fit(before: State, after: State, tx: Tx) -> Bool {
  after.tips.all_changes(before.tips, ((puzzle_id, _), _, _) => {
    after.tips.count_under(puzzle_id) <= max_tips_per_puzzle
      and after.tips.count_by(it => it.puzzle_and_author, (puzzle_id, tx.user_id))
        <= max_tips_per_puzzle_and_author
  })
}

// A grid also goes when its puzzle does, whoever removes that.
fn grids_change_by_owner(before: State, after: State, tx: Tx) -> Bool {
  after.grids.all_changes(before.grids, ((puzzle_id, member), _, now) => match now {
    some(saved) => member == tx.user_id and saved.owner == member and after.puzzles.has(puzzle_id)
    none => member == tx.user_id or not after.puzzles.has(puzzle_id)
  })
}

// Without `inline`, the prover can't follow this through the loop in `remove_member`.
inline fn levels_rise_by_one(before: State, after: State) -> Bool {
  after.grids.all_changes(before.grids, (_, was, now) => {
    saved = now else return true
    replaced = was else return read_row(saved).hints.can_follow(Hints {})
    read_row(saved).hints.can_follow(read_row(replaced).hints)
  })
}

fn removed_puzzles_leave_nothing(before: State, after: State) -> Bool {
  after.puzzles.all_changes(before.puzzles, (id, _, now) => {
    now is not none or (after.tips.count_under(id) == 0 and after.grids.count_under(id) == 0)
  })
}

// The rules only look at the rows that a change touches. This is about all the tips, however old.
spec fn State.has_only_true_tips(self) -> Bool {
  every puzzle_id: Text {
    every id: Text {
      if @tips.row((puzzle_id, id)) is some(stored_tip) {
        @puzzles.row(puzzle_id) is some(stored_puzzle)
          and read_row(stored_tip).tip.agrees_with(read_row(stored_puzzle).puzzle)
      }
    }
  }
}

pub proof fn a_new_server_has_only_true_tips() { claim State {}.has_only_true_tips() }
