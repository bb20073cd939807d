// The stored data, and the rules that it follows. Rows are kept in memory, and each change is
// synced to a log on disk before its response is sent.
import server/private_rows { Private }
import server/saved_state { Tx }
import server/store
import ./roles { Role }
import ./sudoku/attempt { Attempt }
import ./sudoku/hints { Hints }
import ./sudoku/puzzle { Puzzle }
import ./sudoku/tip { Tip }

const max_puzzles = 5_000
const max_tips_per_puzzle = 5_000
const max_tips_per_puzzle_and_author = 1_000

pub type Title = Text where 1 <= it.char_count() <= 200
pub type Explanation = Text where it.char_count() <= 2_000

pub data PostedPuzzle { title: Title, puzzle: Puzzle, posted_at: Moment, guided: Bool = false }
pub data PostedTip { tip: Tip, text: Explanation, posted_at: Moment }

pub data TipIndexes { puzzle_and_author: store.Index<(Text, Text)> }

pub TipIndexes is store.Indexes<(Text, Text), Private<PostedTip>> {
  fn add_keys(edit self, key: (Text, Text), stored: Private<PostedTip>) {
    @puzzle_and_author.add((key.0, stored.owner))
  }
}

pub data GridIndexes { member: store.Index<Text> }

pub GridIndexes is store.Indexes<(Text, Text), Private<Attempt>> {
  fn add_keys(edit self, key: (Text, Text), _stored: Private<Attempt>) { @member.add(key.1) }
}

// A `Private` row can only be read through access.stet.
pub type State {
  // By id. Each row's owner is the coach who posted it.
  pub puzzles: store.Table<Text, Private<PostedPuzzle>> = store.Table(),

  // By puzzle and id. Each row's owner is its author.
  pub tips: store.Table<(Text, Text), Private<PostedTip>, store.InMemory, TipIndexes> =
    store.Table(),

  // By puzzle and member. Only the latest upload is kept. The member's levels are here too, since
  // opening a tip gives them a grid, and the two are deleted together.
  pub grids: store.Table<(Text, Text), Private<Attempt>, store.InMemory, GridIndexes> =
    store.Table(),
}

pub State is store.Tables

pub const database = saved_state.Database<State>.new()

pub fn State.remove_puzzle(edit self, id: Str) {
  @puzzles.remove(id)
  _ = @tips.remove_range(:under(id))
  _ = @grids.remove_range(:under(id))
}

// Runs as a member who has deleted their account. Their puzzles and tips stay with the team.
pub fn State.remove_member(edit self, edit tx: Tx, _member_id: Str) {
  // A new table won't compile until it's listed here.
  State { puzzles: _, tips: _, grids: _ } = self
  for key in @grids.all_with_key(it => it.member, tx.user_id).keys() { @grids.remove(key) }
}

// The rules only look at the rows that a change touches. This is about all the tips, however old.
spec fn State.has_only_true_tips(self) -> Bool {
  every puzzle_id: Text {
    every id: Text {
      if @tips.row((puzzle_id, id)) is some(stored_tip) {
        @puzzles.row(puzzle_id) is some(stored_puzzle)
          and stored_tip.read(private_rows.read_as(stored_tip.owner)) is some(posted_tip)
          and stored_puzzle.read(private_rows.read_as(stored_puzzle.owner)) is some(posted)
          and posted_tip.tip.agrees_with(posted.puzzle)
      }
    }
  }
}

pub proof fn a_new_server_has_only_true_tips() { claim State {}.has_only_true_tips() }

pub State is saved_state.Stored {
  keeps_members = true

  // This runs after every change, whichever route made it. If a rule is broken, nothing is saved.
  fn rules(before: State, after: State, edit tx: Tx) {
    State { puzzles, tips, grids } = after  // A new table won't compile until it's listed here.
    is_coach = tx.role >= Role.coach.rank

    by_coach = puzzles.all_changes(before.puzzles, (_, _, _) => is_coach)
    tx.guard_rule("only a coach posts or removes a puzzle", by_coach)

    // Tips are checked against the solution once, as they're posted.
    is_unedited = puzzles.all_changes(before.puzzles, (_, was, now) => was is none or now is none)
    kept_is_unedited = tx.keeps_rule("a puzzle is never edited", is_unedited)
    proved require kept_is_unedited

    tx.guard_rule(
      "there are at most 5,000 puzzles",
      puzzles.size() <= max_puzzles,
      message: "The team has too many puzzles.",
    )

    are_true = tips.all_changes(before.tips, ((puzzle_id, _), _, now) => {
      stored_tip = now else return true
      stored_puzzle = puzzles.get(puzzle_id) else return false
      posted_tip = stored_tip.read(private_rows.read_as(stored_tip.owner)) else return false
      posted = stored_puzzle.read(private_rows.read_as(stored_puzzle.owner)) else return false
      posted_tip.tip.agrees_with(posted.puzzle)
    })

    kept_are_true = tx.keeps_rule("a tip agrees with its puzzle's solution", are_true)
    proved require kept_are_true

    by_author = tips.all_changes(before.tips, (_, was, now) => match (was, now) {
      (none, some(added)) => added.owner == tx.user_id
      (some(removed), none) => removed.owner == tx.user_id or is_coach
      else => false
    })

    tx.guard_rule("a tip is posted by its author, and only removed by them or a coach", by_author)

    tips_fit = tips.all_changes(before.tips, ((puzzle_id, _), _, _) => {
      tips.count_under(puzzle_id) <= max_tips_per_puzzle
        and tips.count_by(it => it.puzzle_and_author, (puzzle_id, tx.user_id))
          <= max_tips_per_puzzle_and_author
    })

    tx.guard_rule(
      "a puzzle has at most 5,000 tips, and 1,000 by one author",
      tips_fit,
      message: "This puzzle has too many tips, or too many of yours.",
    )

    only_own_grids = grids.all_changes(before.grids, ((puzzle_id, member), _, now) => match now {
      some(saved) => member == tx.user_id and saved.owner == member and puzzles.has(puzzle_id)
      none => member == tx.user_id or not puzzles.has(puzzle_id)
    })

    kept_only_own_grids =
      tx.keeps_rule("only its owner changes a grid, while its puzzle lasts", only_own_grids)
    proved require kept_only_own_grids

    levels_rise = grids.all_changes(before.grids, (_, was, now) => {
      saved = now else return true
      attempt = saved.read(private_rows.read_as(saved.owner)) else return false
      replaced = was else return attempt.hints.can_follow(Hints {})
      previous = replaced.read(private_rows.read_as(replaced.owner)) else return false
      attempt.hints.can_follow(previous.hints)
    })

    kept_levels_rise = tx.keeps_rule("a level never falls, and rises by one at a time", levels_rise)
    proved require kept_levels_rise

    nothing_left = puzzles.all_changes(before.puzzles, (id, _, now) => {
      now is not none or (tips.count_under(id) == 0 and grids.count_under(id) == 0)
    })

    kept_nothing_left = tx.keeps_rule("a removed puzzle leaves nothing behind", nothing_left)
    proved require kept_nothing_left

    if not tx.skips_proof {
      proved require if before.has_only_true_tips() { after.has_only_true_tips() }
    }
  }
}
