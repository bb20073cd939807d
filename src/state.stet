// The stored data, and the rules that it follows. Rows are kept in memory, and each change is
// synced to a log on disk before its response is sent.
import server/private_rows { Private }
import server/saved_state { Tx }
import server/store
import ./roles { Role }
import ./sudoku/puzzle { Puzzle }

pub const max_puzzles = 5_000

pub type Title = Text where 1 <= it.char_count() <= 200

pub data PostedPuzzle { title: Title, puzzle: Puzzle, posted_at: Moment }

// A `Private` row can only be read through access.stet.
pub type State {
  // By id. Each row's owner is the coach who posted it.
  pub puzzles: store.Table<Text, Private<PostedPuzzle>> = store.Table(),
}

pub State is store.Tables

pub const database = saved_state.Database<State>.new()

// Runs as a member who has deleted their account. Their puzzles stay with the team.
pub fn State.remove_member(edit self, edit _tx: Tx, _member_id: Str) {
  State { puzzles: _ } = self  // A new table won't compile until it's listed here.
}

pub State is saved_state.Stored {
  keeps_members = true

  // This runs after every change, whichever route made it. If a rule is broken, nothing is saved.
  fn rules(before: State, after: State, edit tx: Tx) {
    State { puzzles } = after  // A new table won't compile until it's listed here.
    is_coach = tx.role >= Role.coach.rank

    by_coach = puzzles.all_changes(before.puzzles, (_, _, _) => is_coach)
    tx.guard_rule("only a coach posts or removes a puzzle", by_coach)

    // Tips are checked against the solution once, as they're posted.
    is_unedited = puzzles.all_changes(before.puzzles, (_, was, now) => was is none or now is none)
    tx.guard_rule("a puzzle is never edited", is_unedited)

    tx.guard_rule(
      "there are at most 5,000 puzzles",
      puzzles.size() <= max_puzzles,
      message: "The team has too many puzzles.",
    )
  }
}
