// Proves that a solver's replies don't depend on what's hidden from them. Nothing calls this code.
// Most proofs make one call on two states that differ only in a secret, and compare the outcomes.
import error
import server/private_rows
import server/saved_state { Tx }
import ./access { Teammate }
import ./feeds { FeedQuery, FeedResponse, FeedTip }
import ./grids { GridResponse, Upload }
import ./look_back { HintsResponse }
import ./paging { PageQuery }
import ./puzzles { PuzzleResponse, PuzzlesResponse }
import ./roles { Role }
import ./state { PostedPuzzle, State }
import ./sudoku/facts { Fact }
import ./sudoku/grid { Grid }
import ./sudoku/tip { Tip }
import ./tips { NewTip, TipResponse, TipsResponse }

// Every route for solvers that uses the stored data, with its inputs. Add a case for each new one.
pub type Call =
  | list_puzzles(PageQuery)
  | show_puzzle(id: Text)
  | list_tips(id: Text, query: PageQuery)
  | post_tip(id: Text, tip_id: Text, new: NewTip)
  | delete_tip(id: Text, tip_id: Text)
  | show_grid(id: Text)
  | upload_grid(id: Text, new: Upload)
  | show_feed(id: Text, query: FeedQuery)
  | open_tip(id: Text, tip_id: Text)
  | show_hints(id: Text)

type Outcome =
  | puzzles(PuzzlesResponse)
  | puzzle(PuzzleResponse)
  | tips(TipsResponse)
  | tip(TipResponse)
  | grid(GridResponse)
  | feed(FeedResponse)
  | opened(FeedTip)
  | hints(HintsResponse)
  | deleted
  | refused(error.Error)

// Does what the call's handler does.
fn outcome_of(edit state: State, tx: Tx, caller: Teammate, call: Call) -> Outcome {
  {
    match call {
      :list_puzzles(query) => :puzzles(puzzles.page_for(state, caller, query))
      :show_puzzle(id) => :puzzle(puzzles.find(state, caller, id))
      :list_tips(id, query) => :tips(tips.page_for(state, tx.members, caller, id, query))
      :post_tip(id, tip_id, new) => :tip(tips.save(edit state, tx, id, tip_id, new))
      :delete_tip(id, tip_id) => {
        tips.remove(edit state, caller, id, tip_id)
        :deleted
      }
      :show_grid(id) => :grid(grids.describe(state, caller, id))
      :upload_grid(id, new) => {
        grids.save(edit state, tx, caller, id, new)
        :grid(grids.describe(state, caller, id))
      }
      :show_feed(id, query) => :feed(feeds.page_for(state, tx.members, caller, id, query))
      :open_tip(id, tip_id) => {
        feeds.raise_level(edit state, tx, caller, id, tip_id)
        :opened(feeds.entry_for(state, tx.members, caller, id, tip_id))
      }
      :show_hints(id) => :hints(look_back.describe(state, caller, id))
    }
  } catch refusal {
    :refused(refusal)
  }
}

// Whether two states have the same puzzles and tips, and the same grids for this one member.
spec fn differ_only_in_others_grids(first: State, second: State, member: Str) -> Bool {
  identical(first.puzzles, second.puzzles)
    and identical(first.tips, second.tips)
    and every id: Text {
      identical(first.grids.row((id, member)), second.grids.row((id, member)))
    }
}

// Whatever grids other people have, and whatever levels are stored with those, a call gets the same
// reply or refusal. The states are then still alike, so the same goes for any series of calls.
pub fn other_grids_change_no_reply(
  edit first: State,
  edit second: State,
  tx: Tx,
  caller: Teammate,
  call: Call,
) -> ProofOnly<Bool> fails nothing {
  claim if tx.user_id == caller.caller.id
      and differ_only_in_others_grids(old first, old second, tx.user_id) {
    result and differ_only_in_others_grids(first, second, tx.user_id)
  }

  in_first = outcome_of(edit first, tx, caller, call)
  in_second = outcome_of(edit second, tx, caller, call)
  proof_only(identical(in_first, in_second))
}

spec fn posted(state: State, id: Str) -> PostedPuzzle? {
  stored = try state.puzzles.row(id)
  stored.read(private_rows.read_as(stored.owner))
}

spec fn differ_only_in_solutions(first: State, second: State) -> Bool {
  identical(first.tips, second.tips) and identical(first.grids, second.grids) and every id: Text {
    match (posted(first, id), posted(second, id)) {
      (some(a), some(b)) => {
        a.title == b.title
          and a.posted_at == b.posted_at
          and a.guided == b.guided
          and a.puzzle.givens == b.puzzle.givens
      }
      (a, b) => a is none and b is none
    }
  }
}

// The one thing that the rules tell a solver about the solution, in answer to each call: whether
// their grid has a mistake, or whether their tip is false.
spec fn is_told_of_error(state: State, member: Str, call: Call) -> Bool {
  match call {
    :show_grid(id) | :show_feed(id, _) | :open_tip(id, _) => {
      puzzle = posted(state, id)?.puzzle else return false
      stored = state.grids.row((id, member)) else return false
      attempt = stored.read(private_rows.read_as(stored.owner)) else return false
      attempt.grid.status(puzzle) is :mistake
    }
    :upload_grid(id, new) => {
      puzzle = posted(state, id)?.puzzle else return false
      Grid(puzzle.givens, new.digits, new.candidates).status(puzzle) is :mistake
    }
    :post_tip(id, _, new) => {
      puzzle = posted(state, id)?.puzzle else return false
      not Tip { premises: new.premises, conclusion: new.conclusion }.agrees_with(puzzle)
    }
    :list_puzzles(_) | :show_puzzle(_) | :list_tips(_, _) | :delete_tip(_, _) | :show_hints(_) =>
      false
  }
}

// Beyond that yes or no, a solver's reply is the same whatever the solution is. A proof can't
// follow a walk over two different tables, so `puzzles.page_for` has a claim of its own.
pub fn solutions_change_no_reply(
  edit first: State,
  edit second: State,
  tx: Tx,
  caller: Teammate,
  call: Call,
) -> ProofOnly<Bool> fails nothing {
  claim if tx.user_id == caller.caller.id
      and caller.caller.role < Role.coach.rank
      and call is not :list_puzzles(_) | :open_tip(_, _)
      and differ_only_in_solutions(old first, old second)
      and is_told_of_error(old first, tx.user_id, call)
        == is_told_of_error(old second, tx.user_id, call) {
    result
  }

  in_first = outcome_of(edit first, tx, caller, call)
  in_second = outcome_of(edit second, tx, caller, call)
  proof_only(identical(in_first, in_second))
}

// The same for an opening, which takes too long to prove along with the other calls.
pub fn solutions_change_no_opening(
  edit first: State,
  edit second: State,
  tx: Tx,
  caller: Teammate,
  id: Text,
  tip_id: Text,
) -> ProofOnly<Bool> fails nothing {
  proved require tx.user_id == caller.caller.id and differ_only_in_solutions(first, second)
  proved require is_told_of_error(first, tx.user_id, :open_tip(id, tip_id))
    == is_told_of_error(second, tx.user_id, :open_tip(id, tip_id))
  claim result

  prove (first.puzzles.row(id) is none) == (second.puzzles.row(id) is none)
  prove if first.puzzles.row(id) is not none {
    identical(access.own_grid(first, caller, id), access.own_grid(second, caller, id))
  }

  prove if first.puzzles.row(id) is not none {
    (access.row_after_opening(first, tx, id, tip_id) is none)
      == (access.row_after_opening(second, tx, id, tip_id) is none)
  }

  prove if first.puzzles.row(id) is not none {
    identical(
      access.row_after_opening(first, tx, id, tip_id),
      access.row_after_opening(second, tx, id, tip_id),
    )
  }

  in_first = outcome_of(edit first, tx, caller, :open_tip(id, tip_id))
  in_second = outcome_of(edit second, tx, caller, :open_tip(id, tip_id))
  prove (in_first is :refused(_)) == (in_second is :refused(_))
  prove if in_first is :refused(_) { identical(in_first, in_second) }
  prove differ_only_in_solutions(first, second)
  prove if in_first is :opened(_) {
    identical(access.own_grid(first, caller, id), access.own_grid(second, caller, id))
  }

  prove if in_first is :opened(_) {
    identical(access.feed_for(first, caller, id), access.feed_for(second, caller, id))
  }

  proof_only(identical(in_first, in_second))
}

// Any tip in a solver's reply is their own, or shows just the fields that are due at their level.
// A look back shows no more of a conclusion than that either.
pub fn covered_fields_are_in_no_reply(
  edit state: State,
  tx: Tx,
  caller: Teammate,
  call: Call,
) -> ProofOnly<Bool> fails nothing {
  proved require tx.user_id == caller.caller.id and caller.caller.role < Role.coach.rank
  claim result

  outcome = outcome_of(edit state, tx, caller, call)
  proof_only(
    match outcome {
      :feed(page) => call is :show_feed(id, _) and every shown in page.tips {
        access.is_due(state, id, tx.user_id, shown.id, shown.tip.value)
      }
      :opened(shown) =>
        call is :open_tip(id, _) and access.is_due(state, id, tx.user_id, shown.id, shown.tip.value)
      :tips(page) => call is :list_tips(id, _)
        and every listed in page.tips { state.tips.row((id, listed.id))?.owner == tx.user_id }
      :tip(sent) => call is :post_tip(_, _, new)
        and sent.premises == new.premises
        and sent.conclusion == new.conclusion
        and sent.text == new.text
      :hints(used) => call is :show_hints(id) and every shown in used.hints {
        any fact: Fact {
          access.tells_just(shown, fact, access.level_for(state, id, tx.user_id, fact))
        }
      }
      :puzzles(_) | :puzzle(_) | :grid(_) | :deleted | :refused(_) => true
    }
  )
}

// No other call changes anyone's level for anything.
pub fn only_openings_change_levels(
  edit state: State,
  tx: Tx,
  caller: Teammate,
  call: Call,
  puzzle_id: Text,
  member: Text,
  fact: Fact,
) -> ProofOnly<Bool> fails nothing {
  proved require call is not :open_tip(_, _)
  claim result

  spec was = access.level_for(state, puzzle_id, member, fact)
  _ = outcome_of(edit state, tx, caller, call)
  proof_only(access.level_for(state, puzzle_id, member, fact) == was)
}

// An opening raises its caller's level for that tip's conclusion by one, up to 3, and no other.
pub fn an_opening_raises_one_level(
  edit state: State,
  tx: Tx,
  caller: Teammate,
  id: Text,
  tip_id: Text,
  puzzle_id: Text,
  member: Text,
  fact: Fact,
) -> ProofOnly<Bool> fails nothing {
  claim result

  spec was = access.level_for(state, puzzle_id, member, fact)
  spec is_opened =
    member == tx.user_id and puzzle_id == id and access.conclusion_of(state, id, tip_id) == fact
  outcome = outcome_of(edit state, tx, caller, :open_tip(id, tip_id))
  spec rises = outcome is :opened(_) and is_opened and was < 3
  proof_only(access.level_for(state, puzzle_id, member, fact) == if rises { was + 1 } else { was })
}

// Just the tips in a guided feed can be opened, on any page, and a refusal changes nothing.
pub fn just_a_feeds_tips_open(
  edit state: State,
  tx: Tx,
  caller: Teammate,
  id: Text,
  tip_id: Text,
) -> ProofOnly<Bool> fails nothing {
  proved require tx.user_id == caller.caller.id
  claim result

  spec before = state
  outcome = outcome_of(edit state, tx, caller, :open_tip(id, tip_id))
  proof_only(
    if access.can_open(before, caller, id, tip_id) {
      outcome is :opened(shown) and shown.id == tip_id
    } else {
      outcome is :refused(_) and identical(state, before)
    }
  )
}

// So it opens no tip, and gives nobody the grid that would count as starting.
pub fn looking_back_changes_nothing(edit state: State, tx: Tx, caller: Teammate, id: Text)
    fails nothing {
  claim identical(state, old state)

  _ = outcome_of(edit state, tx, caller, :show_hints(id))
}
