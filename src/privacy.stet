// Proves that a solver's replies don't depend on what's hidden from them. Nothing calls this code.
// Most proofs make one call on two states that differ only in a secret, and compare the outcomes.
import server/saved_state { Tx }
import ./access { posted_puzzle, Teammate, uploaded_grid }
import ./calls { Call, Outcome, outcome_of }
import ./roles { Role }
import ./state { State }
import ./sudoku/facts { Fact }
import ./sudoku/grid { Grid }
import ./sudoku/tip { Tip }

// Whether two states have the same puzzles and tips, and the same grids for this one member.
spec fn differ_only_in_others_grids(first: State, second: State, member: Str) -> Bool {
  identical(first.puzzles, second.puzzles)
    and identical(first.tips, second.tips)
    and every id: Text {
      identical(first.grids.row((id, member)), second.grids.row((id, member)))
    }
}

// Whatever grids other people have, and whatever levels are stored with those, a call gets the same
// reply or refusal. The states are then still alike, so the same goes for any series of calls.
pub fn other_grids_change_no_reply(
  edit first: State,
  edit second: State,
  tx: Tx,
  caller: Teammate,
  call: Call,
) -> ProofOnly<Bool> fails nothing {
  claim if tx.user_id == caller.caller.id
      and differ_only_in_others_grids(old first, old second, tx.user_id) {
    result and differ_only_in_others_grids(first, second, tx.user_id)
  }

  in_first = outcome_of(edit first, tx, caller, call)
  in_second = outcome_of(edit second, tx, caller, call)
  proof_only(identical(in_first, in_second))
}

spec fn differ_only_in_solutions(first: State, second: State) -> Bool {
  identical(first.tips, second.tips) and identical(first.grids, second.grids) and every id: Text {
    match (posted_puzzle(first, id), posted_puzzle(second, id)) {
      (some(a), some(b)) => {
        a.title == b.title
          and a.posted_at == b.posted_at
          and a.guided == b.guided
          and a.puzzle.givens == b.puzzle.givens
      }
      (a, b) => a is none and b is none
    }
  }
}

// The one thing that the rules tell a solver about the solution, in answer to each call: whether
// their grid has a mistake, or whether their tip is false.
spec fn is_told_of_error(state: State, member: Str, call: Call) -> Bool {
  match call {
    :show_grid(id) | :show_feed(id, _) | :open_tip(id, _) => {
      puzzle = posted_puzzle(state, id)?.puzzle else return false
      grid = uploaded_grid(state, id, member) else return false
      grid.status(puzzle) is :mistake
    }
    :upload_grid(id, new) => {
      puzzle = posted_puzzle(state, id)?.puzzle else return false
      Grid(puzzle.givens, new.digits, new.candidates).status(puzzle) is :mistake
    }
    :post_tip(id, _, new) => {
      puzzle = posted_puzzle(state, id)?.puzzle else return false
      not Tip { premises: new.premises, conclusion: new.conclusion }.agrees_with(puzzle)
    }
    :list_puzzles(_) | :show_puzzle(_) | :list_tips(_, _) | :delete_tip(_, _) | :show_hints(_) =>
      false
  }
}

spec fn may_see_solution(caller: Teammate, call: Call) -> Bool {
  caller.caller.role >= Role.coach.rank and call is :list_puzzles(_) | :show_puzzle(_)
}

// Two replies are alike if they're the same. But a proof can't tell which of a table's rows are on
// a page, so two pages of puzzles only have to agree on each puzzle that they both have.
spec fn are_alike(first: Outcome, second: Outcome) -> Bool {
  match (first, second) {
    (:puzzles(page), :puzzles(other_page)) => every a in page.puzzles {
      every b in other_page.puzzles {
        if a.id == b.id { identical(a, b) }
      }
    }
    else => identical(first, second)
  }
}

// Beyond what `is_told_of_error` says, every reply to a solver is alike whatever the solution is.
// So is a coach's, unless they're reading a puzzle.
pub fn solutions_change_no_reply(
  edit first: State,
  edit second: State,
  tx: Tx,
  caller: Teammate,
  call: Call,
) -> ProofOnly<Bool> fails nothing {
  proved require tx.user_id == caller.caller.id and not may_see_solution(caller, call)
  proved require differ_only_in_solutions(first, second)
  proved require is_told_of_error(first, tx.user_id, call)
    == is_told_of_error(second, tx.user_id, call)
  claim result

  // Each arm is proved by itself, so a new route doesn't make another's proof any harder. As one
  // arm, they'd need the longer search.
  match call {
    :list_puzzles(_) => compare(edit first, edit second, tx, caller, call)
    :show_puzzle(_) => compare(edit first, edit second, tx, caller, call)
    :list_tips(_, _) => compare(edit first, edit second, tx, caller, call)
    :post_tip(_, _, _) => compare(edit first, edit second, tx, caller, call)
    :delete_tip(_, _) => compare(edit first, edit second, tx, caller, call)
    :show_grid(_) => compare(edit first, edit second, tx, caller, call)
    :upload_grid(_, _) => compare(edit first, edit second, tx, caller, call)
    :show_feed(_, _) => compare(edit first, edit second, tx, caller, call)
    :show_hints(_) => compare(edit first, edit second, tx, caller, call)
    :open_tip(id, tip_id) =>
      solutions_change_no_opening(edit first, edit second, tx, caller, id, tip_id)
  }
}

fn compare(
  edit first: State,
  edit second: State,
  tx: Tx,
  caller: Teammate,
  call: Call,
) -> ProofOnly<Bool> fails nothing {
  in_first = outcome_of(edit first, tx, caller, call)
  in_second = outcome_of(edit second, tx, caller, call)
  proof_only(are_alike(in_first, in_second))
}

// An opening saves a row and then works out a feed, so its proof follows the two in turn.
pub fn solutions_change_no_opening(
  edit first: State,
  edit second: State,
  tx: Tx,
  caller: Teammate,
  id: Text,
  tip_id: Text,
) -> ProofOnly<Bool> fails nothing {
  proved require tx.user_id == caller.caller.id and differ_only_in_solutions(first, second)
  proved require is_told_of_error(first, tx.user_id, :open_tip(id, tip_id))
    == is_told_of_error(second, tx.user_id, :open_tip(id, tip_id))
  claim result

  // An unknown puzzle is unknown in both states.
  prove (first.puzzles.row(id) is none) == (second.puzzles.row(id) is none)

  // Otherwise both give the caller the same grid and feed, and so the same row to save, or none.
  proof if first.puzzles.row(id) is not none {
    solutions_change_no_feed(first, second, caller, id)
    solutions_change_no_opened_row(first, second, tx, id, tip_id)
  }

  in_first = outcome_of(edit first, tx, caller, :open_tip(id, tip_id))
  in_second = outcome_of(edit second, tx, caller, :open_tip(id, tip_id))

  // So both refuse the opening, or neither does.
  prove (in_first is :refused(_)) == (in_second is :refused(_))

  // Saving the same row leaves them differing only in solutions.
  prove differ_only_in_solutions(first, second)

  // So their new feeds are the same too, and the reply is an entry of that feed.
  proof if in_first is :opened(_) { solutions_change_no_feed(first, second, caller, id) }
  proof_only(identical(in_first, in_second))
}

// Whether both states have this puzzle, and agree on whether the member's grid has a mistake.
spec fn judge_alike(first: State, second: State, member: Str, id: Text) -> Bool {
  differ_only_in_solutions(first, second)
    and first.puzzles.row(id) is not none
    and is_told_of_error(first, member, :show_grid(id))
      == is_told_of_error(second, member, :show_grid(id))
}

proof fn solutions_change_no_feed(first: State, second: State, caller: Teammate, id: Text) {
  require judge_alike(first, second, caller.caller.id, id)
  claim identical(access.own_grid(first, caller, id), access.own_grid(second, caller, id))
  claim identical(access.feed_for(first, caller, id), access.feed_for(second, caller, id))
}

proof fn solutions_change_no_opened_row(
  first: State,
  second: State,
  tx: Tx,
  id: Text,
  tip_id: Text,
) {
  require judge_alike(first, second, tx.user_id, id)
  claim identical(
    access.row_after_opening(first, tx, id, tip_id),
    access.row_after_opening(second, tx, id, tip_id),
  )
}

// Any tip in a solver's reply is their own, or shows just the fields that are due at their level.
// A look back shows no more of a conclusion than that either.
pub fn covered_fields_are_in_no_reply(
  edit state: State,
  tx: Tx,
  caller: Teammate,
  call: Call,
) -> ProofOnly<Bool> fails nothing {
  proved require tx.user_id == caller.caller.id and caller.caller.role < Role.coach.rank
  claim result

  outcome = outcome_of(edit state, tx, caller, call)
  proof_only(
    match outcome {
      :feed(page) => call is :show_feed(id, _) and every shown in page.tips {
        access.is_due(state, id, tx.user_id, shown.id, shown.tip.value)
      }
      :opened(shown) =>
        call is :open_tip(id, _) and access.is_due(state, id, tx.user_id, shown.id, shown.tip.value)
      :tips(page) => call is :list_tips(id, _)
        and every listed in page.tips { state.tips.row((id, listed.id))?.owner == tx.user_id }
      :tip(sent) => call is :post_tip(_, _, new)
        and sent.premises == new.premises
        and sent.conclusion == new.conclusion
        and sent.text == new.text
      :hints(used) => call is :show_hints(id) and every shown in used.hints {
        any fact: Fact {
          access.tells_just(shown, fact, access.level_for(state, id, tx.user_id, fact))
        }
      }
      :puzzles(_) | :puzzle(_) | :grid(_) | :deleted | :refused(_) => true
    }
  )
}
