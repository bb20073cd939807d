// Proves that a solver's replies don't depend on what's hidden from them. Nothing calls this code.
// Most proofs make one call on two states that differ only in a secret, and compare the outcomes.
import server/saved_state { Tx }
import ./access { posted_puzzle, Teammate, uploaded_grid }
import ./calls { Call, outcome_of }
import ./roles { Role }
import ./state { State }
import ./sudoku/facts { Fact }
import ./sudoku/grid { Grid }
import ./sudoku/tip { Tip }

// Whether two states have the same puzzles and tips, and the same grids for this one member.
spec fn differ_only_in_others_grids(first: State, second: State, member: Str) -> Bool {
  identical(first.puzzles, second.puzzles)
    and identical(first.tips, second.tips)
    and every id: Text {
      identical(first.grids.row((id, member)), second.grids.row((id, member)))
    }
}

// Whatever grids other people have, and whatever levels are stored with those, a call gets the same
// reply or refusal. The states are then still alike, so the same goes for any series of calls.
pub fn other_grids_change_no_reply(
  edit first: State,
  edit second: State,
  tx: Tx,
  caller: Teammate,
  call: Call,
) -> ProofOnly<Bool> fails nothing {
  claim if tx.user_id == caller.caller.id
      and differ_only_in_others_grids(old first, old second, tx.user_id) {
    result and differ_only_in_others_grids(first, second, tx.user_id)
  }

  in_first = outcome_of(edit first, tx, caller, call)
  in_second = outcome_of(edit second, tx, caller, call)
  proof_only(identical(in_first, in_second))
}

spec fn differ_only_in_solutions(first: State, second: State) -> Bool {
  identical(first.tips, second.tips) and identical(first.grids, second.grids) and every id: Text {
    match (posted_puzzle(first, id), posted_puzzle(second, id)) {
      (some(a), some(b)) => {
        a.title == b.title
          and a.posted_at == b.posted_at
          and a.guided == b.guided
          and a.puzzle.givens == b.puzzle.givens
      }
      (a, b) => a is none and b is none
    }
  }
}

// The one thing that the rules tell a solver about the solution, in answer to each call: whether
// their grid has a mistake, or whether their tip is false.
spec fn is_told_of_error(state: State, member: Str, call: Call) -> Bool {
  match call {
    :show_grid(id) | :show_feed(id, _) | :open_tip(id, _) => {
      puzzle = posted_puzzle(state, id)?.puzzle else return false
      grid = uploaded_grid(state, id, member) else return false
      grid.status(puzzle) is :mistake
    }
    :upload_grid(id, new) => {
      puzzle = posted_puzzle(state, id)?.puzzle else return false
      Grid(puzzle.givens, new.digits, new.candidates).status(puzzle) is :mistake
    }
    :post_tip(id, _, new) => {
      puzzle = posted_puzzle(state, id)?.puzzle else return false
      not Tip { premises: new.premises, conclusion: new.conclusion }.agrees_with(puzzle)
    }
    :list_puzzles(_) | :show_puzzle(_) | :list_tips(_, _) | :delete_tip(_, _) | :show_hints(_) =>
      false
  }
}

// Beyond that yes or no, a solver's reply is the same whatever the solution is. A proof can't
// follow a walk over two different tables, so `puzzles.page_for` has a claim of its own.
pub fn solutions_change_no_reply(
  edit first: State,
  edit second: State,
  tx: Tx,
  caller: Teammate,
  call: Call,
) -> ProofOnly<Bool> fails nothing {
  claim if tx.user_id == caller.caller.id
      and caller.caller.role < Role.coach.rank
      and call is not :list_puzzles(_) | :open_tip(_, _)
      and differ_only_in_solutions(old first, old second)
      and is_told_of_error(old first, tx.user_id, call)
        == is_told_of_error(old second, tx.user_id, call) {
    result
  }

  in_first = outcome_of(edit first, tx, caller, call)
  in_second = outcome_of(edit second, tx, caller, call)
  proof_only(identical(in_first, in_second))
}

// The same for an opening, which takes too long to prove along with the other calls.
pub fn solutions_change_no_opening(
  edit first: State,
  edit second: State,
  tx: Tx,
  caller: Teammate,
  id: Text,
  tip_id: Text,
) -> ProofOnly<Bool> fails nothing {
  proved require tx.user_id == caller.caller.id and differ_only_in_solutions(first, second)
  proved require is_told_of_error(first, tx.user_id, :open_tip(id, tip_id))
    == is_told_of_error(second, tx.user_id, :open_tip(id, tip_id))
  claim result

  prove (first.puzzles.row(id) is none) == (second.puzzles.row(id) is none)
  prove if first.puzzles.row(id) is not none {
    identical(access.own_grid(first, caller, id), access.own_grid(second, caller, id))
  }

  prove if first.puzzles.row(id) is not none {
    (access.row_after_opening(first, tx, id, tip_id) is none)
      == (access.row_after_opening(second, tx, id, tip_id) is none)
  }

  prove if first.puzzles.row(id) is not none {
    identical(
      access.row_after_opening(first, tx, id, tip_id),
      access.row_after_opening(second, tx, id, tip_id),
    )
  }

  in_first = outcome_of(edit first, tx, caller, :open_tip(id, tip_id))
  in_second = outcome_of(edit second, tx, caller, :open_tip(id, tip_id))
  prove (in_first is :refused(_)) == (in_second is :refused(_))
  prove if in_first is :refused(_) { identical(in_first, in_second) }
  prove differ_only_in_solutions(first, second)
  prove if in_first is :opened(_) {
    identical(access.own_grid(first, caller, id), access.own_grid(second, caller, id))
  }

  prove if in_first is :opened(_) {
    identical(access.feed_for(first, caller, id), access.feed_for(second, caller, id))
  }

  proof_only(identical(in_first, in_second))
}

// Any tip in a solver's reply is their own, or shows just the fields that are due at their level.
// A look back shows no more of a conclusion than that either.
pub fn covered_fields_are_in_no_reply(
  edit state: State,
  tx: Tx,
  caller: Teammate,
  call: Call,
) -> ProofOnly<Bool> fails nothing {
  proved require tx.user_id == caller.caller.id and caller.caller.role < Role.coach.rank
  claim result

  outcome = outcome_of(edit state, tx, caller, call)
  proof_only(
    match outcome {
      :feed(page) => call is :show_feed(id, _) and every shown in page.tips {
        access.is_due(state, id, tx.user_id, shown.id, shown.tip.value)
      }
      :opened(shown) =>
        call is :open_tip(id, _) and access.is_due(state, id, tx.user_id, shown.id, shown.tip.value)
      :tips(page) => call is :list_tips(id, _)
        and every listed in page.tips { state.tips.row((id, listed.id))?.owner == tx.user_id }
      :tip(sent) => call is :post_tip(_, _, new)
        and sent.premises == new.premises
        and sent.conclusion == new.conclusion
        and sent.text == new.text
      :hints(used) => call is :show_hints(id) and every shown in used.hints {
        any fact: Fact {
          access.tells_just(shown, fact, access.level_for(state, id, tx.user_id, fact))
        }
      }
      :puzzles(_) | :puzzle(_) | :grid(_) | :deleted | :refused(_) => true
    }
  )
}
