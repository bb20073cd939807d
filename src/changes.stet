// Proves what a solver's call changes, and what it leaves alone. Nothing calls this code.
import server/saved_state { Tx }
import ./access { Teammate }
import ./calls { Call, outcome_of }
import ./state { State }
import ./sudoku/facts { Fact }

// No call but an opening changes anyone's level for anything.
pub fn only_openings_change_levels(
  edit state: State,
  tx: Tx,
  caller: Teammate,
  call: Call,
  puzzle_id: Text,
  member: Text,
  fact: Fact,
) -> ProofOnly<Bool> fails nothing {
  proved require call is not :open_tip(_, _)
  claim result

  spec was = access.level_for(state, puzzle_id, member, fact)
  _ = outcome_of(edit state, tx, caller, call)
  proof_only(access.level_for(state, puzzle_id, member, fact) == was)
}

// An opening raises its caller's level for that tip's conclusion by one, up to 3, and no other.
pub fn an_opening_raises_one_level(
  edit state: State,
  tx: Tx,
  caller: Teammate,
  id: Text,
  tip_id: Text,
  puzzle_id: Text,
  member: Text,
  fact: Fact,
) -> ProofOnly<Bool> fails nothing {
  claim result

  spec was = access.level_for(state, puzzle_id, member, fact)
  spec is_opened =
    member == tx.user_id and puzzle_id == id and access.conclusion_of(state, id, tip_id) == fact
  outcome = outcome_of(edit state, tx, caller, :open_tip(id, tip_id))
  spec rises = outcome is :opened(_) and is_opened and was < 3
  proof_only(access.level_for(state, puzzle_id, member, fact) == if rises { was + 1 } else { was })
}

// Just the tips in a guided feed can be opened, on any page, and a refusal changes nothing.
pub fn just_a_feeds_tips_open(
  edit state: State,
  tx: Tx,
  caller: Teammate,
  id: Text,
  tip_id: Text,
) -> ProofOnly<Bool> fails nothing {
  proved require tx.user_id == caller.caller.id
  claim result

  spec before = state
  outcome = outcome_of(edit state, tx, caller, :open_tip(id, tip_id))
  proof_only(
    if access.can_open(before, caller, id, tip_id) {
      outcome is :opened(shown) and shown.id == tip_id
    } else {
      outcome is :refused(_) and identical(state, before)
    }
  )
}

// So it opens no tip, and gives nobody the grid that would count as starting.
pub fn looking_back_changes_nothing(edit state: State, tx: Tx, caller: Teammate, id: Text)
    fails nothing {
  claim identical(state, old state)

  _ = outcome_of(edit state, tx, caller, :show_hints(id))
}
