// A reader's own hints: opening a tip, and looking back at what they've opened.
part of access

// Opening a tip with no grid counts as a first upload, of the givens.
fn attempt_or_first(state: State, tx: Tx, puzzle_id: Str) -> Attempt {
  claim fails == (state.puzzles.row(puzzle_id) is none)
  claim if succeeds {
    identical(result, match state.grids.row((puzzle_id, tx.user_id)) {
      some(stored) => read_row(stored)
      none => Attempt {
        grid: Grid.of_givens(find_puzzle(state, puzzle_id).givens),
        uploaded_at: tx.now,
        progressed_at: tx.now,
      }
    })
  }

  puzzle = find_puzzle(state, puzzle_id)
  find_attempt(state, puzzle_id, tx.user_id)
    else Attempt(puzzle, none, Grid.of_givens(puzzle.givens), tx.now)
}

// Returns the row to save when the change's user opens a tip, or none if it isn't in their feed.
pub fn row_after_opening(state: State, tx: Tx, puzzle_id: Str, tip_id: Str) -> Private<Attempt>? {
  claim fails == (state.puzzles.row(puzzle_id) is none)
  claim if succeeds {
    grid = attempt_or_first(state, tx, puzzle_id).grid
    (result is not none)
      == (grid.status(find_puzzle(state, puzzle_id)) is not :mistake
        and state.tips.row((puzzle_id, tip_id)) is some(stored)
        and is_usable(read_row(stored).tip, grid))
  }

  // Only that tip's level changes, and not the grid or its times.
  claim if succeeds and result is some(row) {
    (was, now) = (attempt_or_first(state, tx, puzzle_id), read_row(row))
    row.owner == tx.user_id
      and identical(now, Attempt { ..was, hints: now.hints })
      and every fact: Fact {
        level = was.hints.level_of(fact)
        now.hints.level_of(fact)
          == if conclusion_of(state, puzzle_id, tip_id) == fact { min(level + 1, 3) } else { level }
      }
  }

  puzzle = find_puzzle(state, puzzle_id)
  tip = read_row(try state.tips.get((puzzle_id, tip_id))).tip
  var attempt = attempt_or_first(state, tx, puzzle_id)
  if not is_in_feed(puzzle, attempt.grid, tip) { return none }
  attempt.hints.open(tip.conclusion, tx.now)
  Private(tx.user_id, attempt)
}

// Returns the reader's hints, and their `hints_used`. A hint's fact is a tip's conclusion, so for a
// solver it's covered as it is in their feed.
pub fn own_hints(state: State, reader: Teammate, puzzle_id: Str) -> (List<VisibleHint>, Int) {
  claim fails == (state.puzzles.row(puzzle_id) is none)
  claim if succeeds and state.grids.row((puzzle_id, reader.caller.id)) is none {
    result.0.is_empty()
  }

  // There's an entry for each of the reader's stored hints, in order, and no other.
  claim if succeeds and state.grids.row((puzzle_id, reader.caller.id)) is some(stored) {
    opened = read_row(stored).hints.by_conclusion.entry_list()
    result.0.size == opened.size and every at, shown in result.0 {
      (fact, hint) = (opened[at].key, opened[at].value)
      shown.level == hint.level
        and shown.opened_at == hint.opened_at
        and tells_just(
          shown,
          fact,
          if reader.caller.role >= Role.coach.rank { 3 } else { hint.level },
        )
    }
  }

  if not state.puzzles.has(puzzle_id) { fail error.not_found() }
  hints = find_hints(state, puzzle_id, reader.caller.id)
  visible = hints.by_conclusion.map((fact, hint) => {
    covered_hint(fact, hint, shown_level: if is_coach(reader) { top_level } else { hint.level })
  })

  (visible, hints.used())
}
