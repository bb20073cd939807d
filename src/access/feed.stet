// The tips that a reader may see in their feed.
part of access

type TipRow = ((Text, Text), Private<PostedTip>)

// Ids rise with time, so the oldest tip comes first.
fn find_tips(state: State, puzzle_id: Str) -> List<TipRow> {
  claim every (key, stored) in result {
    key.0 == puzzle_id and identical(state.tips.row(key), some(stored))
  }

  claim every id: Text {
    if state.tips.row((puzzle_id, id)) is not none {
      any (key, _) in result { key.1 == id }
    }
  }

  claim every j in 0..result.size {
    every i in 0..j { result[i].0.1 < result[j].0.1 }
  }

  claim identical(result, stored_tips(state, puzzle_id))

  rows = state.tips.all().under(puzzle_id).to_list()
  spec expected = stored_tips(state, puzzle_id)
  prove rows.strictly_sorted((a, b) => a.0.1 < b.0.1)
  prove expected.strictly_sorted((a, b) => a.0.1 < b.0.1)
  prove every row in rows {
    any other in expected { identical(row, other) }
  }

  prove every row in expected {
    any other in rows { identical(row, other) }
  }

  proof same_members_sorted(rows, expected, (a, b) => a.0.1 < b.0.1)
  rows
}

pub data FeedItem { id: Text, author_id: Text, tip: VisibleTip, posted_at: Moment, unlocks: Size }

// This is the only way in which a solver gets someone else's tip.
pub fn feed_for(state: State, reader: Teammate, puzzle_id: Str) -> (Status, List<FeedItem>) {
  claim fails == (state.puzzles.row(puzzle_id) is none)
  claim if succeeds { result.0 == own_grid(state, reader, puzzle_id).1 }
  claim if succeeds and result.0 is :mistake { result.1.is_empty() }

  // Each item is one of this puzzle's tips, which the reader can use.
  claim if succeeds {
    (grid, _) = own_grid(state, reader, puzzle_id)
    every item in result.1 {
      state.tips.row((puzzle_id, item.id)) is some(stored)
        and item.author_id == stored.owner
        and item.posted_at == read_row(stored).posted_at
        and is_usable(read_row(stored).tip, grid)
    }
  }

  // Each is whole, or on a guided puzzle shows just what the reader's level for it allows.
  claim if succeeds {
    every item in result.1 {
      is_due(state, puzzle_id, reader.caller.id, item.id, item.tip)
    }
  }

  // No usable tip is left out.
  claim if succeeds {
    (grid, status) = own_grid(state, reader, puzzle_id)
    status is :mistake or every id: Text {
      if state.tips.row((puzzle_id, id)) is some(stored) and is_usable(read_row(stored).tip, grid) {
        any item in result.1 { item.id == id }
      }
    }
  }

  // Each count is over all of this puzzle's tips.
  claim if succeeds {
    (grid, _) = own_grid(state, reader, puzzle_id)
    tips = stored_tips(state, puzzle_id).map(((_, stored)) => read_row(stored).tip)
    every item in result.1 {
      state.tips.row((puzzle_id, item.id)) is some(stored)
        and item.unlocks == count_unlocked(tips, grid, read_row(stored).tip.conclusion)
    }
  }

  // The most unlocks come first, then the oldest, and no tip comes twice.
  claim if succeeds {
    every j in 0..result.1.size {
      every i in 0..j {
        (earlier, later) = (result.1[i], result.1[j])
        earlier.id != later.id
          and (earlier.unlocks > later.unlocks
            or (earlier.unlocks == later.unlocks and earlier.id < later.id))
      }
    }
  }

  (grid, _) = own_grid(state, reader, puzzle_id)
  rows = find_tips(state, puzzle_id)
  feed = Feed(find_puzzle(state, puzzle_id), grid, rows.map(((_, stored)) => read_row(stored).tip))
  guided = puzzle_for(state, reader, puzzle_id).guided
  hints = find_hints(state, puzzle_id, reader.caller.id)
  items = feed.entries.map(entry => {
    ((_, id), stored) = rows[entry.at]
    posted = read_row(stored)
    tip = if guided {
      covered_tip(posted, hints.level_of(posted.tip.conclusion))
    } else {
      whole_tip(posted)
    }

    FeedItem {
      id,
      author_id: stored.owner,
      tip,
      posted_at: posted.posted_at,
      unlocks: entry.unlocks,
    }
  })

  (feed.status, items)
}
