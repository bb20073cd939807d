// The solvers' routes as one function, so that privacy.stet and changes.stet can prove things of
// them all. The server doesn't run this code.
import error
import server/saved_state { Tx }
import ./access { Teammate }
import ./feeds { FeedQuery, FeedResponse, FeedTip }
import ./grids { GridResponse, Upload }
import ./look_back { HintsResponse }
import ./paging { PageQuery }
import ./puzzles { PuzzleResponse, PuzzlesResponse }
import ./state { State }
import ./tips { NewTip, TipResponse, TipsResponse }

// Every route for solvers that uses the stored data, with its inputs. Add a case for each new one.
pub type Call =
  | list_puzzles(PageQuery)
  | show_puzzle(id: Text)
  | list_tips(id: Text, query: PageQuery)
  | post_tip(id: Text, tip_id: Text, new: NewTip)
  | delete_tip(id: Text, tip_id: Text)
  | show_grid(id: Text)
  | upload_grid(id: Text, new: Upload)
  | show_feed(id: Text, query: FeedQuery)
  | open_tip(id: Text, tip_id: Text)
  | show_hints(id: Text)

pub type Outcome =
  | puzzles(PuzzlesResponse)
  | puzzle(PuzzleResponse)
  | tips(TipsResponse)
  | tip(TipResponse)
  | grid(GridResponse)
  | feed(FeedResponse)
  | opened(FeedTip)
  | hints(HintsResponse)
  | deleted
  | refused(error.Error)

// Does what the call's handler does.
pub fn outcome_of(edit state: State, tx: Tx, caller: Teammate, call: Call) -> Outcome {
  {
    match call {
      :list_puzzles(query) => :puzzles(puzzles.page_for(state, caller, query))
      :show_puzzle(id) => :puzzle(puzzles.find(state, caller, id))
      :list_tips(id, query) => :tips(tips.page_for(state, tx.members, caller, id, query))
      :post_tip(id, tip_id, new) => :tip(tips.save(edit state, tx, id, tip_id, new))
      :delete_tip(id, tip_id) => {
        tips.remove(edit state, caller, id, tip_id)
        :deleted
      }
      :show_grid(id) => :grid(grids.describe(state, caller, id))
      :upload_grid(id, new) => {
        grids.save(edit state, tx, caller, id, new)
        :grid(grids.describe(state, caller, id))
      }
      :show_feed(id, query) => :feed(feeds.page_for(state, tx.members, caller, id, query))
      :open_tip(id, tip_id) => {
        feeds.raise_level(edit state, tx, caller, id, tip_id)
        :opened(feeds.entry_for(state, tx.members, caller, id, tip_id))
      }
      :show_hints(id) => :hints(look_back.describe(state, caller, id))
    }
  } catch refusal {
    :refused(refusal)
  }
}
