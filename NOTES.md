# Notes

## Open questions
None.

## Rules that must always hold
1. I'm shown a tip only when my grid holds all its premises and still lacks its conclusion, and then
   it's always in my feed.
2. No tip contradicts the solution, so following one never spoils my grid.
3. If my grid has a mistake, I'm told so, and get no tips until it's mended. I'm never told that of
   a correct grid.
4. The tips that unlock the most come first in my feed, and then the oldest. None is there twice.
5. Only coaches post puzzles, and see solutions and other people's grids. No count, order or refusal
   tells a solver anything about those grids, or more about a solution than whether their own grid or
   tip is wrong. Nobody outside the team sees anything.
6. Nobody else changes my grid or posts under my name, and what the service accepted isn't lost.
7. In a correct grid, a mark for a digit that's already filled in that row, column or box makes no
   difference to my feed.
8. Posting a copy of a tip never changes any tip's `unlocks`.
9. I get further exactly when my correct grid holds something that none of my earlier correct ones
   did.
10. On a guided puzzle, no reply shows me, a solver, a field of someone else's tip that's above my
    level for it.
11. My level rises only when I open a tip that's in my feed, by one at a time, and never falls.
12. What other people have opened makes no difference to any reply that a solver gets.
13. When I look back, my list has one entry for each conclusion that I've opened on that puzzle, and
    no other.
14. Looking back changes nothing. It opens no tip, and doesn't count as starting.
15. Once a start has made a new head coach, they're the only one, even after a crash, until they make
    another. A start that makes none changes nobody's role.
16. My account is never deleted without its password.
17. Looking back shows me, a solver, no more of a conclusion than my feed would at that level.

## Other rules
- A server has one team. A coach can also upload a grid, read a feed and open tips, and is then in
  the stall report like anyone else.
- Anyone may delete their account, even the last head coach.
- A puzzle or a tip is never edited. It's removed and posted again.
- An upload may leave out givens, but a changed given is a mistake. An empty list of candidates means
  that the cell isn't penciled, and a filled cell's candidates are dropped.
- A mark for a digit that's filled in the cell's row, column or box is ignored for premises,
  conclusions, `unlocks`, progress and the stall report, but not for which cells are wrong. It's still
  shown back as it was sent.
- A reader isn't told where their mistake is, and guesses aren't limited.
- A tip's reasoning isn't checked. Its facts only have to be true of the solution.
- A true tip is accepted even if it repeats another, or no grid could use it, as when it concludes a
  given. Each copy is in the feed when it's usable.
- Unlocking is one step, and not a whole chain. An unlocked tip's conclusion counts in `unlocks` even
  if a tip that's already usable has it too.
- A reader's own tips are in their feed when they're usable. Their author and the coaches can list
  them at any time, even with a mistake in their own grid.
- A solver gets further when they upload a correct grid that holds a fact which none of their earlier
  correct grids for that puzzle held. A grid with a mistake never counts, nor is it an earlier grid.
  The first upload starts the clock. Data that was saved without its earlier facts keeps its
  `progressed_at`, and its stored grid, if correct, is the only earlier one.
- In the stall report, the stalled solvers and then the rest are each in order of who has gone
  longest without getting further.
- The report's `not_started` has everyone, however many there are. Reading a grid or a feed isn't
  starting. Uploading a grid with a mistake is, and so is opening a tip.
- A fact isn't counted as missing if writing it in would also give the solver the tip's conclusion, or
  if it would supply a tip's premises without being one of them.
- A repeat of an opening, by its `idempotency-key`, gets the first reply even if the tip has since
  left the feed or the grid has a mistake. That shows nothing new, so rules 1 and 3 don't count it.
  A key lasts a day, and a refused opening doesn't use it up.
- When a solver looks back, a `cell` or `fact` above their level is left out even if they opened it by
  a tip of their own. A level doesn't record whose tip was opened, and the list can't depend on which
  tips are left.
- Deleting an account deletes its grids and levels. Its puzzles and tips stay, with no author's name.
- Someone who is made an outsider drops out of the stall report, and has their grids and levels back
  if they return.
