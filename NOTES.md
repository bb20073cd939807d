# Notes

## Rules that must always hold
1. I'm shown a tip only when my grid holds all its premises and still lacks its conclusion, and then
   it's always in my feed.
2. No tip contradicts the solution, so following one never spoils my grid.
3. If my grid has a mistake, I'm told so, and get no tips until it's mended. I'm never told that of
   a correct grid.
4. The tips that unlock the most come first in my feed, and then the oldest. None is there twice.
5. Only coaches post puzzles, and see solutions and other people's grids. Those grids, and what other
   people have opened, make no difference to any reply that a solver gets. No count, order or refusal
   tells a solver more about a solution than whether their own grid or tip is wrong. Nobody outside
   the team sees anything.
6. Nobody else changes my grid or posts under my name, and what the service accepted isn't lost.
7. In a correct grid, a mark for a digit that's already filled in that row, column or box makes no
   difference to my feed.
8. Posting a copy of a tip never changes any tip's `unlocks`.
9. After my first upload, the time of my last progress moves exactly when I get further.
10. On a guided puzzle, no reply shows me, a solver, a field of someone else's tip that's above my
    level for it. Looking back shows me no more of a conclusion than my feed would at that level,
    even if I opened it by a tip of my own.
11. My level rises only when I open a tip that's in my feed, by one at a time, and never falls.
12. Looking back lists each conclusion that I've opened on that puzzle, once, and no other. It
    changes nothing, so it opens no tip and doesn't count as starting.
13. Once a start has made a new head coach, they're the only one, even after a crash, until they make
    another. A start that makes none changes nobody's role.
14. My account is never deleted without its password.

## Other rules
- Anyone may delete their account, even the last head coach. That deletes their grids, and their
  puzzles and tips stay, with no author's name.
- Someone who is made an outsider drops out of the stall report, and has their grids and levels back
  if they return.
- A puzzle or a tip is never edited. It's removed and posted again.
- A tip's reasoning isn't checked. Its facts only have to be true of the solution.
- A true tip is accepted even if it repeats another, or no grid could use it, as when it concludes a
  given. Each copy is in the feed when it's usable.
- A tip's author and the coaches can list it even while their own grid has a mistake.
- An unlocked tip's conclusion counts in `unlocks` even if a tip that's already usable has it too.
- An upload may leave out givens, but a changed given is a mistake. An empty list of candidates means
  that the cell isn't penciled, and a filled cell's candidates are dropped.
- A mark for a digit that's filled in the cell's row, column or box still counts for which cells are
  wrong, and is shown back as it was sent. Progress and the rest of the stall report ignore it.
- A reader isn't told where their mistake is, and guesses aren't limited.
- A repeat of an opening, by its `idempotency-key`, gets the first reply even if the tip has since
  left the feed or the grid has a mistake. That shows nothing new, so rules 1 and 3 don't count it.
  A key lasts a day, and a refused opening doesn't use it up.
- A coach who uploads a grid or opens a tip is in the stall report like anyone else.
- In the stall report, the stalled solvers and then the rest are each in order of who has gone
  longest without getting further.
- A grid that was saved without its earlier facts keeps its `progressed_at`, and if it's correct, is
  its solver's only earlier grid.
