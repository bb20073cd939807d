# Notes

## Open questions
SPEC.md leaves these open. Each has the answer that the service gives today. REVIEWS.md has
more questions for the owner, from a review.

- **Does a cell with no pencil marks rule anything out?** Yes: the digits that are filled in
  elsewhere in its row, column or box. A cell that has marks is taken at its word, even if a mark is
  out of date.
- **Does "unlock" count a whole chain of tips?** No, only those that following this one tip makes
  usable.
- **Is a reader told where their mistake is?** No, since that would give away the solution. Coaches
  see the cells. A solver can still test a guess, by uploading it or posting it as a tip.
- **Must a tip's conclusion follow from its premises?** That isn't checked. Its facts only have to
  be true of the solution.
- **When has someone stalled?** When their unfinished grid has a mistake, has no usable tip, or
  hasn't got further for ten minutes.

## Rules that must always hold
1. I'm shown a tip only when my grid holds all its premises and still lacks its conclusion, and then
   it's always in my feed.
2. No tip contradicts the solution, so following one never spoils my grid.
3. If my grid has a mistake, I'm told so, and get no tips until it's mended. I'm never told that of
   a correct grid.
4. The tips that unlock the most come first in my feed, and then the oldest. None is there twice.
5. Only coaches post puzzles, and see solutions and other people's grids. No count, order or refusal
   tells a solver anything about those grids, or more about a solution than whether their own grid or
   tip is wrong. Nobody outside the team sees anything.
6. Nobody else changes my grid or posts under my name, and what the service accepted isn't lost.

## Other rules
- A server has one team. A coach can also upload a grid and read a feed.
- A puzzle or a tip is never edited. It's removed and posted again.
- An upload may leave out givens, but a changed given is a mistake. An empty list of candidates means
  that the cell isn't penciled, and a filled cell's candidates are dropped.
- A true tip is accepted even if it repeats another, or no grid could use it, as when it concludes a
  given.
- A reader's own tips are in their feed when they're usable. Their author and the coaches can list
  them at any time, even with a mistake in their own grid.
- A solver gets further when a correct grid holds more facts than any of their earlier correct ones.
  Their first upload starts the clock.
- In the stall report, the stalled solvers and then the rest are each in order of who has gone
  longest without getting further.
- A fact isn't counted as missing for a solver with a mistake, or if writing it in would also give
  them the tip's conclusion.
- Deleting an account deletes its grids. Its puzzles and tips stay, with no author's name.
- Someone who is made an outsider drops out of the stall report, and has their grids back if they
  return.
