# Notes

## Open questions
SPEC.md leaves these open. Each has the answer that the service gives today.

- **Does a cell with no pencil marks rule anything out?** Yes: the digits that are filled in
  elsewhere in its row, column or box. A cell that has marks is taken at its word, even if a mark is
  out of date.
- **Does "unlock" count a whole chain of tips?** No, only those that following this one tip makes
  usable.
- **Is a reader told where their mistake is?** No, since that would give away the solution. Coaches
  see the cells. A solver can still test a guess, by uploading it or posting it as a tip.
- **Must a tip's conclusion follow from its premises?** That isn't checked. Its facts only have to
  be true of the solution.
- **When has someone stalled?** When their unfinished grid has a mistake, has no usable tip, or
  hasn't got further for ten minutes.

## Rules that must always hold
1. I'm shown a tip only when my grid holds all its premises and still lacks its conclusion, and then
   it's always in my feed.
2. No tip contradicts the solution, so following one never spoils my grid.
3. If my grid has a mistake, I'm told so, and get no tips until it's mended. I'm never told that of
   a correct grid.
4. The tips that unlock the most come first in my feed.
5. Only coaches post puzzles, and see solutions and other people's grids. Nobody outside the team
   sees anything.
6. Nobody else changes my grid or posts under my name, and what the service accepted isn't lost.
