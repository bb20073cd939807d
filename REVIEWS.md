# Reviews

## 2027-01-06: independent review

**No bug was found in what the service does.** These were tried on the built server:
- Odd input: each query parameter at its limits, long and malformed ids, repeated and empty
  candidates, misspelled fields, and the largest tip. A solver's page cursor names only their own tip.
- Repeats: an idempotency key sent again after a later upload, by someone else, and after a demotion.
- Accounts: giving and taking roles, similar names, leaving, and restarting afterward.
- Size: 5,000 tips of 729 premises, with 40 solvers. A feed took 0.1 s, the stall report 0.5 s, and
  40 feeds at once 1.8 s. The feed was served again after a kill.
- The search for a second solution, on about 14,700 sparse puzzles and three hard ones. The slowest
  took 0.1 s.

### For the owner to decide
Each of these was seen, and SPEC.md doesn't rule it out, so the review left it as it was. The owner
has since decided to change 5, 7, 8 and 9, and to keep the rest. NOTES.md has today's rules.

1. **A solver can get the whole solution by guessing.** Uploading one guess at a time solved the
   README's puzzle in under 300 uploads, and the stall report just showed it as solved. That follows
   from telling a reader of a mistake. Coaches could be shown how many wrong uploads and refused tips
   each solver has had, or those could be limited.
2. **The last head coach can delete their account,** and so can the last coach. Nobody can then post
   a puzzle or admit anyone, until the server is restarted with a new `COACH_NAME`. Nothing is lost.
   The service could refuse that deletion.
3. **A promotion to your own rank can't be undone by you.** A head coach who makes a second one can
   never dismiss them, and nor can anyone else. The service could allow only one head coach.
4. **A name doesn't prove who someone is.** A stranger signed up as `аnn`, with a Cyrillic `а`, beside
   `ann`, and another took `head` once that account was deleted. A coach who admits by name alone
   could let them in. Names could be limited to one script, or joining could need an invitation.
5. **Copies of a tip each count as unlocked.** A solver who posted one follow-up three times moved
   their tip above one that unlocks two different tips. Copies could be refused, or counted once.
6. **A tip's reasoning isn't checked.** "r1c3<>5, so r1c3=4" was accepted and shown, so a bare answer
   can pass for a hint.
7. **An out-of-date pencil mark hides a tip.** With 5 still penciled in r1c3, beside the given 5 in
   r1c1, a tip that needs `r1c3<>5` left the feed, and the reader wasn't told why. Such marks could
   be ignored.
8. **Progress can go unnoticed.** A solver who uploaded many candidates, and then a new right digit
   without them, wasn't counted as getting further, so they'd be reported as stalled. A new right
   digit could always count.
9. **Someone who never uploads a grid isn't in the stall report,** even if they've asked for a feed
   and found it empty. They could be listed with the givens as their grid.

### The claims
Each thing that README.md calls proved was read against its claims. Two said too little, since a
planted slip passed every proof. The code was right, and both slips now fail `stet prove`.
- "A true tip isn't refused as false" shared a helper with the code, which could have refused any tip.
- A feed's page could have shown a tip under the wrong name or time.
