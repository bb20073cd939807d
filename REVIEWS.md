# Reviews

## 2027-01-06: independent review

**No bug was found in what the service does.** These were tried on the built server:
- Odd input: each query parameter at its limits, long and malformed ids, repeated and empty
  candidates, misspelled fields, and the largest tip. A solver's page cursor names only their own tip.
- Repeats: an idempotency key sent again after a later upload, by someone else, and after a demotion.
- Accounts: giving and taking roles, similar names, leaving, and restarting afterward.
- Size: 5,000 tips of 729 premises, with 40 solvers. A feed took 0.1 s, the stall report 0.5 s, and
  40 feeds at once 1.8 s. The feed was served again after a kill.
- The search for a second solution, on about 14,700 sparse puzzles and three hard ones. The slowest
  took 0.1 s.

### For the owner to decide
Each of these was seen, and SPEC.md doesn't rule it out, so the review left it as it was. The owner
has since decided to change 5, 7, 8 and 9, and to keep the rest. NOTES.md has today's rules.

1. **A solver can get the whole solution by guessing.** Uploading one guess at a time solved the
   README's puzzle in under 300 uploads, and the stall report just showed it as solved. That follows
   from telling a reader of a mistake. Coaches could be shown how many wrong uploads and refused tips
   each solver has had, or those could be limited.
2. **The last head coach can delete their account,** and so can the last coach. Nobody can then post
   a puzzle or admit anyone, until the server is restarted with a new `COACH_NAME`. Nothing is lost.
   The service could refuse that deletion.
3. **A promotion to your own rank can't be undone by you.** A head coach who makes a second one can
   never dismiss them, and nor can anyone else. The service could allow only one head coach.
4. **A name doesn't prove who someone is.** A stranger signed up as `аnn`, with a Cyrillic `а`, beside
   `ann`, and another took `head` once that account was deleted. A coach who admits by name alone
   could let them in. Names could be limited to one script, or joining could need an invitation.
5. **Copies of a tip each count as unlocked.** A solver who posted one follow-up three times moved
   their tip above one that unlocks two different tips. Copies could be refused, or counted once.
6. **A tip's reasoning isn't checked.** "r1c3<>5, so r1c3=4" was accepted and shown, so a bare answer
   can pass for a hint.
7. **An out-of-date pencil mark hides a tip.** With 5 still penciled in r1c3, beside the given 5 in
   r1c1, a tip that needs `r1c3<>5` left the feed, and the reader wasn't told why. Such marks could
   be ignored.
8. **Progress can go unnoticed.** A solver who uploaded many candidates, and then a new right digit
   without them, wasn't counted as getting further, so they'd be reported as stalled. A new right
   digit could always count.
9. **Someone who never uploads a grid isn't in the stall report,** even if they've asked for a feed
   and found it empty. They could be listed with the givens as their grid.

### The claims
Each thing that README.md calls proved was read against its claims. Two said too little, since a
planted slip passed every proof. The code was right, and both slips now fail `stet prove`.
- "A true tip isn't refused as false" shared a helper with the code, which could have refused any tip.
- A feed's page could have shown a tip under the wrong name or time.

## 2027-01-07: review, after guided puzzles and looking back

**No bug was found in what the service does.** These were tried on the built server:
- 6,000 random posts, removals, uploads and openings by four people, with 27 kills. After each, the
  feed, the look back, progress and the report's hints and missing facts matched a separate model.
- Strangers and odd input: outsiders, bad tokens, malformed ids and cursors, an opening with a body,
  repeated JSON names, and the longest text. A stranger named `COACH_NAME` isn't promoted by a restart.
- Repeats: an opening's key after a restart, a new login or a change of role, and for another tip.
- Races: eight openings at once, with and without one key, and an opening against an upload and the
  removal of its tip or puzzle. Six solvers retried openings through 32 kills, and each counted once.
- Stored data: upgrading from before `not_started` and from before guided puzzles, a linked folder,
  and a second server on it, which is refused. With its journal cut short, the server starts from
  what's left and logs that.
- Size: 5,000 of the largest tips on a guided puzzle with 17 givens, and 60 solvers. A feed or an
  opening took 0.1 s, and the report 0.7 s. Openings wait for each other, so 180 took up to 13 s.

### For the owner to decide
Each of these was seen, and SPEC.md doesn't rule it out. The owner has since decided to change 1 and
3, and to keep 2.

1. **Looking back doesn't say where a nudge was needed.** Ann opened `r5c5=5` twice, so her feed had
   shown her the cell, and then solved the puzzle. Her entry was just `level` 2 and `opened_at`, and
   opening the tip again got 404. The ticket asks for the `fact` in every entry. This was an open
   question in NOTES.md.
2. **A solver can get a covered answer while the report shows one nudge.** Ann opened a tip once to
   learn its box, and posted trial tips for that box. The one that came up at level 1 in her feed
   gave her `r5c5=5`, after 29 requests in all. She removed her tips, and the coach saw only level 1.
   README.md warns of this. Coaches could be shown how many tips each solver has had refused or has
   removed.
3. **The report can miss the one step that a solver needs.** With the tip
   `r5c5=5, r5c2<>5 → r5c2=2` and a stalled solver on the givens, `missing_facts` was `[]`, since the
   grid lacks two premises. But writing in `r5c5=5` gives both, and the feed counts it as unlocking
   that tip. The report could count such a fact too.

### The claims
Each thing that README.md calls proved was read against its claims. These three slips, planted in a
copy, passed `stet prove`. The committed code has none of them, and README.md should name the gaps.
- A puzzle that's posted as guided is stored as unguided, so its tips are shown whole.
- The refusal to remove someone else's tip gives that tip's covered cell and digit.
- The list of tips is always empty.

## 2027-01-07: second review, of accounts, quotas and running short of room

**No bug was found.** This looked where the last review didn't, and left out the check of what's
called proved. These were tried on the built server, except the clock, which was moved in a scene:
- Text and repeats: the largest tip with its signs and text escaped, and tips that hold control
  characters, a password or a real token. The largest replies were repeated byte for byte by their keys.
- Quotas and lists: 16 callers raced past each quota, which held exactly. All 5,000 tips were listed
  as posted, to a coach and to each author, and an author who removed theirs while paging missed none.
- Accounts: a solver with 5,000 grids left during their own uploads, just before a kill. A newcomer who
  took a deleted member's name got none of their tips, levels or keys. Two coaches raced to set a role.
- Room: memory filled, a disk that refused writes, and kills while the journal was being rewritten.
  Nothing accepted was lost, hints kept their order, and retried tips were saved once.
- Load: 300 solvers read feeds and opened tips at once on puzzles of 5,000 of the largest usable tips.
  All were answered, the last in 12 s. A stall report for 300 took 1.2 s.
- The clock, set back two hours over a restart and then run on for a month. Puzzles, tips and hints
  kept their order, and an opening's key lasted a day.
- The search for a second solution agreed with a separate solver on 3,382 puzzles, of which 458 had
  just one. README.md's example runs as it's written.

### For the owner to decide
Each of these was seen, and SPEC.md doesn't rule it out. The owner has since decided to change 1 and
2, and to explain 3 in README.md, with no new quota and no route to change a password.

1. **A stolen head coach's account can't be shut out.** After a restart with a new `COACH_NAME`, as
   README.md advises for a lost account, the new head coach got 403 for dismissing the old one. The old
   token still read a solution and removed a puzzle. No route changes anyone's password, either. A new
   `COACH_NAME` could demote the earlier head coaches, and members could be let change their passwords.
2. **A wrong password can delete an account.** Just after logging in, `DELETE /me` with a wrong
   `password` got 204. README.md only asks for one after ten minutes, but an app that prompts for it
   would seem to accept anything, and the grids and levels are gone for good. One that's sent could
   always be checked.
3. **The quotas allow far more than memory holds, and README.md gives no size.** With
   `STET_MEMORY=256M`, one solver filled the server with 15,230 of the largest tips, on 16 puzzles, and
   a teammate's first upload then got 507. Removing puzzles made room. And with 512M and two puzzles of
   5,000 such tips, 25 of 30 feeds at once got 503 or 507, though with 1G none did. An author could have
   a quota across all puzzles, and README.md could say how much memory to give.
