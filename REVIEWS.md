# Reviews

## 2027-01-08, of 0de145f
No bug found.

### Tried, on the built server
- About 60 odd plays and substitutions, judged by hand: runs on the third out, inherited runners, walk-offs, double switches and a lost designated hitter. Also odd text in lines, repeated JSON keys, and malformed moves and rosters.
- 12,000 random steps against a separate model, with some kills among them: uploads, acceptances, withdrawals, discards, roster changes and about 1,500 moves, on the edges of seasons and of men's days. Every outcome, accepted game and compared total agreed.
- Six callers moving two games at once, through 30 kills. There were always just two games, and no move that got 200 was lost.
- A stranger, a scorer and a disabled scorer, and requests repeated with and without an idempotency key, also across a restart.
- Each data file cut in half or removed, the folder reached through a link, and a second server on it. The server either had the same games or refused to start.
- Moves on fixtures/old_data, and on data from a build of 6cbea19 with games in the years 0, 985 and 2985.
- Uploads of nearly 2 MB, and a season of 3,000 games with six full rosters. No request took over half a second.

### For the owner to decide
Each of these was seen, and follows from README.md, NOTES.md or the ticket, or isn't covered by them. The likeliest to hurt come first.

1. **Uploading a file again undoes the point of a move.** Accept a game dated 1985-01-04, and move it to 1986-01-04. The scorer's own file still has the old date, and she uploads it again, say to correct another game. Accepting that upload gives `accepted`, and the game counts in both seasons, with no warning. Should an id that a game was moved from be passed over until it's accepted by its own route?
2. **A move shuts out a correction that's waiting under the new id.** The scorer uploads the game with the right date, perhaps with other mends, and the statistician then moves the old version there. Her upload now gets `superseded`, though the moved scorebook is the older one. She has to upload it again.
3. **A doubleheader's second game replaces the first if it lacks its `number`.** The only sign is `replaced`, which a correction gets too.
4. **A head statistician's account can't be shut out.** Starting with another `STATISTICIAN_NAME` adds a second, and the first keeps its password and tokens. The second gets 403 `outranked` for `DELETE /scorers/:id` on the first. This matters when a statistician leaves.
5. **An outdated game with an impossible date can't be moved at all.** For one that an older release accepted as 2985-11-05, a move gets 409 `outdated` and says to upload it again, but that upload gets 400 for its date. It takes the old three steps: upload it with the right date, accept that, and withdraw the other. This bears on the open question in NOTES.md.
6. **A game that an older release withdrew comes back** as `accepted` when its whole upload is accepted again.
7. **Some lines that are far likelier to be slips than real plays count as written.** They're caught only if the box score prints a column that they change.
   - With a runner on first, `BB+CS 1-2(E)` and `BB+CS 1X2` charge him a `CS` at the base that the walk gave him, though `BB+SB 1-2` is refused. `BB 1X1`, and `BK 3XH` with a runner on third, pass too.
   - With two outs, `FC63 BX1 3-H` and `E6 BX1 3-H` score the run. So does `FC 1X2 BX1 3-H` with one out, which is how a scorer might write an inning-ending double play.
   - With a runner on third, `CI 3-H` and `IBB 3-H` score him, though he isn't forced.
8. **Without a roster, a misspelled man gets a second line of totals,** as `yan` and `yann` do, with no warning.
