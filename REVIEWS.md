# Reviews

## 2027-01-08, of a05326b
One bug found. This review looked where the one below didn't.

### Bug: a runner may pass the man ahead of him, if he's then put out
**Input.** In examples/upload.json, line 41 is `T6 cruz S7 2XH B-2`, with abreu on second. Replace it with one of these, and leave the box score as it is. Then upload the game and accept it.
- `T6 cruz T7 BXH`
- `T6 cruz S7`, and then a new line, `T6 diaz SB 1X3`

**The right answer** is `impossible_play`, at line 41 for the first and line 42 for the second. SPEC.md asks for the first impossible play. By README.md, a runner with no move stays where he is, so abreu never leaves second. By NOTES.md, an out applies only to the last base of a move. So in the first, cruz reaches third safely, past abreu, and in the second he steals the base that abreu is standing on. Without the out, the program refuses both: `T6 cruz T7` as `runner_passed`, and `T6 diaz SB 1-2` as `two_runners_on_base`.

**What the program did.** Each game was `sound`, and was accepted. Season 1985 then gave cruz `3B` 1 for the first, and `SB` 1 for the second.

A scorer gets such a line by forgetting the lead runner's move. These replay too, with everyone else staying put: `D BX3` with a runner on first, `SB 2XH` and `S 2XH` with runners on second and third, and `T BXH` and `BB BX2` with the bases loaded. That walk forces in no run.

### Also tried, on the built server
- About 70 more sequences of plays, judged by hand: runners shared among two or three pitchers, triple plays, marks on the batter's own move, and the order of lines in a pitching change.
- Accounts: odd names and passwords, 130 scorers, changing a password and logging out across a kill, and starting with a scorer's name as `STATISTICIAN_NAME`.
- Paging through 230 uploads, also after the cursor's upload was discarded and the server was killed. Odd paths, queries, dates and encodings, and odd names on a roster across a restart.
- One idempotency key from two callers, with two bodies, and with a reply of nearly 8 MB. Nothing was saved twice.
- Both quotas, filled with accepted games in one season. With 20,000 ordinary games, it took 2 s to read and 1 s to restart, in 0.7 GB. With 200 MB of 1,000-line games, those were 9 s, 7 s and 4.2 GB.
- Sixteen callers reading a season of 6,000 games and replacing its games. The total that I compared never changed.
- Running out of memory, and of room in a file. Uploads were refused, and a restart had as many accepted games as before. While memory was full, a season of 7,400 games got 500 `over_cpu`, but one of 300 could still be read.

### For the owner to decide
Each of these was seen, and follows from README.md or NOTES.md, or isn't covered by them. The likeliest to hurt come first.

1. **An old file undoes a correction.** One scorer's game is corrected by another, and both are accepted in turn. The first then adds a game to her unmended file, and uploads it again. Accepting that puts the old figures back, and the only sign is `replaced`. Should rule 6 cover a later upload of the very scorebook that was corrected?
2. **A misspelled team counts a game twice, even with rosters.** Accept the example, put both rosters, and upload a copy with `LICEY` for `LIC`. It has no `roster_problems` and gets `accepted`, and abreu's `H` goes from 2 to 4.
3. **A hit counts in full when its last base is marked as an error.** `S B-1(E)` is a hit, `D B-2(E)` a double, and `HR B-H(E)` a home run with no RBI. A game-ending `T 3-H` is a triple too, where the official rules give a single.
4. **A run by a man who reached on `E6` or `CI` is earned** unless it's marked `(UR)`, though such a run never is. Only a printed `ER` catches a forgotten mark.
5. **With a designated hitter, a pitcher who moves to the field needs his lines in one order.** If the `PITCHER` line comes before his `SUB`, the game is impossible, because he "has left the game". The other order works, and README.md doesn't say so.

## 2027-01-08, of 0de145f
No bug found.

### Tried, on the built server
- About 60 odd plays and substitutions, judged by hand: runs on the third out, inherited runners, walk-offs, double switches and a lost designated hitter. Also odd text in lines, repeated JSON keys, and malformed moves and rosters.
- 12,000 random steps against a separate model, with some kills among them: uploads, acceptances, withdrawals, discards, roster changes and about 1,500 moves, on the edges of seasons and of men's days. Every outcome, accepted game and compared total agreed.
- Six callers moving two games at once, through 30 kills. There were always just two games, and no move that got 200 was lost.
- A stranger, a scorer and a disabled scorer, and requests repeated with and without an idempotency key, also across a restart.
- Each data file cut in half or removed, the folder reached through a link, and a second server on it. The server either had the same games or refused to start.
- Moves on fixtures/old_data, and on data from a build of 6cbea19 with games in the years 0, 985 and 2985.
- Uploads of nearly 2 MB, and a season of 3,000 games with six full rosters. No request took over half a second.

### For the owner to decide
Each of these was seen, and follows from README.md, NOTES.md or the ticket, or isn't covered by them. The likeliest to hurt come first.

1. **Uploading a file again undoes the point of a move.** Accept a game dated 1985-01-04, and move it to 1986-01-04. The scorer's own file still has the old date, and she uploads it again, say to correct another game. Accepting that upload gives `accepted`, and the game counts in both seasons, with no warning. Should an id that a game was moved from be passed over until it's accepted by its own route?
2. **A move shuts out a correction that's waiting under the new id.** The scorer uploads the game with the right date, perhaps with other mends, and the statistician then moves the old version there. Her upload now gets `superseded`, though the moved scorebook is the older one. She has to upload it again.
3. **A doubleheader's second game replaces the first if it lacks its `number`.** The only sign is `replaced`, which a correction gets too.
4. **A head statistician's account can't be shut out.** Starting with another `STATISTICIAN_NAME` adds a second, and the first keeps its password and tokens. The second gets 403 `outranked` for `DELETE /scorers/:id` on the first. This matters when a statistician leaves.
5. **An outdated game with an impossible date can't be moved at all.** For one that an older release accepted as 2985-11-05, a move gets 409 `outdated` and says to upload it again, but that upload gets 400 for its date. It takes the old three steps: upload it with the right date, accept that, and withdraw the other. This bears on the open question in NOTES.md.
6. **A game that an older release withdrew comes back** as `accepted` when its whole upload is accepted again.
7. **Some lines that are far likelier to be slips than real plays count as written.** They're caught only if the box score prints a column that they change.
   - With a runner on first, `BB+CS 1-2(E)` and `BB+CS 1X2` charge him a `CS` at the base that the walk gave him, though `BB+SB 1-2` is refused. `BB 1X1`, and `BK 3XH` with a runner on third, pass too.
   - With two outs, `FC63 BX1 3-H` and `E6 BX1 3-H` score the run. So does `FC 1X2 BX1 3-H` with one out, which is how a scorer might write an inning-ending double play.
   - With a runner on third, `CI 3-H` and `IBB 3-H` score him, though he isn't forced.
8. **Without a roster, a misspelled man gets a second line of totals,** as `yan` and `yann` do, with no warning.
