# Winter League Scorebook Import

An HTTP service that replays baseball scorebooks play by play, and compares the results with their printed box scores. Scorers upload games, and get back each one's first impossible play, or the totals that disagree. The head statistician accepts the sound games into the season totals, and a corrected game replaces its earlier version.

## Running it

    stet build
    STATISTICIAN_NAME=head STATISTICIAN_PASSWORD='a long password' tmp/main

That makes the head statistician's account. It listens on `HOST` and `PORT` (127.0.0.1:8080), and saves its data in `DATA` (data/). An ordinary game takes about 30 KB of memory, and the worst take about 20 times their size as JSON. In another shell:

    api=127.0.0.1:8080
    field() { python3 -c "import json, sys; print(json.load(sys.stdin)['$1'])"; }
    log_in() { echo "Authorization: Bearer $(curl -s $api/login --json "$1" | field token)"; }

    head=$(log_in '{"name": "head", "password": "a long password"}')
    curl -s $api/scorers -H "$head" --json '{"name": "ana", "password": "another long one"}'
    ana=$(log_in '{"name": "ana", "password": "another long one"}')

    id=$(curl -s $api/uploads -H "$ana" --json @examples/upload.json | field id)
    curl -s $api/uploads/$id -H "$ana"
    curl -s -X POST $api/uploads/$id/accept -H "$head"
    curl -s $api/seasons/1985 -H "$ana"

| Route | Who | What it does |
|-|-|-|
| `POST /uploads` | anyone signed in | Checks and saves up to 200 games, in 2 MB, and reports on each |
| `GET /uploads` | anyone signed in | Lists uploads, newest first. Pass `limit`, and a page's `next` as `from` |
| `GET /uploads/:id` | anyone signed in | The same reports again, in the order of the games' ids |
| `GET /uploads/:id/games/:game` | anyone signed in | One game's report, half innings, replayed figures and scorebook |
| `DELETE /uploads/:id` | its scorer, or the statistician | Discards an upload, unless one of its games is the accepted version |
| `POST /uploads/:id/accept` | the statistician | Accepts its sound games, and gives each game's outcome: `accepted`, `replaced`, `already_accepted`, `not_sound`, `superseded`, `withdrawn`, `stale`, `outdated`, `off_roster` or `double_booked`. If several of the last eight apply, it gives the first |
| `POST /uploads/:id/games/:game/accept` | the statistician | Accepts one game, even a withdrawn or stale one. `not_sound`, `superseded`, `outdated`, `off_roster` and `double_booked` get 409 |
| `GET /seasons`, `GET /seasons/:year` | anyone signed in | The seasons, or one season's accepted games and players' totals. 1985 is July 1985 to June 1986 |
| `DELETE /seasons/:year/games/:game` | the statistician | Withdraws an accepted game |
| `POST /seasons/:year/games/:game/move` | the statistician | Changes an accepted game's `date`, `number` or both |
| `GET /seasons/:year/rosters/:team` | anyone signed in | A team's roster for a season, or 404 |
| `PUT` or `DELETE /seasons/:year/rosters/:team` | the statistician | Puts a whole roster, in 2 MB, or deletes it |
| `POST /scorers`, `GET /scorers`, `DELETE /scorers/:id` | the statistician | Adds, lists and disables scorers |
| `POST /login` | anyone | Takes `name` and `password`, and returns a `token` |
| `POST /logout`, `POST /password` | anyone signed in | The second takes `password` and `new_password` |

To replace the head statistician, start it with a new `STATISTICIAN_NAME` and a password. That disables every earlier one, whose uploads and accepted games stay. A start that makes no account, as when the name has been used before, changes none.

## A game
[examples/upload.json](examples/upload.json) has a whole one. A game has a `date`, a `visitor`, a `home` and up to 1,000 lines of `plays`. It may also have a `number` (2 for a doubleheader's second game), its scheduled `innings` (if not 9), and `called` (true if it was stopped early).

An upload with a date before 1900-01-01, or after the day of the upload in UTC, is refused whole with 400, and the reply's `field` names the first, as in `games[1].date`. Games that an older release stored with such dates stay as they are.

Its id is its date, teams and number, as in `1985-11-02-AGU-LIC-1`. To correct a game, upload it again and have that accepted. If an accepted game's date or number was wrong, move it. If a team was wrong, the correction has another id, so withdraw the old game first.

Each team has a code in capitals, a `lineup` of nine, a starting `pitcher` and a `box`. A player's code is made of a-z, 0-9 and _, and has to be the same all season, unless a roster lists his spellings. Only the columns that you enter are compared:
- `batting` needs `AB`, `R` and `H`, and may have `G PA 2B 3B HR RBI BB SO HBP SH SF SB CS`.
- `pitching` may be left out. It needs `OUTS` (25 for 8⅓ innings), and may have `G BF H R ER HR BB SO HBP WP BK`.

A game's `verdict` is `sound`, `impossible_play` (with the line, counted from 1, and the reason) or `totals_disagree` (with each disagreement).

## Withdrawn games
Accepting a whole upload passes over a game, as `withdrawn`, if that version or a later upload's has ever been withdrawn, even if that upload has been discarded, or if the game has been moved from that id since it was uploaded. A still later upload's version is accepted as usual, unless it's stale. To bring back a withdrawn version, accept it by its own route. Releases from before this rule kept no record of their withdrawals, so those games aren't passed over.

## Stale and double-booked games
Accepting a whole upload passes over a game, as `stale`, if its scorebook is the same as one that has counted before, and isn't the same as the one that counts now. So an old file can't undo a correction, a move or a withdrawal, even after a restart or a discard. "The same" means equal in every field, with defaults filled in, whatever the order of JSON keys. To bring such a scorebook back, accept it by its own route. A move is never stale.

A game can't begin to count while either of its teams has another accepted game with the same date and number. It's refused as `double_booked`, and a whole upload's games are taken in the order of their ids. Games that an older release let clash keep counting, and can still be replaced.

## Moving a game
    curl -s $api/seasons/1985/games/1985-11-02-AGU-LIC-1/move -H "$head" --json '{"date": "1986-01-04"}'

The body has `date`, `number` or both, and whichever is left out stays as it was. The game then counts under its new id, in that date's season, with the same figures. The reply has that id as `game`, its `season`, and `upload`. That's a new upload in the statistician's name, which holds just this game and behaves like any other.

Older uploads stay as they were. Every version that they hold under the old id counts as withdrawn, even one that was never accepted. Accepting one by its own route makes it count beside the moved game, as is needed when a doubleheader was entered under one id.

A move that's refused saves nothing. It gets the first of these that applies:
- 404 if that game isn't accepted in that season.
- 400, with the `field`, if the game would end up with a date or number that an upload can't have.
- 409 `id_taken` if a game is accepted under the new id, even this one.
- 409 `outdated` if the game is. Upload it again and accept that first.
- 409 `off_roster` if it wouldn't fit the rosters of its new day. `problems` lists why, as `{game, team, player, kind}` with the new id.
- 409 `double_booked` if either team has another accepted game with the new date and number.

## Outdated games
A game keeps the verdict and figures that it got when it was uploaded. It's *outdated* if the running program's rules would give it another verdict, or give any player another figure. Another line or reason for the same verdict isn't enough. Each game's report, and each entry in a season's `games`, has `outdated`, true or false.

An outdated game can't be accepted or moved, so upload it again. One that's already accepted keeps counting with its stored figures until it's replaced or withdrawn, so an upgrade never changes the totals. After one, look through each season's `games`.

Each read replays the games that it reports on. A season of 300 ordinary games takes about 20 ms.

## Rosters
A roster gives each man one line of totals, however the scorebooks spell him. A team may have one for each season from 1899 to 2999, with 1 to 200 players:

    {"players": [
      {"code": "t_pena", "name": "Tony Peña", "also": ["pena"], "to": "1985-11-30"},
      {"code": "r_pena", "name": "Ramón Peña", "also": ["pena"], "from": "1985-12-01"},
      {"code": "yan", "name": "Yan"}
    ]}

Each has his own `code`, and a `name` of 1 to 100 bytes. `also` has up to 10 other codes for him. `from` and `to` are his first and last days, which lie within the season and default to its ends. His *spellings* are his `code` and his `also`, with no repeats, and two men may share one only if they have no day in common. A `PUT` that breaks any of this gets 400, with the `field` and the reason. A roster reads back as it was put, with no defaults filled in.

A game *fits* if each starter's and substitute's code, on a team with a roster, spells a man on the game's date, and no two spell the same man. Each game's report has `roster_problems`, by the rosters as they now stand. They're `{team, player, kind}`, by team and then player, where `kind` is `not_on_roster` or `same_player`. A game with an impossible play has none. Rosters never change a game's verdict or its own figures.

A game that doesn't fit is refused as `off_roster`, and the same upload can be accepted once the roster is mended. A roster that an accepted game wouldn't fit, even an outdated one, gets 409 with that code. Its `problems` has each player and kind once, in that order, as `{game, team, player, kind}` with the lowest id of such a game.

In a season's totals, a rostered team has a line for each man who has played, with his `code` as `player`, and his `name`. Putting or deleting a roster regroups them at once. With 300 ordinary games and six full rosters, a season takes about 40 ms to read, and a roster 20 ms to put.

## The code for a line
A play is the half inning, the batter, the result and the runners' moves. `T3 pena S8 2-H 1X3` says that in the top of the third, Peña singled to center, the runner on second scored, and the one on first was out at third.

| Part | Codes |
|-|-|
| The batter reaches | `S` `D` `T` `HR`, `BB` `IBB` `HBP`, `CI` (interference), `E` (error), `FC` (fielder's choice) |
| The batter is out | `K`, `G` (ground ball), `F` (fly), `L` (liner), `P` (pop-up), `SH` (sacrifice bunt), `SF` (sacrifice fly) |
| The batter is still up | `SB` `CS` `PO` (pickoff), `WP` `PB` `BK`, `OA` (another advance or out). Any but `BK` can follow a strikeout or a walk, as in `K+CS` |
| A move | From `B` (the batter), `1`, `2` or `3`, then `-` for safe or `X` for out, then `1`, `2`, `3` or `H` |
| Marks after a move | `(E)` on an error, `(UR)` unearned run, `(NR)` no RBI, `(RBI)` an RBI after all, `(TAG)` tagged when the force was off |
| A substitution | `T7 SUB AGU diaz for pena` gives Díaz that place in the batting order, and Peña's base if he's on one |
| A pitching change | `T7 PITCHER LIC rijo`. With no designated hitter, he also needs a `SUB` line, unless he's already in the order |

Fielders may follow a batter's result, as in `G643`. A runner with no move stays where he is, so write forced moves too, even on a walk or a third out. The batter needs a move only if he doesn't end up where his result puts him, as in `S8 BX2` or `K+WP B-1`.

A man who is put out has reached the base before the one where he's out, and a batter also any base that his result gives him. If that puts him level with or past a runner ahead who ends safe on a base, the play is impossible. So with a runner on first, `D BX3` needs that runner's move too.

The run of a batter who reached on `E` or `CI`, or of a pinch runner in his place, is unearned with or without `(UR)`.

When a pitcher who isn't in the batting order moves to the field, write his `SUB` line first, and then the `PITCHER` line. In the other order he has left the game, and can't come back. His team loses its designated hitter, so the new pitcher needs a place to bat too: `T7 SUB LIC vargas for sosa`, `T7 PITCHER LIC rijo`, `T7 SUB LIC rijo for pena`.

## Limits
- The code above is the only one that's read, so a book in another has to be put into it.
- A result counts as the scorer wrote it, even where the official rules would usually score it otherwise. That includes a hit with a force out (`S 1X2`), a sacrifice or a double steal that costs a runner (`SH 1-2 2X3`, `SB 1-2 2X3`), and a fly that scores a run but isn't an `SF`. `FC BX1` means that the batter reached first before he was tagged, so a run on it counts even with two outs.
- Playoffs count in their season, which is every accepted game from July 1 to June 30.
- No game is accepted over a disagreement. If the printed box score is wrong, correct the figure and upload the game again.
- Batting out of turn, even with no appeal, is an impossible play. So is a runner who starts an extra inning on base.
- A game with the same id is a correction, however much it differs. So a doubleheader's second game needs its `number`, or it replaces the first.
- A scorer who loses her password, or is disabled, needs a new account under another name.
- So does a former head statistician. If an older release left several head statisticians, they all keep their rights until a start makes a new one.
- A copy that differs at all isn't stale, even by a space in a line or an extra column of zeros, so it's a correction. Nor is a scorebook that stopped counting under a release from before that rule.
- A copy of a game still counts twice if both teams are misspelled, or if its date or number is wrong. Of two games that clash, the one that's accepted first counts, even if it's the misspelled one.
- A runner ahead who scores or is put out blocks nobody, since a line doesn't say in which order things happened.
- An inning isn't replayed without its errors. Any other unearned run needs its `(UR)`, such as one after an error that should have ended the inning, or by a man who reached on `K B-1(E)`.

## What's proved and what's tested
### Proved, for every input
A play:
- It never leaves two runners on a base. Each runner stands where the line says, nobody else is on base, and the outs and runs are those that it gives.
- It takes nobody level with or past a runner ahead who ends safe on a base, even if he's then put out.
- A half inning takes no play after three outs, and never has more than three.
- If a run scores on the play that ends a half inning, someone behind that runner was put out.
- With two outs, no run scores on a `K`, `G`, `F`, `L` or `P` that keeps the batter from first, or on a batted ball's force out that isn't marked `(TAG)`.
- A pinch runner takes the base of the player whom he replaces, and nothing else in the half inning changes.
- A finished turn is credited to its batter, and a run to the runner who scored it.

A game that replays to its last line:
- Each of its plays was made by a half inning, so the rules above cover them all. Every half inning has exactly three outs, except perhaps the last.
- In every half inning, the batters who finished a turn equal the outs, plus the runs, plus the runners left on base.
- The same is true of the players' figures, which the seasons are built from. A team's `PA` and `R`, and its opponents' `BF`, `R` and `OUTS`, add up to its half innings. Each player's `PA` is the number of lines that finish a turn of his.
- Unless it's marked `called`, it was played to its end: it has a winner, and the loser had three outs for each scheduled inning. No game takes a play after its end.

A game is sound exactly when its own scorebook replays to the last line, everyone with a batting line played, everyone with a pitching line pitched, each printed figure equals the replay's, and the box score leaves out nobody whom NOTES.md says it needs.

No route, including any that's added later:
- accepts a game that isn't sound, or in another season than its own
- accepts a game that the running program's rules find unsound, or would give other figures
- leaves an accepted game that doesn't fit its teams' rosters
- changes which games count while it changes a roster
- withdraws a game without recording it, or forgets a withdrawal
- forgets a scorebook that's recorded as having stopped counting, or accepts a game with another scorebook's fingerprint
- saves a new game that's dated before 1900, or after that day in UTC
- replaces a game's accepted version with an earlier upload's, unless it's withdrawn first
- adds a game to an existing upload, or removes one from it
- edits an uploaded game, saves it under another game's id, or discards the version that's accepted
- lets a scorer change a roster or which games are accepted, or discard another's upload

Accepting:
- A sound game then counts, unless a later version already does, or it's outdated, doesn't fit a roster, is double-booked or is passed over as withdrawn or stale. In those cases it doesn't begin to count. No other game changes.
- A whole upload never brings back a version that's recorded as withdrawn, or an earlier one. That a still later version isn't passed over too is only tested.
- Nor does it bring back a scorebook that's recorded as having stopped counting.

Moving:
- A move either changes nothing, or makes the game count under the reply's id and not the old one.
- The game keeps its verdict, its half innings and its own figures. In its scorebook, only the date and number change, as asked. The rosters of its new day decide whose totals those figures go to.
- No other accepted game changes, and nor does any game in an older upload.
- Every older upload's version under the old id counts as withdrawn.
- An accepted game is moved exactly when its new date is from 1900 to today, no game is accepted under its new id, it isn't outdated, it fits the rosters of its new day, and it wouldn't be double-booked. The quota or the disk may still refuse the change.

A game is outdated exactly when checking it now gives another verdict or figure, so one that has just been checked never is.

On a roster, a code never means two men on one day. Checking a game against a roster finds all of its problems, each with the right kind, and no others. Checking a new roster against a season finds no problem exactly when all of its accepted games fit.

A season's reply:
- It lists just the season's accepted games, each once, and marks just the outdated ones.
- Every figure is the sum of that player's stored figures in those games. A man on a roster gets those under all his spellings, on his own days.
- Nobody with a figure is left out, and no team has two lines with the same code. Without a roster, a man who is spelled two ways still has two lines.
- Whatever the rosters are, each column of a team's lines adds up to that team's figures in those games.

### Where the proofs stop
- They begin with a line that has been read, and end with the reply's value. Reading the code and the JSON, and writing the JSON, are only tested.
- The rules on accepting, moving and a season's reply are proved of the functions that those routes call. That each route passes on what was asked, and sends back the answer, is only tested.
- The claims on a pinch runner, and on who gets a run, are about one step. That the replay gives those steps the right players is only tested.
- The rules about a run on the third out take the half inning's word for where each out was made, and how it's marked. That those are the line's is only tested.
- The rules about fitting take a game's stored figures as the list of who took part. That every starter and substitute is in them is only tested.
- The rules on stale games know a scorebook by its fingerprint, a SHA-256 hash. That two scorebooks have the same one just when they're the same is only tested.
- The rules on double booking use a count of each team's games, from an index of the accepted games' ids. That it finds just the games with that team, date and number is only tested.
- The proofs take the server library's word for how its tables behave, that a change is saved wholly or not at all, that later uploads get greater ids, and who is signed in.
- They're about calls that return, so they don't rule out a panic.
- A stored game keeps the findings that it got when it was uploaded, so one that an older release accepted may break the rules above. If one of its plays is now impossible, it's marked `outdated`.

### Checked at run time
A change that would take a scorer's uploads past 20,000 games or 200 MB is refused. So is one that would give a team a second game with one date and number, or stop counting a scorebook without recording it. The rules about routes above are checked on every change too, except those on the running program's rules, on a game's fingerprint and on fitting the rosters, which would go through the games twice. Each move checks that its game is stored as sound, and that its new upload's id is greater than the old one's. A roster's sizes, codes and shared spellings are checked whenever one is read from a request or the disk.

### Only tested
- The batting order and substitutions, whether a result fits its moves, the other rules on when a run counts, that possible plays aren't refused, and which line is reported as the first impossible one.
- Which pitcher is charged with what, which runs are earned, and a player's columns other than `PA` and `R`.
- A game's id and season, that an upload saves the games that were sent, that accepting an upload reaches all of its games and no others, which outcome a refused game gets, that only a withdrawal or a move is recorded as one, and the other replies, including a report's `verdict`, `outdated` and `roster_problems`.
- Which refusal a move gets and the problems that it lists, its upload's name and size, and that a new date or number never makes a game outdated.
- That a new head statistician disables the earlier ones, and nobody else.
- That a roster is saved as it was sent, which rosters get 400, the order of problems and of lines, which problems a refused roster's reply lists, and the names in the totals.

Hand-written cases cover those, and so do whole random games with pinch hitters, pinch runners, relievers and marks. Every unmarked play is tried too, with any outs and runners. A separate scorer, in src/baseball/model.tests, has to agree on each of their players' figures, and on which lines are impossible. It follows the same reading of the rules, and no real scorebook has been tried.

Other tests compare every column of two seasons with that scorer's sums while games are corrected, moved, withdrawn and discarded and rosters change, and put the server through races, crashes and disk faults. Some start it on the data in fixtures/, which older releases saved under their own rules.
