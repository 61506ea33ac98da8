# Winter League Scorebook Import

This HTTP service helps a baseball team enter its old scorebooks. A scorer uploads games, each with its coded plays and its printed box score. The service replays each game, and reports its first impossible play or the totals that disagree. The head statistician then accepts the sound games into the season totals, where a corrected game replaces its earlier version.

## Importing a game
Build the server and start it. The first start makes the head statistician's account.

    stet build
    STATISTICIAN_NAME=head STATISTICIAN_PASSWORD='a long password' tmp/main

It listens on `HOST` and `PORT` (127.0.0.1:8080), and saves its data in `DATA` (data/). In another shell, the statistician logs in and adds a scorer, Ana:

    api=127.0.0.1:8080
    field() { python3 -c "import json, sys; print(json.load(sys.stdin)['$1'])"; }
    log_in() { echo "Authorization: Bearer $(curl -s $api/login --json "$1" | field token)"; }

    head=$(log_in '{"name": "head", "password": "a long password"}')
    curl -s $api/scorers -H "$head" --json '{"name": "ana", "password": "another long one"}'
    # {"id":"…","name":"ana","disabled":false}
    ana=$(log_in '{"name": "ana", "password": "another long one"}')

Ana uploads a game in which she has misread one play. Its report names the line:

    sed 's/batista SH13 2-3/batista SH13 1-2/' examples/upload.json |
      curl -s $api/uploads -H "$ana" --json @-
    # …"verdict":"impossible_play",…"line":3,…"reason":"nobody is on first"…

She uploads it as it should be, and the statistician accepts that upload:

    id=$(curl -s $api/uploads -H "$ana" --json @examples/upload.json | field id)
    curl -s $api/uploads/$id -H "$ana"
    # …"game":"1985-11-02-AGU-LIC-1","verdict":"sound",…"score":{"AGU":2,"LIC":3}…
    curl -s -X POST $api/uploads/$id/accept -H "$head"
    # {"games":[{"game":"1985-11-02-AGU-LIC-1","outcome":"accepted"}]}

The game now counts in the season of 1985, which runs from July 1985 to June 1986:

    curl -s $api/seasons/1985 -H "$ana"
    # …"totals":[{"team":"AGU","player":"abreu","batting":{"G":1,"PA":4,"AB":4,"R":1,"H":2,…

## The code for a line
A play is the half inning, the batter, the result and the runners' moves. `T3 pena S8 2-H 1X3` says that in the top of the third, Peña singled to center, the runner on second scored, and the one on first was out at third.

| Part | Codes |
|-|-|
| The batter reaches | `S` `D` `T` `HR`, `BB` `IBB` `HBP`, `CI` (interference), `E` (error), `FC` (fielder's choice) |
| The batter is out | `K`, `G` (ground ball), `F` (fly), `L` (liner), `P` (pop-up), `SH` (sacrifice bunt), `SF` (sacrifice fly) |
| The batter is still up | `SB` `CS` `PO` (pickoff), `WP` `PB` `BK`, `OA` (another advance or out). Any but `BK` can follow a strikeout or a walk, as in `K+CS` |
| A move | From `B` (the batter), `1`, `2` or `3`, then `-` for safe or `X` for out, then `1`, `2`, `3` or `H` |
| Marks after a move | `(E)` on an error, `(UR)` unearned run, `(NR)` no RBI, `(RBI)` an RBI after all, `(TAG)` tagged when the force was off |
| A substitution | `T7 SUB AGU diaz for pena` gives Díaz that place in the batting order, and Peña's base if he's on one |
| A pitching change | `T7 PITCHER LIC rijo`. With no designated hitter, he also needs a `SUB` line, unless he's already in the order |

Fielders may follow a batter's result, as in `G643`. A runner with no move stays where he is, so write forced moves too, even on a walk or a third out. With a runner on first, `D BX3` needs his move as well, or the batter has passed him. The batter needs a move only if he doesn't end up where his result puts him, as in `S8 BX2` or `K+WP B-1`.

The run of a batter who reached on `E` or `CI`, or of his pinch runner, is unearned. Any other unearned run needs its `(UR)`, such as one after an error that should have ended the inning, or by a man who reached on `K B-1(E)`.

When a pitcher who isn't in the batting order moves to the field, write his `SUB` line before the `PITCHER` line, or he'll have left the game. The new pitcher then needs a place to bat too: `T7 SUB LIC vargas for sosa`, `T7 PITCHER LIC rijo`, `T7 SUB LIC rijo for pena`.

## The rest of a game
[examples/upload.json](examples/upload.json) shows a whole upload. A game has a `date`, a `visitor`, a `home` and its `plays`. It may also have a `number` from 1 to 3, its scheduled `innings` if they aren't 9, and `called` if it was stopped early.

Each team has a code in capitals, a `lineup` of nine, a starting `pitcher` and a `box`. A player's code is made of a-z, 0-9 and _, and has to be the same all season, unless a roster lists his spellings. Only the columns that you enter are compared:
- `batting` needs `AB`, `R` and `H`, and may have `G PA 2B 3B HR RBI BB SO HBP SH SF SB CS`.
- `pitching` may be left out. It needs `OUTS` (25 for 8⅓ innings), and may have `G BF H R ER HR BB SO HBP WP BK`.

A game's id is its date, teams and number, as in `1985-11-02-AGU-LIC-1`. A later game with the same id is a correction, however much it differs, so a doubleheader's second game needs its `number`.

## Why a game may be refused
An upload is refused whole with 400 if its shape is wrong, and the reply's `field` says where, as in `games[1].date`. It holds up to 200 games in 2 MB, each dated from 1900 to today in UTC, with up to 1,000 lines of 200 bytes. One person's uploads hold at most 20,000 games and 200 MB. Past that, an upload or a move gets 409, so discard some.

Accepting a whole upload gives each game an `outcome`. It's `accepted`, `replaced` or `already_accepted` if the game counts, and otherwise the first of these that applies:

| Outcome | Why | What to do |
|-|-|-|
| `not_sound` | The report's `verdict` is `impossible_play` or `totals_disagree`. | Mend the line or the figures that it names, even if the slip was the printer's, and upload the game again. |
| `superseded` | A later upload's version counts. A move makes such an upload too. | If yours is the right one, upload it again. |
| `withdrawn` | This version or a later one was withdrawn, or the game has since been moved from this id. | To bring it back, accept it by its own route. |
| `stale` | The very same scorebook has counted before, and doesn't now. This keeps an old file from undoing a correction, a move or a withdrawal. | To bring it back, accept it by its own route. |
| `outdated` | An older release checked it, and today's rules would give another verdict or figure. | Upload it again. |
| `off_roster` | A player isn't on his team's roster that day, or two codes spell one man. The report's `roster_problems` says who. | Mend the roster and accept the same upload, or correct the game. |
| `double_booked` | One of its teams has another accepted game with that date and number. | Correct the team, date or number, or withdraw the other game. |

A game's own route lets in a withdrawn or stale game, and gives the other five as the `error` of a 409. A move gets 404 if the game isn't accepted in that season, 400 for a date or number that an upload can't have, and 409 `id_taken` if an accepted game has the new id. After those, it can get any of the last three above.

## Keeping a season right
**To correct a game,** upload it again and accept that. If a team was wrong, the correction has another id, so withdraw the old game first.

**To change an accepted game's `date`, `number` or both,** move it. It keeps its figures, and is saved in a new upload of the statistician's.

    curl -s $api/seasons/1985/games/1985-11-02-AGU-LIC-1/move -H "$head" --json '{"date": "1986-01-04"}'
    # {"game":"1986-01-04-AGU-LIC-1","season":1985,"upload":"…"}

**To give a man one line of totals, however he's spelled,** put a roster for his team and season. `also` has his other codes, and `from` and `to` are his first and last days. Two men may share a spelling only if they have no day in common.

    curl -s -X PUT $api/seasons/1985/rosters/TOR -H "$head" --json '{"players": [
      {"code": "t_pena", "name": "Tony Peña", "also": ["pena"], "to": "1985-11-30"},
      {"code": "r_pena", "name": "Ramón Peña", "also": ["pena"], "from": "1985-12-01"}
    ]}'
    # {"players":[{"code":"t_pena",…

The totals are regrouped at once. A roster has to cover everyone who took part in the team's accepted games, or it gets 409 `off_roster`, with the `problems`.

**After an upgrade,** look in each season's `games` for those that are marked `outdated`. They keep counting with their stored figures until they're replaced or withdrawn.

**To replace the head statistician,** start the server with a `STATISTICIAN_NAME` that has never been used, and a password. That disables every earlier one. Anyone who is disabled, or loses a password, needs a new account under another name.

## Routes
| Route | Who | What it does |
|-|-|-|
| `POST /uploads` | anyone signed in | Checks and saves games, and reports on each |
| `GET /uploads` | anyone signed in | Lists uploads, newest first. Pass `limit` (50, up to 200), and a page's `next` as `from` |
| `GET /uploads/:id` | anyone signed in | Gives the reports again, in the order of the games' ids |
| `GET /uploads/:id/games/:game` | anyone signed in | Gives one game's report, half innings, replayed figures and scorebook |
| `DELETE /uploads/:id` | its scorer, or the statistician | Discards an upload, unless one of its games is the accepted version |
| `POST /uploads/:id/accept` | the statistician | Accepts a whole upload |
| `POST /uploads/:id/games/:game/accept` | the statistician | Accepts one game. This is the game's *own route* |
| `GET /seasons`, `GET /seasons/:year` | anyone signed in | Lists the seasons, or one season's accepted games and totals |
| `DELETE /seasons/:year/games/:game` | the statistician | Withdraws an accepted game |
| `POST /seasons/:year/games/:game/move` | the statistician | Moves an accepted game |
| `GET /seasons/:year/rosters/:team` | anyone signed in | Gives a team's roster, or 404 |
| `PUT` or `DELETE /seasons/:year/rosters/:team` | the statistician | Puts a whole roster, or deletes it |
| `POST /scorers`, `GET /scorers`, `DELETE /scorers/:id` | the statistician | Adds, lists and disables scorers |
| `POST /login` | anyone | Takes `name` and `password`, and returns a `token` |
| `POST /logout`, `POST /password` | anyone signed in | Ends that token, or takes `password` and `new_password` |

## Limits
- A result counts as the scorer wrote it, even where the official rules would score it otherwise. That includes a hit with a force out (`S 1X2`) or an error (`D B-2(E)`), a sacrifice or a double steal that costs a runner, and a fly that scores a run but isn't an `SF`. `FC BX1` means that the batter reached first before he was tagged, so a run on it counts even with two outs.
- Batting out of turn is an impossible play, even with no appeal. So is a runner who starts an extra inning on base.
- Playoffs count in their season.
- A copy of a game still counts twice if both teams are misspelled, or if its date or number is wrong.
- All the data is kept in memory. An ordinary game takes about 30 KB, and the worst take about 20 times their size as JSON.

[NOTES.md](NOTES.md) has the finer rules, and [AGENTS.md](AGENTS.md) is a guide to the code.

## What's proved and what's tested
### Proved, for every input
**A play** never leaves two runners on a base, or takes a man level with or past a runner ahead who ends safe on one. Its runners, outs and runs are those that the line gives. A half inning never has more than three outs, or takes a play after them. If a run scores on the play that ends one, someone behind that runner was put out. With two outs, no run scores on a `K`, `G`, `F`, `L` or `P` that keeps the batter from first, or on a batted ball's force out that isn't marked `(TAG)`. A pinch runner takes just the base of the man whom he replaces. A finished turn is credited to its batter, and a run to the runner who scored it.

**A game that replays** keeps those rules in every play, and has three outs in every half inning but perhaps the last. Every batter who finishes a turn is out, has scored or is left on base. A team's `PA` and `R`, and its opponents' `BF`, `R` and `OUTS`, add up to its half innings, and each player's `PA` is the number of his finished turns. Unless it's `called`, it was played to its end, and no game takes a play after that.

**A game is sound** exactly when it replays, everyone with a batting line played, everyone with a pitching line pitched, every printed figure equals the replay's, and the box score leaves out nobody whom NOTES.md says it needs. It's outdated exactly when checking it now gives another verdict or figure.

**Every route, including any that's added later,** keeps these rules:
- It never accepts a game that the running program finds unsound or would give other figures, or accepts one in the wrong season.
- It never discards the accepted version of a game, or lets an earlier upload's take its place unless it's withdrawn first.
- It never edits an uploaded game, saves one under another game's id or with a date before 1900 or after today, or changes which games an upload has.
- It never leaves an accepted game that doesn't fit its rosters, or changes which games count while it changes a roster.
- It never withdraws a game without recording it, forgets a withdrawal or a scorebook that's recorded as having stopped counting, or accepts a game with another scorebook's fingerprint.
- It never lets a scorer change a roster or which games are accepted, or discard another's upload.

**Accepting** makes a game count exactly when none of the seven refusals stops it, and changes no other game. A whole upload never brings back a version that's recorded as withdrawn, an earlier version, or a scorebook that's recorded as having stopped counting.

**A move** either changes nothing, or makes the game count under its new id and not the old one, with the same figures. It changes no other game, and marks the older versions as withdrawn. An accepted game is moved exactly when its new date is allowed, its new id is free, and none of the last three refusals applies. The quota or the disk may still refuse the change.

**On a roster,** a code never means two men on one day. Checking a game against one finds all of its problems and no others, and a new roster passes exactly when the season's accepted games fit it.

**A season's reply** lists just its accepted games, each once, and marks just the outdated ones. Every figure is the sum of that man's stored figures in them, under all his spellings on his own days. Nobody with a figure is left out, no team has two lines with one code, and rosters never change a team's sum in any column.

### Where the proofs stop
The proofs begin with a line that has been read, and end with the reply's value. They're about calls that return, so they don't rule out a panic. They take the server library's word for how its tables behave, that a change is saved wholly or not at all, that later uploads get greater ids, and who is signed in. A game that an older release accepted keeps the findings that it got then, so it may break the rules on plays.

### Checked on every change, but not proved
The store refuses a change that would go past a quota, give a team a second game with one date and number, or stop counting a scorebook without recording it. Each move checks that its game is stored as sound, and that its new upload has the greater id. A roster's sizes, codes and shared spellings are checked whenever one is read.

### Only tested
- **Requests.** Only tests show that lines and JSON are read and written rightly, and that each route passes on what was asked and sends back the answer. The same goes for which refusal a request gets and what it lists, a report's fields, a move's upload, saving a roster, the names and order of the totals, and accounts.
- **Possible plays.** Only tests cover the batting order, substitutions, whether a result fits its moves, the other rules on when a run counts, that possible plays aren't refused, and which line is reported as impossible.
- **Scoring.** Only tests cover which pitcher is charged with what, which runs are earned, and a player's columns other than `PA` and `R`.
- **What the proofs are given.** Only tests show that the replay gives a pinch runner's step and a run's credit the right players, that an out's base and marks are the line's, and that a game's figures name everyone who took part.
- **Telling games apart.** Only tests cover a game's id and season, that scorebooks have the same fingerprint (a SHA-256 hash) just when they're the same, and that the index finds just a team's games with a given date and number.
- **Accepting and moving.** Only tests show that accepting an upload reaches all of its games and no others, that only a withdrawal or a move is recorded as one, that a version later than a withdrawn one isn't passed over, and that a move never makes a game outdated.

Hand-written cases cover those. A separate scorer also has to agree on whole random games, and on every unmarked play with any outs and runners. It follows the same reading of the rules, and no real scorebook has been tried. Other tests compare two seasons with its sums while games and rosters change, put the server through races, crashes and disk faults, and start it on data that older releases saved.
