# Notes

## Rules that must always hold
1. No accepted play leaves two runners on a base, or takes a man level with or past a runner ahead who ends safe on a base, even if he's then put out.
2. No accepted play continues a half inning after three outs.
3. Every batter who finishes a turn is accounted for as out, scored or left on base.
4. Season totals always equal the sum of the accepted games: each line is the sum of that man's figures in them.
5. Only the head statistician accepts, withdraws or moves a game, or puts or deletes a roster. Nothing else changes the totals.
6. At the moment when a game is accepted, all of its plays are possible and its box score agrees with them by the running program's rules, and it has the figures that those rules give.
7. A corrected game replaces its earlier version. It's never counted twice, and the earlier version never displaces it.
8. Accepting a whole upload never brings back a scorebook that has stopped counting, a withdrawn version of a game, or a version that's earlier than a withdrawn one.
9. No acceptance or move adds a second game for a team with the same date and number.
10. Every accepted game fits its teams' rosters, at all times.
11. Changing a roster never changes which games count, or a team's sum in any column.
12. A move is all or nothing, and changes none of the game's figures and no other accepted game. The game never counts under both ids, or under neither, even after a crash.

## Other rules
### Requests
- An upload that has the same game twice is refused whole with 400. A line that can't be read only makes its own game unsound.
- A whole upload's games are accepted in the order of their ids. Of two that clash, the first counts, even if it's the misspelled one.
- A withdrawal and a stale scorebook are remembered even after their upload is discarded.
- Two scorebooks are the same if they're equal in every field, with defaults filled in, whatever the order of their JSON keys. A copy that differs even by a space isn't stale, and a move never is.
- A move's `date` or `number` stays as it was if it's left out, and gets 400 if it's null. Moving a game to its own id gets `id_taken`, and the quota is the last thing to refuse a move.
- After a move, accepting an older version by its own route makes it count beside the moved game. That's how to part a doubleheader that was entered under one id.
- The uploads of a disabled scorer or a former head statistician stay, and can still be accepted or discarded. A start that makes no account changes none.

### Rosters
- A team may have a roster for each season from 1899 to 2999, with 1 to 200 men, in 2 MB. Each has his own `code`, a `name` of 1 to 100 bytes and up to 10 other codes, with no repeats. His days lie within the season, and default to its ends. A `PUT` that breaks any of this gets 400, with the `field` and the reason.
- A roster reads back as it was put, with no defaults filled in. `GET` and `DELETE` give 404 for a bad year or team code.
- A report's `roster_problems` go by the rosters as they now stand. They're `{team, player, kind}`, by team and then player, where `kind` is `not_on_roster` or `same_player`. A game with an impossible play has none, and rosters never change a game's verdict or its own figures.
- The `problems` of a refused move or roster also have the `game`. A move's have its new id. A roster's have each player and kind once, in that order, with the lowest id of such a game, even an outdated one.
- In the totals, a rostered team has a line for each man who has played, with his `code` as `player`, and his `name`.

### Data from older releases
- A game keeps the verdict and figures that it got when it was uploaded. Another line or reason for the same verdict doesn't make it outdated.
- A stored game keeps a date that would now be refused, but can only be moved to an allowed one. If it's outdated too, upload it with the right date and withdraw the old one.
- Games that an older release let clash keep counting, and can still be replaced.
- A game that stopped counting before there were records of that isn't passed over as withdrawn or stale.
- If an older release left several head statisticians, they all keep their rights until a start makes a new one.

### Box scores and players
- Totals are compared only if every play is possible.
- A box score needs a batting line for everyone with a batting or running figure, but not for someone who only fielded. If it has any pitching for a team, it needs all of that team's pitchers, and nobody else.
- A pitcher who was replaced before any play has no pitching line, but he took part, so he has to be on the roster. A code that's only in the box score didn't take part.
- A player is his team and his code, so one who changes teams has a line of totals for each.

### What's possible
- A man who is put out has reached the base before the one where he's out, and a batter also any base that his result gives him. A runner ahead who scores or is put out blocks nobody, since a line doesn't say in which order things happened.
- A run doesn't count if the third out is a force, the batter before he reaches first, or a runner ahead of the one who scores. If a play has several outs, the run stands when at least one of them is of another kind.
- A forced runner who is out at his own base or the next, as in `1X1` or `1X2`, is forced out unless he's marked `(TAG)`.
- Nothing can follow a strikeout that's the third out.
- On an `HBP`, only the batter and the runners whom he forces move, by one base.
- A runner whom a walk forces ahead doesn't steal that base, so `BB+SB` needs a runner who does more.
- A `WP` or a `PB` needs someone who gains a base by it. If a runner is only thrown out, the line is an `OA`.
- A game ends with the winning run, except on a home run, and the runners who are then on base are left on base. A tie has to be marked `called`, and a called game needs at least one finished turn.
- Nobody comes back after leaving the game. A team loses its designated hitter once its pitcher is in the batting order.
- A substitution between half innings belongs to the one that follows.

### Who is credited
- A turn belongs wholly to the batter and the pitcher who finish it, since the lines have no ball-strike counts.
- A run is charged to the pitcher who put the runner on, or who put on the runner whom he replaced by a fielder's choice. That passes on the pitcher, but not an error that the other runner reached on.
- There's no RBI on a strikeout, an error, a force double play, or a walk that doesn't force the run in, unless the run is marked `(RBI)`.
- An `(E)` or an out applies to the last base of a move. So `SB 1-3(E)` and `SB 1X3` are each a steal of second, and `SB 1-2(E)` is no steal.
- On a `CS` with nobody out, the first runner who is marked `(E)` is the one caught stealing.
- A game's year makes no difference to its scoring. So an `SF` is never an at-bat.
