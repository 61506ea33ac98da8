# Notes

## Rules that must always hold
1. No accepted play leaves two runners on a base, or takes a man level with or past a runner ahead who ends safe on a base, even if he's then put out.
2. No accepted play continues a half inning after three outs.
3. Every batter who finishes a turn is accounted for as out, scored or left on base.
4. Season totals always equal the sum of the accepted games: each line is the sum of that man's figures in them.
5. Only the head statistician accepts, withdraws or moves a game, or puts or deletes a roster. Nothing else changes the totals.
6. At the moment when a game is accepted, all of its plays are possible and its box score agrees with them by the running program's rules, and it has the figures that those rules give.
7. A corrected game replaces its earlier version. It's never counted twice, and the earlier version never displaces it.
8. Accepting a whole upload never brings back a scorebook that has stopped counting, a withdrawn version of a game, or a version that's earlier than a withdrawn one.
9. No acceptance or move adds a second game for a team with the same date and number.
10. Every accepted game fits its teams' rosters, at all times.
11. Changing a roster never changes which games count, or a team's sum in any column.
12. A move is all or nothing, and changes none of the game's figures and no other accepted game. The game never counts under both ids, or under neither, even after a crash.

## Other rules
### Requests
- An upload whose JSON has the wrong shape, or that has the same game twice, is refused whole with 400. A line that can't be read only makes its own game unsound.
- A move's `date` or `number` can't be null. That gets 400, as it does in an upload.
- Only a roster's `PUT` gets 400 for a bad year or team code. `GET` and `DELETE` find no roster there, and give 404.
- A disabled scorer's uploads stay, and can still be accepted or discarded.

### Box scores and players
- Totals are compared only if every play is possible.
- A box score needs a batting line for everyone with a batting or running figure, but not for someone who only fielded. If it has any pitching for a team, it needs all of that team's pitchers, and nobody else.
- A pitcher who was replaced before any play has no pitching line, but he took part, so he has to be on the roster. A code that's only in the box score didn't take part.
- A player is his team and his code, so one who changes teams has a line of totals for each.

### What's possible
- A run doesn't count if the third out is a force, the batter before he reaches first, or a runner ahead of the one who scores. If a play has several outs, the run stands when at least one of them is of another kind.
- A forced runner who is out at his own base or the next, as in `1X1` or `1X2`, is forced out unless he's marked `(TAG)`.
- Nothing can follow a strikeout that's the third out.
- On an `HBP`, only the batter and the runners whom he forces move, by one base.
- A runner whom a walk forces ahead doesn't steal that base, so `BB+SB` needs a runner who does more.
- A `WP` or a `PB` needs someone who gains a base by it. If a runner is only thrown out, the line is an `OA`.
- A game ends with the winning run, except on a home run, and the runners who are then on base are left on base. A tie has to be marked `called`, and a called game needs at least one finished turn.
- Nobody comes back after leaving the game. A team loses its designated hitter once its pitcher is in the batting order.
- A substitution between half innings belongs to the one that follows.

### Who is credited
- A turn belongs wholly to the batter and the pitcher who finish it, since the lines have no ball-strike counts.
- A run is charged to the pitcher who put the runner on, or who put on the runner whom he replaced by a fielder's choice. That passes on the pitcher, but not an error that the other runner reached on.
- There's no RBI on a strikeout, an error, a force double play, or a walk that doesn't force the run in, unless the run is marked `(RBI)`.
- An `(E)` or an out applies to the last base of a move. So `SB 1-3(E)` and `SB 1X3` are each a steal of second, and `SB 1-2(E)` is no steal.
- On a `CS` with nobody out, the first runner who is marked `(E)` is the one caught stealing.
- A game's year makes no difference to its scoring. So an `SF` is never an at-bat.
