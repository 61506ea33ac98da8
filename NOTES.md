# Notes

## Open questions
- SPEC.md doesn't give the scorebooks' code. This program uses its own, modeled on Retrosheet's. If the team's books use another, only the reading of a line has to change.
- Should playoff games be kept apart from the regular season? Today a season is every accepted game from July 1 to June 30.
- A printed box score can itself be wrong. May the head statistician accept a game over a disagreement? Today nobody may: the scorer corrects the figure and uploads the game again.
- A batter who really batted out of turn, with no appeal, is reported as an impossible play. So is a runner who starts an extra inning on second base. Do the old books have either?

## Rules that must always hold
1. No accepted play leaves two runners on a base.
2. No accepted play continues a half inning after three outs.
3. Every batter who finishes a turn is accounted for as out, scored or left on base.
4. Season totals always equal the sum of the accepted games.
5. A game is accepted only if all of its plays are possible and its box score agrees with them.
6. A corrected game replaces its earlier version. It's never counted twice, and the earlier version never displaces it.
7. Only the head statistician changes which games are accepted.
