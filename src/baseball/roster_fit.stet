// Checks the codes that a game has for one team against that team's roster.
import ./checked_game { CheckedGame }
import ./roster { Roster }

pub type ProblemKind = not_on_roster | same_player

// `player` is the code as the scorer wrote it.
pub data Problem { team: Text, player: Text, kind: ProblemKind }

// They're in the order of the codes. This goes by the stored figures, where every starter and
// substitute has at least a `G`, so it needs no replay and suits an outdated game too.
pub fn problems(roster: Roster, team: Str, game: CheckedGame) -> List<Problem> {
  if not game.book.has_team(team) { return [] }

  :replayed(played, _) = game.findings else return []
  (codes, day) = (played.tally.codes_of(team), game.book.date)
  by_man = codes.group_by(code => roster.place_of(code, day))
  codes.filter_map(code => {
    place = roster.place_of(code, day)
    if place is none { return Problem { team, player: code, kind: :not_on_roster } }
    if by_man[place].all(other => other == code) { return none }
    Problem { team, player: code, kind: :same_player }
  })
}
