// Checks the codes that a game has for one team against that team's roster.
import ./checked_game { CheckedGame }
import ./roster { Roster }
import ./tally { Player }

pub type ProblemKind = not_on_roster | same_player

// `player` is the code as the scorer wrote it.
pub data Problem { team: Text, player: Text, kind: ProblemKind }

// Every code that took part for the team spells a man on that day, and no two spell the same man.
pub spec fn fits(roster: Roster, team: Str, game: CheckedGame) -> Bool {
  opaque
  day = game.book.date
  (every code: Text {
    if took_part(game, team, code) {
      any man in roster.men { man.goes_by(code, day) }
    }
  })
    and every code: Text, other: Text {
      if code != other and took_part(game, team, code) and took_part(game, team, other) {
        every man in roster.men { not (man.goes_by(code, day) and man.goes_by(other, day)) }
      }
    }
}

spec fn took_part(game: CheckedGame, team: Str, code: Str) -> Bool {
  (team == game.book.visitor.team or team == game.book.home.team)
    and game.findings is :replayed(played, _)
    and played.tally.has_player(Player { team, code })
}

spec fn has_problem(
  roster: Roster,
  team: Str,
  game: CheckedGame,
  code: Str,
  kind: ProblemKind,
) -> Bool {
  day = game.book.date
  took_part(game, team, code) and match kind {
    :not_on_roster => every man in roster.men { not man.goes_by(code, day) }
    :same_player => any other: Text {
      other != code
        and took_part(game, team, other)
        and any man in roster.men { man.goes_by(code, day) and man.goes_by(other, day) }
    }
  }
}

// They're in the order of the codes. This goes by the stored figures, where every starter and
// substitute has at least a `G`, so it needs no replay and suits an outdated game too.
pub fn problems(roster: Roster, team: Str, game: CheckedGame) -> List<Problem> {
  claim every found in result {
    found.team == team and has_problem(roster, team, game, found.player, found.kind)
  }

  claim every code: Text, kind: ProblemKind {
    if has_problem(roster, team, game, code, kind) {
      any found in result { found.player == code and found.kind == kind }
    }
  }

  claim result.is_empty() == fits(roster, team, game)

  if not game.book.has_team(team) { return [] }

  :replayed(played, _) = game.findings else return []
  (codes, day) = (played.tally.codes_of(team), game.book.date)
  prove every code: Text { codes.has(code) == took_part(game, team, code) }
  by_man = codes.group_by(code => roster.place_of(code, day))
  prove every code in codes {
    by_man.get(roster.place_of(code, day)) is some(group) and every other: Text {
      group.has(other)
        == (codes.has(other) and roster.place_of(other, day) == roster.place_of(code, day))
    }
  }

  var found = List<Problem>()
  for done, code in codes {
    invariant every earlier in codes[..done] {
      every kind: ProblemKind {
        if has_problem(roster, team, game, earlier, kind) {
          any it in found { it.player == earlier and it.kind == kind }
        }
      }
    }

    place = roster.place_of(code, day)
    prove has_problem(roster, team, game, code, :not_on_roster) == (place is none)
    prove has_problem(roster, team, game, code, :same_player)
      == (place is not none and any other in by_man[place] { other != code })
    if place is none {
      found.push(Problem { team, player: code, kind: :not_on_roster })
    } else if by_man[place].any(other => other != code) {
      found.push(Problem { team, player: code, kind: :same_player })
    }
  }

  found
}
