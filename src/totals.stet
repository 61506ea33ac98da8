// Season totals. They aren't stored, but added up from the accepted games whenever they're asked
// for, so that no correction, roster or crash can leave them behind.
import time
import ./baseball/roster { Roster }
import ./baseball/scorebook { Scorebook }
import ./baseball/tally { Player, Stat, Tally }
import ./state { Acceptance, State }

pub fn season_totals(state: State, season: Int) -> Tally {
  claim every player: Player, stat: Stat {
    result.count(player, stat) == sum_of_games(state, season, player, stat)
  }

  claim every team: Text, stat: Stat {
    result.total(:team(team), stat) == team_sum(state, season, team, stat)
  }

  var totals = Tally.new()
  rows = state.accepted.all().to_list()
  for done, ((year, game), acceptance) in rows {
    invariant every player: Player, stat: Stat {
      totals.count(player, stat)
        == rows[..done].sum(row => contribution(state, row, season, player, stat))
    }

    invariant every team: Text, stat: Stat {
      totals.total(:team(team), stat)
        == rows[..done].sum(row => team_contribution(state, row, season, team, stat))
    }

    if year != season { continue }
    version = state.read_accepted(game, acceptance, it => it)
    :replayed(played, _) = version.findings else panic("an accepted game is sound")
    codes = roster_codes(state, season, version.book, played.tally)
    prove every player: Player, stat: Stat {
      contribution(state, rows[done], season, player, stat)
        == played.tally.sum_where(stat, written => tally.goes_to(codes, written, player))
    } by {
      tally.same_sum(
        played.tally,
        stat,
        written => counts_for(state, season, version.book, written, player),
        written => tally.goes_to(codes, written, player),
      )
    }

    totals.add(played.tally, codes)
  }

  totals
}

// The rosters' codes for a game's players. A team with no roster has none.
fn roster_codes(state: State, season: Int, book: Scorebook, figures: Tally) -> Map<Player, Text> {
  claim every written: Player, player: Player {
    if figures.has_player(written) {
      counts_for(state, season, book, written, player) == tally.goes_to(result, written, player)
    }
  }

  var codes = Map<Player, Text>()
  for team in [book.visitor.team[..], book.home.team[..]] {
    if state.rosters.get((season, team)) is some(found) {
      proof roster.one_man_at_most(found.value)
      look_up(edit codes, found.value, team, figures, book.date)
    }
  }

  codes
}

// Adds the roster's code for each of this team's players in a game.
fn look_up(
  edit codes: Map<Player, Text>,
  roster: Roster,
  team: Str,
  figures: Tally,
  day: time.Date,
) {
  claim every written: Player {
    if written.team == team and figures.has_player(written) {
      any man in roster.men {
        man.goes_by(written.code, day) and codes.get(written) == man.code
      }
    } else {
      codes.get(written) == (old codes).get(written)
    }
  }

  listed = figures.codes_of(team)
  for done, code in listed {
    invariant every written: Player {
      if written.team == team and listed[..done].has(written.code) {
        any man in roster.men {
          man.goes_by(written.code, day) and codes.get(written) == man.code
        }
      } else {
        codes.get(written) == (old codes).get(written)
      }
    }

    place = roster.place_of(code, day) else panic("an accepted game fits its rosters")
    codes[Player { team, code }] = roster.men[place].code
  }
}

// The name on a line of totals, which has none unless its team has a roster.
pub fn name_of(state: State, season: Int, team: Str, code: Str) -> Text? {
  roster = try state.rosters.get((season, team))
  roster.men.first_where(man => man.code == code)?.name
}

// Whether what a scorebook gives to `written` belongs on this player's line.
spec fn counts_for(
  state: State,
  season: Int,
  book: Scorebook,
  written: Player,
  player: Player,
) -> Bool {
  team = written.team
  team == player.team and match state.rosters.row((season, team)) {
    some(roster) if team == book.visitor.team or team == book.home.team => any man in roster.men {
      man.code == player.code and man.goes_by(written.code, book.date)
    }
    else => written.code == player.code
  }
}

// One of a player's figures, added up over the season's accepted games.
pub spec fn sum_of_games(state: State, season: Int, player: Player, stat: Stat) -> Int {
  state.accepted.entries().sum(row => contribution(state, row, season, player, stat))
}

type AcceptedRow = ((Int, Text), Acceptance)

// What one accepted game gives a player in a season.
spec fn contribution(
  state: State,
  row: AcceptedRow,
  season: Int,
  player: Player,
  stat: Stat,
) -> Int {
  ((year, game), acceptance) = row
  version = state.versions.row((acceptance.upload, game)) else return 0
  match version.findings {
    :replayed(played, _) if year == season => played.tally.sum_where(stat, written => {
      counts_for(state, season, version.book, written, player)
    })
    else => 0
  }
}

// One of a team's columns, added up over the season's accepted games. It reads no roster.
pub spec fn team_sum(state: State, season: Int, team: Text, stat: Stat) -> Int {
  state.accepted.entries().sum(row => team_contribution(state, row, season, team, stat))
}

spec fn team_contribution(
  state: State,
  row: AcceptedRow,
  season: Int,
  team: Text,
  stat: Stat,
) -> Int {
  ((year, game), acceptance) = row
  match state.versions.row((acceptance.upload, game))?.findings {
    some(:replayed(played, _)) if year == season => played.tally.total(:team(team), stat)
    else => 0
  }
}
