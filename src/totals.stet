// Season totals. They aren't stored, but added up from the accepted games whenever they're asked
// for, so that no correction, roster or crash can leave them behind.
import time
import ./baseball/roster { Roster }
import ./baseball/tally { Player, Stat, Tally }
import ./state { Acceptance, State }

pub fn season_totals(state: State, season: Int) -> Tally {
  claim every player: Player, stat: Stat {
    result.count(player, stat) == sum_of_games(state, season, player, stat)
  }

  var totals = Tally.new()
  rosters = rosters_of(state, season)
  rows = state.accepted.all().to_list()
  for done, ((year, game), acceptance) in rows {
    invariant every player: Player, stat: Stat {
      totals.count(player, stat)
        == rows[..done].sum(row => contribution(state, row, season, player, stat))
    }

    if year != season { continue }
    version = state.versions.get((acceptance.upload, game)) else panic("an accepted game is kept")
    :replayed(played, _) = version.findings else panic("an accepted game is sound")
    totals.add(played.tally, written => code_of(rosters, written, version.book.date))
  }

  totals
}

// One season's rosters, by team. There's a lookup for each figure, which is too slow in the table.
type Rosters = Map<Text, Frozen<Roster>>

fn rosters_of(state: State, season: Int) -> Rosters {
  Map.of(state.rosters.all().under(season).to_list(), (((_, team), roster)) => (team, roster))
}

// The roster's code for a player in a game of that day, if his team has a roster.
fn code_of(rosters: Rosters, written: Player, day: time.Date) -> Text? {
  roster = try rosters.get(written.team)
  roster.men[roster.place_of(written.code, day) else panic("an accepted game fits")].code
}

// The name on a line of totals, which has none unless its team has a roster.
pub fn name_of(state: State, season: Int, team: Str, code: Str) -> Text? {
  roster = try state.rosters.get((season, team))
  roster.men.first_where(man => man.code == code)?.name
}

// Whether what a scorebook of that day gives to `written` belongs on this player's line.
spec fn counts_for(
  state: State,
  season: Int,
  written: Player,
  day: time.Date,
  player: Player,
) -> Bool {
  written.team == player.team and match state.rosters.row((season, player.team)) {
    none => written.code == player.code
    some(roster) => any man in roster.men {
      man.code == player.code and man.goes_by(written.code, day)
    }
  }
}

// One of a player's figures, added up over the season's accepted games.
pub spec fn sum_of_games(state: State, season: Int, player: Player, stat: Stat) -> Int {
  state.accepted.entries().sum(row => contribution(state, row, season, player, stat))
}

type AcceptedRow = ((Int, Text), Acceptance)

// What one accepted game gives a player in a season.
spec fn contribution(
  state: State,
  row: AcceptedRow,
  season: Int,
  player: Player,
  stat: Stat,
) -> Int {
  ((year, game), acceptance) = row
  version = state.versions.row((acceptance.upload, game)) else return 0
  match version.findings {
    :replayed(played, _) if year == season => played.tally.sum_where(stat, written => {
      counts_for(state, season, written, version.book.date, player)
    })
    else => 0
  }
}
