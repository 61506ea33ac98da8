// Season totals. They aren't stored, but added up from the accepted games whenever they're asked
// for, so that no correction or crash can leave them behind.
import ./baseball/tally { Player, Stat, Tally }
import ./state { Acceptance, State }

pub fn season_totals(state: State, season: Int) -> Tally {
  claim every player: Player, stat: Stat {
    result.count(player, stat) == sum_of_games(state, season, player, stat)
  }

  var totals = Tally.new()
  rows = state.accepted.all().to_list()
  for done, ((year, game), acceptance) in rows {
    invariant every player: Player, stat: Stat {
      totals.count(player, stat)
        == rows[..done].sum(row => contribution(state, row, season, player, stat))
    }

    if year != season { continue }
    version = state.versions.get((acceptance.upload, game)) else panic("an accepted game is kept")
    :replayed(played, _) = version.findings else panic("an accepted game is sound")
    totals.add(played.tally)
  }

  totals
}

// One of a player's figures, added up over the season's accepted games.
pub spec fn sum_of_games(state: State, season: Int, player: Player, stat: Stat) -> Int {
  state.accepted.entries().sum(row => contribution(state, row, season, player, stat))
}

type AcceptedRow = ((Int, Text), Acceptance)

// What one accepted game gives a player in a season.
spec fn contribution(
  state: State,
  row: AcceptedRow,
  season: Int,
  player: Player,
  stat: Stat,
) -> Int {
  ((year, game), acceptance) = row
  match state.versions.row((acceptance.upload, game))?.findings {
    some(:replayed(played, _)) if year == season => played.tally.count(player, stat)
    else => 0
  }
}
