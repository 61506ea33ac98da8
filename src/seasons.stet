// The routes that show each season's accepted games and totals.
import json { Json }
import server/http { Request, SignedIn }
import server/verbs { Verbs }
import ./baseball/tally { Player, Stat }
import ./reports { PlayerReport }
import ./state { database, State }
import ./totals

pub fn add_routes(edit router: http.Router<Text>) {
  router.read("GET /seasons", list)
  router.read("GET /seasons/:season", show)
}

data SeasonSummary { season: Int, games: Int }
data SeasonsReply is Json { seasons: List<SeasonSummary> }

fn list(_: SignedIn<Text>, request: Request) -> SeasonsReply {
  database.read(request, state => {
    var games = Map<Int, Int>()
    for (season, _) in state.accepted.all().keys() { games.increment(season) }
    SeasonsReply { seasons: games.map((season, count) => SeasonSummary { season, games: count }) }
  })
}

data AcceptedGame { game: Text, upload: Text, accepted_at: Moment, outdated: Bool }
data SeasonReply is Json { season: Int, games: List<AcceptedGame>, totals: List<PlayerReport> }

// The games and the totals come from one read, so they always match.
fn show(_: SignedIn<Text>, request: Request, season: Int) -> SeasonReply {
  database.read(request, state => season_reply(state, season))
}

fn season_reply(state: State, season: Int) -> SeasonReply {
  claim result.season == season

  // It lists the season's accepted games, each once, and no others.
  claim every listed in result.games {
    state.accepted.row((season, listed.game))?.upload == listed.upload
  }

  claim every game: Text {
    if state.accepted.row((season, game)) is not none {
      any listed in result.games { listed.game == game }
    }
  }

  claim result.games.all_distinct(listed => listed.game)

  claim every listed in result.games {
    state.versions.row((listed.upload, listed.game)) is some(version)
      and listed.outdated == version.is_outdated()
  }

  // Every figure that's shown is the sum of that man's in those games.
  claim every line in result.totals {
    every stat: Stat {
      player = Player { team: line.team, code: line.player }
      line.shown(stat) == totals.sum_of_games(state, season, player, stat)
    }
  }

  // Nobody with a figure is left out, and nobody has two lines.
  claim every player: Player, stat: Stat {
    if totals.sum_of_games(state, season, player, stat) != 0 {
      any line in result.totals { line.is_of(player) }
    }
  }

  claim result.totals.all_distinct(line => (line.team, line.player))

  // Whatever the rosters are, no figure is lost, counted twice or moved to another team.
  claim every team: Text, stat: Stat {
    reports.column_sum(result.totals, team, stat) == totals.team_sum(state, season, team, stat)
  }

  rows = state.accepted.all().under(season).to_list()
  prove every row in rows { row.0.0 == season }
  games = rows.map((((_, game), acceptance)) => {
    outdated = state.read_accepted(game, acceptance, version => version.is_outdated())
    AcceptedGame { game, upload: acceptance.upload, accepted_at: acceptance.accepted_at, outdated }
  })

  lines = reports.player_reports(totals.season_totals(state, season)).map(line => {
    PlayerReport { ..line, name: totals.name_of(state, season, line.team, line.player) }
  })

  SeasonReply { season, games, totals: lines }
}
