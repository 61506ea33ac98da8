// The routes that show each season's accepted games and totals.
import json { Json }
import server/http { Request, SignedIn }
import server/verbs { Verbs }
import ./reports { PlayerReport }
import ./state { database }
import ./totals

pub fn add_routes(edit router: http.Router<Text>) {
  router.read("GET /seasons", list)
  router.read("GET /seasons/:season", show)
}

data SeasonSummary { season: Int, games: Int }
data SeasonsReply is Json { seasons: List<SeasonSummary> }

fn list(_: SignedIn<Text>, request: Request) -> SeasonsReply {
  database.read(request, state => {
    var games = Map<Int, Int>()
    for (season, _) in state.accepted.all().keys() { games.increment(season) }
    SeasonsReply { seasons: games.map((season, count) => SeasonSummary { season, games: count }) }
  })
}

data AcceptedGame { game: Text, upload: Text, accepted_at: Moment }
data SeasonReply is Json { season: Int, games: List<AcceptedGame>, totals: List<PlayerReport> }

// The games and the totals come from one read, so they always match.
fn show(_: SignedIn<Text>, request: Request, season: Int) -> SeasonReply {
  database.read(request, state => {
    games = state.accepted.all().under(season).to_list().map((((_, game), acceptance)) => {
      AcceptedGame { game, upload: acceptance.upload, accepted_at: acceptance.accepted_at }
    })

    SeasonReply {
      season,
      games,
      totals: reports.player_reports(totals.season_totals(state, season)),
    }
  })
}
