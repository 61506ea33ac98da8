// The routes by which the head statistician keeps each team's roster, and anyone on the team reads
// it.
import error
import json { Json }
import time
import server/http { Request, Response, SignedIn, Staff }
import server/verbs { Verbs }
import ./baseball/roster { Men, Roster }
import ./baseball/roster_fit { ProblemKind }
import ./baseball/scorebook { TeamCode }
import ./refusals { GameProblem }
import ./state { database, State }

pub fn add_routes(edit router: http.Router<Text>) {
  // A full roster is over the usual limit on a body.
  // allow(mass-assignment): a Man is just what the head statistician enters.
  router.with(
    http.Options { max_body: 2_000_000 },
    group => group.write("PUT /seasons/:season/rosters/:team", put),
  )
  router.read("GET /seasons/:season/rosters/:team", show)
  router.write("DELETE /seasons/:season/rosters/:team", delete)
}

data RosterBody is Json { players: Men }

fn show(_: SignedIn<Text>, request: Request, season: Int, team: Str) -> RosterBody {
  database.read(request, state => RosterBody {
    players: error.found(state.rosters.get((season, team))).men,
  })
}

type Season = Int where 1899 <= it <= 2999

// The path's parts are checked here, since one that didn't fit its parameter's type would get 404.
fn put(
  caller: Staff<Text>,
  request: Request,
  season: Str,
  team: Str,
  body: RosterBody,
) -> Response {
  year = error.check_field("year", read_season(season), "must be from 1899 to 2999")
  code = error.check_field("team", TeamCode.of(team), "must be 2 to 8 capital letters")
  for index, man in body.players {
    check_day("players[{index}].from", man.from, year)
    check_day("players[{index}].to", man.to, year)
  }

  new = Frozen.of(Roster(body.players))
  database.write(request, caller, (state, _) => {
    problems = accepted_problems(state, year, code, new.value)
    if not problems.is_empty() {
      return refusals.off_roster_reply("an accepted game wouldn't fit this roster", problems)
    }

    state.rosters.put((year, code), new)
    http.json_of(200, body)
  })
}

fn read_season(text: Str) -> Season? { Season.of(try text.to_int()) }

fn check_day(field: Str, day: time.Date?, season: Season) {
  if day is some(given) and scorebook.season_on(given) != season {
    fail error.with_field(error.bad_request("must be within the season"), field)
  }
}

// Each problem that the team's accepted games would have with this roster, with the first game that
// has it.
fn accepted_problems(state: State, season: Int, team: Str, roster: Roster) -> List<GameProblem> {
  claim result.is_empty() == state.season_fits(season, team, roster)

  var first_games = Map<(Text, ProblemKind), Text>()
  rows = state.accepted.all().under(season).to_list()
  prove every row in rows { row.0.0 == season }
  for done, ((_, game), acceptance) in rows {
    invariant first_games.is_empty() == every row in rows[..done] {
      state.versions.row((row.1.upload, row.0.1)) is some(version)
        and roster_fit.fits(roster, team, version)
    }

    found = state.read_accepted(game, acceptance, it => roster_fit.problems(roster, team, it))

    spec had_none = first_games.is_empty()
    for index, problem in found {
      invariant first_games.is_empty() == (had_none and index == 0)

      _ = first_games.get_or_insert((problem.player, problem.kind), game)
    }
  }

  first_games
    .map(((player, kind), game) => GameProblem { game, team, player, kind })
    .sorted_by(problem => (problem.player[..], problem.kind.name))
}

fn delete(caller: Staff<Text>, request: Request, season: Int, team: Str) -> Response {
  database.write(request, caller, (state, _) => {
    if not state.rosters.has((season, team)) { fail error.not_found() }
    state.rosters.remove((season, team))
    http.empty(204)
  })
}
