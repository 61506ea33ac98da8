// The refusals that more than one route makes, and what the client is told about each.
import error
import json { Json }
import time
import server/http { Response }
import ./baseball/checked_game { CheckedGame }
import ./baseball/roster_fit { ProblemKind }
import ./state { State }

// Why a sound version can't be made to count, whether it's accepted or moved.
pub type Refusal = outdated | off_roster(List<GameProblem>) | double_booked

pub data GameProblem { game: Text, team: Text, player: Text, kind: ProblemKind }

// The first reason why this version can't count under its id, `game`. Every route that makes a game
// count asks this, so a new reason belongs here.
pub fn first_refusal(state: State, game: Str, version: CheckedGame) -> Refusal? {
  if version.is_outdated() { return :outdated }

  problems = state.roster_problems(version)
    .map(it => GameProblem { game, team: it.team, player: it.player, kind: it.kind })
  if not problems.is_empty() { return :off_roster(problems) }

  // A replacement adds no game, so it's let in even where an older release accepted a clash.
  is_new = not state.accepted.has((version.book.season(), game))
  if is_new and state.games_booked(game) > 0 { return :double_booked }

  none
}

pub fn Refusal.error(self) -> error.Error {
  match self {
    :outdated => error.conflict("the scoring has changed, so upload it again", code: "outdated")
    :off_roster(_) => error.conflict("the game doesn't fit a roster", code: "off_roster")
    :double_booked =>
      error.conflict("a team has another game with that date and number", code: "double_booked")
  }
}

data OffRoster is Json { error: Text, message: Text, problems: List<GameProblem> }

// An error.Error can't hold a list, so a route that lists its problems returns this instead.
pub fn off_roster_reply(message: Str, problems: [GameProblem]) -> Response {
  http.json(409, json.encode(OffRoster { error: "off_roster", message, problems }))
}

pub fn check_date(field: Str, date: time.Date, today: time.Date) {
  if date.year < 1900 or date > today {
    fail error.with_field(error.bad_request("must be from 1900-01-01 to today in UTC"), field)
  }
}
