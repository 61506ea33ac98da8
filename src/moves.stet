// The route by which the head statistician changes an accepted game's date or number.
import error
import json { Json }
import time
import server/http { Request, Response, Staff }
import server/saved_state { Tx }
import server/verbs { Verbs }
import ./baseball/scorebook { GameNumber }
import ./rosters { GameProblem, OffRoster }
import ./state { Acceptance, database, State }
import ./uploads

pub fn add_routes(edit router: http.Router<Text>) {
  router.write("POST /seasons/:season/games/:game/move", move)
}

// Whichever is left out stays as it was.
data Destination { date: time.Date?, number: GameNumber? }
Destination is Json { null_is_none = false }

data Moved is Json { game: Text, season: Int, upload: Text }

// The body is read late, so that a game that isn't accepted gets 404 whatever was sent.
fn move(
  caller: Staff<Text>,
  request: Request,
  season: Int,
  game: Str,
  body: http.Later<Destination>,
) -> Response {
  database.write(request, caller, (state, tx) => {
    if not state.accepted.has((season, game)) { fail error.not_found() }
    moved = move_game(edit state, edit tx, season, game, body.read()) catch OffRoster(refusal) {
      return http.json(409, json.encode(refusal))
    }

    http.json_of(200, moved)
  })
}

fn move_game(edit state: State, edit tx: Tx, season: Int, game: Str, to: Destination) -> Moved {
  acceptance = state.accepted.get((season, game)) else panic("the route found the game")
  current = state.versions.get((acceptance.upload, game)) else panic("an accepted game is kept")
  version = current.moved_to(to.date else current.book.date, to.number else current.book.number)
  (new_season, new_game) = (version.book.season(), version.book.game_id())

  uploads.check_date("date", version.book.date, time.date(tx.now))
  if state.accepted.has((new_season, new_game)) {
    fail error.conflict("a game is already accepted under that date and number", code: "id_taken")
  }

  // A move accepts the game anew, so it has to pass what any acceptance does.
  if version.is_outdated() {
    fail error.conflict("the scoring has changed, so upload it again", code: "outdated")
  }

  problems = state.roster_problems(version)
    .map(it => GameProblem { game: new_game, team: it.team, player: it.player, kind: it.kind })
  if not problems.is_empty() {
    fail OffRoster { message: "the game wouldn't fit a roster on that date", problems }
  }

  (upload, _) = uploads.save(edit state, edit tx, [version], json.encode([version.book]).size)

  // The new upload is the latest, so this covers every version under the old id.
  state.withdraw(season, game, through: upload)
  state.accepted.put((new_season, new_game), Acceptance { upload, accepted_at: tx.now })
  Moved { game: new_game, season: new_season, upload }
}
