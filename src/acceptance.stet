// The routes by which the head statistician accepts sound games, and withdraws them.
import error
import json { Json }
import server/http { Request, Response, Staff }
import server/verbs { Verbs }
import ./state { Acceptance, database, State }

pub fn add_routes(edit router: http.Router<Text>) {
  router.write("POST /uploads/:id/accept", accept_upload)
  router.write("POST /uploads/:id/games/:game/accept", accept_game)
  router.write("DELETE /seasons/:season/games/:game", withdraw)
}

// `superseded` means that a later upload's version of the game is already accepted.
type Outcome = accepted | replaced | already_accepted | not_sound | superseded

data GameOutcome is Json { game: Text, outcome: Outcome }
data Outcomes is Json { games: List<GameOutcome> }

// Accepts every game of the upload that can be accepted, in one change.
fn accept_upload(caller: Staff<Text>, request: Request, id: Str) -> Response {
  database.write(request, caller, (state, tx) => {
    if not state.uploads.has(id) { fail error.not_found() }

    var games = List<GameOutcome>()
    for (_, game) in state.versions.all().under(id).keys() {
      games.push(GameOutcome { game, outcome: accept(edit state, id, game, tx.now) })
    }

    http.json_of(200, Outcomes { games })
  })
}

fn accept_game(caller: Staff<Text>, request: Request, id: Str, game: Str) -> Response {
  database.write(request, caller, (state, tx) => {
    outcome = accept(edit state, id, game, tx.now)
    match outcome {
      :accepted | :replaced | :already_accepted => http.json_of(200, GameOutcome { game, outcome })
      :not_sound => fail error.conflict("the game isn't sound", code: "not_sound")
      :superseded => fail error.conflict("a later version is accepted", code: "superseded")
    }
  })
}

fn accept(edit state: State, upload: Str, game: Str, now: Moment) -> Outcome {
  // The store's rules would hold if this refused everything. So a sound version does count
  // afterward, unless a later one already did, and no other game is touched.
  claim match (old state).versions.row((upload, game)) {
    none => fails
    some(version) => {
      (before, key) = (old state.accepted, (version.book.season(), game))
      should_count = version.is_sound() and (before.row(key)?.upload else upload) <= upload
      succeeds
        and (result is :accepted | :replaced | :already_accepted) == should_count
        and state.accepted.differs_only_at(before, key)
        and if should_count {
          state.accepted.row(key)?.upload == upload
        } else {
          state.accepted.row(key) == before.row(key)
        }
    }
  }

  version = error.found(state.versions.get((upload, game)))
  if not version.is_sound() { return :not_sound }

  key: (Int, Text) = (version.book.season(), game)
  current = state.accepted.get(key)
  if current is some(acceptance) {
    if acceptance.upload == upload { return :already_accepted }
    if acceptance.upload > upload { return :superseded }
  }

  state.accepted.put(key, Acceptance { upload, accepted_at: now })
  if current is none { :accepted } else { :replaced }
}

// This is for a game that was entered under the wrong date or teams, whose correction has another
// id and so can't replace it.
fn withdraw(caller: Staff<Text>, request: Request, season: Int, game: Str) -> Response {
  database.write(request, caller, (state, _) => {
    if not state.accepted.has((season, game)) { fail error.not_found() }
    state.accepted.remove((season, game))
    http.empty(204)
  })
}
