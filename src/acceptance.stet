// The routes by which the head statistician accepts sound games, and withdraws them.
import error
import json { Json }
import server/http { Request, Response, Staff }
import server/verbs { Verbs }
import ./baseball/scorebook { Fingerprint }
import ./refusals { Refusal }
import ./state { database, State }

pub fn add_routes(edit router: http.Router<Text>) {
  router.write("POST /uploads/:id/accept", accept_upload)
  router.write("POST /uploads/:id/games/:game/accept", accept_game)
  router.write("DELETE /seasons/:season/games/:game", withdraw)
}

// `superseded` means that a later upload's version of the game is already accepted, and `stale`
// that the same scorebook has counted before, and doesn't now.
type Outcome =
  | accepted
  | replaced
  | already_accepted
  | not_sound
  | superseded
  | withdrawn
  | stale
  | refused(Refusal)

fn Outcome.code(self) -> Text {
  if self is :refused(refusal) { refusal.error().code } else { "{self}" }
}

// What the head statistician asked to accept. Only naming a game brings back a withdrawn version or
// a stale one.
type Scope = whole_upload | one_game

data GameOutcome is Json { game: Text, outcome: Text }
data Outcomes is Json { games: List<GameOutcome> }

// Accepts every game of the upload that can be accepted, in one change.
fn accept_upload(caller: Staff<Text>, request: Request, id: Str) -> Response {
  database.write(request, caller, (state, tx) => {
    if not state.uploads.has(id) { fail error.not_found() }
    http.json_of(200, Outcomes { games: accept_all(edit state, id, tx.now) })
  })
}

fn accept_all(edit state: State, upload: Str, now: Moment) -> List<GameOutcome> {
  // It never brings back a withdrawn version of a game, or an earlier one.
  claim every season: Int, game: Text {
    if (old state).withdrawn.row(game) is some(latest) and upload <= latest {
      state.accepted.row((season, game)) == (old state).accepted.row((season, game))
    }
  }

  // Nor a scorebook that has stopped counting, whichever upload it comes in.
  claim every season: Int, game: Text, book: Fingerprint {
    if (old state).is_stale(season, game, book) { state.is_stale(season, game, book) }
  }

  var games = List<GameOutcome>()
  for (_, game) in state.versions.all().under(upload).keys() {
    outcome = accept(edit state, upload, game, :whole_upload, now)
    games.push(GameOutcome { game, outcome: outcome.code() })
  }

  games
}

fn accept_game(caller: Staff<Text>, request: Request, id: Str, game: Str) -> Response {
  database.write(request, caller, (state, tx) => {
    outcome = accept(edit state, id, game, :one_game, tx.now)
    match outcome {
      :accepted | :replaced | :already_accepted =>
        http.json_of(200, GameOutcome { game, outcome: outcome.code() })
      :not_sound => fail error.conflict("the game isn't sound", code: "not_sound")
      :superseded => fail error.conflict("a later version is accepted", code: "superseded")
      :refused(refusal) => fail refusal.error()
      :withdrawn | :stale => panic("only a whole upload passes over a withdrawn or stale game")
    }
  })
}

fn accept(edit state: State, upload: Str, game: Str, scope: Scope, now: Moment) -> Outcome {
  // The store's rules would hold if this refused everything. So a sound version does count
  // afterward, unless a later one already did or it's withdrawn, stale, outdated, off a roster or
  // double-booked, and no other game is touched.
  claim match (old state).versions.row((upload, game)) {
    none => fails
    some(version) => {
      (before, key) = (old state.accepted, (version.book.season(), game))
      is_passed_over = (old state).was_withdrawn(upload, game)
        or (old state).is_stale(key.0, game, version.book.fingerprint())
      should_count = version.is_sound() and match before.row(key) {
        some(current) if current.upload >= upload => current.upload == upload
        else => (scope == :one_game or not is_passed_over)
          and not version.is_outdated()
          and (old state).fits(version)
          and (before.row(key) is not none or (old state).games_booked(game) == 0)
      }

      succeeds
        and (result is :accepted | :replaced | :already_accepted) == should_count
        and state.accepted.differs_only_at(before, key)
        and if should_count {
          state.accepted.row(key)?.upload == upload
        } else {
          state.accepted.row(key) == before.row(key)
        }
    }
  }

  version = error.found(state.versions.get((upload, game)))
  if not version.is_sound() { return :not_sound }

  key: (Int, Text) = (version.book.season(), game)
  current = state.accepted.get(key)
  if current is some(acceptance) {
    if acceptance.upload == upload { return :already_accepted }
    if acceptance.upload > upload { return :superseded }
  }

  if scope == :whole_upload and state.was_withdrawn(upload, game) { return :withdrawn }

  fingerprint = version.book.fingerprint()
  if scope == :whole_upload and state.is_stale(key.0, game, fingerprint) { return :stale }
  if refusals.first_refusal(state, game, version) is some(refusal) { return :refused(refusal) }

  state.accept(key.0, game, upload, fingerprint, now)
  if current is none { :accepted } else { :replaced }
}

// This is for a game that was entered under the wrong teams, whose correction has another id and so
// can't replace it.
fn withdraw(caller: Staff<Text>, request: Request, season: Int, game: Str) -> Response {
  database.write(request, caller, (state, _) => {
    upload = error.found(state.accepted.get((season, game))).upload
    state.withdraw(season, game, through: upload)
    http.empty(204)
  })
}
