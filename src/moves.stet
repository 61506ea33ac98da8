// The route by which the head statistician changes an accepted game's date or number.
import error
import json { Json }
import time
import server/http { Request, Response, Staff }
import server/saved_state { Tx }
import server/verbs { Verbs }
import ./baseball/checked_game { CheckedGame }
import ./baseball/scorebook { GameNumber, Scorebook }
import ./refusals { Refusal }
import ./state { database, State }

pub fn add_routes(edit router: http.Router<Text>) {
  router.write("POST /seasons/:season/games/:game/move", move)
}

// Whichever is left out stays as it was.
data Destination { date: time.Date?, number: GameNumber? }
Destination is Json { null_is_none = false }

data Moved is Json { game: Text, season: Int, upload: Text }

// The body is read late, so that a game that isn't accepted gets 404 whatever was sent.
fn move(
  caller: Staff<Text>,
  request: Request,
  season: Int,
  game: Str,
  body: http.Later<Destination>,
) -> Response {
  database.write(request, caller, (state, tx) => {
    if not state.accepted.has((season, game)) { fail error.not_found() }
    moved = move_game(edit state, edit tx, season, game, body.read()) catch Refusal(refusal) {
      :off_roster(problems) = refusal else fail refusal.error()
      return refusals.off_roster_reply("the game wouldn't fit a roster on that date", problems)
    }

    http.json_of(200, moved)
  })
}

fn move_game(edit state: State, edit tx: Tx, season: Int, game: Str, to: Destination) -> Moved {
  claim if fails { identical(state, old state) }

  // The store's rules would hold if this refused everything. So it says just which games are moved.
  claim counted(old state, season, game) is some(was) and {
    wanted = was.moved_to(to.date else was.book.date, to.number else was.book.number)
    succeeds
      == (wanted.book.date.year >= 1900
        and wanted.book.date <= time.date(old tx.now)
        and (old state).accepted.row((wanted.book.season(), wanted.book.game_id())) is none
        and not wanted.is_outdated()
        and (old state).fits(wanted)
        and (old state).games_booked(wanted.book.game_id()) == 0)
  }

  // It counts under the reply's id and not the old one, with all of its figures, and with the same
  // scorebook but for what was asked.
  claim if succeeds {
    state.accepted.row((season, game)) is none
      and state.accepted.row((result.season, result.game))?.upload == result.upload
      and counted(old state, season, game) is some(was)
      and counted(state, result.season, result.game) is some(now)
      and identical(now.findings, was.findings)
      and identical(now.book, Scorebook {
        ..was.book,
        date: to.date else was.book.date,
        number: to.number else was.book.number,
      })
  }

  // No other game is lost, added or changed, not even one under the new id.
  claim if succeeds {
    (old state).accepted.row((result.season, result.game)) is none and every key: (Int, Text) {
      if key != (season, game) and key != (result.season, result.game) {
        state.accepted.row(key) == (old state).accepted.row(key)
      }
    }
  }

  // Its one new version aside, every upload's games are as they were.
  claim if succeeds {
    (old state).versions.row((result.upload, result.game)) is none
      and state.versions.differs_only_at(old state.versions, (result.upload, result.game))
  }

  // Under the old id, every earlier upload's version is withdrawn. No other id is affected.
  claim if succeeds {
    state.withdrawn.row(game) is some(latest)
      and latest >= result.upload
      and state.withdrawn.differs_only_at(old state.withdrawn, game)
  }

  // It has its new scorebook's fingerprint, and not the old one's.
  claim if succeeds {
    counted(state, result.season, result.game) is some(now)
      and state.accepted.row((result.season, result.game))?.fingerprint == now.book.fingerprint()
  }

  acceptance = state.accepted.get((season, game)) else panic("the route found the game")
  current = state.read_accepted(game, acceptance, it => it)
  if not current.is_sound() { panic("an accepted game is sound") }

  version = current.moved_to(to.date else current.book.date, to.number else current.book.number)
  (new_season, new_game) = (version.book.season(), version.book.game_id())

  refusals.check_date("date", version.book.date, time.date(tx.now))
  if state.accepted.has((new_season, new_game)) {
    fail error.conflict("a game is already accepted under that date and number", code: "id_taken")
  }

  // A move accepts the game anew, so it has to pass what any acceptance does.
  if refusals.first_refusal(state, new_game, version) is some(refusal) { fail refusal }

  (upload, _) = state.add_upload(edit tx, [version], json.encode([version.book]).size)
  if upload <= acceptance.upload { panic("later uploads have greater ids") }

  // The new upload is the latest, so this covers every version under the old id.
  state.withdraw(season, game, through: upload)
  state.accept(new_season, new_game, upload, version.book.fingerprint(), tx.now)
  Moved { game: new_game, season: new_season, upload }
}

// The version of a game that counts in a season.
spec fn counted(state: State, season: Int, game: Str) -> CheckedGame? {
  acceptance = try state.accepted.row((season, game))
  state.versions.row((acceptance.upload, game))
}
