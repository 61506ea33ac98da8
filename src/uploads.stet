// The routes by which scorers upload games, and anyone on the team reads what was found.
import error
import json { Json }
import time
import server/http { Created, Reply, Request, Response, SignedIn }
import server/verbs { Verbs }
import ./baseball/checked_game
import ./baseball/scorebook { Scorebook }
import ./refusals
import ./reports { GameDetails, GameReport }
import ./state { database, State, Upload }

pub fn add_routes(edit router: http.Router<Text>) {
  // allow(mass-assignment): a Scorebook is just what the scorer enters.
  router.with(http.Options { max_body: 2_000_000 }, group => group.write("POST /uploads", create))
  router.read("GET /uploads", list)
  router.read("GET /uploads/:id", show)
  router.read("GET /uploads/:id/games/:game", show_game)
  router.write("DELETE /uploads/:id", discard)
}

type Games = List<Scorebook>
  where 1 <= it.size <= 200, "must have 1 to 200 games",
    Set.of(it.map(book => book.game_id())).size == it.size, "must not have the same game twice"

data NewUpload is Json { games: Games }
data UploadReply is Json { id: Text, scorer: Text, uploaded_at: Moment, games: List<GameReport> }

// A game that isn't sound is saved too, so that its report can be read again.
fn create(caller: SignedIn<Text>, request: Request, new: NewUpload) -> Response {
  games = request.compute(() => Frozen.of(new.games.map(book => checked_game.check(book))))
  bytes = request.compute(() => json.encode(new.games).size)
  database.write(request, caller, (state, tx) => {
    for index, game in games.value {
      refusals.check_date("games[{index}].date", game.book.date, time.date(tx.now))
    }

    (id, upload) = state.add_upload(edit tx, games.value, bytes)
    found = games.map(game => reports.new_game_report(state, game))
    Created(upload_reply(id, upload, found)).respond()
  })
}

fn upload_reply(id: Str, upload: Upload, take games: List<GameReport>) -> UploadReply {
  UploadReply { id, scorer: upload.scorer_name, uploaded_at: upload.uploaded_at, games }
}

fn show(_: SignedIn<Text>, request: Request, id: Str) -> UploadReply {
  database.read(request, state => {
    upload = error.found(state.uploads.get(id))
    upload_reply(
      id,
      upload,
      state.versions.all().under(id).map(row => row.read(game => reports.game_report(state, game))),
    )
  })
}

fn show_game(_: SignedIn<Text>, request: Request, id: Str, game: Str) -> GameDetails {
  database.read(request, state => {
    error.found(state.versions.read((id, game), version => reports.game_details(state, version)))
  })
}

type PageSize = Int where 1 <= it <= 200
data Wanted is http.Query { from: Text = "", limit: PageSize = 50 }

data UploadSummary {
  id: Text,
  scorer: Text,
  uploaded_at: Moment,
  games: Int,
  sound: Int,
  accepted: Int,
}

data UploadsReply is Json { uploads: List<UploadSummary>, next: Text? }

// The newest come first.
fn list(_: SignedIn<Text>, request: Request, wanted: Wanted) -> UploadsReply {
  database.read(request, state => {
    page = state.uploads.all().reversed().page(wanted.from, wanted.limit, (id, upload) => {
      var sound = 0, accepted = 0
      for row in state.versions.all().under(id) {
        if row.read(version => version.is_sound()) { sound += 1 }
        if row.read(version => state.is_accepted(id, row.key().1, version)) { accepted += 1 }
      }

      UploadSummary {
        id,
        scorer: upload.scorer_name,
        uploaded_at: upload.uploaded_at,
        games: upload.games,
        sound,
        accepted,
      }
    })

    UploadsReply { uploads: page.items, next: page.next }
  })
}

fn discard(caller: SignedIn<Text>, request: Request, id: Str) -> Response {
  database.write(request, caller, (state, tx) => {
    upload = error.found(state.uploads.get(id))
    if not upload.may_be_discarded_in(tx) { fail error.forbidden("it's another scorer's upload") }

    for (_, game) in state.versions.keys_in(:under(id)) {
      if state.versions.read((id, game), version => state.is_accepted(id, game, version)) == true {
        fail error.conflict("it has a game that's accepted", code: "has_accepted_games")
      }

      state.versions.remove((id, game))
    }

    state.uploads.remove(id)
    http.empty(204)
  })
}
