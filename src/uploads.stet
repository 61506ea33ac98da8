// The routes by which scorers upload games.
import json { Json }
import server/http { Created, Reply, Request, Response, SignedIn }
import server/verbs { Verbs }
import ./baseball/checked_game
import ./baseball/scorebook { Scorebook }
import ./reports { GameReport }
import ./state { database }

pub fn add_routes(edit router: http.Router<Text>) {
  // allow(mass-assignment): a Scorebook is just what the scorer enters.
  router.with(http.Options { max_body: 2_000_000 }, group => group.write("POST /uploads", create))
}

type Games = List<Scorebook>
  where 1 <= it.size <= 200, "must have 1 to 200 games",
    Set.of(it.map(book => book.game_id())).size == it.size, "must not have the same game twice"

data NewUpload is Json { games: Games }
data UploadReply is Json { id: Text, games: List<GameReport> }

// A game that isn't sound is saved too, so that its report can be read again.
fn create(caller: SignedIn<Text>, request: Request, new: NewUpload) -> Response {
  games = request.compute(() => Frozen.of(new.games.map(book => checked_game.check(book))))
  database.write(request, caller, (state, tx) => {
    id = tx.new_id()
    for game in games.value { state.versions.insert((id, game.book.game_id()), game) }
    Created(UploadReply { id, games: games.map(reports.game_report) }).respond()
  })
}
