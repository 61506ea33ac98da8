// The requests by which the scenes sign in and change things.
import json
import server/scenarios { Reply, TestClient, anonymous, as_user }
import /src/baseball/roster { Man }
import /src/baseball/scorebook { Scorebook }

pub fn credentials(name: Str) -> Text {
  json.object().put("name", name).put("password", "{name} password").finish()
}

pub fn log_in(name: Str) -> TestClient {
  as_user(name).with_login(anonymous().post("/login", credentials(name)))
}

pub fn statistician() -> TestClient { log_in("head") }

// Adds a scorer, and logs her in.
pub fn scorer(name: Str) -> TestClient {
  expect statistician().post("/scorers", credentials(name)).status() == 201
  log_in(name)
}

pub fn upload(client: TestClient, games: [Scorebook]) -> Reply {
  client.post("/uploads", json.object().put("games", games).finish())
}

// Accepts an upload, and returns the outcome for each of its games.
pub fn accept(head: TestClient, id: Str) -> List<Text> {
  reply = head.post("/uploads/{id}/accept", "")
  expect reply.status() == 200
  List.filled_by(reply.int_at("games.size"), index => reply.text_at("games.{index}.outcome"))
}

// Accepts one game by its own route, and returns the status with the outcome or the error's code.
pub fn accept_game(head: TestClient, id: Str, game: Str) -> Text {
  reply = head.post("/uploads/{id}/games/{game}/accept", "")
  "{reply.status()} {reply.text_at(if reply.status() == 200 { "outcome" } else { "error" })}"
}

// Uploads games, as the statistician unless `by` is given, and accepts the whole upload. Unless
// other outcomes are expected, each has to be "accepted". It returns the upload's id.
pub fn enter(
  head: TestClient,
  games: [Scorebook],
  by: TestClient? = none,
  expecting: List<Text>? = none,
) -> ignorable Text {
  id = upload(by else head, games).text_at("id")
  expect accept(head, id) == (expecting else List.filled<Text>(games.size, "accepted"))
  id
}

pub fn withdraw(head: TestClient, game: Str) {
  expect head.delete("/seasons/1985/games/{game}").status() == 204
}

pub fn move(client: TestClient, game: Str, body: Str, season: Int = 1985) -> Reply {
  client.post("/seasons/{season}/games/{game}/move", body)
}

pub fn to_date(date: Str) -> Text { json.object().put("date", date).finish() }

// Asks for a move that has to save nothing, and returns the status with the field or else the code.
pub fn refused_move(client: TestClient, game: Str, body: Str, season: Int = 1985) -> Text {
  paths = ["/seasons", "/seasons/{season}", "/uploads"]
  before = paths.map(path => client.get(path).body)
  reply = move(client, game, body, season)
  expect paths.map(path => client.get(path).body) == before
  "{reply.status()} {reply.text_at(if reply.status() == 400 { "field" } else { "error" })}"
}

pub const lic_1985 = "/seasons/1985/rosters/LIC"
pub const agu_1985 = "/seasons/1985/rosters/AGU"

pub fn roster_json(men: [Man]) -> Text { json.object().put("players", men).finish() }

pub fn put_roster(client: TestClient, men: [Man], path: Str = lic_1985) -> Reply {
  client.put(path, roster_json(men))
}
