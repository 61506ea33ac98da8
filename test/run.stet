// Runs the built server on its largest uploads, rosters and moves. Each check starts it on a folder
// of its own, so none depends on another.
import error
import exec
import json
import settings
import time
import web
import /examples/example { respelled }
import /src/baseball/roster { Man }
import /src/baseball/scorebook { BoxScore, Figure, PlayerCode, Scorebook }

const password = "a long password"
const quota_bytes = 200_000_000

fn main() {
  check_largest_uploads()
  check_full_season()
  check_quota()
}

// The largest uploads are judged, and what was accepted is kept when the server is killed.
fn check_largest_uploads() {
  var server = start("uploads")
  (api, book) = (log_in(), example.game())
  enter(api, daily(book, 200), "accepted")
  replaced = enter(api, daily(book, 200), "replaced")
  enter(api, daily(respelled(book, "G63", "G53"), 200), "replaced")
  stale = enter(api, daily(book, 200), "stale")
  misspelled = enter(api, daily(respelled(book, "LIC", "LICEY"), 200), "double_booked")
  for id in [replaced, stale, misspelled] { discard(api, id) }
  enter(api, daily(longest_game(book), 68), "not_sound")  // This is nearly 2 MB.

  _ = exec.stop(server, :kill, 0s)
  server = start("uploads")
  abreu = api.get_json<json.Tree>("/seasons/1985").at("totals").item(0).at("batting")
  if abreu.at("G").int() != 200 or abreu.at("H").int() != 400 { panic("the totals are wrong") }
  stop(server)
}

// A season of 300 games is quick to read, with or without six full rosters.
fn check_full_season() {
  server = start("season")
  (api, book) = (log_in(), example.game())
  enter(api, daily(book, 200), "accepted")
  enter(api, daily(Scorebook { ..book, number: 2 }, 100), "accepted")
  read_full_season(api)

  teams = ["ESC", "EST", "GIG", "TOR", "AGU", "LIC"]
  body = json.object().put("players", full_roster(book)).finish()
  for team in teams {
    began = Clock.monotonic()
    _ = api.request("/seasons/1985/rosters/{team}", web.Request {
      method: "PUT",
      body: :json(body),
    })

    if Clock.monotonic() - began >= 1s { panic("a roster took a second to put") }
  }

  read_full_season(api)
  for team in teams {
    _ = api.request("/seasons/1985/rosters/{team}", web.Request { method: "DELETE" })
  }

  stop(server)
}

fn read_full_season(api: web.Client) {
  began = Clock.monotonic()
  games = api.get_json<json.Tree>("/seasons/1985").at("games").items().count()
  if games != 300 { panic("the season has {games} games") }
  if Clock.monotonic() - began >= 1s { panic("a season of 300 games took a second to read") }
}

// Uploads and moves are taken for just as long as they fit the quota, and a discard makes room.
fn check_quota() {
  server = start("quota")
  (api, book) = (log_in(), example.game())
  long_game = daily(longest_sound_game(book), 1)
  enter(api, long_game, "accepted")
  var room = quota_bytes - bytes_of(long_game)

  // This is nearly 2 MB, in just nine games.
  large = daily(Scorebook { ..book, plays: List.filled(1_000, "x".repeat(200)) }, 9)
  ids = List.filled_by(room / bytes_of(large), _ => enter(api, large, "not_sound"))
  expect_refused(() => enter(api, large, "not_sound"))

  discard(api, ids[0])
  room -= (ids.size - 1) * bytes_of(large)

  // Each move saves the game again, in an upload of its own.
  var place = Place { season: 1985, game: long_game[0].game_id() }
  for done in 0..room / bytes_of(long_game) { place = move(api, place, day(1900, 200 * done)) }
  expect_refused(() => { _ = move(api, place, day(1985, 0)) })

  games = api.get_json<json.Tree>("/seasons/{place.season}").at("games")
  if games.items().map(it => it.at("game").text()) != [place.game] {
    panic("a refused move lost its game")
  }

  stop(server)
}

// What an upload of these games takes of the quota.
fn bytes_of(games: [Scorebook]) -> Int { json.encode(games).size }

fn expect_refused(request: fn() fails error.Error | json.Error) {
  request() catch error.Error { code: "409", .. } { return }
  panic("a request went over the quota")
}

// Starts the server on this data folder, and waits until it says that it's ready.
fn start(folder: Str) -> exec.Child {
  program = settings.program("PROGRAM") else panic("PROGRAM isn't set")
  options = exec.Start {
    output: :pipe,
    error: :inherit,
    env: [
      exec.Variable { name: "DATA", value: folder },
      exec.Variable { name: "STATISTICIAN_NAME", value: "head" },
      exec.Variable { name: "STATISTICIAN_PASSWORD", value: password },
    ],
    overrides: exec.any_environment(),
  }

  :started(server) = exec.start(program, options) else panic("the server didn't start")
  if Exec.stream(server, :output)?.next() is none { panic("the server didn't start") }
  server
}

fn stop(server: exec.Child) {
  if exec.stop(server, :term, 10s) is not :exited(0) { panic("the server didn't stop cleanly") }
}

fn log_in() -> web.Client {
  url = settings.url("URL") else panic("URL isn't set")
  var api = web.Client { site: web.site(url) }
  login = json.object().put("name", "head").put("password", password).finish()
  api.auth =
    web.bearer_from_secret(api.post_json<json.Tree>("/login", login).at("token").text(), url)
  api
}

// Uploads games and accepts the upload, in which each has to get this outcome. It returns the id.
fn enter(api: web.Client, games: [Scorebook], outcome: Str) -> ignorable Text {
  body = json.object().put("games", games).finish()
  id = api.post_json<json.Tree>("/uploads", body).at("id").text()
  reply = api.post_json<json.Tree>("/uploads/{id}/accept", json.object().finish())
  for game in reply.at("games").items() {
    if game.at("outcome").text() != outcome { panic("a game has the wrong outcome") }
  }

  id
}

fn discard(api: web.Client, id: Str) {
  _ = api.request("/uploads/{id}", web.Request { method: "DELETE" })
}

// Where an accepted game is.
data Place is json.Json { season: Int, game: Text }

fn move(api: web.Client, from: Place, to: time.Date) -> Place {
  began = Clock.monotonic()
  body = json.object().put("date", to).finish()
  moved = api.post_json<Place>("/seasons/{from.season}/games/{from.game}/move", body)
  if Clock.monotonic() - began >= 1s { panic("a game took a second to move") }
  moved
}

// The day that's this many after October 1 of a year.
fn day(year: Int, later: Int) -> time.Date {
  time.Date.of(year, 10, 1)?.plus_days(later) else panic("that's a date")
}

// Copies of a game, one a day, in the season of 1985.
fn daily(book: Scorebook, count: Int) -> List<Scorebook> {
  List.filled_by(count, number => Scorebook { ..book, date: day(1985, number) })
}

// A called game of 1,000 lines, nearly all of which bring in a player, with the example's box
// score.
fn longest_game(take book: Scorebook) -> Scorebook {
  book.called = true
  book.plays = ["T1 SUB AGU p0 for abreu"]
  for number in 1..999 { book.plays.push("T1 SUB AGU p{number} for p{number - 1}") }

  // Without a turn it would be refused before its totals were compared.
  book.plays.push("T1 p998 K")
  book
}

// The longest game, with a box score that makes it sound, as a doubleheader's third game.
fn longest_sound_game(book: Scorebook) -> Scorebook {
  var long = Scorebook { ..longest_game(book), number: 3 }
  strikeout = Map.of_pairs<Text, Figure>([("AB", 1), ("R", 0), ("H", 0)])
  long.visitor.box = BoxScore { batting: Map.of_pairs([("p998", strikeout)]) }
  long.home.box = BoxScore { batting: Map() }
  long
}

// The largest roster, whose last men are also spelled by the example's codes.
fn full_roster(book: Scorebook) -> List<Man> {
  written =
    [book.visitor.box, book.home.box].flat_map(box => box.batting.keys() + box.pitching.keys())
  List.filled_by(200, number => {
    var also: List<PlayerCode> = List.filled_by(10, other => "{number.zero_pad(30)}_{other}")
    if written.get(199 - number) is some(code) { also[9] = code }
    Man {
      code: number.zero_pad(32),
      name: "ñ".repeat(50),
      also,
      from: time.Date.of(1985, 7, 1),
      to: time.Date.of(1986, 6, 30),
    }
  })
}
