// Runs the built server on its largest uploads, rosters and moves, and kills it to see that what
// it accepted is kept.
import error
import exec
import json
import settings
import time
import web
import /examples/example { respelled }
import /src/baseball/roster { Man }
import /src/baseball/scorebook { BoxScore, Figure, PlayerCode, Scorebook }

const password = "a long password"

// Starts the server, and waits until it says that it's ready.
fn start() -> exec.Child {
  program = settings.program("PROGRAM") else panic("PROGRAM isn't set")
  options = exec.Start {
    output: :pipe,
    error: :inherit,
    env: [
      exec.Variable { name: "STATISTICIAN_NAME", value: "head" },
      exec.Variable { name: "STATISTICIAN_PASSWORD", value: password },
    ],
    overrides: exec.any_environment(),
  }

  :started(server) = exec.start(program, options) else panic("the server didn't start")
  if Exec.stream(server, :output)?.next() is none { panic("the server didn't start") }
  server
}

// A called game of 1,000 lines, nearly all of which bring in a player, with the example's box
// score.
fn longest_game(take book: Scorebook) -> Scorebook {
  book.called = true
  book.plays = ["T1 SUB AGU p0 for abreu"]
  for number in 1..999 { book.plays.push("T1 SUB AGU p{number} for p{number - 1}") }

  // Without a turn it would be refused before its totals were compared.
  book.plays.push("T1 p998 K")
  book
}

// Uploads copies of a game, one a day, and accepts those that are sound.
fn import_games(api: web.Client, book: Scorebook, count: Int) -> json.Tree {
  first = time.Date.of(1985, 10, 1) else panic("that's a date")
  games = List.filled_by(count, day => {
    Scorebook { ..book, date: first.plus_days(day) else panic("that's a date") }
  })

  id = api.post_json<json.Tree>("/uploads", json.object().put("games", games).finish())
    .at("id")
    .text()
  api.post_json<json.Tree>("/uploads/{id}/accept", json.object().finish())
}

// Discards the upload that has this many newer ones.
fn discard(api: web.Client, newer: Int) {
  id = api.get_json<json.Tree>("/uploads").at("uploads").item(newer).at("id").text()
  _ = api.request("/uploads/{id}", web.Request { method: "DELETE" })
}

// Uploads nearly 2 MB at a time, in just nine games, and returns how many are taken before one is
// refused.
fn uploads_until_full(api: web.Client, take book: Scorebook, at_most: Int) -> Int {
  book.plays = List.filled(1_000, "x".repeat(200))
  for done in 0..at_most {
    _ = import_games(api, book, 9) catch error.Error { code: "409", .. } { return done }
  }

  at_most
}

// The longest game, with a box score that makes it sound, as a doubleheader's third game.
fn longest_sound_game(book: Scorebook) -> Scorebook {
  var long = Scorebook { ..longest_game(book), number: 3 }
  strikeout = Map.of_pairs<Text, Figure>([("AB", 1), ("R", 0), ("H", 0)])
  long.visitor.box = BoxScore { batting: Map.of_pairs([("p998", strikeout)]) }
  long.home.box = BoxScore { batting: Map() }
  long
}

// Moves the longest game to 1900 and each year after it, and returns how many moves are made before
// one is refused.
fn moves_until_full(api: web.Client, at_most: Int) -> Int {
  var season = 1985
  for done in 0..at_most {
    path: Url = "/seasons/{season}/games/{season}-10-01-AGU-LIC-3/move"
    body = json.object().put("date", "{1900 + done}-10-01").finish()
    began = Clock.monotonic()
    moved = api.post_json<json.Tree>(path, body) catch error.Error { code: "409", .. } {
      return done
    }

    if Clock.monotonic() - began >= 1s { panic("a game took a second to move") }
    season = moved.at("season").int()
  }

  at_most
}

// The largest roster, whose last men are also spelled by the example's codes.
fn full_roster(book: Scorebook) -> List<Man> {
  written =
    [book.visitor.box, book.home.box].flat_map(box => box.batting.keys() + box.pitching.keys())
  List.filled_by(200, number => {
    var also: List<PlayerCode> = List.filled_by(10, other => "{number.zero_pad(30)}_{other}")
    if written.get(199 - number) is some(code) { also[9] = code }
    Man {
      code: number.zero_pad(32),
      name: "ñ".repeat(50),
      also,
      from: time.Date.of(1985, 7, 1),
      to: time.Date.of(1986, 6, 30),
    }
  })
}

fn put_full_rosters(api: web.Client, book: Scorebook) {
  body = json.object().put("players", full_roster(book)).finish()
  for team in ["ESC", "EST", "GIG", "TOR", "AGU", "LIC"] {
    began = Clock.monotonic()
    _ = api.request("/seasons/1985/rosters/{team}", web.Request {
      method: "PUT",
      body: :json(body),
    })

    if Clock.monotonic() - began >= 1s { panic("a roster took a second to put") }
  }
}

fn read_full_season(api: web.Client) {
  began = Clock.monotonic()
  games = api.get_json<json.Tree>("/seasons/1985").at("games").items().count()
  if games != 300 { panic("the season has {games} games") }
  if Clock.monotonic() - began >= 1s { panic("a season of 300 games took a second to read") }
}

fn main() {
  url = settings.url("URL") else panic("URL isn't set")
  var api = web.Client { site: web.site(url) }, server = start()
  login = json.object().put("name", "head").put("password", password).finish()
  api.auth =
    web.bearer_from_secret(api.post_json<json.Tree>("/login", login).at("token").text(), url)

  book = example.game()
  expect_outcomes(import_games(api, book, 200), "accepted")
  expect_outcomes(import_games(api, book, 200), "replaced")
  expect_outcomes(import_games(api, respelled(book, "G63", "G53"), 200), "replaced")
  expect_outcomes(import_games(api, book, 200), "stale")
  expect_outcomes(import_games(api, respelled(book, "LIC", "LICEY"), 200), "double_booked")
  for newer in [3, 1, 0] { discard(api, newer) }  // The sums below count on two being left.
  expect_outcomes(import_games(api, longest_game(book), 68), "not_sound")  // This is nearly 2 MB.

  _ = exec.stop(server, :kill, 0s)
  server = start()
  abreu = api.get_json<json.Tree>("/seasons/1985").at("totals").item(0).at("batting")
  if abreu.at("G").int() != 200 or abreu.at("H").int() != 400 { panic("the totals are wrong") }

  expect_outcomes(import_games(api, Scorebook { ..book, number: 2 }, 100), "accepted")
  read_full_season(api)
  put_full_rosters(api, book)
  read_full_season(api)

  // Its 1,000 players wouldn't fit a roster.
  for team in ["AGU", "LIC"] {
    _ = api.request("/seasons/1985/rosters/{team}", web.Request { method: "DELETE" })
  }

  expect_outcomes(import_games(api, longest_sound_game(book), 1), "accepted")

  // The quota is 200 MB, of which the uploads above took 3.
  taken = uploads_until_full(api, book, 120)
  if not 105 <= taken <= 109 { panic("{taken} large uploads were taken") }

  // Discarding one of those leaves 1.86 MB, and each move's upload takes 27.2 KB of it.
  discard(api, 0)
  moves = moves_until_full(api, 80)
  if moves != 68 { panic("{moves} moves were made") }
  last = api.get_json<json.Tree>("/seasons/{1899 + moves}").at("games").items().count()
  if last != 1 { panic("a refused move lost its game") }

  if exec.stop(server, :term, 10s) is not :exited(0) { panic("the server didn't stop cleanly") }
}

fn expect_outcomes(reply: json.Tree, outcome: Str) {
  for game in reply.at("games").items() {
    if game.at("outcome").text() != outcome { panic("a game has the wrong outcome") }
  }
}
