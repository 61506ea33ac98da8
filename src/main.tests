// These tests run the real server on a simulated network, disk and clock.
import json
import server/access_test { Customer }
import server/request_search
import server/scenarios { TestClient, kill, start }
import ./baseball/drawn
import ./baseball/model { Figures }
import ./baseball/roster { Man }
import ./baseball/samples
import ./baseball/scorebook { Scorebook }
import ./scenes/helpers/inputs { game_on, impossible_game, two_penas }
import ./scenes/helpers/replies { ShownLine, shown_figures }
import ./scenes/helpers/requests {
  accept, accept_game, agu_1985, enter, move, put_roster, scorer, statistician, to_date, upload,
  withdraw,
}

const head_settings: [Str] = ["STATISTICIAN_NAME=head", "STATISTICIAN_PASSWORD=head password"]

pub fn with_server(scene: fn()) { scenarios.run(main, settings: head_settings, scene) }

// Starts the server on one of the folders in fixtures/.
pub fn with_data(saved: [(Str, [u8])], scene: fn()) {
  paths = saved.map(file => "data/{file.0}")
  var files = List<(Str, [u8])>()
  for index, path in paths { files.push((path, saved[index].1)) }
  scenarios.run(main, settings: head_settings, files: files, scene)
}

// Games at the edges of two seasons, against two opponents.
table Fixture | date: Str    | season: Int | visitor: Str | id: Str {
  opener      | "1985-07-01" | 1985        | "AGU"        | "1985-07-01-AGU-LIC-1"
  closer      | "1986-06-30" | 1985        | "TOR"        | "1986-06-30-LIC-TOR-1"
  next_opener | "1986-07-01" | 1986        | "AGU"        | "1986-07-01-AGU-LIC-1"
}

// Where the model moves a game. TOR has only the one, so it's sent to its own date.
table destination(of: Fixture) -> Fixture {
  :opener      => :next_opener
  :closer      => :closer
  :next_opener => :opener
}

// Kinds of roster for the drawn games, whose substitutes are x9, x10 and so on.
type Plan = everyone | starters | merged | clashing | until_new_year | new_men_in_new_year

fn Plan.men(self, season: Int) -> List<Man> {
  starters = samples.men("a1 a2 a3 a4 a5 a6 a7 a8 a9 ap")
  everyone = starters + List.filled_by(30, number => Man { code: "x{number + 9}", name: "X" })
  early = everyone.map(man => Man { ..man, to: samples.date("{season}-12-31") })
  match self {
    :everyone => everyone
    :starters => starters
    :merged => as_one_man(everyone, "ap", "x9")  // No team has both in one game.
    :clashing => as_one_man(everyone, "ap", "a1")
    :until_new_year => early
    :new_men_in_new_year => early + everyone.map(man => {
      Man {
        code: "new_{man.code}",
        name: "New",
        also: [man.code],
        from: samples.date("{season + 1}-01-01"),
      }
    })
  }
}

fn as_one_man(men: [Man], first: Str, second: Str) -> List<Man> {
  men.filter(man => man.code != first and man.code != second)
    + [Man { code: "both", name: "Both", also: [first, second] }]
}

table Rostered | season: Int | team: Str {
  hosts        | 1985        | "LIC"
  visitors     | 1985        | "AGU"
  next_hosts   | 1986        | "LIC"
}

fn Rostered.path(self) -> Text { "/seasons/{@season}/rosters/{@team}" }

type ModelRosters = Map<(Int, Text), List<Man>>

type Pick = Int where 0 <= it <= 3

type Action =
  | upload(Fixture, is_sound: Bool)
  | upload_again(Pick)
  | accept(Pick)
  | accept_game(Pick)
  | withdraw(Fixture)
  | move(Fixture)
  | discard(Pick)
  | put_roster(Rostered, Plan)
  | delete_roster(Rostered)
  | crash

type Actions = List<Action> where it.size <= 16

data ModelUpload {
  id: Text,
  fixture: Fixture,
  book: Scorebook,
  figures: Figures,
  is_sound: Bool,
  has_counted: Bool = false,
  is_discarded: Bool = false,
  was_withdrawn: Bool = false,
}

// A game's figures under its men's codes, or none if it doesn't fit.
fn ModelUpload.regrouped(self, by_team: ModelRosters) -> Figures? {
  day = samples.date(@fixture.date)
  var figures: Figures = Map()
  for (team, written, section, column), count in @figures {
    var code = copy written
    if by_team.get((@fixture.season, team)) is some(men) {
      present = men.filter(man => (man.from else day) <= day <= (man.to else day))
      code =
        try present.first_where(man => man.code == written or (man.also else []).has(written))?.code
    }

    // Everyone has a G, so two codes for one man meet there.
    if figures.put((team, code, section, column), count) is not none { return none }
  }

  figures
}

// What accepting `uploads[index]` should give. `counted` is the upload whose version counts.
fn model_outcome(
  uploads: [ModelUpload],
  index: Int,
  counted: Int?,
  is_whole: Bool,
  by_team: ModelRosters,
) -> Text {
  it = uploads[index]
  if not it.is_sound { return "not_sound" }
  if counted == index { return "already_accepted" }
  if counted is some(other) and other > index { return "superseded" }

  since = uploads[index..].filter(later => later.fixture == it.fixture)
  if is_whole and since.any(version => version.was_withdrawn) { return "withdrawn" }

  has_counted = uploads.any(other => other.has_counted and other.book == it.book)
  counts_now = counted is some(current) and uploads[current].book == it.book
  if is_whole and has_counted and not counts_now { return "stale" }
  if it.regrouped(by_team) is none { return "off_roster" }
  if counted is none { "accepted" } else { "replaced" }
}

// Moves a game on the server and in the model, and compares how that ends.
fn move_both(
  head: TestClient,
  from: Fixture,
  edit uploads: List<ModelUpload>,
  edit counted: Map<Fixture, Int>,
  by_team: ModelRosters,
) {
  to = destination(from)
  reply = move(head, from.id, to_date(to.date), from.season)
  index = counted.get(from) else {
    expect reply.status() == 404
    return
  }

  book = Scorebook { ..uploads[index].book, date: samples.date(to.date) }
  moved = ModelUpload { id: "", fixture: to, book, figures: uploads[index].figures, is_sound: true }
  if counted.has(to) or moved.regrouped(by_team) is none {
    expect reply.status() == 409
    expect reply.text_at("error") == if counted.has(to) { "id_taken" } else { "off_roster" }
    return
  }

  expect reply.text_at("game") == to.id and reply.int_at("season") == to.season
  for edit older in uploads {
    if older.fixture == from { older.was_withdrawn = true }
  }

  _ = counted.swap_remove(from)
  counted[to] = uploads.size
  uploads.push(ModelUpload { ..moved, id: reply.text_at("upload"), has_counted: true })
}

fn upload_drawn(client: TestClient, fixture: Fixture, seed: u32, is_sound: Bool) -> ModelUpload {
  game = drawn.game(seed, 1, fixture.visitor)
  var book = Scorebook { ..game.book, date: samples.date(fixture.date) }
  if not is_sound { book.visitor.box.batting.clear() }
  id = upload(client, [book]).text_at("id")
  ModelUpload { id, fixture, book, figures: game.model.figures, is_sound }
}

fn ModelUpload.upload_again(self, client: TestClient) -> ModelUpload {
  id = upload(client, [@book]).text_at("id")
  ModelUpload { id, fixture: @fixture, book: @book, figures: @figures, is_sound: @is_sound }
}

// `counted` is in the order of the games' dates.
fn expect_seasons(client: TestClient, counted: [ModelUpload], by_team: ModelRosters) {
  var summaries = List<Text>()
  for season in [1985, 1986] {
    games = counted.filter(it => it.fixture.season == season)
    var sums: Figures = Map()
    for game in games {
      figures = game.regrouped(by_team) else panic("an accepted game doesn't fit")
      for key, count in figures { sums.get_or_insert(key, 0) += count }
    }

    reply = json.parse(client.get("/seasons/{season}").body)
    expect shown_figures(reply.at("totals")) == sums
    lines = reply.at("totals").decode<List<ShownLine>>()
    expect lines.map(line => (line.team, line.player)).is_sorted()
    for line in lines {
      men = by_team.get((season, line.team)) else []
      expect line.name == men.first_where(man => man.code == line.player)?.name
    }

    expect reply.at("games").items().map(it => "{it.at("game").text()} {it.at("upload").text()}")
      == games.map(it => "{it.fixture.id} {it.id}")
    if games.size > 0 {
      summaries.push("\{\"season\":{season},\"games\":{games.size}}")
    }
  }

  expect client.get("/seasons").json_at("seasons") == "[{summaries.join(",")}]"
}

test "the seasons agree with a plain list of accepted games" (seed: u32, actions: Actions)
    with scenarios {
  set_time_limit(5m)
  with_server(() => {
    head = statistician()
    var uploads = List<ModelUpload>(), counted = Map<Fixture, Int>()  // to an upload's index
    var by_team: ModelRosters = Map()
    start_with: List<Action> = [
      :upload(:opener, true),
      :accept(0),
      :upload(:closer, true),
      :accept(0),
      :upload(:opener, true),
      :upload(:next_opener, true),
    ]

    // Few drawn runs would try an upload after its game was withdrawn, so each ends by doing that.
    end_with =
      Fixture.all.map(it => Action.withdraw(it)) + [:accept(3), :accept(2), :accept(1), :accept(0)]

    // Nor would many move a game while a correction waits, and then try both of its uploads.
    then_move: List<Action> = [
      :upload(:opener, true),
      :accept(0),
      :upload(:opener, true),
      :move(:opener),
      :accept(1),
      :accept(2),
    ]

    // Or upload the moved game's old file again.
    then_again: List<Action> = [:upload_again(2), :accept(0)]

    for step, action in start_with + actions + end_with + then_move + then_again {
      match action {
        :upload(fixture, is_sound) =>
          uploads.push(upload_drawn(head, fixture, seed +% u32(step), is_sound))
        :upload_again(pick) => uploads.push(uploads[uploads.size - 1 - pick].upload_again(head))
        :accept(pick) | :accept_game(pick) => {
          index = uploads.size - 1 - pick
          it = uploads[index]
          is_whole = action is :accept(_)
          outcome = model_outcome(uploads, index, counted.get(it.fixture), is_whole, by_team)
          counts = outcome is "accepted" | "replaced" | "already_accepted"
          if it.is_discarded {
            path = if is_whole { "accept" } else { "games/{it.fixture.id}/accept" }
            expect head.post("/uploads/{it.id}/{path}", "").status() == 404
          } else if is_whole {
            expect accept(head, it.id) == [outcome]
          } else {
            status = if counts { 200 } else { 409 }
            expect accept_game(head, it.id, it.fixture.id) == "{status} {outcome}"
          }

          if counts and not it.is_discarded {
            counted[it.fixture] = index
            uploads[index].has_counted = true
          }
        }
        :withdraw(fixture) => {
          status = head.delete("/seasons/{fixture.season}/games/{fixture.id}").status()
          if counted.get(fixture) is some(index) { uploads[index].was_withdrawn = true }
          expect status == if counted.swap_remove(fixture) is none { 404 } else { 204 }
        }
        :move(fixture) => move_both(head, fixture, edit uploads, edit counted, by_team)
        :discard(pick) => {
          index = uploads.size - 1 - pick
          is_counted = counted.values().has(index)
          expect head.delete("/uploads/{uploads[index].id}").status()
            == if uploads[index].is_discarded { 404 } else if is_counted { 409 } else { 204 }
          if not is_counted { uploads[index].is_discarded = true }
        }
        :put_roster(of, plan) => {
          var wanted = copy by_team
          wanted[(of.season, of.team)] = plan.men(of.season)
          fits = counted.all((_, index) => uploads[index].regrouped(wanted) is not none)
          expect put_roster(head, plan.men(of.season), of.path()).status()
            == if fits { 200 } else { 409 }
          if fits { by_team = wanted }
        }
        :delete_roster(of) => {
          status = head.delete(of.path()).status()
          expect status == if by_team.swap_remove((of.season, of.team)) is none { 404 } else { 204 }
        }
        :crash => {
          kill()
          start([])
        }
      }

      expect_seasons(head, Fixture.all.filter_map(it => uploads[try counted.get(it)]), by_team)
    }
  })
}

// Everyone is on one team and reads the same games, so the next two tests are about roles. They
// find each route by themselves.
fn set_up_scorer(name: Str) -> Customer {
  (head, person) = (statistician(), scorer(name))
  id = upload(person, [samples.short_game(name), impossible_game()]).text_at("id")
  _ = accept(head, id)
  _ = upload(person, [samples.short_game("pena")])

  // This shows the tests a move that works, and leaves its date free for the next scorer's.
  enter(head, [game_on("1985-11-09", name)], by: person)
  expect move(head, "1985-11-09-AGU-LIC-1", `{"date":"1985-11-10","number":2}`).status() == 200
  withdraw(head, "1985-11-10-AGU-LIC-2")

  // TOR has no games, so a roster that the tests make up for it is never refused.
  expect put_roster(head, two_penas("1985-11-04"), "/seasons/1985/rosters/TOR").status() == 200
  expect put_roster(head, samples.men("a1 a2 a3 a4 a5 a6 a7 a8 a9 ap"), agu_1985).status() == 200
  Customer {
    people: [person],
    staff: [head],
    staff_only: [
      "/scorers/*",
      "POST /uploads/:id/accept",
      "POST /uploads/:id/games/:game/accept",
      "DELETE /seasons/:season/games/:game",
      "POST /seasons/:season/games/:game/move",
      "PUT DELETE /seasons/:season/rosters/:team",
    ],
  }
}

test "scorers can't use the head statistician's routes, and strangers see nothing" with scenarios {
  set_time_limit(5m)
  access_test.run(with_server, set_up_scorer, [
    :shared("GET /uploads/*"),
    :shared("GET /seasons/*"),
  ])
}

test "no sequence of requests breaks a rule" (seed: request_search.Seed) with scenarios {
  set_time_limit(5m)
  request_search.run(with_server, seed, set_up_scorer)
}
