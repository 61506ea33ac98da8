// Takes drawn actions on both the server and a plain model, and compares two whole seasons after
// each. The model shares none of the server's logic, so keep it that way.
import json
import server/scenarios { TestClient, kill, start }
import /src/baseball/drawn
import /src/baseball/model { Figures }
import /src/baseball/roster { Man }
import /src/baseball/samples
import /src/baseball/scorebook { Scorebook }
import /src/main { with_server }
import ./helpers/replies { shown_figures, shown_lines }
import ./helpers/requests { accept, accept_game, move, put_roster, statistician, to_date, upload }

// Games at the edges of two seasons, against two opponents.
table ScheduledGame | date: Str    | season: Int | visitor: Str | id: Str {
  opener            | "1985-07-01" | 1985        | "AGU"        | "1985-07-01-AGU-LIC-1"
  closer            | "1986-06-30" | 1985        | "TOR"        | "1986-06-30-LIC-TOR-1"
  next_opener       | "1986-07-01" | 1986        | "AGU"        | "1986-07-01-AGU-LIC-1"
}

// Where the model moves a game. TOR has only the one, so it's sent to its own date.
table destination(of: ScheduledGame) -> ScheduledGame {
  :opener      => :next_opener
  :closer      => :closer
  :next_opener => :opener
}

// Kinds of roster for the drawn games, whose substitutes are x9, x10 and so on.
type Plan = everyone | starters | merged | clashing | until_new_year | new_men_in_new_year

fn Plan.men(self, season: Int) -> List<Man> {
  starters = samples.men("a1 a2 a3 a4 a5 a6 a7 a8 a9 ap")
  everyone = starters + List.filled_by(30, number => Man { code: "x{number + 9}", name: "X" })
  early = everyone.map(man => Man { ..man, to: samples.date("{season}-12-31") })
  match self {
    :everyone => everyone
    :starters => starters
    :merged => as_one_man(everyone, "ap", "x9")  // No team has both in one game.
    :clashing => as_one_man(everyone, "ap", "a1")
    :until_new_year => early
    :new_men_in_new_year => early + everyone.map(man => {
      Man {
        code: "new_{man.code}",
        name: "New",
        also: [man.code],
        from: samples.date("{season + 1}-01-01"),
      }
    })
  }
}

fn as_one_man(men: [Man], first: Str, second: Str) -> List<Man> {
  men.filter(man => man.code != first and man.code != second)
    + [Man { code: "both", name: "Both", also: [first, second] }]
}

table Rostered | season: Int | team: Str {
  hosts        | 1985        | "LIC"
  visitors     | 1985        | "AGU"
  next_hosts   | 1986        | "LIC"
}

fn Rostered.path(self) -> Text { "/seasons/{@season}/rosters/{@team}" }

// One of the last four uploads, counting back from the newest.
type Recent = Int where 0 <= it <= 3

type Action =
  | upload(ScheduledGame, is_sound: Bool)
  | upload_again(Recent)
  | accept(Recent)
  | accept_game(Recent)
  | withdraw(ScheduledGame)
  | move(ScheduledGame)
  | discard(Recent)
  | put_roster(Rostered, Plan)
  | delete_roster(Rostered)
  | crash

type Actions = List<Action> where it.size <= 16

// By season and team.
type ModelRosters = Map<(Int, Text), List<Man>>

data ModelUpload {
  id: Text,
  scheduled: ScheduledGame,
  book: Scorebook,
  figures: Figures,
  is_sound: Bool,
  has_counted: Bool = false,
  is_discarded: Bool = false,
  was_withdrawn: Bool = false,
}

// A game's figures under its men's codes, or none if it doesn't fit.
fn ModelUpload.regrouped(self, rosters: ModelRosters) -> Figures? {
  day = samples.date(@scheduled.date)
  var figures: Figures = Map()
  for (team, written, section, column), count in @figures {
    var code = copy written
    if rosters.get((@scheduled.season, team)) is some(men) {
      present = men.filter(man => (man.from else day) <= day <= (man.to else day))
      code =
        try present.first_where(man => man.code == written or (man.also else []).has(written))?.code
    }

    // Everyone has a G, so two codes for one man meet there.
    if figures.put((team, code, section, column), count) is not none { return none }
  }

  figures
}

data Model {
  uploads: List<ModelUpload> = [],
  counted: Map<ScheduledGame, Int> = Map(),  // the index in `uploads` of the version that counts
  rosters: ModelRosters = Map(),
}

fn Model.index_of(self, recent: Recent) -> Int { @uploads.size - 1 - recent }

// Takes an action on the server and in the model, and compares how it ends.
fn Model.act(edit self, head: TestClient, action: Action, seed: u32) {
  match action {
    :upload(scheduled, is_sound) => @upload_drawn(head, scheduled, seed, is_sound)
    :upload_again(recent) => @upload_again(head, @index_of(recent))
    :accept(recent) => @accept(head, @index_of(recent), is_whole: true)
    :accept_game(recent) => @accept(head, @index_of(recent), is_whole: false)
    :withdraw(scheduled) => @withdraw(head, scheduled)
    :move(scheduled) => @move(head, scheduled)
    :discard(recent) => @discard(head, @index_of(recent))
    :put_roster(of, plan) => @put_roster(head, of, plan.men(of.season))
    :delete_roster(of) => @delete_roster(head, of)
    :crash => {
      kill()
      start([])
    }
  }
}

fn Model.upload_drawn(
  edit self,
  head: TestClient,
  scheduled: ScheduledGame,
  seed: u32,
  is_sound: Bool,
) {
  game = drawn.game(seed, 1, scheduled.visitor)
  var book = Scorebook { ..game.book, date: samples.date(scheduled.date) }
  if not is_sound { book.visitor.box.batting.clear() }
  id = upload(head, [book]).text_at("id")
  @uploads.push(ModelUpload { id, scheduled, book, figures: game.model.figures, is_sound })
}

fn Model.upload_again(edit self, head: TestClient, index: Int) {
  ModelUpload { scheduled, book, figures, is_sound, .. } = @uploads[index]
  id = upload(head, [book]).text_at("id")
  @uploads.push(ModelUpload { id, scheduled, book, figures, is_sound })
}

// What accepting this upload should give, whole or by its game's own route.
fn Model.outcome(self, index: Int, is_whole: Bool) -> Text {
  it = @uploads[index]
  counted = @counted.get(it.scheduled)
  if not it.is_sound { return "not_sound" }
  if counted == index { return "already_accepted" }
  if counted is some(other) and other > index { return "superseded" }

  since = @uploads[index..].filter(later => later.scheduled == it.scheduled)
  if is_whole and since.any(version => version.was_withdrawn) { return "withdrawn" }

  has_counted = @uploads.any(other => other.has_counted and other.book == it.book)
  counts_now = counted is some(current) and @uploads[current].book == it.book
  if is_whole and has_counted and not counts_now { return "stale" }
  if it.regrouped(@rosters) is none { return "off_roster" }
  if counted is none { "accepted" } else { "replaced" }
}

fn Model.accept(edit self, head: TestClient, index: Int, is_whole: Bool) {
  it = @uploads[index]
  if it.is_discarded {
    path = if is_whole { "accept" } else { "games/{it.scheduled.id}/accept" }
    expect head.post("/uploads/{it.id}/{path}", "").status() == 404
    return
  }

  outcome = @outcome(index, is_whole)
  counts = outcome is "accepted" | "replaced" | "already_accepted"
  if is_whole {
    expect accept(head, it.id) == [outcome]
  } else {
    status = if counts { 200 } else { 409 }
    expect accept_game(head, it.id, it.scheduled.id) == "{status} {outcome}"
  }

  if counts {
    @counted[it.scheduled] = index
    @uploads[index].has_counted = true
  }
}

fn Model.withdraw(edit self, head: TestClient, scheduled: ScheduledGame) {
  status = head.delete("/seasons/{scheduled.season}/games/{scheduled.id}").status()
  if @counted.get(scheduled) is some(index) { @uploads[index].was_withdrawn = true }
  expect status == if @counted.swap_remove(scheduled) is none { 404 } else { 204 }
}

fn Model.move(edit self, head: TestClient, from: ScheduledGame) {
  to = destination(from)
  reply = move(head, from.id, to_date(to.date), from.season)
  index = @counted.get(from) else {
    expect reply.status() == 404
    return
  }

  book = Scorebook { ..@uploads[index].book, date: samples.date(to.date) }
  moved = ModelUpload {
    id: "",
    scheduled: to,
    book,
    figures: @uploads[index].figures,
    is_sound: true,
  }

  if @counted.has(to) or moved.regrouped(@rosters) is none {
    expect reply.status() == 409
    expect reply.text_at("error") == if @counted.has(to) { "id_taken" } else { "off_roster" }
    return
  }

  expect reply.text_at("game") == to.id and reply.int_at("season") == to.season
  for edit older in @uploads {
    if older.scheduled == from { older.was_withdrawn = true }
  }

  _ = @counted.swap_remove(from)
  @counted[to] = @uploads.size
  @uploads.push(ModelUpload { ..moved, id: reply.text_at("upload"), has_counted: true })
}

fn Model.discard(edit self, head: TestClient, index: Int) {
  is_counted = @counted.values().has(index)
  expect head.delete("/uploads/{@uploads[index].id}").status()
    == if @uploads[index].is_discarded { 404 } else if is_counted { 409 } else { 204 }
  if not is_counted { @uploads[index].is_discarded = true }
}

fn Model.put_roster(edit self, head: TestClient, of: Rostered, men: List<Man>) {
  var wanted = copy @rosters
  wanted[(of.season, of.team)] = men
  fits = @counted.all((_, index) => @uploads[index].regrouped(wanted) is not none)
  expect put_roster(head, men, of.path()).status() == if fits { 200 } else { 409 }
  if fits { @rosters = wanted }
}

fn Model.delete_roster(edit self, head: TestClient, of: Rostered) {
  status = head.delete(of.path()).status()
  expect status == if @rosters.swap_remove((of.season, of.team)) is none { 404 } else { 204 }
}

// The versions that count in a season, in the order of their dates.
fn Model.games_in(self, season: Int) -> List<ModelUpload> {
  ScheduledGame.all
    .filter(it => it.season == season)
    .filter_map(it => @uploads[try @counted.get(it)])
}

fn Model.expect_season(self, client: TestClient, season: Int) {
  games = @games_in(season)
  var sums: Figures = Map()
  for game in games {
    figures = game.regrouped(@rosters) else panic("an accepted game doesn't fit")
    for key, count in figures { sums.get_or_insert(key, 0) += count }
  }

  reply = json.parse(client.get("/seasons/{season}").body)
  expect shown_figures(reply.at("totals")) == sums
  lines = shown_lines(reply.at("totals"))
  expect lines.map(line => (line.team, line.player)).is_sorted()
  for line in lines {
    men = @rosters.get((season, line.team)) else []
    expect line.name == men.first_where(man => man.code == line.player)?.name
  }

  expect reply.at("games").items().map(it => "{it.at("game").text()} {it.at("upload").text()}")
    == games.map(it => "{it.scheduled.id} {it.id}")
}

fn Model.expect_seasons(self, client: TestClient) {
  var summaries = List<Text>()
  for season in [1985, 1986] {
    @expect_season(client, season)
    games = @games_in(season).size
    if games > 0 {
      summaries.push(json.object().put("season", season).put("games", games).finish())
    }
  }

  expect client.get("/seasons").json_at("seasons") == "[{summaries.join(",")}]"
}

// Each run begins with these, so that two games count and there are four recent uploads.
const opening: List<Action> = [
  :upload(:opener, true),
  :accept(0),
  :upload(:closer, true),
  :accept(0),
  :upload(:opener, true),
  :upload(:next_opener, true),
]

// Each run ends with these, since few drawn ones would try to bring a game back.
const ending: List<Action> = [
  // Every game is withdrawn, and then the recent uploads are tried.
  :withdraw(:opener),
  :withdraw(:closer),
  :withdraw(:next_opener),
  :accept(3),
  :accept(2),
  :accept(1),
  :accept(0),

  // A game is moved while a correction waits, and then both of its uploads are tried.
  :upload(:opener, true),
  :accept(0),
  :upload(:opener, true),
  :move(:opener),
  :accept(1),
  :accept(2),

  // The moved game's old file is uploaded again.
  :upload_again(2),
  :accept(0),
]

test "the seasons agree with a plain list of accepted games" (seed: u32, actions: Actions)
    with scenarios {
  set_time_limit(5m)
  with_server(() => {
    head = statistician()
    var model = Model {}
    for step, action in opening + actions + ending {
      model.act(head, action, seed +% u32(step))
      model.expect_seasons(head)
    }
  })
}
