// How the scenes read a season's games and totals, and the lists in a reply.
import json { Json }
import server/scenarios { Reply, TestClient }
import /src/baseball/model { Figures }

pub data ShownLine is Json {
  team: Text,
  player: Text,
  name: Text?,
  batting: Map<Text, Int>,
  pitching: Map<Text, Int> = Map(),
}

// A reply's players, none of whom may have two lines.
pub fn shown_lines(players: json.Node) -> List<ShownLine> {
  lines = players.decode<List<ShownLine>>()
  expect Set.of(lines.map(line => (line.team, line.player))).size == lines.size
  lines
}

// Every figure of a reply's players that isn't 0.
pub fn shown_figures(players: json.Node) -> Figures {
  var figures: Figures = Map()
  for line in shown_lines(players) {
    for (section, columns) in [("batting", line.batting), ("pitching", line.pitching)] {
      for column, count in columns {
        if count != 0 { figures[(line.team, line.player, section, column)] = count }
      }
    }
  }

  figures
}

// One team's lines of totals, in order, by their `player`.
pub fn lines_of(client: TestClient, team: Str, season: Int = 1985) -> Map<Text, ShownLine> {
  lines = shown_lines(json.parse(client.get("/seasons/{season}").body).at("totals"))
  Map.of(lines.filter(line => line.team == team), line => (line.player, line))
}

// One of a player's batting totals for 1985.
pub fn total_of(client: TestClient, team: Str, player: Str, column: Str) -> Int {
  lines_of(client, team)[player].batting[column]
}

// Those who have home runs in a season's totals, as in "pena 2".
pub fn home_runs(client: TestClient, season: Int) -> List<Text> {
  totals = json.parse(client.get("/seasons/{season}").body)
  totals.at("totals").items().filter_map(line => {
    count = line.at("batting").at("HR").int()
    if count > 0 { "{line.at("player").text()} {count}" } else { none }
  })
}

// The ids of the games that count in 1985.
pub fn counted_games(client: TestClient) -> List<Text> {
  json.parse(client.get("/seasons/1985").body).at("games").items().map(it => it.at("game").text())
}

// The example counts in 1985, and no other game does.
pub fn expect_counted_once(client: TestClient) {
  expect client.get("/seasons").json_at("seasons") == `[{"season":1985,"games":1}]`
  expect total_of(client, "LIC", "mejia", "H") == 2
}

// The problems at this path of a reply, each with its fields in order, as in "LIC yan same_player".
pub fn problems_at(reply: Reply, path: Str) -> List<Text> {
  json.decode<List<Map<Text, Text>>>(reply.json_at(path)).map(fields => fields.values().join(" "))
}
