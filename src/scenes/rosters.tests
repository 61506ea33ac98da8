// Putting rosters, checking games against them, and grouping the totals by them.
import json
import tasks
import server/scenarios { TestClient, anonymous, kill, start }
import /examples/example { respelled }
import /src/baseball/roster { Man }
import /src/baseball/samples
import /src/main { with_data, with_server }
import ./helpers/fixtures { OldUpload, old_data }
import ./helpers/inputs {
  example_on, first_game, impossible_game, misprinted_game, pena, plain_roster, replacing,
  two_penas, yan,
}
import ./helpers/replies { lines_of, problems_at, shown_figures }
import ./helpers/requests {
  accept, accept_game, agu_1985, enter, lic_1985, put_roster, roster_json, scorer, statistician,
  upload, withdraw,
}

test "the head statistician puts and deletes a roster, and a scorer reads it" with scenarios {
  with_server(() => {
    (head, ana) = (statistician(), scorer("ana"))
    expect head.get(lic_1985).status() == 404 and head.delete(lic_1985).status() == 404
    expect put_roster(head, two_penas("1985-11-03")).status() == 200

    all_season = Man { ..yan, from: samples.date("1985-07-01"), to: samples.date("1986-06-30") }
    men = replacing("yan", [all_season]).reversed()
    reply = put_roster(head, men)
    expect reply.status() == 200 and reply.body == roster_json(men)
    expect put_roster(ana, plain_roster()).status() == 403 and ana.delete(lic_1985).status() == 403
    kill()
    start([])

    expect ana.get(lic_1985).body == roster_json(men)
    expect anonymous().get(lic_1985).status() == 401
    expect ana.get(agu_1985).status() == 404
      and ana.get("/seasons/1986/rosters/LIC").status() == 404
    expect ana.get("/seasons").int_at("seasons.size") == 0

    expect head.delete(lic_1985).status() == 204
    expect ana.get(lic_1985).status() == 404
  })
}

fn reason_for_400(head: TestClient, body: Str) -> Text {
  reply = head.put(lic_1985, body)
  expect reply.status() == 400 and head.get(lic_1985).status() == 404
  reply.text_at("message")
}

test "a roster that breaks a rule gets 400 with the reason, and isn't saved" with scenarios {
  with_server(() => {
    head = statistician()
    expect reason_for_400(head, roster_json(two_penas("1985-11-02")))
      == "players: must not have two players who share a spelling and a day"

    repeated = roster_json(plain_roster()).replace(`"Peña"`, `"Peña","also":["pena"]`)
    expect reason_for_400(head, repeated) == "players[3]: must not repeat a spelling"

    late = roster_json(replacing("yan", [Man { ..yan, to: samples.date("1986-07-01") }]))
    expect reason_for_400(head, late) == "players[10].to: must be within the season"

    early = roster_json([Man { ..yan, from: samples.date("1985-06-30") }])
    expect reason_for_400(head, early) == "players[0].from: must be within the season"

    one_code = roster_json(two_penas("1985-11-04")).replace("pena_2", "pena_1")
    expect reason_for_400(head, one_code) == "players: must not have two players with the same code"
    expect reason_for_400(head, roster_json([])) == "players: must have 1 to 200 players"
  })
}

test "a roster needs a team's code, and a year from 1899 to 2999" with scenarios {
  with_server(() => {
    head = statistician()
    for (year, team, field) in [
      ("1898", "LIC", "year"),
      ("3000", "LIC", "year"),
      ("last", "LIC", "year"),
      ("1985", "lic", "team"),
      ("1985", "L", "team"),
    ] {
      path = "/seasons/{year}/rosters/{team}"
      reply = put_roster(head, [pena], path)
      expect reply.status() == 400 and reply.text_at("field") == field
      expect head.get(path).status() == 404 and head.delete(path).status() == 404
    }

    for year in [1899, 2999] {
      expect put_roster(head, [pena], "/seasons/{year}/rosters/LIC").status() == 200
    }
  })
}

test "every report has a game's problems with the rosters as they now stand" with scenarios {
  with_server(() => {
    head = statistician()
    _ = put_roster(head, samples.men("a2 a3 a4 a5 a6 a7 a8 a9 ap"), "/seasons/1985/rosters/TOR")
    _ = put_roster(head, samples.men("l1 l2 l3 l4 l5 l6 l7 l8 l9"))
    var games = [samples.short_game(), impossible_game(), misprinted_game()]
    for edit game in games { game.visitor.team = "TOR" }

    created = upload(head, games)
    expect created.text_at("games.0.verdict") == "sound"
    expect created.json_at("games.0.roster_problems")
      == `[{"team":"LIC","player":"lp","kind":"not_on_roster"},`
        + `{"team":"TOR","player":"a1","kind":"not_on_roster"}]`
    expect created.json_at("games.1.roster_problems") == "[]"
    expect created.json_at("games.2.roster_problems") == created.json_at("games.0.roster_problems")

    path = "/uploads/{created.text_at("id")}"
    expect head.get(path).body == created.body
    expect head.delete(lic_1985).status() == 204
    details = head.get("{path}/games/1985-11-02-LIC-TOR-1")
    expect problems_at(details, "report.roster_problems") == ["TOR a1 not_on_roster"]
  })
}

// Puts a roster that an accepted game doesn't fit, and returns the problems.
fn refused_problems(head: TestClient, men: [Man], path: Str = lic_1985) -> List<Text> {
  before = [path, "/seasons/1985"].map(it => head.get(it).body)
  reply = put_roster(head, men, path)
  expect reply.status() == 409 and reply.text_at("error") == "off_roster"
  expect [path, "/seasons/1985"].map(it => head.get(it).body) == before
  problems_at(reply, "problems")
}

test "a man's spellings make one line, and stay while accepted games use them" with scenarios {
  with_server(() => {
    (head, copies) = (statistician(), ["1985-11-04-AGU-LIC-1", "1985-11-03-AGU-LIC-1"])
    games = [
      example.game(),
      respelled(example_on("1985-11-04"), "pena", "t_pena"),
      respelled(example_on("1985-11-03"), "pena", "t_pena"),
    ]
    ids = games.map(game => enter(head, [game]))
    expect put_roster(head, replacing("pena", [Man { ..pena, also: ["t_pena"] }])).status() == 200
    kill()
    start([])

    lines = lines_of(head, "LIC")
    expect lines["pena"].name == "Peña" and not lines.has("t_pena")
    expect ["G", "PA", "AB", "H", "RBI"].map(it => lines["pena"].batting[it]) == [3, 12, 9, 3, 3]
    expect lines_of(head, "AGU").all((_, line) => line.name is none)
    expect head.get("/uploads/{ids[1]}/games/{copies[0]}")
      .json_at("players")
      .contains(`"player":"t_pena","batting"`)

    expect refused_problems(head, plain_roster()).size == 1
    expect put_roster(head, plain_roster()).json_at("problems")
      == `[{"game":"1985-11-03-AGU-LIC-1","team":"LIC","player":"t_pena","kind":"not_on_roster"}]`

    for game in copies { withdraw(head, game) }
    expect put_roster(head, plain_roster()).status() == 200
    expect accept(head, ids[1]) == ["withdrawn"]
    expect accept_game(head, ids[1], copies[0]) == "409 off_roster"
  })
}

test "a correction that doesn't fit is accepted once the roster is mended" with scenarios {
  with_server(() => {
    head = statistician()
    _ = put_roster(head, plain_roster())
    first = enter(head, [example.game()])

    created = upload(head, [respelled(example.game(), "yan", "yann")])
    id = created.text_at("id")
    expect created.text_at("games.0.verdict") == "sound"
    expect problems_at(created, "games.0.roster_problems") == ["LIC yann not_on_roster"]
    expect accept(head, id) == ["off_roster"]
    expect head.get("/seasons/1985").text_at("games.0.upload") == first

    expect put_roster(head, replacing("yan", [Man { ..yan, also: ["yann"] }])).status() == 200
    expect head.get("/uploads/{id}").json_at("games.0.roster_problems") == "[]"
    expect accept(head, id) == ["replaced"]
    expect ["G", "R"].map(it => lines_of(head, "LIC")["yan"].batting[it]) == [1, 1]
  })
}

test "one man can't take part in a game under two codes" with scenarios {
  with_server(() => {
    head = statistician()
    men = replacing("pena", [Man { ..pena, also: ["yan"] }]).filter(man => man != yan)
    expect put_roster(head, men).status() == 200
    created = upload(head, [example.game()])
    expect created.text_at("games.0.verdict") == "sound"
    expect problems_at(created, "games.0.roster_problems")
      == ["LIC pena same_player", "LIC yan same_player"]
    expect accept_game(head, created.text_at("id"), first_game) == "409 off_roster"

    expect head.delete(lic_1985).status() == 204
    expect accept_game(head, created.text_at("id"), first_game) == "200 accepted"
    expect lines_of(head, "LIC").has("pena") and lines_of(head, "LIC").has("yan")
    expect refused_problems(head, men)
      == ["{first_game} LIC pena same_player", "{first_game} LIC yan same_player"]
    expect head.get(lic_1985).status() == 404
  })
}

test "a refused roster's problems are sorted by player and kind, whatever their games"
    with scenarios {
  with_server(() => {
    head = statistician()
    games = ["1985-06-30", "1985-11-02", "1985-11-03", "1985-11-04"].map(date => example_on(date))
    enter(head, games)
    leaver = Man { ..pena, also: ["yan"], to: samples.date("1985-11-02") }
    expect refused_problems(head, replacing("pena", [leaver]).filter(man => man != yan)) == [
      "1985-11-03-AGU-LIC-1 LIC pena not_on_roster",
      "1985-11-02-AGU-LIC-1 LIC pena same_player",
      "1985-11-03-AGU-LIC-1 LIC yan not_on_roster",
      "1985-11-02-AGU-LIC-1 LIC yan same_player",
    ]
  })
}

test "an outdated game has to fit a new roster by its stored figures" with scenarios {
  with_data(old_data, () => {
    (head, men) = (statistician(), samples.men("a1 a2 a3 a4 a5 a6 a7 a8 ap"))
    before = shown_figures(json.parse(head.get("/seasons/1985").body).at("totals"))
    expect refused_problems(head, men, agu_1985)
      == ["{OldUpload.lost_steal.game} AGU a9 not_on_roster"]
    expect put_roster(head, men + samples.men("a9"), agu_1985).status() == 200

    season = head.get("/seasons/1985")
    expect season.int_at("games.size") == 1 and season.json_at("games.0.outdated") == "true"
    expect shown_figures(json.parse(season.body).at("totals")) == before
  })
}

test "every other refusal comes before off_roster" with scenarios {
  with_data(old_data, () => {
    head = statistician()
    expect put_roster(head, samples.men("l1 l2 l3 l4 l5 l6 l7 l8 l9 lp")).status() == 200
    misspelled = upload(head, [samples.short_game("pena")]).text_at("id")
    enter(head, [samples.short_game()])
    expect accept(head, misspelled) == ["superseded"]

    for game in [first_game, OldUpload.lost_steal.game] { withdraw(head, game) }
    expect put_roster(head, [pena]).status() == 200
    expect accept(head, OldUpload.late_run.id(head)) == ["outdated", "withdrawn"]
    enter(head, [misprinted_game()], expecting: ["not_sound"])
  })
}

test "of a game and a roster that it doesn't fit, sent at once, just one gets in" with scenarios {
  with_server(() => {
    head = statistician()
    id = upload(head, [samples.short_game()]).text_at("id")
    (outcomes, status) = simulate(
      only: [],
      () => tasks.all(() => accept(head, id), () => put_roster(head, [pena]).status()),
    )
    expect (outcomes[0], status) is ("accepted", 409) | ("off_roster", 200)
  })
}

test "two men who share a spelling each get the games of their own days" with scenarios {
  with_server(() => {
    head = statistician()
    expect put_roster(head, two_penas("1985-11-04")).status() == 200
    games = [2, 3, 4, 5].map(day => example_on("1985-11-0{day}"))
    enter(head, games, expecting: ["accepted", "off_roster", "accepted", "accepted"])

    lines = lines_of(head, "LIC")
    expect lines["pena_1"].batting["H"] == 1 and lines["pena_2"].batting["H"] == 2
    expect not lines.has("pena")
  })
}

test "a man's code may be another's spelling on other days" with scenarios {
  with_server(() => {
    head = statistician()
    enter(head, [2, 3, 4].map(day => example_on("1985-11-0{day}")))
    men = replacing("pena", [
      Man { code: "r_pena", name: "Ramón", also: ["pena"], from: samples.date("1985-11-03") },
      Man { ..pena, also: ["r_pena"], to: samples.date("1985-11-02") },
    ])
    expect put_roster(head, men).status() == 200

    lines = lines_of(head, "LIC")
    expect lines["pena"].name == "Peña" and lines["pena"].batting["H"] == 1
    expect lines["r_pena"].name == "Ramón" and lines["r_pena"].batting["H"] == 2
  })
}

test "a roster regroups just its own season, and only until it's deleted" with scenarios {
  with_server(() => {
    head = statistician()
    vargas = Man { code: "a_vargas", name: "a_vargas", also: ["vargas"] }
    expect put_roster(head, replacing("vargas", [vargas]) + samples.men("bench")).status() == 200
    enter(head, [example.game(), respelled(example_on("1986-07-01"), "yan", "yann")])

    rostered = lines_of(head, "LIC")
    expect rostered.keys()[0] == "a_vargas" and rostered["a_vargas"].pitching["OUTS"] == 27
    expect not rostered.has("bench")
    expect lines_of(head, "LIC", 1986).has("vargas") and lines_of(head, "LIC", 1986).has("yann")
    expect not head.get("/seasons/1986").body.contains(`"name"`)

    expect head.delete(lic_1985).status() == 204
    expect lines_of(head, "LIC")["vargas"].pitching["OUTS"] == 27
    expect not head.get("/seasons/1985").body.contains(`"name"`)
  })
}
