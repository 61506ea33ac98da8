// Uploading games, and reading what was found.
import json
import server/scenarios { Reply, anonymous, kill, move_clock, start }
import /examples/example
import /src/baseball/drawn
import /src/baseball/model { Half }
import /src/baseball/samples
import /src/baseball/scorebook { Scorebook }
import /src/main { with_server }
import ./helpers/inputs { example_on, first_game, game_on, impossible_game, misprinted_game }
import ./helpers/replies { shown_figures }
import ./helpers/requests { scorer, statistician, upload }

test "an upload needs a scorer, a game, and no game twice" with scenarios {
  with_server(() => {
    ana = scorer("ana")
    expect upload(anonymous(), [samples.short_game()]).status() == 401
    expect upload(ana, []).status() == 400
    expect upload(ana, [samples.short_game(), samples.game([])]).status() == 400
  })
}

test "an upload holds at most 200 games, of 1,000 lines of 200 bytes" with scenarios {
  with_server(() => {
    (head, line) = (statistician(), "x".repeat(200))
    games = List.filled_by(201, n => game_on("{1900 + n / 2}-11-0{n % 2 + 1}", "l1"))
    too_many = upload(head, games)
    expect too_many.status() == 400 and too_many.text_at("field") == "games"

    // A Scorebook can't hold these lines, so they're put into its JSON.
    no_plays = json.object().put("games", [samples.game([])]).finish()
    for (lines, field) in [
      (List.filled(1_001, line), "games[0].plays"),
      (List.filled(1, line + "x"), "games[0].plays[0]"),
    ] {
      reply = head.post("/uploads", no_plays.replace(`"plays":[]`, `"plays":` + json.encode(lines)))
      expect reply.status() == 400 and reply.text_at("field") == field
    }

    expect head.get("/uploads").int_at("uploads.size") == 0

    longest = upload(head, [samples.game(List.filled(1_000, line))])
    expect longest.status() == 201 and longest.int_at("games.0.impossible_play.line") == 1
    expect longest.text_at("games.0.impossible_play.kind") == "unreadable"
  })
}

test "an upload is refused whole if a game is dated before 1900, or after today" with scenarios {
  with_server(() => {
    head = statistician()
    for date in ["2985-11-02", "1899-12-31", "2027-03-02"] {  // A scene begins on 2027-03-01.
      reply = upload(head, [example.game(), example_on(date)])
      expect reply.status() == 400 and reply.text_at("field") == "games[1].date"
    }

    expect head.get("/uploads").int_at("uploads.size") == 0
    for date in ["1900-01-01", "2027-03-01"] {
      reply = upload(head, [example.game(), example_on(date)])
      expect reply.text_at("games.1.verdict") == "sound"
    }
  })
}

test "tomorrow's date is taken from midnight in UTC" with scenarios {
  with_server(() => {
    midnight = samples.date("2027-03-02").start_of_day()
    move_clock(midnight - Moment.from_ms(scenarios.checkpoint().at) - 10s)
    head = statistician()
    expect upload(head, [example_on("2027-03-02")]).text_at("field") == "games[0].date"
    move_clock(10s)
    expect upload(head, [example_on("2027-03-02")]).status() == 201
  })
}

test "an upload is saved once for each idempotency key, even across a crash" with scenarios {
  with_server(() => {
    ana = scorer("ana").with_header("idempotency-key", "k")
    first = upload(ana, [samples.short_game()])
    expect first.status() == 201

    kill()
    start([])
    expect upload(ana, [samples.short_game()]).text_at("id") == first.text_at("id")
  })
}

test "each game of an upload gets its own report" with scenarios {
  with_server(() => {
    var misprinted = misprinted_game()
    misprinted.home.box.batting = Map.of_pairs([("nobody", samples.batting_line(0, 0, 0))])
    reply = upload(scorer("ana"), [samples.short_game(), impossible_game(), misprinted])

    expect reply.text_at("games.0.verdict") == "sound"
    expect reply.json_at("games.0.score") == `{"AGU":0,"LIC":1}`

    expect reply.text_at("games.1.verdict") == "impossible_play"
    expect reply.json_at("games.1.impossible_play")
      == `{"line":2,"text":"T1 a2 BB","kind":"two_runners_on_base",`
        + `"reason":"a2 and a1 are both on first"}`

    expect reply.text_at("games.2.verdict") == "totals_disagree"
    expect reply.json_at("games.2.disagreements")
      == `[{"team":"AGU","player":"a1","section":"batting","kind":"wrong_figure",`
        + `"column":"H","printed":1,"replayed":0},`
        + `{"team":"LIC","player":"nobody","section":"batting","kind":"did_not_play"},`
        + `{"team":"LIC","player":"l1","section":"batting","kind":"missing_line"}]`
  })
}

test "a game that stops too soon has no line to quote, and no figures" with scenarios {
  with_server(() => {
    (head, whole) = (statistician(), example.game())
    created = upload(head, [Scorebook { ..whole, plays: whole.plays[..6] }])
    expect created.json_at("games.0.impossible_play")
      == `{"line":7,"kind":"unfinished","reason":"the plays stop in B1, before the game is over"}`
    expect not created.body.contains(`"score"`)

    game = head.get("/uploads/{created.text_at("id")}/games/{first_game}")
    expect game.json_at("half_innings") == "[]" and game.json_at("players") == "[]"
  })
}

test "anyone on the team can read an upload again, and see how a game was replayed" with scenarios {
  with_server(() => {
    created = upload(scorer("ana"), [samples.short_game(), impossible_game()])
    (id, beto) = (created.text_at("id"), scorer("beto"))
    expect beto.get("/uploads/{id}").body == created.body
    expect anonymous().get("/uploads/{id}").status() == 401
    expect beto.get("/uploads/nothing").status() == 404
    expect beto.get("/uploads/{id}/games/nothing").status() == 404

    game = beto.get("/uploads/{id}/games/{first_game}")
    expect game.json_at("scorebook") == json.encode(samples.short_game())
    expect game.json_at("half_innings")
      == `[{"half":"T1","batters":3,"outs":3,"runs":0,"left_on_base":0},`
        + `{"half":"B1","batters":1,"outs":0,"runs":1,"left_on_base":0}]`
    expect game.text_at("players.10.player") == "l1" and game.int_at("players.10.batting.HR") == 1
    expect game.text_at("players.19.player") == "lp" and game.int_at("players.19.pitching.SO") == 1
    expect not game.json_at("players.10").contains("pitching")
  })
}

test "a game's replay shows the model's figures, half innings and score" with scenarios {
  with_server(() => {
    (head, game) = (statistician(), drawn.game(1, 9))
    id = upload(head, [game.book]).text_at("id")
    reply = json.parse(head.get("/uploads/{id}/games/{first_game}").body)
    expect shown_figures(reply.at("players")) == game.model.figures
    expect reply.at("half_innings").items().map(half => Half {
      batters: half.at("batters").int(),
      outs: half.at("outs").int(),
      runs: half.at("runs").int(),
      left_on_base: half.at("left_on_base").int(),
    }) == game.model.halves

    expect reply.at("report").at("score").decode<Map<Text, Int>>()
      == Map.of(game.model.clubs, club => (club.team, club.score))
  })
}

test "uploads are listed in pages, with the newest first" with scenarios {
  with_server(() => {
    ana = scorer("ana")
    older = upload(ana, [samples.short_game(), impossible_game(), misprinted_game()]).text_at("id")
    newer = upload(ana, [samples.short_game()]).text_at("id")

    first = ana.get("/uploads?limit=1")
    expect first.int_at("uploads.size") == 1 and first.text_at("uploads.0.id") == newer
    second = ana.get("/uploads?limit=1&from={first.text_at("next")}")
    expect second.text_at("uploads.0.id") == older and second.text_at("uploads.0.scorer") == "ana"
    expect second.int_at("uploads.0.games") == 3 and second.int_at("uploads.0.sound") == 1
  })
}

fn listed_ids(page: Reply) -> List<Text> {
  json.parse(page.body).at("uploads").items().map(it => it.at("id").text())
}

test "a page has 50 uploads, unless it's given a limit from 1 to 200" with scenarios {
  with_server(() => {
    head = statistician()
    ids = List.filled_by(51, _ => upload(head, [samples.short_game()]).text_at("id")).reversed()

    first = head.get("/uploads")
    expect listed_ids(first) == ids[..50]
    last = head.get("/uploads?from={first.text_at("next")}")
    expect listed_ids(last) == ids[50..] and not last.body.contains(`"next"`)

    expect listed_ids(head.get("/uploads?limit=200")) == ids
    for limit in [0, 201] {
      reply = head.get("/uploads?limit={limit}")
      expect reply.status() == 400 and reply.text_at("field") == "limit"
    }
  })
}
