// Changing an accepted game's date or number.
import json
import tasks
import server/scenarios { kill, move_clock, start }
import /examples/example { respelled }
import /src/baseball/samples
import /src/main { with_data, with_server }
import ./helpers/fixtures { OldUpload, old_data }
import ./helpers/inputs { example_on, first_game, game_on, replacing, two_penas }
import ./helpers/replies {
  counted_games, expect_counted_once, home_runs, lines_of, problems_at, total_of,
}
import ./helpers/requests {
  accept, accept_game, enter, move, put_roster, refused_move, scorer, statistician, to_date, upload,
  withdraw,
}

test "a move takes a game to its new season, in an upload of the statistician's" with scenarios {
  with_server(() => {
    (head, ana) = (statistician(), scorer("ana"))
    (wrong, right) = ("1985-01-04-AGU-LIC-1", "1986-01-04-AGU-LIC-1")
    first = enter(head, [example_on("1985-01-04")], by: ana)
    totals = ana.get("/seasons/1984").json_at("totals")

    reply = move(head, wrong, to_date("1986-01-04"), 1984)
    id = reply.text_at("upload")
    expect reply.status() == 200
    expect reply.body
      == json.object().put("game", right).put("season", 1985).put("upload", id).finish()
    kill()
    start([])

    expect ana.get("/seasons").json_at("seasons") == `[{"season":1985,"games":1}]`
    expect ["G", "AB", "H"].map(it => total_of(ana, "LIC", "mejia", it)) == [1, 4, 2]
    expect ana.get("/seasons/1985").json_at("totals") == totals

    listed = ana.get("/uploads")
    expect listed.text_at("uploads.0.id") == id and listed.text_at("uploads.0.scorer") == "head"
    expect ["games", "sound", "accepted"].map(it => listed.int_at("uploads.0.{it}")) == [1, 1, 1]
    expect ana.get("/uploads/{id}/games/{right}").json_at("scorebook")
      == json.encode(example_on("1986-01-04"))
    expect head.delete("/uploads/{id}").status() == 409

    expect ana.get("/uploads/{first}/games/{wrong}").text_at("scorebook.date") == "1985-01-04"
    expect ana.delete("/uploads/{first}").status() == 204
  })
}

test "a move parts a doubleheader, and keeps whichever field is left out" with scenarios {
  with_server(() => {
    (head, ana) = (statistician(), scorer("ana"))
    first = enter(head, [example.game()], by: ana)
    enter(head, [respelled(example.game(), "yan", "yann")], by: ana, expecting: ["replaced"])

    expect move(head, first_game, `{"number":2}`).text_at("game") == "1985-11-02-AGU-LIC-2"
    expect accept_game(head, first, first_game) == "200 accepted"
    expect total_of(ana, "LIC", "mejia", "H") == 4
    expect total_of(ana, "LIC", "yan", "R") == 1 and total_of(ana, "LIC", "yann", "R") == 1

    expect move(head, "1985-11-02-AGU-LIC-2", to_date("1985-11-03")).text_at("game")
      == "1985-11-03-AGU-LIC-2"
  })
}

test "a move withdraws every version under the old id, but not a later upload's" with scenarios {
  with_server(() => {
    (head, ana, book) = (statistician(), scorer("ana"), example.game())
    ids = [enter(head, [book], by: ana), upload(ana, [book]).text_at("id")]
    expect_counted_once(ana)

    for (game, date, outcome) in [
      (first_game, "1985-11-03", "withdrawn"),
      ("1985-11-03-AGU-LIC-1", "1985-11-02", "superseded"),
    ] {
      expect move(head, game, to_date(date)).status() == 200
      expect_counted_once(ana)
      for id in ids { expect accept(head, id) == [outcome] }
      expect_counted_once(ana)
    }

    enter(head, [book], by: ana, expecting: ["replaced"])
    expect_counted_once(ana)
  })
}

test "a move withdraws the older versions even after the clock is set back" with scenarios {
  with_server(() => {
    enter(statistician(), [samples.short_game("pena")])
    waiting = upload(statistician(), [samples.short_game("alou")]).text_at("id")
    kill()
    move_clock(-24h)
    start([])

    head = statistician()
    expect move(head, first_game, `{"number":2}`).status() == 200
    expect accept(head, waiting) == ["withdrawn"]
  })
}

test "a game can't be moved onto an accepted one, even itself" with scenarios {
  with_server(() => {
    (head, ana) = (statistician(), scorer("ana"))
    for date in ["1985-11-02", "1985-11-03"] { enter(head, [example_on(date)], by: ana) }
    for body in [`{"date":"1985-11-03"}`, `{"date":"1985-11-02","number":1}`, `{}`] {
      expect refused_move(head, first_game, body) == "409 id_taken"
    }

    withdraw(head, "1985-11-03-AGU-LIC-1")
    expect move(head, first_game, to_date("1985-11-03")).status() == 200
  })
}

test "a move needs the statistician, an accepted game, and an upload's date and number"
    with scenarios {
  with_server(() => {
    (head, ana) = (statistician(), scorer("ana"))
    enter(head, [example.game()], by: ana)
    for date in ["1899-12-31", "1985-02-30", "2027-03-02"] {  // A scene begins on 2027-03-01.
      expect refused_move(head, first_game, to_date(date)) == "400 date"
    }

    expect refused_move(head, first_game, `{"date":null,"number":2}`) == "400 date"
    for body in [`{"number":0}`, `{"number":4}`, `{"number":null}`] {
      expect refused_move(head, first_game, body) == "400 number"
    }

    for body in [to_date("1985-11-03"), to_date("1899-12-31"), `{"number":0}`] {
      expect refused_move(head, first_game, body, 1984) == "404 not_found"
    }

    expect refused_move(ana, first_game, to_date("1985-11-03")) == "403 forbidden"

    expect move(head, first_game, to_date("2027-03-01")).int_at("season") == 2026
    expect move(head, "2027-03-01-AGU-LIC-1", to_date("1900-01-01"), 2026).int_at("season") == 1899
    expect head.delete("/seasons/1899/games/1900-01-01-AGU-LIC-1").status() == 204
    expect refused_move(head, "1900-01-01-AGU-LIC-1", to_date("1985-11-03"), 1899)
      == "404 not_found"
  })
}

test "a stored game whose date would now be refused has to be given a new one" with scenarios {
  with_data(old_data, () => {
    (head, game) = (statistician(), OldUpload.misdated.game)
    for body in [`{"number":2}`, `{}`] { expect refused_move(head, game, body, 2985) == "400 date" }
    expect move(head, game, to_date("1985-11-02"), 2985).status() == 200
    expect head.get("/seasons").json_at("seasons") == `[{"season":1985,"games":2}]`
    expect total_of(head, "LIC", "mejia", "H") == 2
  })
}

test "an outdated game can't be moved until it's replaced" with scenarios {
  with_data(old_data, () => {
    (head, stored) = (statistician(), OldUpload.lost_steal)
    expect refused_move(head, stored.game, to_date("1985-11-07")) == "409 outdated"
    expect refused_move(head, stored.game, `{}`) == "409 id_taken"

    enter(head, [stored.book(head)], expecting: ["replaced"])
    expect move(head, stored.game, to_date("1985-11-07")).status() == 200
  })
}

test "a moved game has to fit the rosters of its new day, and counts for that day's men"
    with scenarios {
  with_server(() => {
    head = statistician()
    enter(head, [example.game()])
    expect put_roster(head, two_penas("1985-11-04")).status() == 200
    expect put_roster(head, replacing("yan", []), "/seasons/1986/rosters/LIC").status() == 200

    for (date, player) in [("1985-11-03", "pena"), ("1986-07-01", "yan")] {
      expect refused_move(head, first_game, to_date(date)) == "409 off_roster"
      expect problems_at(move(head, first_game, to_date(date)), "problems")
        == ["{date}-AGU-LIC-1 LIC {player} not_on_roster"]
    }

    expect move(head, first_game, to_date("1985-11-04")).status() == 200
    expect total_of(head, "LIC", "pena_2", "H") == 1 and not lines_of(head, "LIC").has("pena_1")
  })
}

// This runs many times, with a crash, a power loss or a disk fault at each write in turn.
test "whatever fails, a move is made wholly or not at all" with scenarios {
  with_server(() => {
    head = statistician()
    id = enter(head, [game_on("1985-11-02", "pena")])
    reply = simulate(() => move(head, first_game, `{"number":2}`))

    found = (counted_games(head), head.get("/uploads").int_at("uploads.size"))
    if found != (["1985-11-02-AGU-LIC-2"], 2) {
      expect found == ([first_game], 1) and reply.end is not :status(200)
      expect move(head, first_game, `{"number":2}`).status() == 200
    }

    expect accept(head, id) == ["withdrawn"]
    expect home_runs(head, 1985) == ["pena 1"]
  })
}

test "of two moves at once, from one id or to one id, just one is made" with scenarios {
  with_server(() => {
    (head, second_game) = (statistician(), "1985-11-03-AGU-LIC-1")
    enter(head, [game_on("1985-11-02", "pena")])
    enter(head, [game_on("1985-11-03", "alou")])
    (other, date, refusal) = each((first_game, "1985-11-05", 404), (second_game, "1985-11-04", 409))
    statuses = simulate(
      only: [],
      () => tasks.all(
        () => move(head, first_game, to_date("1985-11-04")).status(),
        () => move(head, other, to_date(date)).status(),
      ),
    )

    expect statuses == (200, refusal) or statuses == (refusal, 200)
    expect home_runs(head, 1985) == ["alou 1", "pena 1"]
    expect head.get("/uploads").int_at("uploads.size") == 3
  })
}

test "a game counts once if it's moved while its correction is accepted" with scenarios {
  with_server(() => {
    head = statistician()
    enter(head, [samples.short_game("pena")])
    corrected = upload(head, [samples.short_game("alou")]).text_at("id")
    (outcomes, status) = simulate(
      only: [],
      () => tasks.all(
        () => accept(head, corrected),
        () => move(head, first_game, `{"number":2}`).status(),
      ),
    )

    expect status == 200 and counted_games(head) == ["1985-11-02-AGU-LIC-2"]
    expect (outcomes, home_runs(head, 1985)) is (["replaced"], ["alou 1"])
      | (["withdrawn"], ["pena 1"])
  })
}
