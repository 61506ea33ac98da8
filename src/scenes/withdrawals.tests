// Withdrawing games, and passing over the withdrawn and stale ones when a whole upload is accepted.
import tasks
import server/scenarios { kill, move_clock, start }
import /examples/example { respelled }
import /src/baseball/samples
import /src/main { with_data, with_server }
import ./helpers/fixtures { clashing_data }
import ./helpers/inputs { correction, example_on, first_game, game_on, impossible_game, replacing }
import ./helpers/replies { expect_counted_once, home_runs, total_of }
import ./helpers/requests {
  accept, accept_game, enter, move, put_roster, scorer, statistician, to_date, upload, withdraw,
}

test "a withdrawn game leaves the totals, and its upload can then be discarded" with scenarios {
  with_server(() => {
    (head, ana, beto) = (statistician(), scorer("ana"), scorer("beto"))
    games = [samples.short_game(), impossible_game()]
    id = enter(head, games, by: ana, expecting: ["accepted", "not_sound"])
    expect ana.get("/uploads").int_at("uploads.0.accepted") == 1
    expect ana.delete("/uploads/{id}").text_at("error") == "has_accepted_games"
    expect ana.delete("/seasons/1985/games/{first_game}").status() == 403
    expect home_runs(ana, 1985) == ["l1 1"]

    expect head.delete("/seasons/1985/games/{first_game}").status() == 204
    expect head.delete("/seasons/1985/games/{first_game}").status() == 404
    expect ana.get("/seasons/1985").int_at("totals.size") == 0

    expect beto.delete("/uploads/{id}").status() == 403
    expect ana.delete("/uploads/{id}").status() == 204
    expect ana.get("/uploads/{id}/games/{first_game}").status() == 404
  })
}

test "a withdrawn game comes back by its own route, and not with its upload" with scenarios {
  with_server(() => {
    (head, misdated) = (statistician(), "1985-11-20-AGU-LIC-1")
    wrong = enter(head, [example_on("1985-11-20")])
    enter(head, [example.game()])
    withdraw(head, misdated)
    kill()
    start([])

    expect accept(head, wrong) == ["withdrawn"]
    expect total_of(head, "AGU", "abreu", "H") == 2

    expect accept_game(head, wrong, misdated) == "200 accepted"
    expect total_of(head, "AGU", "abreu", "H") == 4
    expect accept(head, wrong) == ["already_accepted"]
  })
}

test "a withdrawal covers the earlier versions, and outlasts its upload" with scenarios {
  with_server(() => {
    head = statistician()
    book = example.game()
    ids = [book, book, correction()].map(it => upload(head, [it]).text_at("id"))
    expect accept(head, ids[0]) == ["accepted"] and accept(head, ids[1]) == ["replaced"]
    withdraw(head, first_game)
    expect head.delete("/uploads/{ids[1]}").status() == 204

    expect accept(head, ids[0]) == ["withdrawn"]
    expect accept(head, ids[2]) == ["accepted"]
    expect accept(head, ids[0]) == ["superseded"]
  })
}

test "withdrawing an earlier version leaves a later one withdrawn" with scenarios {
  with_server(() => {
    head = statistician()
    ids = ["pena", "alou"].map(hero => upload(head, [samples.short_game(hero)]).text_at("id"))
    for id in reverse ids {
      expect accept_game(head, id, first_game) == "200 accepted"
      withdraw(head, first_game)
    }

    expect accept(head, ids[1]) == ["withdrawn"]
    expect accept_game(head, ids[0], first_game) == "200 accepted"
    expect accept(head, ids[1]) == ["withdrawn"]
    expect home_runs(head, 1985) == ["pena 1"]
  })
}

test "a withdrawal doesn't cover a later upload after the clock is set back" with scenarios {
  with_server(() => {
    first = enter(statistician(), [samples.short_game()])
    withdraw(statistician(), first_game)
    expect statistician().delete("/uploads/{first}").status() == 204
    kill()
    move_clock(-24h)
    start([])

    head = statistician()
    enter(head, [samples.short_game("pena")])
  })
}

test "a game stays out if it's withdrawn while its upload is accepted again" with scenarios {
  with_server(() => {
    head = statistician()
    id = upload(head, [game_on("1985-11-02", "pena"), game_on("1985-11-03", "alou")]).text_at("id")
    expect accept_game(head, id, first_game) == "200 accepted"
    (outcomes, _) =
      simulate(only: [], () => tasks.all(() => accept(head, id), () => withdraw(head, first_game)))
    expect outcomes is ["already_accepted" | "withdrawn", "accepted"]
    expect home_runs(head, 1985) == ["alou 1"]
  })
}

test "an old file doesn't undo a correction, except by the game's own route" with scenarios {
  with_server(() => {
    head = statistician()
    first = head.post("/uploads", example.upload_json.utf8_lossy()).text_at("id")
    expect accept(head, first) == ["accepted"]
    enter(head, [correction()], expecting: ["replaced"])
    expect head.delete("/uploads/{first}").status() == 204
    kill()
    start([])

    // Unlike the example's file, this is sent with its defaults written out.
    var unmended = example.game()
    unmended.home.box.batting =
      Map.of(unmended.home.box.batting.entry_list().reversed(), it => (it.key, it.value))
    id = enter(head, [unmended, example_on("1986-11-03")], expecting: ["stale", "accepted"])
    expect total_of(head, "LIC", "ortiz", "H") == 2

    expect accept_game(head, id, first_game) == "200 replaced"
    expect total_of(head, "LIC", "ortiz", "H") == 1
    enter(head, [example.game()], expecting: ["replaced"])
    enter(head, [correction()], expecting: ["stale"])
  })
}

test "an old file doesn't undo a move or a withdrawal" with scenarios {
  with_server(() => {
    (head, book, game) = (statistician(), example_on("1985-01-04"), "1985-01-04-AGU-LIC-1")
    first = enter(head, [book])
    expect move(head, game, to_date("1986-01-04"), 1984).status() == 200
    expect accept(head, first) == ["withdrawn"]
    enter(head, [book], expecting: ["stale"])
    expect_counted_once(head)

    expect move(head, "1986-01-04-AGU-LIC-1", to_date("1985-01-04")).status() == 200
    expect head.delete("/seasons/1984/games/{game}").status() == 204
    enter(head, [book], expecting: ["stale"])
    enter(head, [respelled(example_on("1985-01-04"), "yan", "yann")])
  })
}

test "a scorebook that counted at the upgrade becomes stale, which comes before off_roster"
    with scenarios {
  with_data(clashing_data, () => {
    head = statistician()
    enter(head, [respelled(example.game(), "yan", "yann")], expecting: ["replaced"])
    men = replacing("yan", samples.men("yann l1 l2 l3 l4 l5 l6 l7 l8 l9 lp"))
    expect put_roster(head, men).status() == 200
    enter(head, [example.game()], expecting: ["stale"])
  })
}
