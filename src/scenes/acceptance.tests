// Accepting games, and replacing them with corrections.
import tasks
import server/scenarios { kill, move_clock, start }
import /src/baseball/samples
import /src/main { with_server }
import ./helpers/inputs { first_game, game_on, impossible_game, misprinted_game }
import ./helpers/replies { home_runs }
import ./helpers/requests { accept, enter, scorer, statistician, upload }

test "the head statistician accepts an upload's sound games, and no others" with scenarios {
  with_server(() => {
    (head, ana) = (statistician(), scorer("ana"))
    id = upload(ana, [samples.short_game(), impossible_game(), misprinted_game()]).text_at("id")
    expect ana.post("/uploads/{id}/accept", "").status() == 403
    expect ana.post("/uploads/{id}/games/{first_game}/accept", "").status() == 403
    expect head.post("/uploads/nothing/accept", "").status() == 404

    expect accept(head, id) == ["accepted", "not_sound", "not_sound"]
    expect accept(head, id) == ["already_accepted", "not_sound", "not_sound"]
    refused = head.post("/uploads/{id}/games/1985-11-02-AGU-LIC-3/accept", "")
    expect refused.status() == 409 and refused.text_at("error") == "not_sound"
  })
}

test "a corrected game replaces its earlier version, and not the other way around" with scenarios {
  with_server(() => {
    (head, ana) = (statistician(), scorer("ana"))
    first = upload(ana, [samples.short_game()]).text_at("id")
    corrected = upload(ana, [samples.short_game("pena")]).text_at("id")

    expect head.post("/uploads/{first}/games/{first_game}/accept", "").text_at("outcome")
      == "accepted"
    expect accept(head, corrected) == ["replaced"]
    expect accept(head, first) == ["superseded"]
    expect head.post("/uploads/{first}/games/{first_game}/accept", "").status() == 409
  })
}

test "a correction still replaces its earlier version after the clock is set back" with scenarios {
  with_server(() => {
    enter(statistician(), [samples.short_game()])
    kill()
    move_clock(-24h)
    start([])

    head = statistician()
    enter(head, [samples.short_game("pena")], expecting: ["replaced"])
  })
}

test "a season's totals are those of its accepted games, as last corrected" with scenarios {
  with_server(() => {
    (head, ana) = (statistician(), scorer("ana"))
    games = [
      game_on("1985-11-02", "pena"),
      game_on("1986-01-09", "pena"),
      game_on("1986-10-30", "mota"),
    ]
    id = upload(ana, games + [misprinted_game()]).text_at("id")
    expect ana.get("/seasons/1985").body == `{"season":1985,"games":[],"totals":[]}`

    _ = accept(head, id)
    expect home_runs(ana, 1985) == ["pena 2"] and home_runs(ana, 1986) == ["mota 1"]

    corrected = upload(ana, [game_on("1986-01-09", "alou")]).text_at("id")
    expect home_runs(ana, 1985) == ["pena 2"]
    _ = accept(head, corrected)
    expect home_runs(ana, 1985) == ["alou 1", "pena 1"]

    season = ana.get("/seasons/1985")
    expect season.text_at("games.0.upload") == id and season.text_at("games.1.upload") == corrected
    expect season.text_at("totals.0.player") == "a1" and season.int_at("totals.0.batting.G") == 2
    expect ana.get("/seasons").json_at("seasons")
      == `[{"season":1985,"games":2},{"season":1986,"games":1}]`
  })
}

test "a correction wins, whichever acceptance comes first" with scenarios {
  with_server(() => {
    (head, ana) = (statistician(), scorer("ana"))
    ids = ["pena", "alou"].map(hero => upload(ana, [samples.short_game(hero)]).text_at("id"))
    outcomes = simulate(only: [], () => tasks.map_index(2, index => accept(head, ids[index])[0]))
    expect outcomes == ["accepted", "replaced"] or outcomes == ["superseded", "accepted"]
    expect home_runs(ana, 1985) == ["alou 1"]
  })
}

test "an upload is either accepted or discarded when both are asked at once" with scenarios {
  with_server(() => {
    (head, ana) = (statistician(), scorer("ana"))
    id = upload(ana, [samples.short_game()]).text_at("id")
    statuses = simulate(only: [], () => tasks.map_index(2, index => {
      reply = if index == 0 {
        head.post("/uploads/{id}/accept", "")
      } else {
        ana.delete("/uploads/{id}")
      }

      reply.status()
    }))

    expect statuses == [200, 409] or statuses == [404, 204]
    expect home_runs(ana, 1985).size == if statuses[0] == 200 { 1 } else { 0 }
  })
}

// This runs many times, with a crash, a power loss or a disk fault at each write in turn.
test "whatever fails, a set of corrections counts wholly or not at all" with scenarios {
  with_server(() => {
    (head, ana) = (statistician(), scorer("ana"))
    ids = ["pena", "alou"].map(hero => {
      upload(ana, [game_on("1985-11-02", hero), game_on("1985-11-03", hero)]).text_at("id")
    })

    _ = accept(head, ids[0])
    reply = simulate(() => head.post("/uploads/{ids[1]}/accept", ""))
    expect home_runs(ana, 1985) == ["alou 2"]
      or (home_runs(ana, 1985) == ["pena 2"] and reply.end is not :status(200))

    _ = accept(head, ids[1])
    expect home_runs(ana, 1985) == ["alou 2"]
  })
}
