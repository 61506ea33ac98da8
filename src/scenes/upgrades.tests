// Starting on the data of older releases, some of whose games are outdated.
import json
import server/scenarios
import /examples/example { respelled }
import /src/baseball/scorebook { Scorebook }
import /src/main { with_data }
import ./helpers/fixtures { OldUpload, clashing_data, corrected_data, old_data }
import ./helpers/inputs { first_game, misspelled_game }
import ./helpers/replies { counted_games, expect_counted_once, home_runs, lines_of, total_of }
import ./helpers/requests { accept, accept_game, enter, statistician, upload, withdraw }

test "a game that was sound only by the old rules can't be accepted" with scenarios {
  with_data(old_data, () => {
    (head, stored) = (statistician(), OldUpload.late_run)
    id = stored.id(head)
    expect accept_game(head, id, stored.game) == "409 outdated"
    expect accept(head, id) == ["outdated", "accepted"]

    shown = head.get("/uploads/{id}")
    expect shown.text_at("games.0.verdict") == "sound"
    expect shown.json_at("games.0.outdated") == "true"
    expect shown.json_at("games.0.score") == `{"AGU":1,"LIC":0}`
    expect shown.text_at("games.1.verdict") == "sound"
    expect shown.json_at("games.1.outdated") == "false"
    expect stored.details(head).json_at("report") == shown.json_at("games.0")

    again = upload(head, [stored.book(head)])
    expect again.text_at("games.0.verdict") == "impossible_play"
    expect again.int_at("games.0.impossible_play.line") == 5
    expect again.json_at("games.0.outdated") == "false"
  })
}

test "an accepted game counts with its old figures until it's replaced" with scenarios {
  with_data(old_data, () => {
    (head, stored) = (statistician(), OldUpload.lost_steal)
    expect head.get("/seasons/1985").json_at("games.0.outdated") == "true"
    expect total_of(head, "AGU", "a2", "R") == 1 and total_of(head, "AGU", "a2", "SB") == 0
    expect accept(head, stored.id(head)) == ["already_accepted"]
    expect accept_game(head, stored.id(head), stored.game) == "200 already_accepted"

    enter(head, [stored.book(head)], expecting: ["replaced"])
    expect head.get("/seasons/1985").json_at("games.0.outdated") == "false"
    expect total_of(head, "AGU", "a2", "SB") == 1
    expect accept(head, stored.id(head)) == ["superseded"]
  })
}

test "an outdated game can be withdrawn, and then neither route brings it back" with scenarios {
  with_data(old_data, () => {
    (head, stored) = (statistician(), OldUpload.lost_steal)
    withdraw(head, stored.game)
    expect accept(head, stored.id(head)) == ["withdrawn"]
    expect accept_game(head, stored.id(head), stored.game) == "409 outdated"
    expect head.get("/seasons/1985").int_at("totals.size") == 0
  })
}

test "a game that only the old rules refused has to be uploaded again" with scenarios {
  with_data(old_data, () => {
    (head, stored) = (statistician(), OldUpload.refused_steal)
    expect stored.details(head).text_at("report.verdict") == "impossible_play"
    expect stored.details(head).json_at("report.outdated") == "true"
    expect accept(head, stored.id(head)) == ["not_sound"]
    expect upload(head, [stored.book(head)]).text_at("games.0.verdict") == "sound"
  })
}

test "a stored game keeps a date that would now be refused" with scenarios {
  with_data(old_data, () => {
    (head, stored) = (statistician(), OldUpload.misdated)
    expect head.get("/seasons/2985").json_at("games.0.outdated") == "false"
    expect home_runs(head, 2985) == ["diaz 1", "zapata 1"]
    expect head.delete("/seasons/2985/games/{stored.game}").status() == 204
    expect accept_game(head, stored.id(head), stored.game) == "200 accepted"
  })
}

// The games in `clashing_data`.
const stored_games: List<Text> = [
  first_game,
  misspelled_game,
  "1985-11-03-AGU-LIC-1",
  "1985-11-04-AGU-LIC-1",
]

test "every game that an older release accepted still counts" with scenarios {
  with_data(clashing_data, () => {
    head = statistician()
    expect counted_games(head) == stored_games
    expect total_of(head, "AGU", "abreu", "H") == 4
  })
}

test "a stored game with a passed runner, or an earned run after an error, is outdated"
    with scenarios {
  with_data(clashing_data, () => {
    head = statistician()
    season = head.get("/seasons/1985")
    expect List.filled_by(4, index => season.json_at("games.{index}.outdated"))
      == ["false", "false", "true", "true"]
    expect lines_of(head, "LIC")["lp"].pitching["ER"] == 2

    details = head.get("/uploads/{season.text_at("games.3.upload")}/games/{stored_games[3]}")
    enter(head, [json.decode<Scorebook>(details.json_at("scorebook"))], expecting: ["replaced"])
    expect lines_of(head, "LIC")["lp"].pitching["ER"] == 1
  })
}

test "an older release's correction still counts, and the scorebook that it replaced is still stale"
    with scenarios {
  with_data(corrected_data, () => {
    head = statistician()
    expect_counted_once(head)
    expect total_of(head, "LIC", "yann", "R") == 1

    enter(head, [example.game()], expecting: ["stale"])
    enter(head, [respelled(example.game(), "LIC", "LICEY")], expecting: ["double_booked"])
  })
}
