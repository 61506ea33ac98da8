// What each route says when it won't let a game count.
import server/scenarios { Reply, TestClient }
import /examples/example { respelled }
import /src/baseball/roster { Man }
import /src/baseball/samples
import /src/baseball/scorebook { Scorebook }
import /src/main { with_data, with_server }
import ./helpers/fixtures { OldUpload, old_data }
import ./helpers/inputs {
  example_on, first_game, misprinted_game, misspelled_game, pena, replacing, yan,
}
import ./helpers/replies { problems_at }
import ./helpers/requests { enter, move, put_roster, statistician, to_date, upload }

// A 409's code and message.
fn conflict(reply: Reply) -> Text {
  expect reply.status() == 409
  "{reply.text_at("error")}: {reply.text_at("message")}"
}

fn by_own_route(head: TestClient, id: Str, game: Str) -> Reply {
  head.post("/uploads/{id}/games/{game}/accept", "")
}

test "a game's own route and a move each say why they refuse it" with scenarios {
  with_server(() => {
    (head, misspelled) = (statistician(), respelled(example.game(), "LIC", "LICEY"))
    id = upload(head, [example.game(), misspelled, misprinted_game()]).text_at("id")
    enter(head, [example.game(), example_on("1985-11-03"), Scorebook { ..misspelled, number: 2 }])

    expect conflict(by_own_route(head, id, "1985-11-02-AGU-LIC-3"))
      == "not_sound: the game isn't sound"
    expect conflict(by_own_route(head, id, first_game)) == "superseded: a later version is accepted"

    double_booked = "double_booked: a team has another game with that date and number"
    expect conflict(by_own_route(head, id, misspelled_game)) == double_booked
    expect conflict(move(head, "1985-11-02-AGU-LICEY-2", `{"number":1}`)) == double_booked

    expect conflict(move(head, first_game, to_date("1985-11-03")))
      == "id_taken: a game is already accepted under that date and number"
  })
}

test "a game's own route and a move both say to upload an outdated game again" with scenarios {
  with_data(old_data, () => {
    (head, waiting) = (statistician(), OldUpload.late_run)
    outdated = "outdated: the scoring has changed, so upload it again"
    expect conflict(by_own_route(head, waiting.id(head), waiting.game)) == outdated
    expect conflict(move(head, OldUpload.lost_steal.game, `{"number":2}`)) == outdated
  })
}

test "a game's own route, a move and a roster each have their own words for off_roster"
    with scenarios {
  with_server(() => {
    (head, next_game) = (statistician(), "1985-11-03-AGU-LIC-1")
    enter(head, [example.game()])
    men = replacing("pena", [Man { ..pena, to: samples.date("1985-11-02") }])
    expect put_roster(head, men).status() == 200

    accepted = by_own_route(head, upload(head, [example_on("1985-11-03")]).text_at("id"), next_game)
    expect conflict(accepted) == "off_roster: the game doesn't fit a roster"
    expect not accepted.body.contains("problems")

    moved = move(head, first_game, to_date("1985-11-03"))
    expect conflict(moved) == "off_roster: the game wouldn't fit a roster on that date"
    expect problems_at(moved, "problems") == ["{next_game} LIC pena not_on_roster"]

    put = put_roster(head, men.filter(man => man != yan))
    expect conflict(put) == "off_roster: an accepted game wouldn't fit this roster"
    expect problems_at(put, "problems") == ["{first_game} LIC yan not_on_roster"]
  })
}
