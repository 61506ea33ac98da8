// Runs the real server on a simulated network, disk and clock. The tests here try every route, and
// those on one subject are in scenes/.
import server/access_test { Customer }
import server/request_search
import server/scenarios
import ./baseball/samples
import ./scenes/helpers/inputs { game_on, impossible_game, two_penas }
import ./scenes/helpers/requests {
  accept, agu_1985, enter, move, put_roster, scorer, statistician, upload, withdraw,
}

const head_settings: [Str] = ["STATISTICIAN_NAME=head", "STATISTICIAN_PASSWORD=head password"]

pub fn with_server(scene: fn()) { scenarios.run(main, settings: head_settings, scene) }

// Starts the server on one of the folders in fixtures/.
pub fn with_data(saved: [(Str, [u8])], scene: fn()) {
  paths = saved.map(file => "data/{file.0}")
  var files = List<(Str, [u8])>()
  for index, path in paths { files.push((path, saved[index].1)) }
  scenarios.run(main, settings: head_settings, files: files, scene)
}

// Everyone is on one team and reads the same games, so the next two tests are about roles. They
// find each route by themselves.
fn set_up_scorer(name: Str) -> Customer {
  (head, person) = (statistician(), scorer(name))
  id = upload(person, [samples.short_game(name), impossible_game()]).text_at("id")
  _ = accept(head, id)
  _ = upload(person, [samples.short_game("pena")])

  // This shows the tests a move that works, and leaves its date free for the next scorer's.
  enter(head, [game_on("1985-11-09", name)], by: person)
  expect move(head, "1985-11-09-AGU-LIC-1", `{"date":"1985-11-10","number":2}`).status() == 200
  withdraw(head, "1985-11-10-AGU-LIC-2")

  // TOR has no games, so a roster that the tests make up for it is never refused.
  expect put_roster(head, two_penas("1985-11-04"), "/seasons/1985/rosters/TOR").status() == 200
  expect put_roster(head, samples.men("a1 a2 a3 a4 a5 a6 a7 a8 a9 ap"), agu_1985).status() == 200
  Customer {
    people: [person],
    staff: [head],
    staff_only: [
      "/scorers/*",
      "POST /uploads/:id/accept",
      "POST /uploads/:id/games/:game/accept",
      "DELETE /seasons/:season/games/:game",
      "POST /seasons/:season/games/:game/move",
      "PUT DELETE /seasons/:season/rosters/:team",
    ],
  }
}

test "scorers can't use the head statistician's routes, and strangers see nothing" with scenarios {
  set_time_limit(5m)
  access_test.run(with_server, set_up_scorer, [
    :shared("GET /uploads/*"),
    :shared("GET /seasons/*"),
  ])
}

test "no sequence of requests breaks a rule" (seed: request_search.Seed) with scenarios {
  set_time_limit(5m)
  request_search.run(with_server, seed, set_up_scorer)
}
