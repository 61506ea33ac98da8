// Keeping a team from having two games with one date and number.
import tasks
import server/scenarios
import /examples/example { respelled }
import /src/baseball/samples
import /src/baseball/scorebook { Scorebook, TeamSheet }
import /src/main { with_data, with_server }
import ./helpers/fixtures { clashing_data }
import ./helpers/inputs { correction, example_on, first_game, game_on, misspelled_game, pena }
import ./helpers/replies { counted_games, total_of }
import ./helpers/requests {
  accept, accept_game, enter, move, put_roster, refused_move, statistician, to_date, upload,
  withdraw,
}

test "a copy with a misspelled team is double-booked, by either route or a move" with scenarios {
  with_server(() => {
    (head, misspelled) = (statistician(), respelled(example.game(), "LIC", "LICEY"))
    id = enter(head, [misspelled, example.game()], expecting: ["accepted", "double_booked"])
    expect counted_games(head) == [first_game] and total_of(head, "AGU", "abreu", "H") == 2
    expect accept_game(head, id, misspelled_game) == "409 double_booked"

    second_game = "1985-11-02-AGU-LICEY-2"
    enter(head, [Scorebook { ..misspelled, number: 2 }])
    expect refused_move(head, second_game, `{"number":1}`) == "409 double_booked"
    withdraw(head, first_game)
    expect move(head, second_game, `{"number":1}`).status() == 200
  })
}

test "every other refusal comes before double_booked" with scenarios {
  with_server(() => {
    (head, misspelled) = (statistician(), respelled(example.game(), "LIC", "LICEY"))
    enter(head, [example.game()])
    enter(head, [respelled(example_on("1986-11-02"), "LIC", "LICEY")])
    expect put_roster(head, [pena], "/seasons/1985/rosters/LICEY").status() == 200
    enter(head, [misspelled], expecting: ["off_roster"])
    expect refused_move(head, "1986-11-02-AGU-LICEY-1", to_date("1985-11-02"), 1986)
      == "409 off_roster"
  })
}

test "games that already clash can be replaced, but can't begin to count again" with scenarios {
  with_data(clashing_data, () => {
    head = statistician()
    id = upload(head, [correction(), respelled(example.game(), "LIC", "LICEY")]).text_at("id")
    enter(head, [respelled(example.game(), "AGU", "TOR")], expecting: ["double_booked"])
    expect accept(head, id) == ["replaced", "replaced"]

    withdraw(head, misspelled_game)
    expect accept_game(head, id, misspelled_game) == "409 double_booked"
  })
}

test "of an acceptance and a move that would clash, sent at once, just one is made" with scenarios {
  with_server(() => {
    head = statistician()
    enter(head, [example_on("1985-11-03")])
    id = upload(head, [respelled(example.game(), "LIC", "LICEY")]).text_at("id")
    (outcomes, status) = simulate(
      only: [],
      () => tasks.all(
        () => accept(head, id),
        () => move(head, "1985-11-03-AGU-LIC-1", to_date("1985-11-02")).status(),
      ),
    )

    expect (outcomes[0], status) is ("accepted", 409) | ("double_booked", 200)
  })
}

table Team | code: Str {
  agu      | "AGU"
  lic      | "LIC"
  licey    | "LICEY"
  tor      | "TOR"
}

// A game between two of four teams, on one of two days.
data Matchup { visitor: Team, home: Team, is_next_day: Bool, is_second: Bool, ends_upload: Bool }
  where visitor != home

type Matchups = List<Matchup> where it.size <= 12

fn Matchup.book(self) -> Scorebook {
  book = game_on(if @is_next_day { "1985-11-03" } else { "1985-11-02" }, "l1")
  Scorebook {
    ..book,
    number: if @is_second { 2 } else { 1 },
    visitor: TeamSheet { ..book.visitor, team: @visitor.code },
    home: TeamSheet { ..book.home, team: @home.code },
  }
}

fn clash(one: Scorebook, other: Scorebook) -> Bool {
  (one.date, one.number) == (other.date, other.number)
    and (one.has_team(other.visitor.team) or one.has_team(other.home.team))
}

test "a game is accepted or moved just when its teams are free" (matchups: Matchups)
    with scenarios {
  with_server(() => {
    head = statistician()
    var counted = Map<Text, Scorebook>(), waiting = Map<Text, Scorebook>()
    var ever_counted = List<Scorebook>()
    for index, matchup in matchups {
      waiting[matchup.book().game_id()] = matchup.book()
      if not matchup.ends_upload and index < matchups.size - 1 { continue }

      var outcomes = List<Text>()
      for game in waiting.keys().sorted() {
        book = waiting[game]
        if ever_counted.has(book) and counted[game] != book {
          outcomes.push("stale")  // A copy with home and visitor swapped has replaced it.
        } else if not counted.has(game) and counted.any((_, other) => clash(book, other)) {
          outcomes.push("double_booked")
        } else {
          outcomes.push(if counted.has(game) { "replaced" } else { "accepted" })
          counted[game] = book
          ever_counted.push(book)
        }
      }

      enter(head, waiting.values(), expecting: outcomes)
      waiting.clear()
    }

    for game in counted.keys() {
      moved = Scorebook { ..counted[game], date: samples.date("1985-11-04"), number: 1 }
      reply = move(head, game, `{"date":"1985-11-04","number":1}`)
      if counted.has(moved.game_id()) {
        expect reply.text_at("error") == "id_taken"
      } else if counted.any((_, other) => clash(moved, other)) {
        expect reply.text_at("error") == "double_booked"
      } else {
        _ = counted.swap_remove(game)
        counted[moved.game_id()] = moved
      }

      expect counted_games(head) == counted.keys().sorted()
    }
  })
}
