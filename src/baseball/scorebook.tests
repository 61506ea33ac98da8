import ./samples

test "a game keeps its id when home and visitor are swapped, but a doubleheader has two" {
  book = samples.short_game()
  expect book.game_id() == "1985-11-02-AGU-LIC-1"
  expect Scorebook { ..book, visitor: book.home, home: book.visitor }.game_id() == book.game_id()
  expect Scorebook { ..book, number: 2 }.game_id() == "1985-11-02-AGU-LIC-2"
}

test "a scorebook of the wrong shape isn't read" {
  text = json.encode(samples.short_game())
  expect json.try_decode<Scorebook>(text) == samples.short_game()

  (right, wrong) = each(
    (`"a2"`, `"a1"`),
    (`"a2",`, ""),
    (`"a2"`, `"Peña"`),
    (`"AGU"`, `"LIC"`),
    (`"AGU"`, `"agu"`),
    ("11-02", "11-31"),
    (`"AB":1,`, ""),
    (`"AB":1,`, `"AB":-1,`),
    (`"AB":1,`, `"AB":1,"ER":0,`),
    (`"AB":1,`, `"AB":1,"AB":2,`),
    (`"a2":`, `"a1":`),
  )
  expect json.try_decode<Scorebook>(text.replace(right, wrong)) is none
}

fn season_of(date: Str) -> Int {
  Scorebook { ..samples.short_game(), date: samples.date(date) }.season()
}

test season_of {
  "1985-06-30" => 1984
  "1985-07-01" => 1985
  "1985-12-31" => 1985
  "1986-01-01" => 1985
}
