import codec
import random
import ./drawn
import ./samples

test "a game keeps its id when home and visitor are swapped, but a doubleheader has two" {
  book = samples.short_game()
  expect book.game_id() == "1985-11-02-AGU-LIC-1"
  expect Scorebook { ..book, visitor: book.home, home: book.visitor }.game_id() == book.game_id()
  expect Scorebook { ..book, number: 2 }.game_id() == "1985-11-02-AGU-LIC-2"
}

test "an id gives back its date and number, with each of its teams" {
  date = each("1985-11-02", "0985-01-31")
  book = Scorebook { ..samples.short_game(), date: samples.date(date), number: 2 }
  expect bookings(book.game_id())
    == (Booking { date, team: "AGU", number: "2" }, Booking { date, team: "LIC", number: "2" })
}

test "a scorebook of the wrong shape isn't read" {
  text = json.encode(samples.short_game())
  expect json.try_decode<Scorebook>(text) == samples.short_game()

  (right, wrong) = each(
    (`"a2"`, `"a1"`),
    (`"a2",`, ""),
    (`"a2"`, `"Peña"`),
    (`"AGU"`, `"LIC"`),
    (`"AGU"`, `"agu"`),
    ("11-02", "11-31"),
    (`"AB":1,`, ""),
    (`"AB":1,`, `"AB":-1,`),
    (`"AB":1,`, `"AB":1,"ER":0,`),
    (`"AB":1,`, `"AB":1,"AB":2,`),
    (`"a2":`, `"a1":`),
  )
  expect json.try_decode<Scorebook>(text.replace(right, wrong)) is none
}

fn shuffled(lines: PrintedLines, edit rng: random.Rng) -> PrintedLines {
  var figures =
    lines.keys().flat_map(player => lines[player].keys().map(column => (player, column)))
  rng.shuffle(edit figures)

  var mixed: PrintedLines = Map()
  for (player, column) in figures {
    mixed.get_or_insert(player, Map())[column] = lines[player][column]
  }

  mixed
}

test "a fingerprint ignores the order of a box score's players and columns" (seed: u32) {
  book = drawn.game(seed, 1).book
  var rng = random.new(seed), mixed = copy book
  mixed.visitor.box.batting = shuffled(book.visitor.box.batting, edit rng)
  mixed.visitor.box.pitching = shuffled(book.visitor.box.pitching, edit rng)
  mixed.home.box.batting = shuffled(book.home.box.batting, edit rng)
  mixed.home.box.pitching = shuffled(book.home.box.pitching, edit rng)
  expect mixed.fingerprint() == book.fingerprint()
}

test "a scorebook that differs at all has another fingerprint" {
  (was, now) = each(
    ("11-02", "11-03"),
    (`"number":1`, `"number":2`),
    (`"innings":1`, `"innings":2`),
    ("false", "true"),
    ("AGU", "TOR"),
    (`"a8","a9"`, `"a9","a8"`),
    (`"lp"`, `"l9"`),
    (`"H":1`, `"H":2`),
    (`"H":0`, `"H":0,"SB":0`),
    (`"pitching":{}`, `"pitching":{"lp":{"OUTS":3}}`),
    ("G63", "G53"),
    ("T1 a1", "T1  a1"),
  )
  book = samples.short_game()
  expect json.decode<Scorebook>(json.encode(book).replace(was, now)).fingerprint()
    != book.fingerprint()
}

// If this fails, as it will if a field is added, every stale scorebook would be forgotten.
test "a fingerprint is the one that earlier releases saved" {
  expect codec.hex(samples.short_game().fingerprint())
    == "8f8c163db340b96cdf933b971c8ce8db99f36f1d9086b383aaac1d977de425cf"
}

fn season_of(date: Str) -> Int {
  Scorebook { ..samples.short_game(), date: samples.date(date) }.season()
}

test season_of {
  "1985-06-30" => 1984
  "1985-07-01" => 1985
  "1985-12-31" => 1985
  "1986-01-01" => 1985
}
