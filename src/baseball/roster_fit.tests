import ./roster { Man }
import ./samples
import ./scorebook { Scorebook }

const starters = "a1 a2 a3 a4 a5 a6 a7 a8 a9 ap"

// The visitors' problems, as in "a9 not_on_roster".
fn found(men: List<Man>, book: Scorebook) -> List<Text> {
  problems(Roster(men), "AGU", checked_game.check(book)).map(it => "{it.player} {it.kind.name}")
}

test "every starter and substitute has to be on the roster, even one who is in no play" {
  var book = samples.short_game()
  expect found(samples.men(starters), book).is_empty()

  book.plays = book.plays[..3]
    + ["B1 PITCHER AGU unused", "B1 PITCHER AGU closer", "B1 SUB AGU glove for a1", "B1 l1 HR"]
  expect found(samples.men("a1 a2 a3 a4 a5 a6 a7 a8 closer"), book)
    == ["a9 not_on_roster", "ap not_on_roster", "glove not_on_roster", "unused not_on_roster"]
}

test "a code that's only in the box score didn't take part" {
  var book = samples.short_game()
  book.visitor.box.batting["nobody"] = samples.batting_line(0, 0, 0)
  expect found(samples.men(starters.replace("a2", "")), book) == ["a2 not_on_roster"]
}

test "each of the codes that spell one man is a problem" {
  men = [Man { code: "a", name: "A", also: ["ap", "a3", "a1", "unwritten"] }]
    + samples.men("a4 a5 a6 a7 a8 a9")
  expect found(men, samples.short_game())
    == ["a1 same_player", "a2 not_on_roster", "a3 same_player", "ap same_player"]
}

test "a game with an impossible play has no problems" {
  expect found(samples.men("nobody"), samples.game(["T1 a2 K"])).is_empty()
}
