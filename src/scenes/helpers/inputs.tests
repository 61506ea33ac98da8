// The games and rosters that the scenes send.
import /examples/example
import /src/baseball/roster { Man }
import /src/baseball/samples
import /src/baseball/scorebook { Scorebook }

// The id of the example, and of `samples.short_game`.
pub const first_game = "1985-11-02-AGU-LIC-1"

// The id of the example with LICEY for LIC.
pub const misspelled_game = "1985-11-02-AGU-LICEY-1"

// A short game, which `hero` wins with a home run.
pub fn game_on(date: Str, hero: Str) -> Scorebook {
  Scorebook { ..samples.short_game(hero), date: samples.date(date) }
}

// The second game of a doubleheader, with an impossible second play.
pub fn impossible_game() -> Scorebook {
  Scorebook { ..samples.game(["T1 a1 S", "T1 a2 BB", "T1 a9 K"]), number: 2 }
}

// A third game, in whose box score a1 has a hit that the plays don't give him.
pub fn misprinted_game() -> Scorebook {
  var book = Scorebook { ..samples.short_game(), number: 3 }
  book.visitor.box.batting["a1"] = samples.batting_line(1, 0, 1)
  book
}

pub fn example_on(date: Str) -> Scorebook {
  Scorebook { ..example.game(), date: samples.date(date) }
}

// The example, with a second hit for Ortiz in place of the error that he reached on.
pub fn correction() -> Scorebook {
  var book = example.game()
  book.plays[27] = "B4 ortiz S5"
  book.plays[28] = "B4 pena D8 1-H"
  book.home.box.batting["ortiz"]["H"] = 2
  book.visitor.box.pitching["jimenez"]["H"] = 7
  book.visitor.box.pitching["jimenez"]["ER"] = 2
  book
}

pub const pena = Man { code: "pena", name: "Peña" }
pub const yan = Man { code: "yan", name: "yan" }

// Everyone who plays for LIC in the example.
pub fn plain_roster() -> List<Man> {
  samples.men("mejia nunez ortiz")
    + [pena]
    + samples.men("quezada reyes sosa tavarez urena vargas yan zapata")
}

// The plain roster, with these men in place of one.
pub fn replacing(code: Str, men: List<Man>) -> List<Man> {
  plain_roster().flat_map(man => if man.code == code { men } else { [man] })
}

// One Peña leaves after the example's game, and another comes on this day.
pub fn two_penas(second_from: Str) -> List<Man> {
  replacing("pena", [
    Man { code: "pena_1", name: "Tony", also: ["pena"], to: samples.date("1985-11-02") },
    Man { code: "pena_2", name: "Ramón", also: ["pena"], from: samples.date(second_from) },
  ])
}
