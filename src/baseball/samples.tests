// Games and rosters for the tests of several modules.
import time
import ./roster { Man }
import ./scorebook { BoxScore, Lines, PrintedLine, Scorebook, TeamSheet }

// The visitors bat a1 to a9, with ap pitching, and the home team l1 to l9, with lp.
pub fn sheet(team: Str, letter: Str) -> TeamSheet {
  TeamSheet {
    team,
    lineup: List.filled_by(9, i => "{letter}{i + 1}"),
    pitcher: "{letter}p",
    box: BoxScore { batting: Map() },
  }
}

pub fn date(text: Str) -> time.Date { time.Date.parse(text) else panic("that isn't a date") }

// A game that's scheduled for one inning.
pub fn game(take plays: Lines) -> Scorebook {
  Scorebook {
    date: date("1985-11-02"),
    innings: 1,
    visitor: sheet("AGU", "a"),
    home: sheet("LIC", "l"),
    plays,
  }
}

// A called game of plays such as "a1 S,a2 K", with no box score. A line is in T1 unless it begins
// with B1.
pub fn called_game(plays: Str) -> Scorebook {
  lines: Lines =
    plays.split(',').map(line => if line.starts_with("B1") { "{line}" } else { "T1 {line}" })
  Scorebook { ..game(lines), called: true }
}

pub fn batting_line(at_bats: Int, runs: Int, hits: Int) -> PrintedLine {
  Map.of_pairs([("AB", at_bats), ("R", runs), ("H", hits)])
}

// A sound game, which the home team wins 1 to 0 on a home run by its first batter, `hero`.
pub fn short_game(hero: Str = "l1") -> Scorebook {
  var book = game(["T1 a1 K", "T1 a2 G63", "T1 a3 F8", "B1 {hero} HR"])
  book.home.lineup[0] = hero
  book.home.box.batting[hero] = batting_line(1, 1, 1)
  for code in ["a1", "a2", "a3"] { book.visitor.box.batting[code] = batting_line(1, 0, 0) }
  book
}

// A man for each of these words, who has it as his code and his name.
pub fn men(codes: Str) -> List<Man> { codes.words().map(code => Man { code, name: code }) }
