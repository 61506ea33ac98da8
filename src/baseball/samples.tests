// Games for the tests of several modules.
import time
import ./scorebook { Lines, Scorebook, TeamSheet }

// The visitors bat a1 to a9, with ap pitching, and the home team l1 to l9, with lp.
pub fn sheet(team: Str, letter: Str) -> TeamSheet {
  TeamSheet { team, lineup: List.filled_by(9, i => "{letter}{i + 1}"), pitcher: "{letter}p" }
}

pub fn date(text: Str) -> time.Date { time.Date.parse(text) else panic("that isn't a date") }

// A game that's scheduled for one inning.
pub fn game(take plays: Lines) -> Scorebook {
  Scorebook {
    date: date("1985-11-02"),
    innings: 1,
    visitor: sheet("AGU", "a"),
    home: sheet("LIC", "l"),
    plays,
  }
}

// The home team wins 1 to 0 on its first batter's home run.
pub fn short_game() -> Scorebook { game(["T1 a1 K", "T1 a2 G63", "T1 a3 F8", "B1 l1 HR"]) }
