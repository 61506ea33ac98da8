// A scorebook together with what its replay found. Only `check` can make findings, but for a stored
// game that may have been an older release's `check`.
import time
import server/store
import ./box_score { Disagreement }
import ./game_facts
import ./replay { ImpossiblePlay, Replay }
import ./scorebook { GameNumber, Scorebook }
import ./tally { Player, Stat }

// There are no figures to compare unless the replay reaches the end.
pub type Findings = impossible(ImpossiblePlay) | replayed(Replay, List<Disagreement>)

pub type CheckedGame { pub readonly book: Scorebook, pub readonly findings: Findings }
pub CheckedGame is store.Row

pub fn check(take book: Scorebook) -> CheckedGame {
  // The findings are those of this very scorebook.
  claim identical(result.book, book)
  claim match result.findings {
    :replayed(played, _) => replay.replay(book) returns again and identical(played, again)
    :impossible(play) => replay.replay(book) fails again and play == again
  }

  // It's sound exactly when every play is possible, and both box scores are right and complete.
  claim result.is_sound()
    == (result.findings is :replayed(played, _)
      and box_score.team_agrees(book.visitor, played.tally)
      and box_score.team_agrees(book.home, played.tally)
      and box_score.leaves_nobody_out(book.visitor, played.tally)
      and box_score.leaves_nobody_out(book.home, played.tally))

  // So what the replay claims is true of a sound game. Above all, it's whole, and it adds up.
  claim if result.is_sound() {
    result.findings is :replayed(played, _)
      and (game_facts.is_finished(played.halves, book.innings) or book.called)
      and game_facts.both_add_up(played.tally, book.visitor.team, book.home.team, played.halves)
  }

  played = replay.replay(book) catch e { return CheckedGame { book, findings: :impossible(e) } }
  disagreements = box_score.disagreements(book.visitor, played.tally)
    + box_score.disagreements(book.home, played.tally)

  CheckedGame { book, findings: :replayed(played, disagreements) }
}

// The same game under another date and number, which make no difference to its replay.
pub fn CheckedGame.moved_to(self, date: time.Date, number: GameNumber) -> CheckedGame {
  CheckedGame { book: Scorebook { ..@book, date, number }, findings: @findings }
}

pub fn CheckedGame.is_sound(self) -> Bool {
  @findings is :replayed(_, disagreements) and disagreements.is_empty()
}

// Whether this program's rules would give its scorebook another verdict, or a player another
// figure. It replays the game, so a change to the scoring needs no version number or migration.
pub fn CheckedGame.is_outdated(self) -> Bool {
  claim result == not @agrees_with(check(@book))

  today = check(@book)
  match (@findings, today.findings) {
    (:impossible(_), :impossible(_)) => false
    (:replayed(stored, _), :replayed(played, _)) =>
      @is_sound() != today.is_sound() or not stored.tally.has_same_figures(played.tally)
    else => true
  }
}

pub proof fn new_game_is_not_outdated(book: Scorebook) {
  claim if check(book) returns game { not game.is_outdated() }
}

// Whether two checks gave the same verdict, and gave every player the same figures.
pub spec fn CheckedGame.agrees_with(self, other: CheckedGame) -> Bool {
  match (@findings, other.findings) {
    (:impossible(_), :impossible(_)) => true
    (:replayed(ours, _), :replayed(theirs, _)) => @is_sound() == other.is_sound()
      and every player: Player, stat: Stat {
        ours.tally.count(player, stat) == theirs.tally.count(player, stat)
      }
    else => false
  }
}
