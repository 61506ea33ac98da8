// A scorebook together with what its replay found. Only `check` can make one.
import server/store
import ./box_score { Disagreement }
import ./replay { ImpossiblePlay, Replay }
import ./scorebook { Scorebook }

// There are no figures to compare unless the replay reaches the end.
pub type Findings = impossible(ImpossiblePlay) | replayed(Replay, List<Disagreement>)

pub type CheckedGame { pub readonly book: Scorebook, pub readonly findings: Findings }
pub CheckedGame is store.Row

pub fn check(take book: Scorebook) -> CheckedGame {
  claim if result.is_sound() {
    result.findings is :replayed(played, _)
      and box_score.team_agrees(result.book.visitor, played.tally)
      and box_score.team_agrees(result.book.home, played.tally)
  }

  played = replay.replay(book) catch e { return CheckedGame { book, findings: :impossible(e) } }
  disagreements = box_score.disagreements(book.visitor, played.tally)
    + box_score.disagreements(book.home, played.tally)

  CheckedGame { book, findings: :replayed(played, disagreements) }
}

pub fn CheckedGame.is_sound(self) -> Bool {
  @findings is :replayed(_, disagreements) and disagreements.is_empty()
}
