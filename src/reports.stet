// What clients are told about a checked game. These types are apart from the stored ones, so that
// either can change without the other.
import json { Json }
import ./baseball/box_score { Disagreement }
import ./baseball/checked_game { CheckedGame }
import ./baseball/fault { FaultKind }
import ./baseball/replay
import ./baseball/tally { Section }

pub type Verdict = sound | impossible_play | totals_disagree

// `text` is left out if the scorebook stops too soon, since there's no such line.
pub data PlayReport { line: Int, text: Text?, kind: FaultKind, reason: Text }

pub type DisagreementKind = wrong_figure | missing_line | did_not_play

pub data DisagreementReport {
  team: Text,
  player: Text,
  section: Section,
  kind: DisagreementKind,
  column: Text? = none,
  printed: Int? = none,
  replayed: Int? = none,
}

pub data GameReport {
  game: Text,
  verdict: Verdict,
  impossible_play: PlayReport? = none,
  score: Map<Text, Int>? = none,  // by team, with the visitors first
  disagreements: List<DisagreementReport> = [],
}

pub GameReport is Json

pub fn game_report(checked: CheckedGame) -> GameReport {
  book = checked.book
  match checked.findings {
    :impossible(play) => GameReport {
      game: book.game_id(),
      verdict: :impossible_play,
      impossible_play: PlayReport {
        line: play.line,
        text: book.plays.get(play.line - 1),
        kind: play.fault.kind,
        reason: play.fault.reason,
      },
    }
    :replayed(played, disagreements) => GameReport {
      game: book.game_id(),
      verdict: if checked.is_sound() { :sound } else { :totals_disagree },
      score: Map.of_pairs([
        (book.visitor.team, replay.runs_of(replay.visitor, played.halves)),
        (book.home.team, replay.runs_of(replay.home, played.halves)),
      ]),
      disagreements: disagreements.map(disagreement_report),
    }
  }
}

fn disagreement_report(found: Disagreement) -> DisagreementReport {
  report = DisagreementReport {
    team: found.player.team,
    player: found.player.code,
    section: found.section,
    kind: :wrong_figure,
  }

  match found.difference {
    :figure(stat, printed, replayed) => DisagreementReport {
      ..report,
      column: stat.column,
      printed,
      replayed,
    }
    :missing_line => DisagreementReport { ..report, kind: :missing_line }
    :did_not_play => DisagreementReport { ..report, kind: :did_not_play }
  }
}
