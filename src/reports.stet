// What clients are told about a checked game. These types are apart from the stored ones, so that
// either can change without the other.
import json { Json }
import ./baseball/box_score { Disagreement }
import ./baseball/checked_game { CheckedGame }
import ./baseball/fault { FaultKind }
import ./baseball/replay
import ./baseball/roster_fit { Problem }
import ./baseball/scorebook { Scorebook }
import ./baseball/tally { Player, Section, Stat, Tally }
import ./state { State }

pub type Verdict = sound | impossible_play | totals_disagree

// `text` is left out if the scorebook stops too soon, since there's no such line.
pub data PlayReport { line: Int, text: Text?, kind: FaultKind, reason: Text }

pub type DisagreementKind = wrong_figure | missing_line | did_not_play

pub data DisagreementReport {
  team: Text,
  player: Text,
  section: Section,
  kind: DisagreementKind,
  column: Text? = none,
  printed: Int? = none,
  replayed: Int? = none,
}

// `outdated` and `roster_problems` are judged now, and the other fields are as they were stored.
pub data GameReport {
  game: Text,
  verdict: Verdict,
  outdated: Bool,
  impossible_play: PlayReport? = none,
  score: Map<Text, Int>? = none,  // by team, with the visitors first
  disagreements: List<DisagreementReport> = [],
  roster_problems: List<Problem> = [],
}

pub GameReport is Json

pub fn game_report(state: State, checked: CheckedGame) -> GameReport {
  report_of(state, checked, checked.is_outdated())
}

// For a game that has just been checked, which needn't be replayed again.
pub fn new_game_report(state: State, checked: CheckedGame) -> GameReport {
  report_of(state, checked, outdated: false)
}

fn report_of(state: State, checked: CheckedGame, outdated: Bool) -> GameReport {
  book = checked.book
  match checked.findings {
    :impossible(play) => GameReport {
      game: book.game_id(),
      verdict: :impossible_play,
      outdated,
      impossible_play: PlayReport {
        line: play.line,
        text: book.plays.get(play.line - 1),
        kind: play.fault.kind,
        reason: play.fault.reason,
      },
    }
    :replayed(played, disagreements) => GameReport {
      game: book.game_id(),
      verdict: if checked.is_sound() { :sound } else { :totals_disagree },
      outdated,
      score: Map.of_pairs([
        (book.visitor.team, replay.runs_of(replay.visitor, played.halves)),
        (book.home.team, replay.runs_of(replay.home, played.halves)),
      ]),
      disagreements: disagreements.map(disagreement_report),
      roster_problems: state.roster_problems(checked),
    }
  }
}

fn disagreement_report(found: Disagreement) -> DisagreementReport {
  report = DisagreementReport {
    team: found.player.team,
    player: found.player.code,
    section: found.section,
    kind: :wrong_figure,
  }

  match found.difference {
    :figure(stat, printed, replayed) => DisagreementReport {
      ..report,
      column: stat.column,
      printed,
      replayed,
    }
    :missing_line => DisagreementReport { ..report, kind: :missing_line }
    :did_not_play => DisagreementReport { ..report, kind: :did_not_play }
  }
}

pub data HalfInningReport { half: Text, batters: Int, outs: Int, runs: Int, left_on_base: Int }

// The figures are by column. `pitching` is left out for someone who didn't pitch. Only a rostered
// team's season totals have a `name`.
pub data PlayerReport {
  team: Text,
  player: Text,
  name: Text? = none,
  batting: Map<Text, Int>,
  pitching: Map<Text, Int>?,
}

pub PlayerReport is Json

// It has the scorebook as it was uploaded, for a scorer to correct.
pub data GameDetails {
  report: GameReport,
  half_innings: List<HalfInningReport> = [],
  players: List<PlayerReport> = [],
  scorebook: Scorebook,
}

pub GameDetails is Json

pub fn game_details(state: State, checked: CheckedGame) -> GameDetails {
  var details = GameDetails { report: game_report(state, checked), scorebook: checked.book }
  :replayed(played, _) = checked.findings else return details

  details.players = player_reports(played.tally)
  for index, half in played.halves {
    details.half_innings.push(HalfInningReport {
      half: "{replay.frame_at(index)}",
      batters: half.batters,
      outs: half.outs,
      runs: half.runs,
      left_on_base: half.left_on_base(),
    })
  }

  details
}

pub spec fn PlayerReport.is_of(self, player: Player) -> Bool {
  @team == player.team and @player == player.code
}

// What a client reads under a figure's heading, taking a section that's left out as all 0.
pub spec fn PlayerReport.shown(self, stat: Stat) -> Int? {
  match stat.section {
    :batting => @batting.get(stat.column)
    :pitching => if @pitching is some(columns) { columns.get(stat.column) } else { 0 }
  }
}

// What a client gets by adding up one column of a team's lines.
pub spec fn column_sum(lines: [PlayerReport], team: Text, stat: Stat) -> Int {
  lines.sum(line => if line.team == team { line.shown(stat) else 0 } else { 0 })
}

pub fn player_reports(figures: Tally) -> List<PlayerReport> {
  claim every line in result {
    every stat: Stat {
      line.shown(stat) == figures.count(Player { team: line.team, code: line.player }, stat)
    }
  }

  claim every player: Player, stat: Stat {
    if figures.count(player, stat) != 0 {
      any line in result { line.is_of(player) }
    }
  }

  claim result.all_distinct(line => (line.team, line.player))

  claim every team: Text, stat: Stat {
    column_sum(result, team, stat) == figures.total(:team(team), stat)
  }

  players = figures.players()
  lines = players.map(player => player_report(figures, player))
  prove every team: Text, stat: Stat {
    column_sum(lines, team, stat) == figures.total(:team(team), stat)
  } by {
    tally.players_add_up(figures, players, team, stat)
  }

  lines
}

fn player_report(figures: Tally, player: Player) -> PlayerReport {
  claim result.is_of(player)
  claim every stat: Stat { result.shown(stat) == figures.count(player, stat) }

  has_pitched = figures.has_figures(player, :pitching)
  PlayerReport {
    team: player.team,
    player: player.code,
    batting: columns(figures, player, :batting),
    pitching: if has_pitched { columns(figures, player, :pitching) } else { none },
  }
}

fn columns(figures: Tally, player: Player, section: Section) -> Map<Text, Int> {
  claim every stat: Stat {
    if stat.section == section { result.get(stat.column) == figures.count(player, stat) }
  }

  var counts = Map<Text, Int>()
  for done, stat in Stat.all {
    invariant every other: Stat {
      if Int(other) < done and other.section == section {
        counts.get(other.column) == figures.count(player, other)
      }
    }

    if stat.section == section { counts[stat.column] = figures.count(player, stat) }
  }

  counts
}
