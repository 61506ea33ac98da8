// Compares a printed box score with the figures that the replay gives.
import ./scorebook { PrintedLine, PrintedLines, TeamSheet }
import ./tally { Player, Section, Stat, Tally }

pub type Difference =
  | figure(stat: Stat, printed: Int, replayed: Int)
  | missing_line  // He did something in the game, and the box score leaves him out.
  | did_not_play  // For a pitching line, it's enough that he didn't pitch.

pub data Disagreement { player: Player, section: Section, difference: Difference }

pub fn disagreements(sheet: TeamSheet, replayed: Tally) -> List<Disagreement> {
  claim result.is_empty() == (team_agrees(sheet, replayed) and leaves_nobody_out(sheet, replayed))

  compare_section(sheet.box.batting, sheet.team, :batting, replayed)
    + compare_section(sheet.box.pitching, sheet.team, :pitching, replayed)
    + missing_lines(sheet, replayed)
}

// Everyone with a batting line was in the game, everyone with a pitching line pitched, and each
// printed figure is the replay's.
pub spec fn team_agrees(sheet: TeamSheet, replayed: Tally) -> Bool {
  section_agrees(sheet.box.batting, sheet.team, :batting, replayed)
    and section_agrees(sheet.box.pitching, sheet.team, :pitching, replayed)
}

// Whoever has a batting or running figure has a line, and so does every pitcher, if any has one.
pub spec fn leaves_nobody_out(sheet: TeamSheet, replayed: Tally) -> Bool {
  every player: Player {
    player.team != sheet.team or has_his_lines(player, sheet, replayed)
  }
}

spec fn has_his_lines(player: Player, sheet: TeamSheet, replayed: Tally) -> Bool {
  every stat: Stat {
    if stat != :games and replayed.count(player, stat) != 0 {
      match stat.section {
        :batting => sheet.box.batting.has(player.code)
        :pitching => sheet.box.pitching.has(player.code) or sheet.box.pitching.is_empty()
      }
    }
  }
}

spec fn section_agrees(lines: PrintedLines, team: Text, section: Section, replayed: Tally) -> Bool {
  every code, line in lines { agrees(line, Player { team, code }, section, replayed) }
}

spec fn agrees(line: PrintedLine, player: Player, section: Section, replayed: Tally) -> Bool {
  took_part = match section {
    :batting => replayed.count(player, :games) != 0
    :pitching => replayed.count(player, :games_pitched) != 0
  }

  took_part and every stat: Stat {
    column_agrees(line, section, stat, replayed.count(player, stat))
  }
}

spec fn column_agrees(line: PrintedLine, section: Section, stat: Stat, count: Int) -> Bool {
  if stat.section == section and line.get(stat.column) is some(printed) {
    printed == count
  } else {
    true
  }
}

fn compare_section(
  lines: PrintedLines,
  team: Text,
  section: Section,
  replayed: Tally,
) -> List<Disagreement> {
  claim result.is_empty() == section_agrees(lines, team, section, replayed)

  var found = List<Disagreement>()
  for code, line in lines {
    found.append(compare_line(line, Player { team, code }, section, replayed))
  }

  found
}

fn compare_line(
  line: PrintedLine,
  player: Player,
  section: Section,
  replayed: Tally,
) -> List<Disagreement> {
  claim result.is_empty() == agrees(line, player, section, replayed)

  games = if section == :pitching { Stat.games_pitched } else { Stat.games }
  if replayed.count(player, games) == 0 {
    return [Disagreement { player, section, difference: :did_not_play }]
  }

  var found = List<Disagreement>()
  for done, stat in Stat.all {
    invariant found.is_empty() == every other: Stat {
      if Int(other) < done {
        column_agrees(line, section, other, replayed.count(player, other))
      }
    }

    count = replayed.count(player, stat)
    if stat.section == section and line.get(stat.column) is some(printed) and printed != count {
      found.push(Disagreement { player, section, difference: :figure(stat, printed, count) })
    }
  }

  found
}

fn missing_lines(sheet: TeamSheet, replayed: Tally) -> List<Disagreement> {
  claim result.is_empty() == leaves_nobody_out(sheet, replayed)

  var found = List<Disagreement>()
  players = replayed.players()
  for done, player in players {
    invariant found.is_empty() == every earlier in players[..done] {
      earlier.team != sheet.team or has_his_lines(earlier, sheet, replayed)
    }

    if player.team == sheet.team { found.append(lines_missing_for(player, sheet, replayed)) }
  }

  found
}

// Box scores often leave out a substitute who only fielded, so just appearing doesn't need a line.
fn lines_missing_for(player: Player, sheet: TeamSheet, replayed: Tally) -> List<Disagreement> {
  claim result.is_empty() == has_his_lines(player, sheet, replayed)

  var found = List<Disagreement>()
  if replayed.has_figures(player, :batting) and not sheet.box.batting.has(player.code) {
    found.push(Disagreement { player, section: :batting, difference: :missing_line })
  }

  pitching = sheet.box.pitching
  if replayed.has_figures(player, :pitching)
      and not pitching.is_empty()
      and not pitching.has(player.code) {
    found.push(Disagreement { player, section: :pitching, difference: :missing_line })
  }

  found
}
