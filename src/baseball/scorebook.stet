// One game as a scorer enters it, before anything has been checked but its shape. Its parts say
// which game it is, which season that's in, and whether two scorebooks are the same.
part scorebook/game_id, scorebook/season, scorebook/fingerprint

import json { Json }
import time
import ./tally { Section }

const capitals = ascii_set_where(c => c is 'A'..='Z')
const player_characters = ascii_set_where(c => c is 'a'..='z' | '0'..='9' | '_')

pub type TeamCode = Text
  where 2 <= it.size <= 8 and it.skip(0, capitals) == it.size, "must be 2 to 8 capital letters"

// A code names a player within his team. It has one spelling, so that "Peña" and "pena" can't end
// up as two lines of the season totals.
pub type PlayerCode = Text
  where 1 <= it.size <= 32 and it.skip(0, player_characters) == it.size,
    "must be 1 to 32 of a-z, 0-9 and _"

pub type GameNumber = Int where 1 <= it <= 3
pub type Innings = Int where 1 <= it <= 9
pub type Line = Text where it.size <= 200
pub type Lines = List<Line> where it.size <= 1_000

pub type BattingOrder = List<PlayerCode>
  where it.size == 9 and Set.of(it).size == 9, "must be nine different players"

pub type Figure = Int where 0 <= it <= 9_999

// One player's printed figures, by column. Old box scores print only a few of the columns.
pub type PrintedLine = Map<Text, Figure>

pub type PrintedLines = Map<PlayerCode, PrintedLine>

type BattingLines = PrintedLines
  where has_only_columns_of(it, :batting), "has a column that isn't one of batting's",
    it.all((_, line) => line.has("AB") and line.has("R") and line.has("H")),
    "must have AB, R and H for each player"

type PitchingLines = PrintedLines
  where has_only_columns_of(it, :pitching), "has a column that isn't one of pitching's",
    it.all((_, line) => line.has("OUTS")), "must have OUTS for each player"

fn has_only_columns_of(lines: PrintedLines, section: Section) -> Bool {
  columns = section.stats().map(stat => stat.column)
  lines.all((_, line) => line.all((column, _) => columns.has(column)))
}

// One team's part of the box score. `pitching` is empty if none was printed.
pub data BoxScore { batting: BattingLines, pitching: PitchingLines = Map() }

// If the pitcher isn't in the lineup, the team is using a designated hitter.
pub data TeamSheet { team: TeamCode, lineup: BattingOrder, pitcher: PlayerCode, box: BoxScore }

pub data Scorebook {
  date: time.Date,
  number: GameNumber = 1,  // 2 for the second game of a doubleheader
  innings: Innings = 9,    // how many were scheduled
  called: Bool = false,    // whether it was stopped early, as for rain or a curfew
  visitor: TeamSheet,
  home: TeamSheet,
  plays: Lines,
} where visitor.team != home.team, "must have two different teams"

pub Scorebook is Json

pub fn Scorebook.has_team(self, team: Str) -> Bool { @visitor.team == team or @home.team == team }
