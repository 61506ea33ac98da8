// Reads one coded line of a scorebook, such as "T3 pena S8 2-H 1X3". README.md describes the code.
// Whether the line could have happened is for the other modules to say.
import ./scorebook { PlayerCode, TeamCode }

pub data Unreadable { reason: Text }

// Which half inning a line belongs to.
pub data Frame { inning: Int, is_bottom: Bool }

pub Frame is Shown {
  fn text(self) -> Text {
    if @is_bottom { "B{@inning}" } else { "T{@inning}" }
  }
}

pub type Origin = Int where 0 <= it <= 3  // 0 is the batter's box.
pub type Base = Int where 1 <= it <= 4

pub const home_plate = 4

pub type ResultKind = hit | award | reached | strikeout | grounded | caught

// How a batter's turn ends. `base` is where that puts him unless a move says otherwise, and is none
// if he's out.
pub table BatterResult | code: Str | kind: ResultKind | base: Base? | is_at_bat: Bool {
  single               | "S"       | :hit             | 1           | true
  double               | "D"       | :hit             | 2           | true
  triple               | "T"       | :hit             | 3           | true
  home_run             | "HR"      | :hit             | 4           | true
  walk                 | "BB"      | :award           | 1           | false
  intentional_walk     | "IBB"     | :award           | 1           | false
  hit_by_pitch         | "HBP"     | :award           | 1           | false
  interference         | "CI"      | :award           | 1           | false
  error                | "E"       | :reached         | 1           | true
  fielders_choice      | "FC"      | :reached         | 1           | true
  strikeout            | "K"       | :strikeout       | none        | true
  ground_out           | "G"       | :grounded        | none        | true
  sacrifice_bunt       | "SH"      | :grounded        | none        | false
  fly_out              | "F"       | :caught          | none        | true
  line_out             | "L"       | :caught          | none        | true
  pop_out              | "P"       | :caught          | none        | true
  sacrifice_fly        | "SF"      | :caught          | none        | false
}

// What moves the runners when the ball isn't hit.
pub table RunningEvent | code: Str {
  stolen_base          | "SB"
  caught_stealing      | "CS"
  pickoff              | "PO"
  wild_pitch           | "WP"
  passed_ball          | "PB"
  balk                 | "BK"
  other_advance        | "OA"
}

// A judgment of the scorer's about one runner's move.
pub table Mark | code: Str {
  on_error     | "E"
  unearned     | "UR"
  no_rbi       | "NR"
  rbi          | "RBI"
  tagged       | "TAG"
}

pub data Move { from: Origin, to: Base, is_out: Bool = false, marks: List<Mark> = [] }

pub fn Move.scores(self) -> Bool { @to == home_plate and not @is_out }

// The last base that he reached safely. If he's put out, that's the one before.
pub fn Move.last_base(self) -> Int {
  if @is_out { @to - 1 } else { @to }
}

pub fn Move.bases_gained(self) -> Int { max(@last_base() - @from, 0) }

// `result` is none if the batter is still up afterward.
pub data Play {
  batter: PlayerCode,
  result: BatterResult? = none,
  running: RunningEvent? = none,
  moves: List<Move> = [],
}

pub data Substitution { team: TeamCode, entering: PlayerCode, leaving: PlayerCode }
pub data PitchingChange { team: TeamCode, pitcher: PlayerCode }
pub type Event = play(Play) | substitution(Substitution) | pitching_change(PitchingChange)
pub data Entry { frame: Frame, event: Event }

pub fn read(line: Str) -> Entry {
  words = line.words().list()
  frame = read_frame(words.first() else "")
    else fail Unreadable { reason: "a line begins with its half inning, such as T1 or B9" }

  event: Event = match words[1..] {
    ["SUB", team, entering, "for", leaving] => :substitution(Substitution {
      team: read_team(team),
      entering: read_player(entering),
      leaving: read_player(leaving),
    })
    ["PITCHER", team, pitcher] =>
      :pitching_change(PitchingChange { team: read_team(team), pitcher: read_player(pitcher) })
    ["SUB", ..] => fail Unreadable { reason: "write SUB TEAM new for old" }
    ["PITCHER", ..] => fail Unreadable { reason: "write PITCHER TEAM new" }
    [batter, code, ..] => :play(read_play(batter, code, words[3..]))
    else => fail Unreadable { reason: "a play needs a batter and a result" }
  }

  Entry { frame, event }
}

fn read_frame(word: Str) -> Frame? {
  number = try (word.strip_prefix("T") else word.strip_prefix("B"))
  inning = try Int.of(try number.to_u64())
  Frame { inning, is_bottom: word.starts_with("B") }
}

fn read_team(word: Str) -> TeamCode {
  TeamCode.of(word) else fail Unreadable { reason: "{word} isn't a team's code" }
}

fn read_player(word: Str) -> PlayerCode {
  PlayerCode.of(word) else fail Unreadable { reason: "{word} isn't a player's code" }
}

fn read_play(batter: Str, code: Str, moves: [Str]) -> Play {
  var play = Play { batter: read_player(batter) }
  (first, second) = code.cut('+')
  play.result = read_result(first)
  play.running = read_running(second else first)

  is_known = if second is none {
    play.result is not none or play.running is not none
  } else {
    play.result is some(:strikeout | :walk | :intentional_walk) and play.running is not none
  }

  if not is_known { fail Unreadable { reason: "{code} isn't a result" } }

  for word in moves {
    move = read_move(word) else fail Unreadable { reason: "{word} isn't a runner's move" }
    play.moves.push(move)
  }

  play
}

const fielders = ascii_set("123456789-")

// The fielders after a code, as in G6-3, aren't used, since there are no fielding totals.
fn read_result(word: Str) -> BatterResult? {
  BatterResult.all.first_where(result => {
    word.strip_prefix(result.code) is some(rest) and rest.skip(0, fielders) == rest.size
  })
}

fn read_running(word: Str) -> RunningEvent? { RunningEvent.all.first_where(it => it.code == word) }

fn read_move(word: Str) -> Move? {
  parts = word.split('(').list()
  [start, sign, end] = parts[0].bytes else return none
  if sign is not '-' | 'X' { return none }

  from = try Origin.of(try "B123".find(start))
  to = try Base.of((try "123H".find(end)) + 1)
  var move = Move { from, to, is_out: sign == 'X' }
  for part in parts[1..] {
    code = try part.strip_suffix(")")
    mark = try Mark.all.first_where(it => it.code == code)
    if not move.can_take(mark) { return none }
    move.marks.push(mark)
  }

  move
}

fn Move.can_take(self, mark: Mark) -> Bool {
  match mark {
    :on_error => not @is_out
    :tagged => @is_out
    :unearned => @scores()
    :no_rbi => @scores() and not @marks.has(:rbi)
    :rbi => @scores() and not @marks.has(:no_rbi)
  }
}
