// Draws whole games at random, with every result, mark and kind of substitution. The model says
// which of the drawn lines are possible, and supplies the box score.
import random { Rng }
import ./model { Club, Figures, Model, Run, Step, Turn }
import ./samples
import ./scorebook { BoxScore, PrintedLines, Scorebook, TeamSheet }

// A line that the model refused, when the scorebook had this many.
pub data Refused { after: Int, line: Text }

pub data DrawnGame { book: Scorebook, model: Model, refused: List<Refused> }

pub const batting_columns = "G PA AB R H 2B 3B HR RBI BB SO HBP SH SF SB CS"
pub const pitching_columns = "G OUTS BF H R ER HR BB SO HBP WP BK"

// Both teams use the same codes, so that a figure can go to the wrong team's player.
pub fn game(seed: u32, innings: Int, visitor: Str = "AGU", home: Str = "LIC") -> DrawnGame {
  var rng = random.new(seed)
  sheets = [draw_sheet(edit rng, visitor), draw_sheet(edit rng, home)]
  var book = Scorebook { ..samples.game([]), innings, visitor: sheets[0], home: sheets[1] }
  var state = Model(innings, sheets.map(club_of)), refused = List<Refused>()

  stop_at = if rng.below(5) == 0 { rng.below(10 * innings) } else { 900 }
  while not state.is_over() {
    if book.plays.size >= stop_at and state.halves[0].batters > 0 {
      book.called = true
      break
    }

    var ready = copy state
    if ready.half().outs == 3 and rng.below(10) > 0 { ready.change_sides() }
    step = draw_step(edit rng, ready)
    line = line_for(step, ready)
    if ready.after(step) is some(next) {
      state = next
      book.plays.push(line)
    } else {
      refused.push(Refused { after: book.plays.size, line })
    }
  }

  book.visitor.box = box_score(state.figures, visitor)
  book.home.box = box_score(state.figures, home)
  DrawnGame { book, model: state, refused }
}

// A called game that has got as far as these outs, and runners on bases such as "13".
pub fn situation(outs: Int, bases: Str) -> DrawnGame {
  book = Scorebook { ..samples.game([]), called: true }
  state = Model(book.innings, [club_of(book.visitor), club_of(book.home)])
  var so_far = DrawnGame { book, model: state, refused: [] }
  for _ in 0..outs { so_far = so_far.after("K", "", []) }
  for (base, hit) in [('3', "T"), ('2', "D"), ('1', "S")] {
    if bases.chars.has(base) { so_far = so_far.after(hit, "", []) }
  }

  so_far
}

// The game with one more play, by whoever is due up, or with that line in `refused`.
pub fn DrawnGame.after(self, result: Str, running: Str, runs: [Run]) -> DrawnGame {
  batter = @model.clubs[@model.at_bat()].order[0]
  step = Step.play(Turn { batter, result, running, runs })
  line = line_for(step, @model)
  next = @model.after(step)
    else return DrawnGame { ..self, refused: [Refused { after: @book.plays.size, line }] }

  var book = copy @book
  book.plays.push(line)
  book.visitor.box = box_score(next.figures, book.visitor.team)
  book.home.box = box_score(next.figures, book.home.team)
  DrawnGame { book, model: next, refused: [] }
}

// Every way to write unmarked moves for the players who begin at these places.
pub fn every_set_of_runs(places: [Int]) -> List<List<Run>> {
  from = places.first() else return [[]]
  var choices: List<List<Run>> = [[]]
  for to in max(from, 1)..=4 {
    choices.push([Run { from, to, is_out: true }])
    if to > from { choices.push([Run { from, to }]) }
  }

  every_set_of_runs(places[1..]).flat_map(others => choices.map(choice => choice + others))
}

fn draw_sheet(edit rng: Rng, team: Str) -> TeamSheet {
  TeamSheet { ..samples.sheet(team, "a"), pitcher: one_of(edit rng, "ap a9") }
}

fn club_of(sheet: TeamSheet) -> Club {
  var used: List<Text> = sheet.lineup.map(code => "{code}")
  used.push_unique(sheet.pitcher)
  Club {
    team: sheet.team,
    order: used[..9],
    pitcher: sheet.pitcher,
    has_designated_hitter: used.size == 10,
    used,
  }
}

pub fn pick<T: Copy>(edit rng: Rng, choices: [T]) -> T { choices[rng.below(choices.size)] }

fn one_of(edit rng: Rng, words: Str) -> Text { pick(edit rng, words.words().list()) }

fn draw_step(edit rng: Rng, state: Model) -> Step {
  if rng.below(6) > 0 { return :play(draw_turn(edit rng, state)) }

  side = rng.below(2)
  club = state.clubs[side]
  entering = if rng.below(4) > 0 { "x{club.used.size}" } else { pick(edit rng, club.used) }
  if rng.below(2) == 0 { return :pitcher(side, entering) }

  needs_place = not club.has_designated_hitter and not club.order.has(club.pitcher)
  if needs_place and club.pitcher != "" {
    return :sub(side, club.pitcher, pick(edit rng, club.order))
  }

  on_base = state.bases.values().map(runner => runner.code)
  leaving = if on_base.size > 0 and rng.below(2) == 0 { on_base } else { club.used }
  :sub(side, entering, pick(edit rng, leaving))
}

fn draw_turn(edit rng: Rng, state: Model) -> Turn {
  order = state.clubs[state.at_bat()].order
  batter = if rng.below(30) > 0 { order[0] } else { pick(edit rng, order) }
  (result, running) = match rng.below(8) {
    0 => ("", one_of(edit rng, "SB SB CS CS PO WP PB BK OA"))
    1 => (one_of(edit rng, "K BB BB IBB"), one_of(edit rng, "SB SB CS PO WP PB BK OA"))
    else => (one_of(edit rng, "S S S D T HR BB BB IBB HBP CI E FC FC FC K G G F L P SH SF"), "")
  }

  var runs = List<Run>()
  for from in 0..4 {
    odds = if state.bases.has(from) { 24 } else if from == 0 and result != "" { 4 } else { 1 }
    if rng.below(30) < odds { runs.push(draw_run(edit rng, from)) }
  }

  if runs.size > 0 and rng.below(30) == 0 { runs.push(draw_run(edit rng, runs[0].from)) }
  rng.shuffle(edit runs)
  Turn { batter, result, running, runs }
}

fn draw_run(edit rng: Rng, from: Int) -> Run {
  to = (from + pick(edit rng, [-1, 0, 1, 1, 1, 1, 1, 1, 1, 1, 2, 2, 2, 3, 4])).clamp(1, 4)
  var run = Run { from, to, is_out: rng.below(5) == 0 }
  kinds: List<Str> = if run.is_out {
    ["TAG"]
  } else if to < 4 {
    ["E"]
  } else {
    ["E", "UR", "NR RBI"]
  }

  for kind in kinds {
    if rng.below(5) == 0 { run.marks.push(one_of(edit rng, kind)) }
  }

  run
}

fn line_for(step: Step, state: Model) -> Text {
  frame = "{["T", "B"][state.at_bat()]}{(state.halves.size + 1) / 2}"
  match step {
    :sub(side, entering, leaving) => "{frame} SUB {state.clubs[side].team} {entering} for {leaving}"
    :pitcher(side, entering) => "{frame} PITCHER {state.clubs[side].team} {entering}"
    :play(turn) => {
      code = [turn.result, turn.running].filter(part => part != "").join("+")
      "{frame} {turn.batter} {code} {turn.runs.map(run_text).join(" ")}"
    }
  }
}

fn run_text(run: Run) -> Text {
  places = ["B", "1", "2", "3", "H"]
  marks = run.marks.map(mark => "({mark})").join("")
  "{places[run.from]}{if run.is_out { "X" } else { "-" }}{places[run.to]}{marks}"
}

// It has every column for everyone who played.
fn box_score(figures: Figures, team: Str) -> BoxScore {
  BoxScore {
    batting: section_of(figures, team, "batting", batting_columns),
    pitching: section_of(figures, team, "pitching", pitching_columns),
  }
}

fn section_of(figures: Figures, team: Str, section: Str, columns: Str) -> PrintedLines {
  var lines: PrintedLines = Map()
  for (its_team, code, its_section, column), count in figures {
    if its_team != team or its_section != section { continue }
    edit line = lines.get_or_insert_by(code, () => Map.of(columns.words().list(), it => (it, 0)))
    line[column] = count
  }

  lines
}
