// A second scorer for the tests, written from README.md, NOTES.md and the rules of baseball. It
// shares no code with the replay, and works on the codes as they're written, so keep it that way.

// A runner's move, from 0 (the batter) to at most 4 (home).
pub data Run { from: Int, to: Int, is_out: Bool = false, marks: List<Text> = [] }

// `result` or `running` is "" if the line has none.
pub data Turn { batter: Text, result: Text, running: Text, runs: List<Run> }

pub type Step =
  | play(Turn)
  | sub(side: Int, entering: Text, leaving: Text)
  | pitcher(side: Int, entering: Text)

pub data Runner { code: Text, charged_to: Text, reached_on: Text }

pub data Club {
  team: Text,
  order: List<Text>,  // beginning with whoever is due up
  pitcher: Text,      // "" once he has been replaced in the order
  has_designated_hitter: Bool,
  used: List<Text>,
  score: Int = 0,
}

pub data Half { batters: Int = 0, outs: Int = 0, runs: Int = 0, left_on_base: Int = 0 }

// The figures that aren't 0, by team, player, section and column.
pub type Figures = Map<(Text, Text, Text, Text), Int>

pub data Model {
  innings: Int,
  clubs: List<Club>,
  halves: List<Half> = [Half {}],
  bases: Map<Int, Runner> = Map(),
  figures: Figures = Map(),
}

pub fn Model.new(innings: Int, clubs: [Club]) -> Model {
  var model = Model { innings, clubs }
  for side, club in clubs {
    for code in club.used { model.credit(side, code, "batting", "G") }
  }

  model
}

pub fn Model.half(self) -> Half { @halves[@halves.size - 1] }

pub fn Model.at_bat(self) -> Int { (@halves.size - 1) % 2 }

pub fn Model.is_over(self) -> Bool {
  (visitors, home) = (@clubs[0].score, @clubs[1].score)
  if @halves.size < 2 * @innings - 1 { return false }
  if @half().outs < 3 { return @at_bat() == 1 and home > visitors }
  if @at_bat() == 0 { home > visitors } else { home != visitors }
}

pub fn Model.change_sides(edit self) {
  @halves.push(Half {})
  @bases.clear()
}

// Returns how things stand after the step, or none if it's impossible.
pub fn Model.after(self, step: Step) -> Model? {
  var next = copy self
  is_possible = match step {
    :play(turn) => next.play(turn)
    :sub(side, entering, leaving) => next.substitute(side, entering, leaving)
    :pitcher(side, entering) => next.relieve(side, entering)
  }

  if is_possible and not @is_over() and @half().outs < 3 { next } else { none }
}

fn Model.credit(edit self, side: Int, code: Str, section: Str, columns: Str) {
  for column in columns.words() {
    @figures.increment((@clubs[side].team, code, section, column))
  }
}

// Returns false if he has already been in the game and left it.
fn Model.enter(edit self, side: Int, code: Str) -> Bool {
  club = @clubs[side]
  if club.used.has(code) { return club.order.has(code) or club.pitcher == code }
  @clubs[side].used.push(code)
  @credit(side, code, "batting", "G")
  true
}

fn Model.substitute(edit self, side: Int, entering: Str, leaving: Str) -> Bool {
  place = @clubs[side].order.find(leaving) else return false
  if @clubs[side].order.has(entering) or not @enter(side, entering) { return false }

  edit club = @clubs[side]
  club.order[place] = entering
  if club.pitcher == leaving { club.pitcher = "" }
  if club.order.has(club.pitcher) { club.has_designated_hitter = false }

  for base in 1..=3 {
    if side == @at_bat() and @bases.get(base) is some(runner) and runner.code == leaving {
      @bases[base] = Runner { ..runner, code: entering }
    }
  }

  true
}

fn Model.relieve(edit self, side: Int, entering: Str) -> Bool {
  if @clubs[side].pitcher == entering or not @enter(side, entering) { return false }
  @clubs[side].pitcher = entering
  if @clubs[side].order.has(entering) { @clubs[side].has_designated_hitter = false }
  true
}

// Where a result leaves the batter, unless he has a move.
pub table batter_run(result: Str) -> Run {
  "S" or "BB" or "IBB" or "HBP" or "CI" or "E" or "FC" => Run { from: 0, to: 1 }
  "D"  => Run { from: 0, to: 2 }
  "T"  => Run { from: 0, to: 3 }
  "HR" => Run { from: 0, to: 4 }
  else => Run { from: 0, to: 1, is_out: true }
}

// The batter's columns and the pitcher's.
table columns_for(result: Str) -> (Str, Str) {
  "S"           => ("PA AB H", "BF H")
  "D"           => ("PA AB H 2B", "BF H")
  "T"           => ("PA AB H 3B", "BF H")
  "HR"          => ("PA AB H HR", "BF H HR")
  "BB" or "IBB" => ("PA BB", "BF BB")
  "HBP"         => ("PA HBP", "BF HBP")
  "CI"          => ("PA", "BF")
  "K"           => ("PA AB SO", "BF SO")
  "SH"          => ("PA SH", "BF")
  "SF"          => ("PA SF", "BF")
  ""            => ("", "")
  else          => ("PA AB", "BF")
}

fn Run.scores(self) -> Bool { @to == 4 and not @is_out }

fn Run.bases_reached(self) -> List<Int> {
  [1, 2, 3, 4].filter(base => @from < base and (base < @to or (base == @to and not @is_out)))
}

// A play, with a run for everyone in it: the batter first, if he finishes, and the lead runner
// last.
data Action { turn: Turn, runs: List<Run>, outs_before: Int }

fn Action.is(self, results: Str) -> Bool { results.words().has(@turn.result) }

fn Action.outs(self) -> List<Run> { @runs.filter(run => run.is_out) }

fn Action.runners(self) -> List<Run> { @runs.filter(run => run.from > 0) }

fn Action.is_forced(self, run: Run) -> Bool {
  run.from > 0 and @runs.count(other => other.from < run.from) == run.from
}

fn Action.is_force_out(self, run: Run) -> Bool {
  run.is_out and @is_forced(run) and run.to - run.from < 2
}

// Whether he reached a base that neither a walk nor an error gave him.
fn Action.takes_base(self, run: Run) -> Bool {
  var bases = run.bases_reached()
  if run.marks.has("E") { _ = bases.pop() }
  if @is("BB IBB") and (run.from == 0 or @is_forced(run)) { bases.retain(it => it != run.from + 1) }
  not bases.is_empty()
}

fn Action.is_steal(self, run: Run) -> Bool {
  @turn.running == "SB" and run.from > 0 and @takes_base(run)
}

fn Action.caught_stealing(self) -> List<Int> {
  if @turn.running != "CS" { return [] }
  tagged = @runners().filter(run => run.is_out)
  saved = @turn.runs.filter(run => run.from > 0 and run.marks.has("E")).first_items(1)
  if tagged.is_empty() { saved.map(run => run.from) } else { tagged.map(run => run.from) }
}

fn Action.is_batted_in(self, run: Run) -> Bool {
  if not run.scores() or run.marks.has("RBI") { return run.scores() }
  if run.marks.has("NR") or run.marks.has("E") or @turn.result == "" or @is("K E") { return false }
  if run.from == 0 { return @is("HR") }
  if @is("BB IBB HBP CI") { return run.from == 3 and @is_forced(run) }
  not (@is("G SH FC") and @outs().size >= 2 and @outs().any(out => @is_force_out(out)))
}

fn Action.fits_result(self) -> Bool {
  if @turn.result == "" { return @runs.all(run => not run.marks.has("RBI")) }

  batter = @runs[0]
  is_retired = batter.is_out and batter.to == 1
  match @turn.result {
    "D" | "T" => batter.to >= batter_run(@turn.result).to
    "HR" => batter.scores()
    "HBP" => @runs.all(run => {
      not run.is_out
        and run.to == if run.from == 0 or @is_forced(run) { run.from + 1 } else { run.from }
    })
    "G" | "F" | "L" | "P" => is_retired
    "K" => is_retired or @outs_before == 2 or not @runs.any(run => run.from == 1)
    "SH" => @outs_before < 2 and @runners().any(run => not run.bases_reached().is_empty())
    "SF" => @outs_before < 2 and @runners().any(run => run.scores())
    else => true
  }
}

fn Action.fits_running(self) -> Bool {
  if @turn.running == "" { return true }
  if @is("K") and @outs_before == 2 and @runs[0].bases_reached().is_empty() { return false }

  match @turn.running {
    "SB" => @runs.any(run => @is_steal(run))
    "CS" | "PO" => @runners().any(run => run.is_out or run.marks.has("E"))
    "BK" => @turn.result == "" and @runs.size > 0 and @runs.all(run => run.to > run.from)
    "WP" | "PB" => @runs.any(run => @takes_base(run))
    else => @turn.runs.any(run => run.is_out or run.to > run.from)
  }
}

// Whether the runs may have crossed the plate before this out, if it was the third.
fn Action.is_time_play(self, out: Run) -> Bool {
  if @runs.any(run => run.scores() and run.from < out.from) { return false }
  if out.from == 0 { return out.to > 1 or not batter_run(@turn.result).is_out }
  batter_ran = @is("S D T HR E FC G SH") or (@is("K SF") and not @runs[0].is_out)
  not (batter_ran and @is_force_out(out)) or out.marks.has("TAG")
}

fn Action.is_possible(self) -> Bool {
  safe = @runs.filter(run => not run.is_out)
  for i in 1..safe.size {
    if safe[i - 1].to >= safe[i].to and safe[i].to != 4 { return false }
  }

  for out in @outs() {
    var touched = out.bases_reached()
    if out.from == 0 { touched.append(batter_run(@turn.result).bases_reached()) }
    if safe.any(run => run.from > out.from and run.to != 4 and touched.has(run.to)) { return false }
  }

  outs = @outs_before + @outs().size
  runs_count = outs < 3 or not safe.any(run => run.scores()) or @outs().any(it => @is_time_play(it))
  outs <= 3 and runs_count and @fits_result() and @fits_running()
}

fn Model.play(edit self, turn: Turn) -> Bool {
  (side, fielders) = (@at_bat(), @clubs[1 - @at_bat()])
  if turn.batter != @clubs[side].order[0] or fielders.pitcher == "" { return false }
  if not fielders.has_designated_hitter and not fielders.order.has(fielders.pitcher) {
    return false
  }

  if turn.result != "" {
    @bases[0] = Runner { code: turn.batter, charged_to: fielders.pitcher, reached_on: turn.result }
  }

  if turn.runs.any(run => not @bases.has(run.from) or run.to < run.from) { return false }
  if Set.of(turn.runs.map(run => run.from)).size < turn.runs.size { return false }

  runs = @bases.keys().sorted().map(from => {
    unwritten = if from == 0 { batter_run(turn.result) } else { Run { from, to: from } }
    turn.runs.first_where(run => run.from == from) else unwritten
  })

  action = Action { turn, runs, outs_before: @half().outs }
  if not action.is_possible() { return false }

  @score(action, fielders.pitcher)
  @move_runners(action)
  is_walk_off = side == 1 and @is_over() and @clubs[1].score > @clubs[0].score
  not is_walk_off or action.is("HR") or @clubs[1].score == @clubs[0].score + 1
}

fn Model.score(edit self, action: Action, pitcher: Str) {
  (side, turn) = (@at_bat(), action.turn)
  (batting, pitching) = columns_for(turn.result)
  @credit(side, turn.batter, "batting", batting)
  @credit(1 - side, pitcher, "pitching", pitching)
  @figures[(@clubs[1 - side].team, pitcher, "pitching", "G")] = 1
  if turn.running is "WP" | "BK" { @credit(1 - side, pitcher, "pitching", turn.running) }
  if action.is("FC G SH") { @hand_back_charges(action) }

  for run in action.runs {
    runner = @bases[run.from]
    if run.is_out { @credit(1 - side, pitcher, "pitching", "OUTS") }
    if action.is_steal(run) { @credit(side, runner.code, "batting", "SB") }
    if action.caught_stealing().has(run.from) { @credit(side, runner.code, "batting", "CS") }
    if action.is_batted_in(run) { @credit(side, turn.batter, "batting", "RBI") }
    if run.scores() {
      @credit(side, runner.code, "batting", "R")
      @credit(
        1 - side,
        runner.charged_to,
        "pitching",
        if run.marks.has("UR") or runner.reached_on is "E" | "CI" { "R" } else { "R ER" },
      )
    }
  }
}

// A runner who is put out hands his pitcher to the next one behind him, who hands on his own.
fn Model.hand_back_charges(edit self, action: Action) {
  for out in action.outs() {
    var charge = copy @bases[out.from].charged_to
    for run in action.runs.reversed() {
      if run.from < out.from and not run.is_out {
        charge = replace(edit @bases[run.from].charged_to, charge)
      }
    }
  }
}

fn Model.move_runners(edit self, action: Action) {
  before = replace(edit @bases, Map())
  for run in action.runs {
    if not run.is_out and run.to < 4 { @bases[run.to] = before[run.from] }
  }

  (side, scored) = (@at_bat(), action.runs.count(run => run.scores()))
  edit half = @halves[@halves.size - 1]
  half.outs += action.outs().size
  half.runs += scored
  half.left_on_base = @bases.size
  @clubs[side].score += scored
  if action.turn.result != "" {
    half.batters += 1
    @clubs[side].order.push(@clubs[side].order.remove(0))
  }
}
