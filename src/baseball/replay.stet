// Replays a scorebook line by line, to its end or to the first line that's impossible.
import ./fault { Fault }
import ./game_facts { balances, both_add_up, counts_of, is_finished, lead_after }
import ./half_inning { HalfInning }
import ./lineup { Lineup }
import ./notation { Entry, Frame, Play }
import ./play_rules
import ./scorebook { Scorebook }
import ./scoring { Scoresheet }
import ./tally { Group, Player, Stat, Tally, one_if }

// `line` counts from 1. It's one past the last line if the scorebook stops too soon.
pub data ImpossiblePlay { line: Int, fault: Fault }

// The half innings are in order, beginning with the top of the first.
pub data Replay { halves: List<HalfInning>, tally: Tally }

pub fn replay(book: Scorebook) -> Replay {
  claim if succeeds {
    every half in result.halves[..result.halves.size - 1] { half.outs == 3 }
  }

  // The game was played to its end, unless it's marked as called, and no half inning came after
  // that.
  claim if succeeds { is_finished(result.halves, book.innings) or book.called }
  claim if succeeds {
    every count in 0..result.halves.size { not is_finished(result.halves[..count], book.innings) }
  }

  // Even in a called game, someone has batted.
  claim if succeeds { result.halves.size > 0 and result.halves[0].batters > 0 }

  // Each line that's a play is made once, by a half inning that doesn't refuse it.
  claim if succeeds {
    HalfInning.play.calls.size == book.plays.count(line => entry_of(line)?.event is some(:play(_)))
      and HalfInning.play never failed
  }

  // A player has a turn for each line that finishes one of his.
  claim if succeeds {
    every player: Player {
      result.tally.total(:player(player), :plate_appearances) == book.plays.count(line => {
        is_turn_of(player, entry_of(line), (book.visitor.team, book.home.team))
      })
    }
  }

  // The players' figures are those of the half innings.
  claim if succeeds {
    both_add_up(result.tally, book.visitor.team, book.home.team, result.halves)
  }

  // So in those figures too, every batter who finishes a turn is out, has scored or is left on
  // base.
  claim if succeeds {
    (visitors, hosts) = (book.visitor.team, book.home.team)
    balances(result.tally, visitors, hosts, counts_of(visitor, result.halves).left_on_base)
      and balances(result.tally, hosts, visitors, counts_of(home, result.halves).left_on_base)
  }

  var game = Game { innings: book.innings, lineups: [Lineup(book.visitor), Lineup(book.home)] }
  for index, line in book.plays {
    invariant game.teams() == (book.visitor.team, book.home.team) and game.is_in_step()
    invariant game.innings == book.innings
    invariant HalfInning.play.calls.size
      == book.plays[..index].count(done => entry_of(done)?.event is some(:play(_)))
    invariant HalfInning.play never failed
    invariant every player: Player {
      game.sheet.tally.total(:player(player), :plate_appearances)
        == book.plays[..index].count(done => {
          is_turn_of(player, entry_of(done), (book.visitor.team, book.home.team))
        })
    }

    game.enter(read(line)) catch fault { fail ImpossiblePlay { line: index + 1, fault } }
  }

  has_begun = not game.finished.is_empty() or game.current.batters > 0
  if not game.is_over() and not (book.called and has_begun) {
    fault = Fault(:unfinished, "the plays stop in {game.frame()}, before the game is over")
    fail ImpossiblePlay { line: book.plays.size + 1, fault }
  }

  spec of_plays = game.sheet.tally
  halves = game.finished + [game.current]
  prove both_add_up(of_plays, book.visitor.team, book.home.team, halves)
  var figures = game.sheet.tally
  credit_games(edit figures, game.lineups[visitor])
  credit_games(edit figures, game.lineups[home])
  prove every team: Text, stat: Stat {
    if stat != :games {
      figures.total(:team(team), stat) == of_plays.total(:team(team), stat)
    }
  }

  prove every player: Player {
    figures.total(:player(player), :plate_appearances)
      == of_plays.total(:player(player), :plate_appearances)
  }

  prove both_add_up(figures, book.visitor.team, book.home.team, halves)
  Replay { halves, tally: figures }
}

fn credit_games(edit figures: Tally, lineup: Lineup) {
  claim every group: Group, stat: Stat {
    if stat != :games { figures.gain(old figures, group, stat) == 0 }
  }

  for code in lineup.appeared { figures.credit(Player { team: lineup.team, code }, :games) }
}

fn read(line: Str) -> Entry {
  notation.read(line) catch e { fail Fault(:unreadable, e.reason) }
}

// This is for claims, which can't count with a function that fails.
fn entry_of(line: Str) -> Entry? {
  notation.read(line) catch _ { return none }
}

// Whether this line finishes the player's turn. `teams` has the visitors first.
spec fn is_turn_of(player: Player, line: Entry?, teams: (Text, Text)) -> Bool {
  line is some(entry)
    and entry.event is :play(play)
    and play.result is not none
    and player
      == Player { team: if entry.frame.is_bottom { teams.1 } else { teams.0 }, code: play.batter }
}

// An index into `lineups`, which is also the half of each inning that the team bats in.
pub type Side = Int where 0 <= it <= 1

pub const visitor = 0
pub const home = 1

pub fn runs_of(side: Side, halves: [HalfInning]) -> Int {
  claim result == counts_of(side, halves).runs

  var runs = 0
  for index, half in halves {
    if index % 2 == side { runs += half.runs }
  }

  runs
}

type Game {
  innings: Int,
  lineups: [Lineup; 2],
  finished: List<HalfInning> = [],
  current: HalfInning = HalfInning.new(),  // It stays here until a line begins the next.
  sheet: Scoresheet = Scoresheet.new(),
}
  claim every half in @finished { half.outs == 3 }
  claim every count in 0..=@finished.size { not is_finished(@finished[..count], @innings) }

spec fn Game.teams(self) -> (Text, Text) { (@lineups[visitor].team, @lineups[home].team) }

spec fn Game.halves(self) -> [HalfInning] { @finished + [@current] }

// The scoresheet has kept up with the half innings. This can't be a claim of the type, since a line
// that's refused may leave them apart.
spec fn Game.is_in_step(self) -> Bool {
  (visitors, hosts) = @teams()
  visitors != hosts
    and both_add_up(@sheet.tally, visitors, hosts, @halves())
    and @sheet.charges_only(if @finished.size % 2 == visitor { hosts } else { visitors })
}

pub fn frame_at(index: Size) -> Frame {
  Frame { inning: index / 2 + 1, is_bottom: index % 2 == home }
}

fn Game.frame(self) -> Frame { frame_at(@finished.size) }

fn Game.batting_side(self) -> Side { @finished.size % 2 }

fn Game.home_lead(self) -> Int {
  claim result == lead_after(@halves())

  earlier = runs_of(home, @finished) - runs_of(visitor, @finished)
  if @batting_side() == home { earlier + @current.runs } else { earlier - @current.runs }
}

fn Game.is_over(self) -> Bool {
  claim result == is_finished(@halves(), @innings)

  if @frame().inning < @innings { return false }
  if @batting_side() == visitor { return @current.is_over() and @home_lead() > 0 }
  @home_lead() > 0 or (@current.is_over() and @home_lead() < 0)
}

fn Game.enter(edit self, entry: Entry) {
  proved require @is_in_step()
  claim if is_finished((old self).halves(), old @innings) { fails }
  claim if succeeds { @is_in_step() and @teams() == (old self).teams() }

  claim if succeeds {
    HalfInning.play.calls.size == one_if(entry.event is :play(_)) and HalfInning.play never failed
  }

  claim before HalfInning.play(_, made) { entry.event is :play(written) and made == written }
  claim if succeeds {
    every player: Player {
      @sheet.tally.gain(old @sheet.tally, :player(player), :plate_appearances)
        == one_if(is_turn_of(player, entry, @teams()))
    }
  }

  @go_to(entry.frame)
  match entry.event {
    :play(play) => @play(play)
    :substitution(change) => {
      side = @side_of(change.team)
      @lineups[side].substitute(change.entering, change.leaving)
      if side == @batting_side() { @current.replace_runner(change.leaving, change.entering) }
    }
    :pitching_change(change) => @lineups[@side_of(change.team)].change_pitcher(change.pitcher)
  }
}

// Checks that a line can belong to this half inning, and begins it if it's the next.
fn Game.go_to(edit self, frame: Frame) {
  proved require @is_in_step()
  claim if succeeds { @is_in_step() and @teams() == (old self).teams() }

  claim if succeeds {
    frame == @frame() and identical(@sheet.tally, old @sheet.tally)
  }

  if frame == @frame() and @current.is_over() {
    fail Fault(:after_third_out, "{frame} already has three outs")
  }

  if @is_over() { fail Fault(:game_over, "the game ended in {@frame()}") }
  if frame == @frame() { return }

  if not @current.is_over() {
    outs = @current.outs.with_noun("out", "outs")
    fail Fault(:wrong_half_inning, "{@frame()} has only {outs}, so it can't be {frame}")
  }

  next = frame_at(@finished.size + 1)
  if frame != next {
    fail Fault(:wrong_half_inning, "{next} comes next, not {frame}")
  }

  @finished.push(replace(edit @current, HalfInning.new()))
  @sheet.begin_half_inning()
}

fn Game.side_of(self, team: Str) -> Side {
  @lineups.find_where(lineup => lineup.team == team)
    else fail Fault(:bad_substitution, "{team} isn't playing in this game")
}

fn Game.play(edit self, play: Play) {
  proved require @is_in_step()
  claim if succeeds { @is_in_step() and @teams() == (old self).teams() }

  claim if succeeds {
    every player: Player {
      batter = Player { team: @lineups[@batting_side()].team, code: play.batter }
      @sheet.tally.gain(old @sheet.tally, :player(player), :plate_appearances)
        == one_if(play.result is not none and player == batter)
    }
  }

  // The rules about a run on the third out are applied to this play, as it was made.
  claim if succeeds { play_rules.check returned _ }
  claim before play_rules.check(checked, made, outs) {
    checked == play and outs == old @current.outs and HalfInning.play returned made
  }

  side = @batting_side()
  @lineups[side].check_batter(play.batter)
  pitcher = Player { team: @lineups[1 - side].team, code: @lineups[1 - side].current_pitcher() }

  outs_before = @current.outs
  advances = @current.play(play)
  play_rules.check(play, advances, outs_before)
  if side == home and @is_over() and @home_lead() > 1 and play.result != :home_run {
    fail Fault(:run_does_not_count, "the game ends with the winning run, except on a home run")
  }

  proof game_facts.one_more_half(visitor, @finished, old @current)
  proof game_facts.one_more_half(home, @finished, old @current)
  proof game_facts.one_more_half(visitor, @finished, @current)
  proof game_facts.one_more_half(home, @finished, @current)
  @sheet.record(play, advances, @lineups[side].team, pitcher)
  if play.result is not none { @lineups[side].finish_turn() }
}
