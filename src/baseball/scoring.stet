// The official scorer's job: which players each play is credited or charged to.
import ./half_inning { Advance, Advances, outs_in, runs_in }
import ./notation { BatterResult, Move, Play, RunningEvent }
import ./play_rules
import ./tally { Group, Player, Stat, Tally, one_if }

// What decides how a runner's run is charged. It doesn't name him, so it serves his pinch runner
// too. A CI counts as an error.
data Runner { charged_to: Player, reached_on_error: Bool }

pub type Scoresheet {
  pub tally: Tally = Tally.new(),
  runners: List<Runner> = [],  // those on base, with the lead runner first
}

pub fn Scoresheet.new() -> Scoresheet { Scoresheet {} }

pub fn Scoresheet.begin_half_inning(edit self) { @runners.clear() }

// Whether every runner is charged to one of this team's pitchers.
pub spec fn Scoresheet.charges_only(self, team: Text) -> Bool {
  every runner in @runners { runner.charged_to.team == team }
}

// The figures by which a box score balances.
pub spec fn is_balancing(stat: Stat) -> Bool {
  stat is :plate_appearances | :runs | :batters_faced | :runs_allowed | :outs_pitched
}

// `team` is the one at bat.
pub fn Scoresheet.record(edit self, play: Play, advances: Advances, team: Text, pitcher: Player) {
  proved require @charges_only(pitcher.team)
  claim @charges_only(pitcher.team)

  // A finished turn is the batter's and the pitcher's, an out is the pitcher's, and a run is that
  // of the runner who scored it. Nobody else gets any.
  claim every group: Group, stat: Stat {
    if is_balancing(stat) and stat != :runs_allowed {
      @tally.gain(old @tally, group, stat)
        == for_turn(play, team, pitcher, group, stat)
          + advances.sum(advance => for_advance(advance, team, pitcher, group, stat))
    }
  }

  // So the teams gain what the half inning does, and each run is charged once.
  claim every club: Text {
    (bats, pitches, finishes) = (club == team, club == pitcher.team, play.result is not none)
    (before, group) = (old @tally, Group.team(club))
    @tally.gain(before, group, :plate_appearances) == one_if(bats and finishes)
      and @tally.gain(before, group, :batters_faced) == one_if(pitches and finishes)
      and @tally.gain(before, group, :runs) == (if bats { runs_in(advances) } else { 0 })
      and @tally.gain(before, group, :runs_allowed) == (if pitches { runs_in(advances) } else { 0 })
      and @tally.gain(before, group, :outs_pitched) == (if pitches { outs_in(advances) } else { 0 })
  }

  credit_turn(edit @tally, play, team, pitcher)
  spec after_turn = @tally
  for done, each in advances {
    invariant every group: Group, stat: Stat {
      if is_balancing(stat) {
        @tally.gain(after_turn, group, stat)
          == advances[..done].sum(advance => for_advance(advance, team, pitcher, group, stat))
      }
    }

    advance = each else continue
    credit_advance(edit @tally, play, advances, advance, team, pitcher)
  }

  @follow_runners(play, advances, pitcher)
}

pub spec fn for_turn(play: Play, team: Text, pitcher: Player, group: Group, stat: Stat) -> Int {
  one_if(
    play.result is not none and match stat {
      :plate_appearances => group.has(Player { team, code: play.batter })
      :batters_faced => group.has(pitcher)
      else => false
    }
  )
}

pub spec fn for_advance(
  each: Advance?,
  team: Text,
  pitcher: Player,
  group: Group,
  stat: Stat,
) -> Int {
  one_if(
    each is some(advance) and match stat {
      :runs => advance.move.scores() and group.has(Player { team, code: advance.player })
      :outs_pitched => advance.move.is_out and group.has(pitcher)
      else => false
    }
  )
}

// Credits what a line gives the batter and the pitcher, whatever the runners do.
fn credit_turn(edit tally: Tally, play: Play, team: Text, pitcher: Player) {
  claim every group: Group, stat: Stat {
    if is_balancing(stat) {
      tally.gain(old tally, group, stat) == for_turn(play, team, pitcher, group, stat)
    }
  }

  if tally.count(pitcher, :games_pitched) == 0 { tally.credit(pitcher, :games_pitched) }
  if play.running == :wild_pitch { tally.credit(pitcher, :wild_pitches) }
  if play.running == :balk { tally.credit(pitcher, :balks) }

  outcome = play.result else return
  batter = Player { team, code: play.batter }
  if outcome.is_at_bat { tally.credit(batter, :at_bats) }
  for stat in stats_for(outcome) {
    invariant every group: Group, other: Stat {
      if is_balancing(other) { tally.gain(old tally, group, other) == 0 }
    }

    tally.credit(if stat.section == :batting { batter } else { pitcher }, stat)
  }

  tally.credit(batter, :plate_appearances)
  tally.credit(pitcher, :batters_faced)
}

fn credit_advance(
  edit tally: Tally,
  play: Play,
  advances: Advances,
  advance: Advance,
  team: Text,
  pitcher: Player,
) {
  claim every group: Group, stat: Stat {
    if is_balancing(stat) {
      tally.gain(old tally, group, stat) == for_advance(advance, team, pitcher, group, stat)
    }
  }

  (runner, move) = (Player { team, code: advance.player }, advance.move)
  if move.is_out { tally.credit(pitcher, :outs_pitched) }
  if move.scores() { tally.credit(runner, :runs) }
  if play_rules.is_steal(play, advances, move) { tally.credit(runner, :stolen_bases) }
  if is_caught_stealing(play, move) { tally.credit(runner, :caught_stealing) }
  if is_batted_in(play, advances, move) {
    tally.credit(Player { team, code: play.batter }, :runs_batted_in)
  }
}

table stats_for(result: BatterResult) -> List<Stat> {
  :single                                     => [:hits, :hits_allowed]
  :double                                     => [:hits, :doubles, :hits_allowed]
  :triple                                     => [:hits, :triples, :hits_allowed]
  :home_run                                   => [:hits, :home_runs, :hits_allowed, :home_runs_allowed]
  :walk or :intentional_walk                  => [:walks, :walks_allowed]
  :hit_by_pitch                               => [:hit_by_pitch, :batters_hit]
  :strikeout                                  => [:strikeouts, :batters_struck_out]
  :sacrifice_bunt                             => [:sacrifice_bunts]
  :sacrifice_fly                              => [:sacrifice_flies]
  :interference or :error or :fielders_choice => []
  :ground_out or :fly_out or :line_out or :pop_out => []
}

// Official Rule 9.04, except where the scorer has marked the run.
fn is_batted_in(play: Play, advances: Advances, move: Move) -> Bool {
  result = play.result else return false
  if not move.scores() { return false }
  if move.marks.has(:rbi) { return true }
  if move.marks.has(:no_rbi) or move.marks.has(:on_error) { return false }

  match result.kind {
    :hit => move.from > 0 or result == :home_run
    :award => move.from == 3 and half_inning.is_forced(advances, 3)
    :reached | :grounded =>
      move.from > 0 and result != :error and not is_force_double_play(advances)
    :strikeout => false
    :caught => move.from > 0
  }
}

fn is_force_double_play(advances: Advances) -> Bool {
  outs = advances.filter_map(advance => advance?.move).filter(move => move.is_out)
  outs.size >= 2 and outs.any(move => half_inning.is_force_out(advances, move))
}

// If nobody is out, then it's the first runner whom the line marks as safe on an error.
fn is_caught_stealing(play: Play, move: Move) -> Bool {
  if play.running != :caught_stealing or move.from == 0 { return false }
  runners = play.moves.filter(it => it.from > 0)
  if runners.any(it => it.is_out) { return move.is_out }
  runners.first_where(it => it.marks.has(:on_error)) == move
}

// Takes the runners through a play, and charges the runs of those who score.
fn Scoresheet.follow_runners(edit self, play: Play, advances: Advances, pitcher: Player) {
  proved require @charges_only(pitcher.team)
  claim @charges_only(pitcher.team)
  claim every group: Group, stat: Stat {
    if is_balancing(stat) and stat != :runs_allowed { @tally.gain(old @tally, group, stat) == 0 }
  }

  claim every club: Text {
    @tally.gain(old @tally, :team(club), :runs_allowed)
      == if club == pitcher.team { runs_in(advances) } else { 0 }
  }

  if play.result is some(outcome) {
    reached_on_error = outcome is :error | :interference
    @runners.push(Runner { charged_to: pitcher, reached_on_error })
  }

  // There's now a move for each runner, in the same order.
  moves = advances.filter_map(advance => advance?.move).reversed()
  prove moves.count(move => move.scores()) == runs_in(advances)
  if play.result is some(:fielders_choice | :ground_out | :sacrifice_bunt) {
    pass_on_charges(edit @runners, moves)
  }

  for index, move in moves {
    invariant every club: Text {
      @tally.gain(old @tally, :team(club), :runs_allowed)
        == if club == pitcher.team { moves[..index].count(it => it.scores()) } else { 0 }
    }

    if move.scores() { charge_run(edit @tally, @runners[index], move) }
  }

  for index, move in reverse moves {
    if move.is_out or move.scores() { _ = @runners.remove(index) }
  }
}

// When a batter's ground ball costs a runner, the pitcher who put that runner on has as many on
// base as before. So those who are safe take the charges in order, and it's the latest that's
// dropped (Rule 9.16(g)). An error isn't passed on, since it's about how one man reached base.
fn pass_on_charges(edit runners: List<Runner>, moves: [Move]) {
  // No other pitcher is brought into it.
  claim every runner in runners {
    any earlier in old runners { earlier.charged_to == runner.charged_to }
  }

  // Going from the batter forward reads each charge before it's replaced.
  for index, move in reverse moves {
    safe_ahead = moves[..index].count(it => not it.is_out)
    if not move.is_out and safe_ahead < index {
      runners[index].charged_to = runners[safe_ahead].charged_to
    }
  }
}

fn charge_run(edit tally: Tally, runner: Runner, move: Move) {
  tally.credit(runner.charged_to, :runs_allowed)
  if not runner.reached_on_error and not move.marks.has(:unearned) {
    tally.credit(runner.charged_to, :earned_runs)
  }
}
