// The official scorer's job: which players each play is credited or charged to.
import ./half_inning { Advances }
import ./notation { BatterResult, Move, Play, RunningEvent }
import ./play_rules
import ./tally { Player, Stat, Tally }

pub type Scoresheet {
  pub tally: Tally = Tally.new(),
  // The pitcher who is charged if each runner on base scores, with the lead runner's first.
  responsible: List<Player> = [],
}

pub fn Scoresheet.new() -> Scoresheet { Scoresheet {} }

pub fn Scoresheet.begin_half_inning(edit self) { @responsible.clear() }

// `team` is the one at bat.
pub fn Scoresheet.record(edit self, play: Play, advances: Advances, team: Str, pitcher: Player) {
  if @tally.count(pitcher, :games_pitched) == 0 { @tally.credit(pitcher, :games_pitched) }

  batter = Player { team, code: play.batter }
  if play.result is some(result) {
    @tally.credit(batter, :plate_appearances)
    @tally.credit(pitcher, :batters_faced)
    if result.is_at_bat { @tally.credit(batter, :at_bats) }
    for stat in stats_for(result) {
      @tally.credit(if stat.section == :batting { batter } else { pitcher }, stat)
    }
  }

  if play.running == :wild_pitch { @tally.credit(pitcher, :wild_pitches) }
  if play.running == :balk { @tally.credit(pitcher, :balks) }

  for each in advances {
    advance = each else continue
    (runner, move) = (Player { team, code: advance.player }, advance.move)
    if move.is_out { @tally.credit(pitcher, :outs_pitched) }
    if move.scores() { @tally.credit(runner, :runs) }
    if is_batted_in(play, advances, move) { @tally.credit(batter, :runs_batted_in) }
    if play_rules.is_steal(play, advances, move) { @tally.credit(runner, :stolen_bases) }
    if is_caught_stealing(play, move) { @tally.credit(runner, :caught_stealing) }
  }

  @charge_runs(play, advances, pitcher)
}

table stats_for(result: BatterResult) -> List<Stat> {
  :single                                     => [:hits, :hits_allowed]
  :double                                     => [:hits, :doubles, :hits_allowed]
  :triple                                     => [:hits, :triples, :hits_allowed]
  :home_run                                   => [:hits, :home_runs, :hits_allowed, :home_runs_allowed]
  :walk or :intentional_walk                  => [:walks, :walks_allowed]
  :hit_by_pitch                               => [:hit_by_pitch, :batters_hit]
  :strikeout                                  => [:strikeouts, :batters_struck_out]
  :sacrifice_bunt                             => [:sacrifice_bunts]
  :sacrifice_fly                              => [:sacrifice_flies]
  :interference or :error or :fielders_choice => []
  :ground_out or :fly_out or :line_out or :pop_out => []
}

// Official Rule 9.04, except where the scorer has marked the run.
fn is_batted_in(play: Play, advances: Advances, move: Move) -> Bool {
  result = play.result else return false
  if not move.scores() { return false }
  if move.marks.has(:rbi) { return true }
  if move.marks.has(:no_rbi) or move.marks.has(:on_error) { return false }

  match result.kind {
    :hit => move.from > 0 or result == :home_run
    :award => move.from == 3 and half_inning.is_forced(advances, 3)
    :reached | :grounded =>
      move.from > 0 and result != :error and not is_force_double_play(advances)
    :strikeout => false
    :caught => move.from > 0
  }
}

fn is_force_double_play(advances: Advances) -> Bool {
  outs = advances.filter_map(advance => advance?.move).filter(move => move.is_out)
  outs.size >= 2 and outs.any(move => {
    move.from > 0 and move.to == move.from + 1 and half_inning.is_forced(advances, move.from)
  })
}

// If nobody is out, then it's the first runner whom the line marks as safe on an error.
fn is_caught_stealing(play: Play, move: Move) -> Bool {
  if play.running != :caught_stealing or move.from == 0 { return false }
  runners = play.moves.filter(it => it.from > 0)
  if runners.any(it => it.is_out) { return move.is_out }
  runners.first_where(it => it.marks.has(:on_error)) == move
}

// A run is charged to the pitcher who put the runner on. But if a batter's ground ball costs a
// runner, those behind take over his charge, so it's the latest that's dropped (Rule 9.16(g)).
fn Scoresheet.charge_runs(edit self, play: Play, advances: Advances, pitcher: Player) {
  if play.result is not none { @responsible.push(pitcher) }

  lead_first = advances.filter_map(advance => advance?.move).reversed()
  keeps_charges = play.result is some(:fielders_choice | :ground_out | :sacrifice_bunt)
  var remaining = List<Player>()
  for index, move in lead_first {
    if move.is_out { continue }

    safe_ahead = lead_first[..index].count(it => not it.is_out)
    charged = @responsible[if keeps_charges { safe_ahead } else { index }]
    if move.scores() {
      @tally.credit(charged, :runs_allowed)
      if not move.marks.has(:unearned) { @tally.credit(charged, :earned_runs) }
    } else {
      remaining.push(charged)
    }
  }

  @responsible = remaining
}
