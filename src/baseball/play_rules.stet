// Whether a play's result fits what its runners did. A half inning only checks that the moves
// themselves are possible.
import ./fault { Fault }
import ./half_inning { Advances, outs_in, runs_in }
import ./notation { BatterResult, Move, Play, RunningEvent }

// `outs` is how many there were before the play.
pub fn check(play: Play, advances: Advances, outs: Int) {
  proved require every from in 0..4 {
    if advances[from] is some(it) { it.move.from == from }
  }

  // Nobody scores after the third out. Runners can't pass each other, so if one scores on the play
  // that ends a half inning, someone behind him is put out.
  claim if succeeds and outs + outs_in(advances) == 3 {
    every scorer in advances {
      if scorer is some(ahead) and ahead.move.scores() {
        any other in advances {
          other is some(behind) and behind.move.is_out and behind.move.from < ahead.move.from
        }
      }
    }
  }

  // With two outs, no run scores if the batter is retired, or if he has to run and a runner whom he
  // forces doesn't get past the next base. Only the scorer can say that the force was off.
  claim if succeeds and outs == 2 and outs_in(advances) == 1 and play.result is some(outcome) {
    runs_in(advances) == 0 or every each in advances {
      if each is some(retired)
          and retired.move.is_out
          and retired.move.to <= retired.move.from + 1 {
        if retired.move.from == 0 {
          outcome.base is not none
        } else {
          outcome.kind == :award
            or advances[..retired.move.from].has(none)
            or retired.move.marks.has(:tagged)
        }
      }
    }
  }

  moves = advances.filter_map(advance => advance?.move)
  if play.result is some(result) {
    batter = advances[0] else panic("a batter who finishes his turn has an advance")
    check_batter(result, batter.move, advances, outs)
  } else if moves.any(move => move.marks.has(:rbi)) {
    fail Fault(:wrong_result, "a run can't be batted in before the batter's turn ends")
  }

  if outs + advances.count(it => it?.move.is_out == true) == 3 { check_last_runs(play, advances) }
  if play.running is some(event) { check_running(event, play, advances, outs) }
}

// Official Rule 5.08(a). A line doesn't say which of its outs was the third, so its runs stand if
// any of them could have been.
fn check_last_runs(play: Play, advances: Advances) {
  last_scorer = advances.find_where(it => it is some(runner) and runner.move.scores()) else return
  outs_behind = advances[..last_scorer].filter_map(it => it?.move).filter(move => move.is_out)
  if outs_behind.is_empty() {
    fail Fault(:run_does_not_count, "no run scores behind a runner who makes the third out")
  }

  if outs_behind.all(move => cancels_runs(play, advances, move)) {
    fail Fault(
      :run_does_not_count,
      "no run scores if the third out is a force, or the batter before he reaches first",
    )
  }
}

fn check_batter(result: BatterResult, batter: Move, advances: Advances, outs: Int) {
  moves = advances.filter_map(advance => advance?.move)
  is_retired = batter.is_out and batter.to == 1
  runners = moves.filter(move => move.from > 0)

  (fits, rule) = match result {
    :home_run => (batter.scores(), "the batter scores on a home run")
    :double | :triple => (
      result.base is some(base) and batter.to >= base,
      "the batter has to reach the base that his hit is worth",
    )
    :ground_out | :fly_out | :line_out | :pop_out => (is_retired, "the batter is already out")
    :strikeout => (
      is_retired or outs == 2 or runners.all(move => move.from != 1),
      "the batter can only run on a third strike if first is open or there are two outs",
    )
    :sacrifice_bunt => (
      outs < 2 and runners.any(move => move.bases_gained() > 0),
      "a sacrifice bunt advances a runner with fewer than two outs",
    )
    :sacrifice_fly => (
      outs < 2 and runners.any(move => move.scores()),
      "a sacrifice fly scores a runner with fewer than two outs",
    )
    :hit_by_pitch => (
      moves.all(move => {
        awarded = if half_inning.is_forced(advances, move.from) { 1 } else { 0 }
        not move.is_out and move.to == move.from + awarded
      }),
      "the ball is dead, so only the batter and the runners whom he forces move, by one base",
    )
    :single | :walk | :intentional_walk | :interference | :error | :fielders_choice => return
  }

  if not fits { fail Fault(:wrong_result, rule) }
}

// Whether the player gains a base besides the one that a walk forces him to, and the last one of a
// move that's marked as an error.
fn takes_base(play: Play, advances: Advances, move: Move) -> Bool {
  is_walked = play.result?.kind == :award and half_inning.is_forced(advances, move.from)
  given = [is_walked, move.marks.has(:on_error)].count(it => it)
  move.bases_gained() > given
}

pub fn is_steal(play: Play, advances: Advances, move: Move) -> Bool {
  play.running == :stolen_base and move.from > 0 and takes_base(play, advances, move)
}

fn check_running(event: RunningEvent, play: Play, advances: Advances, outs: Int) {
  is_struck_out = play.result == :strikeout and advances[0]?.move.bases_gained() == 0
  if is_struck_out and outs == 2 {
    fail Fault(:wrong_result, "nothing can follow a strikeout that's the third out")
  }

  if event == :balk and play.result is not none {
    fail Fault(:wrong_result, "a balk isn't a pitch, so it needs a line of its own")
  }

  written = play.moves
  runners = advances[1..].filter_map(advance => advance?.move)

  (fits, rule) = match event {
    :stolen_base => (written.any(move => is_steal(play, advances, move)), "nobody steals a base")
    :caught_stealing | :pickoff => (
      written.any(move => move.from > 0 and (move.is_out or move.marks.has(:on_error))),
      "no runner is put out, or safe on an error",
    )
    :balk => (
      not runners.is_empty() and runners.all(move => move.to > move.from),
      "a balk advances every runner",
    )
    :wild_pitch | :passed_ball => (
      written.any(move => takes_base(play, advances, move)),
      "nobody gains a base by the pitch (if a runner is just put out, write OA)",
    )
    :other_advance =>
      (written.any(move => move.is_out or move.bases_gained() > 0), "nobody advances or is put out")
  }

  if not fits { fail Fault(:wrong_result, rule) }
}

// Whether no run could score on a play that ended with this out.
fn cancels_runs(play: Play, advances: Advances, out: Move) -> Bool {
  (some(result), some(batter)) = (play.result, advances[0]) else return false
  if out.from == 0 { return result.base is none and out.to == 1 }

  batter_ran = match result.kind {
    :hit | :reached | :grounded => true
    :strikeout | :caught => not batter.move.is_out  // The ball was dropped.
    :award => false
  }

  batter_ran and half_inning.is_force_out(advances, out) and not out.marks.has(:tagged)
}
