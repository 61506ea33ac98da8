// The bases, outs and runs of a half inning, and how a play changes them.
import server/store
import ./fault { Fault }
import ./notation { Move, Origin, Play, home_plate }
import ./scorebook { PlayerCode }

pub type HalfInning {
  pub readonly bases: [PlayerCode?; 3] = [none, none, none],
  pub readonly batters: Int = 0,  // those who have finished a turn
  pub readonly outs: Int = 0,
  pub readonly runs: Int = 0,
}
  claim 0 <= @outs <= 3, @runs >= 0
  // Every batter who finishes a turn is out, has scored or is on base.
  claim @batters == @outs + @runs + @bases.count(runner => runner is not none)

pub HalfInning is store.Row

pub fn HalfInning.new() -> HalfInning { HalfInning {} }

pub fn HalfInning.is_over(self) -> Bool { @outs == 3 }

pub fn HalfInning.left_on_base(self) -> Int { @bases.count(runner => runner is not none) }

// What became of one player on a play. A runner who stayed has a move to his own base.
pub data Advance { player: PlayerCode, move: Move }

// Indexed by where each player began, with none for an empty base or a batter who is still up.
pub type Advances = [Advance?; 4]

pub spec fn runs_in(advances: Advances) -> Int {
  advances.count(it => it is some(advance) and advance.move.scores())
}

pub spec fn outs_in(advances: Advances) -> Int {
  advances.count(it => it is some(advance) and advance.move.is_out)
}

// Whether the player who began at `from` had a batter or a runner at every place behind him.
pub fn is_forced(advances: Advances, from: Origin) -> Bool {
  advances[..from].all(advance => advance is not none)
}

// Whether a forced runner is put out before he holds his next base, even on his own.
pub fn is_force_out(advances: Advances, move: Move) -> Bool {
  move.is_out and move.from > 0 and move.to <= move.from + 1 and is_forced(advances, move.from)
}

// Makes the play, and returns what became of everyone in it.
pub fn HalfInning.play(edit self, play: Play) -> Advances {
  claim if (old @outs) == 3 { fails }
  claim if fails { identical(self, old self) }

  // No two players end up on one base, and each stands where the scorer wrote.
  claim if succeeds {
    every a in 0..4, b in 0..4 {
      if a != b and safe_at(old self, play, a) is some(base) and base != home_plate {
        safe_at(old self, play, b) != base
      }
    }
  }

  claim if succeeds {
    every from in 0..4 {
      if safe_at(old self, play, from) is some(base) and base != home_plate {
        @bases[base - 1] == starter(old self, play, from)
      }
    }
  }

  // Nobody gets as far as a runner ahead who ends safe on a base, even if he's then put out.
  claim if succeeds {
    every behind in 0..4, ahead in 0..4 {
      if behind < ahead and safe_at(old self, play, ahead) is some(base) and base != home_plate {
        not reaches(old self, play, behind, base)
      }
    }
  }

  // Nobody else is on base.
  claim if succeeds {
    every base in 1..=3 {
      if @bases[base - 1] is not none {
        any from in 0..4 { safe_at(old self, play, from) == base }
      }
    }
  }

  // The result names the players who were in the play, and says what the line says of each.
  claim if succeeds {
    every from in 0..4 {
      match result[from] {
        some(advance) => advance.player == starter(old self, play, from)
          and advance.move.from == from
          and safe_at(old self, play, from)
            == if advance.move.is_out { none } else { advance.move.to }
        none => starter(old self, play, from) is none
      }
    }
  }

  claim if succeeds {
    @runs == old @runs + runs_in(result) and @outs == old @outs + outs_in(result)
  }

  // The counts are those of the line.
  claim if succeeds {
    @batters == old @batters + if play.result is none { 0 } else { 1 }
  }

  claim if succeeds {
    @runs == old @runs + [0, 1, 2, 3].count(from => safe_at(old self, play, from) == home_plate)
  }

  claim if succeeds {
    @outs
      == old @outs + [0, 1, 2, 3].count(from => {
        starter(old self, play, from) is not none and safe_at(old self, play, from) is none
      })
  }

  if @is_over() {
    fail Fault(:after_third_out, "the half inning already has three outs")
  }

  @check_written_moves(play)
  advances: Advances = [@advance(play, 0), @advance(play, 1), @advance(play, 2), @advance(play, 3)]
  for behind in 0..4 {
    for ahead in behind + 1..4 { check_order(play, advances[behind], advances[ahead]) }
  }

  outs = @outs + advances.count(it => it is some(advance) and advance.move.is_out)
  if outs > 3 {
    fail Fault(:too_many_outs, "the play would make {outs} outs")
  }

  self = HalfInning {
    bases: [holder(advances, 1), holder(advances, 2), holder(advances, 3)],
    batters: @batters + if play.result is none { 0 } else { 1 },
    outs,
    runs: @runs + advances.count(it => it is some(advance) and advance.move.scores()),
  }

  advances
}

// Puts a pinch runner on base. It does nothing if the player who leaves isn't on one.
pub fn HalfInning.replace_runner(edit self, leaving: Str, entering: PlayerCode) {
  claim @batters == old @batters, @outs == old @outs, @runs == old @runs

  // No other runner is moved, added or lost.
  claim every at in 0..3 {
    @bases[at] == (old @bases)[at] or ((old @bases)[at] == leaving and @bases[at] == entering)
  }

  // The newcomer takes one base, and only if the other had one.
  claim [0, 1, 2].count(at => @bases[at] != (old @bases)[at])
    == if entering != leaving and (old @bases).any(runner => runner == leaving) { 1 } else { 0 }

  if @bases.find_where(runner => runner == leaving) is some(at) { @bases[at] = entering }
}

// Who begins the play at `from`, counting the batter only if he finishes his turn.
spec fn starter(half: HalfInning, play: Play, from: Int) -> PlayerCode? {
  if 1 <= from <= 3 {
    half.bases[from - 1]
  } else if play.result is none {
    none
  } else {
    play.batter
  }
}

// The base that the line leaves him safe on, if any.
spec fn safe_at(half: HalfInning, play: Play, from: Int) -> Int? {
  if starter(half, play, from) is none { return none }
  match play.moves.first_where(move => move.from == from) {
    some(move) => if move.is_out { none } else { move.to }
    none => if from == 0 { play.result?.base } else { from }
  }
}

// Whether the line takes him to this base or past it, however the play ends for him.
spec fn reaches(half: HalfInning, play: Play, from: Int, base: Int) -> Bool {
  if safe_at(half, play, from) is some(last) { return last >= base }
  (play.moves.first_where(move => move.from == from) is some(written) and written.to > base)
    or (from == 0 and play.result?.base is some(given) and given >= base)
}

fn HalfInning.check_written_moves(self, play: Play) {
  for move in play.moves {
    if move.from == 0 and play.result is none {
      fail Fault(:no_such_runner, "the batter can't run until he has finished his turn")
    }

    if move.from > 0 and @bases[move.from - 1] is none {
      fail Fault(:no_such_runner, "nobody is on {place_name(move.from)}")
    }

    if play.moves.count(other => other.from == move.from) > 1 {
      fail Fault(:bad_move, "there are two moves from {place_name(move.from)}")
    }

    if move.to < move.from {
      fail Fault(:bad_move, "a runner can't go back from {place_name(move.from)}")
    }
  }
}

fn HalfInning.advance(self, play: Play, from: Origin) -> Advance? {
  written = play.moves.first_where(move => move.from == from)
  if from > 0 {
    return Advance { player: try @bases[from - 1], move: written else Move { from, to: from } }
  }

  base = (try play.result).base
  implied = Move { from, to: base else 1, is_out: base is none }
  Advance { player: play.batter, move: written else implied }
}

// A player stays behind any runner ahead who ends safe on a base.
fn check_order(play: Play, behind: Advance?, ahead: Advance?) {
  (some(trail), some(lead)) = (behind, ahead) else return
  if lead.move.is_out or lead.move.scores() { return }

  reached = last_reached(play, trail.move)
  if reached == lead.move.to {
    place = place_name(lead.move.to)
    fail Fault(:two_runners_on_base, "{trail.player} and {lead.player} are both on {place}")
  }

  if reached > lead.move.to {
    fail Fault(:runner_passed, "{trail.player} passes {lead.player} on the bases")
  }
}

// A batter who is put out has also reached any base that his result gives him.
fn last_reached(play: Play, move: Move) -> Int {
  if move.is_out and move.from == 0 and play.result?.base is some(given) {
    return max(given, move.last_base())
  }

  move.last_base()
}

fn holder(advances: Advances, base: Int) -> PlayerCode? {
  for each in advances {
    if each is some(advance) and advance.move.to == base and not advance.move.is_out {
      return advance.player
    }
  }

  none
}

table place_name(place: Int) -> Str {
  0    => "the batter's box"
  1    => "first"
  2    => "second"
  3    => "third"
  else => "home"
}
