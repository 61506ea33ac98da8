// What has to be true of a replayed game as a whole. Only claims use these definitions, and they
// share no code with the replay, so that one slip can't change both.
import ./half_inning { HalfInning }
import ./tally { Tally }

pub spec data Counts { batters: Int, outs: Int, runs: Int, left_on_base: Int }

// Adds up the half innings in which one side batted: 0 for the visitors, or 1 for the home team.
pub spec fn counts_of(side: Int, halves: [HalfInning]) -> Counts {
  claim result.batters == result.outs + result.runs + result.left_on_base

  last = halves.last() else return Counts { batters: 0, outs: 0, runs: 0, left_on_base: 0 }
  earlier = counts_of(side, halves[..halves.size - 1])
  if (halves.size - 1) % 2 != side { return earlier }

  Counts {
    batters: earlier.batters + last.batters,
    outs: earlier.outs + last.outs,
    runs: earlier.runs + last.runs,
    left_on_base: earlier.left_on_base + last.bases.count(runner => runner is not none),
  }
}

pub proof fn one_more_half(side: Int, earlier: [HalfInning], last: HalfInning) {
  spec before = counts_of(side, earlier)
  spec after = counts_of(side, earlier + [last])
  claim if earlier.size % 2 == side {
    after.batters == before.batters + last.batters
      and after.outs == before.outs + last.outs
      and after.runs == before.runs + last.runs
  } else {
    after == before
  }
}

// The figures of one team's batters, and of the pitchers whom they faced, add up to these counts.
pub spec fn adds_up(figures: Tally, batting: Text, pitching: Text, counts: Counts) -> Bool {
  figures.total(:team(batting), :plate_appearances) == counts.batters
    and figures.total(:team(batting), :runs) == counts.runs
    and figures.total(:team(pitching), :batters_faced) == counts.batters
    and figures.total(:team(pitching), :runs_allowed) == counts.runs
    and figures.total(:team(pitching), :outs_pitched) == counts.outs
}

pub spec fn both_add_up(figures: Tally, visitor: Text, home: Text, halves: [HalfInning]) -> Bool {
  adds_up(figures, visitor, home, counts_of(0, halves))
    and adds_up(figures, home, visitor, counts_of(1, halves))
}

// The traditional proof of a box score: each of a team's turns is an out, a run or a runner left.
pub spec fn balances(figures: Tally, batting: Text, pitching: Text, left_on_base: Int) -> Bool {
  figures.total(:team(batting), :plate_appearances)
    == figures.total(:team(pitching), :outs_pitched)
      + figures.total(:team(batting), :runs)
      + left_on_base
}

// The home team's runs, less the visitors'.
pub spec fn lead_after(halves: [HalfInning]) -> Int {
  counts_of(1, halves).runs - counts_of(0, halves).runs
}

// Whether a game that's scheduled for this many innings is over after these half innings.
pub spec fn is_finished(halves: [HalfInning], innings: Int) -> Bool {
  last = halves.last() else return false
  (lead, is_bottom) = (lead_after(halves), halves.size % 2 == 0)
  if halves.size < 2 * innings - 1 { return false }
  if last.outs < 3 { return is_bottom and lead > 0 }
  if is_bottom { lead != 0 } else { lead > 0 }
}

// A game that's over has a winner, and the loser has had all of its outs.
pub proof fn loser_had_every_out(halves: [HalfInning], innings: Int) {
  require is_finished(halves, innings)
  require every half in halves[..halves.size - 1] { half.outs == 3 }
  claim lead_after(halves) != 0
  claim counts_of(if lead_after(halves) > 0 { 0 } else { 1 }, halves).outs >= 3 * innings

  // Before the last half inning, each side has three outs for each time that it batted.
  outs_of_full_halves(0, halves[..halves.size - 1])

  // The same for the home team, in case it lost.
  outs_of_full_halves(1, halves[..halves.size - 1])
}

proof fn outs_of_full_halves(side: Int, halves: [HalfInning]) {
  require 0 <= side <= 1, every half in halves { half.outs == 3 }
  claim counts_of(side, halves).outs == 3 * ((halves.size + 1 - side) / 2)

  if not halves.is_empty() { outs_of_full_halves(side, halves[..halves.size - 1]) }
}
