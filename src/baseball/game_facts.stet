// What has to be true of a replayed game as a whole. Only claims use these definitions, and they
// share no code with the replay, so that one slip can't change both.
import ./half_inning { HalfInning }
import ./tally { Tally }

pub spec data Counts { batters: Int, outs: Int, runs: Int, left_on_base: Int }

// Adds up the half innings in which one side batted: 0 for the visitors, or 1 for the home team.
pub spec fn counts_of(side: Int, halves: [HalfInning]) -> Counts {
  claim result.batters == result.outs + result.runs + result.left_on_base

  last = halves.last() else return Counts { batters: 0, outs: 0, runs: 0, left_on_base: 0 }
  earlier = counts_of(side, halves[..halves.size - 1])
  if (halves.size - 1) % 2 != side { return earlier }

  Counts {
    batters: earlier.batters + last.batters,
    outs: earlier.outs + last.outs,
    runs: earlier.runs + last.runs,
    left_on_base: earlier.left_on_base + last.bases.count(runner => runner is not none),
  }
}

pub proof fn one_more_half(side: Int, earlier: [HalfInning], last: HalfInning) {
  spec before = counts_of(side, earlier)
  spec after = counts_of(side, earlier + [last])
  claim if earlier.size % 2 == side {
    after.batters == before.batters + last.batters
      and after.outs == before.outs + last.outs
      and after.runs == before.runs + last.runs
  } else {
    after == before
  }
}

// The figures of one team's batters, and of the pitchers whom they faced, add up to these counts.
pub spec fn adds_up(figures: Tally, batting: Text, pitching: Text, counts: Counts) -> Bool {
  figures.total(:team(batting), :plate_appearances) == counts.batters
    and figures.total(:team(batting), :runs) == counts.runs
    and figures.total(:team(pitching), :batters_faced) == counts.batters
    and figures.total(:team(pitching), :runs_allowed) == counts.runs
    and figures.total(:team(pitching), :outs_pitched) == counts.outs
}

pub spec fn both_add_up(figures: Tally, visitor: Text, home: Text, halves: [HalfInning]) -> Bool {
  adds_up(figures, visitor, home, counts_of(0, halves))
    and adds_up(figures, home, visitor, counts_of(1, halves))
}

// The traditional proof of a box score: each of a team's turns is an out, a run or a runner left.
pub spec fn balances(figures: Tally, batting: Text, pitching: Text, left_on_base: Int) -> Bool {
  figures.total(:team(batting), :plate_appearances)
    == figures.total(:team(pitching), :outs_pitched)
      + figures.total(:team(batting), :runs)
      + left_on_base
}
