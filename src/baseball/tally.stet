// Players' figures, for one game or for many.
import server/store

pub type Section = batting | pitching

// `column` is the figure's heading in its section of a box score.
pub table Stat       | section: Section | column: Str {
  games              | :batting         | "G"
  plate_appearances  | :batting         | "PA"
  at_bats            | :batting         | "AB"
  runs               | :batting         | "R"
  hits               | :batting         | "H"
  doubles            | :batting         | "2B"
  triples            | :batting         | "3B"
  home_runs          | :batting         | "HR"
  runs_batted_in     | :batting         | "RBI"
  walks              | :batting         | "BB"
  strikeouts         | :batting         | "SO"
  hit_by_pitch       | :batting         | "HBP"
  sacrifice_bunts    | :batting         | "SH"
  sacrifice_flies    | :batting         | "SF"
  stolen_bases       | :batting         | "SB"
  caught_stealing    | :batting         | "CS"
  games_pitched      | :pitching        | "G"
  outs_pitched       | :pitching        | "OUTS"
  batters_faced      | :pitching        | "BF"
  hits_allowed       | :pitching        | "H"
  runs_allowed       | :pitching        | "R"
  earned_runs        | :pitching        | "ER"
  home_runs_allowed  | :pitching        | "HR"
  walks_allowed      | :pitching        | "BB"
  batters_struck_out | :pitching        | "SO"
  batters_hit        | :pitching        | "HBP"
  wild_pitches       | :pitching        | "WP"
  balks              | :pitching        | "BK"
}

pub fn Section.stats(self) -> List<Stat> { Stat.all.filter(stat => stat.section == self) }

// Two teams may use the same code for different people.
pub data Player { team: Text, code: Text }

pub type Tally { counts: Map<(Player, Stat), Int> = Map() }
pub Tally is store.Row

pub fn Tally.new() -> Tally {
  claim every group: Group, stat: Stat { result.total(group, stat) == 0 }

  Tally {}
}

pub fn Tally.count(self, player: Player, stat: Stat) -> Int { @counts.get((player, stat)) else 0 }

pub fn Tally.has_same_figures(self, other: Tally) -> Bool {
  claim result
    == every player: Player, stat: Stat { @count(player, stat) == other.count(player, stat) }

  @counts.all((key, count) => (other.counts.get(key) else 0) == count)
    and other.counts.all((key, count) => (@counts.get(key) else 0) == count)
}

// Whether he did anything that this section counts, apart from appearing in a game.
pub fn Tally.has_figures(self, player: Player, section: Section) -> Bool {
  claim result == any stat: Stat {
    stat.section == section and stat != :games and @count(player, stat) != 0
  }

  Stat.all.any(stat => stat.section == section and stat != :games and @count(player, stat) != 0)
}

// Whose figures a claim is about.
pub type Group = player(Player) | team(Text)

pub spec fn Group.has(self, player: Player) -> Bool {
  match self {
    :player(member) => player == member
    :team(team) => player.team == team
  }
}

// One figure, added up over a group's players.
pub spec fn Tally.total(self, group: Group, stat: Stat) -> Int {
  opaque
  match group {
    :player(player) => @count(player, stat)
    :team(team) => @counts.entry_list().sum(entry => {
      if entry.key.0.team == team and entry.key.1 == stat { entry.value } else { 0 }
    })
  }
}

pub spec fn Tally.gain(self, since: Tally, group: Group, stat: Stat) -> Int {
  @total(group, stat) - since.total(group, stat)
}

pub spec fn one_if(holds: Bool) -> Int {
  if holds { 1 } else { 0 }
}

pub fn Tally.credit(edit self, player: Player, stat: Stat) {
  claim every group: Group, other: Stat {
    @gain(old self, group, other) == one_if(group.has(player) and other == stat)
  }

  @counts.get_or_insert((player, stat), 0) += 1
}

// One figure, added up over the players who pass a test.
pub spec fn Tally.sum_where(self, stat: Stat, is_counted: fn(Player) -> Bool) -> Int {
  @counts.entry_list().sum(entry => {
    if entry.key.1 == stat and is_counted(entry.key.0) { entry.value } else { 0 }
  })
}

pub proof fn same_sum(
  figures: Tally,
  stat: Stat,
  one: fn(Player) -> Bool,
  other: fn(Player) -> Bool,
) {
  require every player: Player {
    if figures.has_player(player) { one(player) == other(player) }
  }

  claim figures.sum_where(stat, one) == figures.sum_where(stat, other)
}

// Whether `add` gives the figures of `written` to this player.
pub spec fn goes_to(codes: Map<Player, Text>, written: Player, player: Player) -> Bool {
  written.team == player.team and (codes.get(written) else written.code) == player.code
}

// Adds each player's figures to his team's, under the code that `codes` gives him, or else his
// own.
pub fn Tally.add(edit self, other: Tally, codes: Map<Player, Text>) {
  claim every player: Player, stat: Stat {
    @count(player, stat)
      == (old self).count(player, stat)
        + other.sum_where(stat, written => goes_to(codes, written, player))
  }

  claim every team: Text, stat: Stat {
    @gain(old self, :team(team), stat) == other.total(:team(team), stat)
  }

  for key, count in other.counts {
    invariant every player: Player, stat: Stat {
      @count(player, stat)
        == (old self).count(player, stat)
          + other.counts.entry_list()[..other.counts.size - _rest.size()].sum(entry => {
            if entry.key.1 == stat and goes_to(codes, entry.key.0, player) {
              entry.value
            } else {
              0
            }
          })
    }

    invariant every team: Text, stat: Stat {
      @gain(old self, :team(team), stat)
        == other.counts.entry_list()[..other.counts.size - _rest.size()].sum(entry => {
          if entry.key.0.team == team and entry.key.1 == stat { entry.value } else { 0 }
        })
    }

    if codes.get(key.0) is some(code) {
      @raise((Player { team: key.0.team, code }, key.1), count)
    } else {
      @raise(key, count)
    }
  }
}

fn Tally.raise(edit self, key: (Player, Stat), amount: Int) {
  claim every player: Player, stat: Stat {
    @count(player, stat)
      == (old self).count(player, stat) + if key == (player, stat) { amount } else { 0 }
  }

  claim every team: Text, stat: Stat {
    @gain(old self, :team(team), stat)
      == if key.0.team == team and key.1 == stat { amount } else { 0 }
  }

  @counts.get_or_insert(key, 0) += amount
}

// Everyone who has any figure, in the order of their teams and codes.
pub fn Tally.players(self) -> List<Player> {
  claim every player: Player, stat: Stat {
    if @count(player, stat) != 0 { result.has(player) }
  }

  claim result.all_distinct(player => player)

  var players = Set<Player>()
  for (player, _), _ in @counts { players.add(player) }
  players.keys().sorted_by(player => (player.team[..], player.code[..]))
}

// A team's total is the sum of its players' figures, in any list that has each of them once.
pub proof fn players_add_up(figures: Tally, players: [Player], team: Text, stat: Stat) {
  require players.all_distinct(player => player)
  require every player: Player {
    if figures.count(player, stat) != 0 { players.has(player) }
  }

  claim figures.total(:team(team), stat)
    == players.sum(player => if player.team == team { figures.count(player, stat) } else { 0 })

  entries = figures.counts.entry_list()

  sum_by_rows_or_columns(
    players,
    entries,
    (player, entry) => if player.team == team and entry.key == (player, stat) {
      entry.value
    } else {
      0
    },
    player => if player.team == team { figures.count(player, stat) } else { 0 },
    entry => if entry.key.0.team == team and entry.key.1 == stat { entry.value } else { 0 },
  )
}

pub spec fn Tally.has_player(self, player: Player) -> Bool {
  opaque
  any stat: Stat { @counts.has((player, stat)) }
}

// The codes of one team's players, in order.
pub fn Tally.codes_of(self, team: Str) -> List<Text> {
  claim every code: Text { result.has(code) == @has_player(Player { team, code }) }

  var codes = Set<Text>()
  for (player, _), _ in @counts {
    invariant every code: Text {
      if codes.has(code) { @has_player(Player { team, code }) }
    }

    invariant every other: Player, stat: Stat {
      if other.team == team and @counts.has((other, stat)) and not _rest.has((other, stat)) {
        codes.has(other.code)
      }
    }

    if player.team == team { codes.add(player.code) }
  }

  prove every code: Text { codes.has(code) == @has_player(Player { team, code }) }
  codes.keys().sorted()
}
