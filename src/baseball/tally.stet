// Players' figures, for one game or for many.
import server/store

pub type Section = batting | pitching

// `column` is the figure's heading in its section of a box score.
pub table Stat       | section: Section | column: Str {
  games              | :batting         | "G"
  plate_appearances  | :batting         | "PA"
  at_bats            | :batting         | "AB"
  runs               | :batting         | "R"
  hits               | :batting         | "H"
  doubles            | :batting         | "2B"
  triples            | :batting         | "3B"
  home_runs          | :batting         | "HR"
  runs_batted_in     | :batting         | "RBI"
  walks              | :batting         | "BB"
  strikeouts         | :batting         | "SO"
  hit_by_pitch       | :batting         | "HBP"
  sacrifice_bunts    | :batting         | "SH"
  sacrifice_flies    | :batting         | "SF"
  stolen_bases       | :batting         | "SB"
  caught_stealing    | :batting         | "CS"
  games_pitched      | :pitching        | "G"
  outs_pitched       | :pitching        | "OUTS"
  batters_faced      | :pitching        | "BF"
  hits_allowed       | :pitching        | "H"
  runs_allowed       | :pitching        | "R"
  earned_runs        | :pitching        | "ER"
  home_runs_allowed  | :pitching        | "HR"
  walks_allowed      | :pitching        | "BB"
  batters_struck_out | :pitching        | "SO"
  batters_hit        | :pitching        | "HBP"
  wild_pitches       | :pitching        | "WP"
  balks              | :pitching        | "BK"
}

pub fn Section.stats(self) -> List<Stat> { Stat.all.filter(stat => stat.section == self) }

// Two teams may use the same code for different people.
pub data Player { team: Text, code: Text }

pub type Tally { counts: Map<(Player, Stat), Int> = Map() }
pub Tally is store.Row

pub fn Tally.new() -> Tally {
  claim every group: Group, stat: Stat { result.total(group, stat) == 0 }

  Tally {}
}

pub fn Tally.count(self, player: Player, stat: Stat) -> Int { @counts.get((player, stat)) else 0 }

pub fn Tally.has_same_figures(self, other: Tally) -> Bool {
  claim result
    == every player: Player, stat: Stat { @count(player, stat) == other.count(player, stat) }

  @counts.all((key, count) => (other.counts.get(key) else 0) == count)
    and other.counts.all((key, count) => (@counts.get(key) else 0) == count)
}

// Whether he did anything that this section counts, apart from appearing in a game.
pub fn Tally.has_figures(self, player: Player, section: Section) -> Bool {
  claim result == any stat: Stat {
    stat.section == section and stat != :games and @count(player, stat) != 0
  }

  Stat.all.any(stat => stat.section == section and stat != :games and @count(player, stat) != 0)
}

// Whose figures a claim is about.
pub type Group = player(Player) | team(Text)

pub spec fn Group.has(self, player: Player) -> Bool {
  match self {
    :player(member) => player == member
    :team(team) => player.team == team
  }
}

// One figure, added up over a group's players.
pub spec fn Tally.total(self, group: Group, stat: Stat) -> Int {
  opaque
  match group {
    :player(player) => @count(player, stat)
    :team(team) => @counts.entry_list().sum(entry => {
      if entry.key.0.team == team and entry.key.1 == stat { entry.value } else { 0 }
    })
  }
}

pub spec fn Tally.gain(self, since: Tally, group: Group, stat: Stat) -> Int {
  @total(group, stat) - since.total(group, stat)
}

pub spec fn one_if(holds: Bool) -> Int {
  if holds { 1 } else { 0 }
}

pub fn Tally.credit(edit self, player: Player, stat: Stat) {
  claim every group: Group, other: Stat {
    @gain(old self, group, other) == one_if(group.has(player) and other == stat)
  }

  @counts.get_or_insert((player, stat), 0) += 1
}

// One figure, added up over the players who pass a test.
pub spec fn Tally.sum_where(self, stat: Stat, is_counted: fn(Player) -> Bool) -> Int {
  @counts.entry_list().sum(entry => {
    if entry.key.1 == stat and is_counted(entry.key.0) { entry.value } else { 0 }
  })
}

// Adds each player's figures to his team's, under the code that `code_of` gives him, or else his
// own.
pub fn Tally.add(edit self, other: Tally, code_of: fn(Player) -> Text?) {
  for key, count in other.counts {
    if code_of(key.0) is some(code) {
      @counts.get_or_insert((Player { team: key.0.team, code }, key.1), 0) += count
    } else {
      @counts.get_or_insert(key, 0) += count
    }
  }
}

// Everyone who has any figure, in the order of their teams and codes.
pub fn Tally.players(self) -> List<Player> {
  claim every player: Player, stat: Stat {
    if @count(player, stat) != 0 { result.has(player) }
  }

  claim result.all_distinct(player => player)

  var players = Set<Player>()
  for (player, _), _ in @counts { players.add(player) }
  players.keys().sorted_by(player => (player.team[..], player.code[..]))
}

pub spec fn Tally.has_player(self, player: Player) -> Bool {
  opaque
  any stat: Stat { @counts.has((player, stat)) }
}

// The codes of one team's players, in order.
pub fn Tally.codes_of(self, team: Str) -> List<Text> {
  claim every code: Text { result.has(code) == @has_player(Player { team, code }) }

  var codes = Set<Text>()
  for (player, _), _ in @counts {
    invariant every code: Text {
      if codes.has(code) { @has_player(Player { team, code }) }
    }

    invariant every other: Player, stat: Stat {
      if other.team == team and @counts.has((other, stat)) and not _rest.has((other, stat)) {
        codes.has(other.code)
      }
    }

    if player.team == team { codes.add(player.code) }
  }

  prove every code: Text { codes.has(code) == @has_player(Player { team, code }) }
  prove every code: Text { codes.has(code) == codes.keys().has(code) }
  codes.keys().sorted()
}
