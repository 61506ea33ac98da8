// Who is in the game for one team, and whose turn it is to bat.
import ./fault { Fault }
import ./scorebook { PlayerCode, TeamCode, TeamSheet }

type Slot = Int where 0 <= it < 9

pub type Lineup {
  pub readonly team: TeamCode,
  order: List<PlayerCode>,
  next: Slot = 0,
  pitcher: PlayerCode?,  // none from when he's replaced in the order until another is named
  has_designated_hitter: Bool,
  pub readonly appeared: Set<PlayerCode>,
} where order.size == 9

pub fn Lineup.new(sheet: TeamSheet) -> Lineup {
  Lineup {
    team: sheet.team,
    order: sheet.lineup,
    pitcher: sheet.pitcher,
    has_designated_hitter: not sheet.lineup.has(sheet.pitcher),
    appeared: Set.of(sheet.lineup + [sheet.pitcher]),
  }
}

pub fn Lineup.check_batter(self, batter: Str) {
  due = @order[@next]
  if batter != due {
    fail Fault(:out_of_order, "{due} is due up for {@team}, not {batter}")
  }
}

pub fn Lineup.finish_turn(edit self) { @next = (@next + 1) % 9 }

// A double switch takes several lines, so this is only asked once there's a play to pitch.
pub fn Lineup.current_pitcher(self) -> PlayerCode {
  pitcher = @pitcher
    else fail Fault(:no_pitcher, "the pitcher for {@team} has left the game, and none was named")

  if not @has_designated_hitter and not @order.has(pitcher) {
    fail Fault(:no_pitcher, "{@team} has no designated hitter, so {pitcher} needs a place to bat")
  }

  pitcher
}

// Gives one player's place in the batting order to another: someone new, or the pitcher.
pub fn Lineup.substitute(edit self, entering: PlayerCode, leaving: PlayerCode) {
  slot = @order.find(leaving)
    else fail Fault(:bad_substitution, "{leaving} isn't in the batting order of {@team}")

  if @order.has(entering) {
    fail Fault(:bad_substitution, "{entering} is already in the batting order")
  }

  @bring_in(entering)
  @order[slot] = entering
  if @pitcher == leaving { @pitcher = none }
  if @pitcher == entering { @has_designated_hitter = false }
}

// A pitcher who is relieved stays in the game only if he has a place in the batting order.
pub fn Lineup.change_pitcher(edit self, entering: PlayerCode) {
  if @pitcher == entering {
    fail Fault(:bad_substitution, "{entering} is already pitching")
  }

  @bring_in(entering)
  @pitcher = entering
  if @order.has(entering) { @has_designated_hitter = false }
}

fn Lineup.bring_in(edit self, player: PlayerCode) {
  is_playing = @order.has(player) or @pitcher == player
  if @appeared.has(player) and not is_playing {
    fail Fault(:bad_substitution, "{player} has left the game, and can't come back")
  }

  @appeared.add(player)
}
