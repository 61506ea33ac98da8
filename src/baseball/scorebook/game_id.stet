// A game's id, such as 1985-11-02-AGU-LIC-1, and what it says about its teams.
part of scorebook

// Every version of a game has this id. The teams are in alphabetical order, so that a correction
// of who was at home is still the same game.
pub fn Scorebook.game_id(self) -> Text {
  teams = [@visitor.team, @home.team].sorted().join("-")
  "{@date}-{teams}-{@number}"
}

// One team's part of an id. No team can play two games with the same date and number.
pub data Booking { date: Text, team: Text, number: Text }
pub Booking is Ordered

// The bookings of a game's two teams. They're read back from its id because the index of accepted
// games is given only a row's key and its Acceptance, and not its scorebook. The id is cut from the
// end, since its date is the only part that has hyphens.
pub fn bookings(game_id: Str) -> (Booking, Booking) {
  (date_and_teams, last) = game_id.cut_last('-')
  (date_and_team, second) = date_and_teams.cut_last('-')
  (date, first) = date_and_team.cut_last('-')
  (some(team), some(other), some(number)) =
    (first, second, last) else panic("games are stored only under the ids that game_id makes")

  (Booking { date, team, number }, Booking { date, team: other, number })
}
