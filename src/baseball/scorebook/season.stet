// Which season a game or a day is in.
part of scorebook

pub fn Scorebook.season(self) -> Int { season_on(@date) }

// A season runs from July to June, and is known by the year in which it begins.
pub fn season_on(day: time.Date) -> Int {
  if day.month >= 7 { day.year } else { day.year - 1 }
}
