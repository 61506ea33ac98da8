// One team's players for a season, and the codes that scorebooks use for each of them.
import json { Json }
import time
import server/store
import ./scorebook { PlayerCode }

pub type Name = Text where 1 <= it.size <= 100, "must have 1 to 100 bytes"
pub type OtherCodes = List<PlayerCode> where it.size <= 10, "must have at most 10 codes"

// What was left out stays out, so that a roster reads back as it was put. A roster is only asked
// about days of its own season, so a missing `from` or `to` is no limit at all.
pub data Man {
  code: PlayerCode,
  name: Name,
  also: OtherCodes? = none,
  from: time.Date? = none,
  to: time.Date? = none,
}
  where has_no_repeats(code, also), "must not repeat a spelling",
    is_in_order(from, to), "must not have `from` after `to`"

pub Man is Json

fn has_no_repeats(code: PlayerCode, also: OtherCodes?) -> Bool {
  others = also else return true
  not others.has(code) and Set.of(others).size == others.size
}

fn is_in_order(from: time.Date?, to: time.Date?) -> Bool {
  (some(first), some(last)) = (from, to) else return true
  first <= last
}

// Whether this is one of his spellings, and one of his days. Claims use these two, so they call
// none of the code's helpers.
pub spec fn Man.goes_by(self, code: Str, day: time.Date) -> Bool {
  @is_spelled(code) and (@from else day) <= day and day <= (@to else day)
}

spec fn Man.is_spelled(self, code: Str) -> Bool {
  code == @code or (@also is some(others) and any other in others { other == code })
}

fn Man.spellings(self) -> List<PlayerCode> {
  claim every code: Text {
    @is_spelled(code) == any listed in result { listed == code }
  }

  [@code] + (@also else [])
}

fn Man.is_there_on(self, day: time.Date) -> Bool {
  is_in_order(@from, day) and is_in_order(day, @to)
}

pub type Men = List<Man>
  where 1 <= it.size <= 200, "must have 1 to 200 players",
    has_different_codes(it), "must not have two players with the same code",
    is_unambiguous(it), "must not have two players who share a spelling and a day"

fn has_different_codes(men: [Man]) -> Bool {
  every later in 0..men.size {
    every earlier in 0..later { men[earlier].code != men[later].code }
  }
}

fn is_unambiguous(men: [Man]) -> Bool {
  every later in 0..men.size {
    every earlier in 0..later { not men[earlier].clashes_with(men[later]) }
  }
}

fn Man.clashes_with(self, other: Man) -> Bool {
  is_in_order(@from, other.to)
    and is_in_order(other.from, @to)
    and (other.has_spelling(@code)
      or (@also is some(codes) and codes.any(code => other.has_spelling(code))))
}

fn Man.has_spelling(self, code: Str) -> Bool {
  @code == code or (@also is some(codes) and codes.any(other => other == code))
}

pub type Roster {
  pub readonly men: Men,
  places: Map<Text, List<Size>>,  // by spelling, where the men who have it are in `men`
}
  claim every code, found in @places {
    every place in found { place < @men.size and @men[place].is_spelled(code) }
  }
  claim every place, man in @men {
    every code: Text {
      if man.is_spelled(code) { is_listed(@places, code, place) }
    }
  }

spec fn is_listed(places: Map<Text, List<Size>>, code: Str, place: Int) -> Bool {
  places.get(code) is some(found) and any listed in found { listed == place }
}

pub Roster is store.Row

// Only the men are saved.
pub Roster is StandIn {
  fn stand_in(self) -> Men { copy @men }
  fn from_stand_in(take men: Men) -> Roster? { Roster(men) }
}

pub fn Roster.new(take men: Men) -> Roster {
  var places = Map<Text, List<Size>>()
  for place, man in men { list_under(edit places, man.spellings(), place) }

  Roster { men, places }
}

fn list_under(edit places: Map<Text, List<Size>>, codes: [PlayerCode], place: Size) {
  claim every code: Text, other: Size {
    is_listed(places, code, other)
      == (is_listed(old places, code, other)
        or (other == place and any new in codes { new == code }))
  }

  for done, spelling in codes {
    invariant every code: Text, other: Size {
      is_listed(places, code, other)
        == (is_listed(old places, code, other)
          or (other == place and any new in codes[..done] { new == code }))
    }

    places.get_or_insert(spelling, []).push(place)
  }
}

// The place in `men` of the man whom a scorebook of that day means by this code.
pub fn Roster.place_of(self, code: Str, day: time.Date) -> Size? {
  claim if result is some(place) { place < @men.size }
  claim every place, man in @men { man.goes_by(code, day) == (result == place) }

  places = try @places.get(code)
  places.first_where(place => @men[place].is_there_on(day))
}

// A code never means two men on one day, so no figure is counted for both.
pub proof fn one_man_at_most(roster: Roster) {
  claim every code: Text, day: time.Date {
    every place, man in roster.men {
      every other_place, other in roster.men {
        if man.goes_by(code, day) and other.goes_by(code, day) { place == other_place }
      }
    }
  }
}
