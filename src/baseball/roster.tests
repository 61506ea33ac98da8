import json { Json }
import ./samples

data Sheet is Json { players: Men }

// Why these players make no roster, or "" if they do.
fn refusal(players: Str) -> Text {
  _ = json.decode<Sheet>("\{\"players\":[{players}]}") catch e { return "{e}" }
  ""
}

// The same for one man, with these fields as well as his code and name.
fn refusal_of_man(fields: Str) -> Text { refusal(`{"code":"a","name":"A",` + fields + "}") }

test refusal_of_man {
  `"also":[]`                                        => ""
  `"also":["0","1","2","3","4","5","6","7","8","9"]` => ""
  `"also":["0","1","2","3","4","5","6","7","8","9","b"]` => `"players[0].also": must have at most 10 codes`
  `"also":["B"]`                                     => `"players[0].also[0]": must be 1 to 32 of a-z, 0-9 and _`
  `"also":["b","a"]`                                 => `"players[0]": must not repeat a spelling`
  `"also":["b","c","b"]`                             => `"players[0]": must not repeat a spelling`
  `"from":"1985-11-02","to":"1985-11-02"`            => ""
  `"from":"1985-11-03","to":"1985-11-02"`            => "\"players[0]\": must not have `from` after `to`"
}

test "a name has 1 to 100 bytes" {
  (name, is_valid) = each(("", false), ("ñ".repeat(50), true), ("ñ".repeat(50) + "a", false))
  expect refusal(json.object().put("code", "a").put("name", name).finish()).is_empty() == is_valid
}

test "a roster has 1 to 200 players" {
  (count, is_valid) = each((0, false), (1, true), (200, true), (201, false))
  players = List.filled_by(count, number => json.encode(Man { code: "p{number}", name: "P" }))
  expect refusal(players.join(",")).is_empty() == is_valid
}

// Few codes and days, so that drawn men often meet.
type Letter = a | b | c | d | e
type Day = Int where 1 <= it <= 4
data DrawnMan { code: Letter, also: Letter?, from: Day?, to: Day? }
type DrawnMen = List<DrawnMan> where 1 <= it.size <= 3

fn november(day: Int) -> time.Date { samples.date("1985-11-0{day}") }

fn DrawnMan.days(self) -> List<Int> {
  [1, 2, 3, 4].filter(day => (@from else 1) <= day <= (@to else 4))
}

fn DrawnMan.json(self) -> Text {
  json.object()
    .put("code", @code.name)
    .put("name", "N")
    .put("also", @also.map(letter => [letter.name]))
    .put("from", @from.map(day => november(day)))
    .put("to", @to.map(day => november(day)))
    .finish()
}

test "a roster agrees with a calendar of who has each code on each day" (drawn: DrawnMen) {
  var calendar = Map<(Letter, Int), Letter>()
  var is_valid = Set.of(drawn.map(man => man.code)).size == drawn.size
  for man in drawn {
    if man.days().is_empty() { is_valid = false }
    for day in man.days() {
      for code in [some(man.code), man.also].filter_map(it => it) {
        if calendar.put((code, day), man.code) is not none { is_valid = false }
      }
    }
  }

  men = json.try_decode<Men>("[{drawn.map(man => man.json()).join(",")}]")
  expect (men is not none) == is_valid

  roster = Roster(men else return)
  for code in Letter.all {
    for day in 1..=4 {
      found = roster.place_of(code.name, november(day))
      expect found.map(place => roster.men[place].code) == calendar.get((code, day))?.name
    }
  }
}
