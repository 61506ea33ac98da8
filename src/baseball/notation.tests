test "a play has its batter, his result and the runners' moves" {
  moves: List<Move> = [
    Move { from: 2, to: 4, marks: [:on_error, :unearned] },
    Move { from: 1, to: 3, is_out: true },
    Move { from: 0, to: 2 },
  ]

  expect read(" B12  pena S8 2-H(E)(UR) 1X3 B-2") == Entry {
    frame: Frame { inning: 12, is_bottom: true },
    event: :play(Play { batter: "pena", result: :single, moves }),
  }
}

test "no code is mistaken for one that it begins with" {
  result = each(BatterResult.all)
  expect read("T1 a {result.code}{each("", "8", "6-4-3")}").event
    == :play(Play { batter: "a", result })

  running = each(RunningEvent.all)
  expect read("T1 a {running.code}").event == :play(Play { batter: "a", running })
  expect read("T1 a K+{running.code}").event
    == :play(Play { batter: "a", result: :strikeout, running })
}

test "substitutions and pitching changes name their team" {
  expect read("T7 SUB AGU diaz for pena").event
    == :substitution(Substitution { team: "AGU", entering: "diaz", leaving: "pena" })
  expect read("T7 PITCHER LIC rijo").event
    == :pitching_change(PitchingChange { team: "LIC", pitcher: "rijo" })
}

fn complaint(line: Str) -> Text {
  _ = read(line) catch e { return e.reason }
  "none"
}

test complaint {
  ""                          => "a line begins with its half inning, such as T1 or B9"
  "T a K"                     => "a line begins with its half inning, such as T1 or B9"
  "T99999999999999999999 a K" => "a line begins with its half inning, such as T1 or B9"
  "T1 a"                      => "a play needs a batter and a result"
  "T1 Peña K"                 => "Peña isn't a player's code"
  "T1 a Q"                    => "Q isn't a result"
  "T1 a S+SB"                 => "S+SB isn't a result"
  "T1 a K+"                   => "K+ isn't a result"
  "T1 a SB+SB"                => "SB+SB isn't a result"
  "T1 SUB AGU a b"            => "write SUB TEAM new for old"
  "T1 PITCHER b"              => "write PITCHER TEAM new"
  "T1 PITCHER lic b"          => "lic isn't a team's code"
}

test "a move has to be well formed, with marks that suit it" {
  move = each(
    "1-4",
    "H-1",
    "1-B",
    "1>2",
    "1-",
    "é2",
    "(E)",
    "1-2(",
    "1-2(E)x",
    "1-2(Z)",
    "1-2(UR)",
    "3XH(RBI)",
    "1X2(E)",
    "1-2(TAG)",
    "3-H(NR)(RBI)",
  )
  expect complaint("T1 a S {move}") == "{move} isn't a runner's move"
}

test "any text is read or refused" (text: Text) {
  _ = complaint(each("", "T1 ", "T1 a ", "T1 a S ") + text)
}
