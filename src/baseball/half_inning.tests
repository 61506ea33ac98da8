import ./notation

// Makes plays such as "a S, b D 1-3", and returns how things then stand, or the first fault.
fn outcome(plays: Str) -> Text {
  var half = HalfInning.new()
  for text in plays.split(',') {
    :play(play) = notation.read("T1 {text}").event else panic("that isn't a play")
    _ = half.play(play) catch e { return "{e.kind}: {e.reason}" }
  }

  runners = half.bases.map(runner => runner else "-").join("")
  "{runners}, {half.batters} up, {half.outs} out, {half.runs} in"
}

test outcome {
  "a S"                                   => "a--, 1 up, 0 out, 0 in"
  "a D, b BB"                             => "ba-, 2 up, 0 out, 0 in"
  "a T, b S 3-H B-2"                      => "-b-, 2 up, 0 out, 1 in"
  "a S, b G643 1X2"                       => "---, 2 up, 2 out, 0 in"
  "a S, b FC6 1X2"                        => "b--, 2 up, 1 out, 0 in"
  "a S, b SB 1-2"                         => "-a-, 1 up, 0 out, 0 in"
  "a S, b PO 1X1"                         => "---, 1 up, 1 out, 0 in"
  "a K B-1"                               => "a--, 1 up, 0 out, 0 in"
  "a T, b BB, c BB 1-2, d HR 1-H 2-H 3-H" => "---, 4 up, 0 out, 4 in"
  "a D, b BB, c L6 2X2 1X1"               => "---, 3 up, 3 out, 0 in"
  "a D, b K, c K, d K"                    => "-a-, 4 up, 3 out, 0 in"
  "a S, b BB"                             => "two_runners_on_base: b and a are both on first"
  "a D, b BB, c S 1-3 2-3"                => "two_runners_on_base: b and a are both on third"
  "a S, b D"                              => "runner_passed: b passes a on the bases"
  "a T, b HR"                             => "runner_passed: b passes a on the bases"
  "a K, b K, c K, d S"                    => "after_third_out: the half inning already has three outs"
  "a K, b K, c S, d G643 1X2"             => "too_many_outs: the play would make 4 outs"
  "a S 2-H"                               => "no_such_runner: nobody is on second"
  "a WP B-1"                              => "no_such_runner: the batter can't run until he has finished his turn"
  "a S, b S 1-2 1-3"                      => "bad_move: there are two moves from first"
  "a T, b K 3-2"                          => "bad_move: a runner can't go back from third"
}

test "a pinch runner takes over the base" {
  var half = HalfInning.new()
  _ = half.play(Play { batter: "a", result: :double })
  half.replace_runner("b", "y")
  half.replace_runner("a", "x")
  expect half.bases == [none, some("x"), none]
}
