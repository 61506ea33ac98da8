import ./samples

// Returns the score and the runners left on base in each half, or the first impossible line.
fn outcome_of(book: Scorebook) -> Text {
  Replay { halves, .. } = replay(book) catch e { return "line {e.line}: {e.fault.kind}" }
  left = halves.map(half => "{half.left_on_base()}").join(" ")
  "{runs_of(visitor, halves)}-{runs_of(home, halves)}, left {left}"
}

// A game of one inning, in which "top" stands for three outs by the visitors' first three batters.
fn book_of(plays: Str) -> Scorebook {
  lines = plays.replace("top", "T1 a1 K,T1 a2 K,T1 a3 K")
  samples.game(lines.split(',').map(line => "{line}"))
}

fn outcome(plays: Str) -> Text { outcome_of(book_of(plays)) }

test outcome {
  "top,B1 l1 HR"                          => "0-1, left 0 0"
  "T1 a1 HR,T1 a2 K,T1 a3 D,T1 a4 K,T1 a5 K,B1 l1 K,B1 l2 K,B1 l3 K" => "1-0, left 1 0"
  "top,B1 l1 K,B1 l2 K,B1 l3 K,T2 a4 K,T2 a5 K,T2 a6 K,B2 l4 HR" => "0-1, left 0 0 0 0"

  // The end of the game.
  "top,B1 l1 T,B1 l2 BB,B1 l3 S 1-2 3-H"  => "0-1, left 0 2"
  "top,B1 l1 T,B1 l2 HR 3-H"              => "0-2, left 0 0"
  "top,B1 l1 T,B1 l2 D,B1 l3 S 2-H 3-H"   => "line 6: run_does_not_count"
  "top,B1 l1 HR,B1 l2 K"                  => "line 5: game_over"
  "top,B1 l1 K,B1 l2 K,B1 l3 K"           => "line 7: unfinished"
  "top"                                   => "line 4: unfinished"

  // Half innings and the batting order.
  "top,T1 a4 S"                           => "line 4: after_third_out"
  "top,T1 SUB AGU x for a4"               => "line 4: after_third_out"
  "T1 a1 K,T1 a2 K,B1 l1 K"               => "line 3: wrong_half_inning"
  "top,T2 a4 K"                           => "line 4: wrong_half_inning"
  "top,B2 l1 K"                           => "line 4: wrong_half_inning"
  "B1 l1 K"                               => "line 1: wrong_half_inning"
  "T1 a1 K,T1 a3 K"                       => "line 2: out_of_order"
  "T1 a1 S,T1 a2 S,T1 a9 what"            => "line 2: two_runners_on_base"
  "T1 a1 what"                            => "line 1: unreadable"
  "T1 a1 K,T1 a2 K,T1 a3 T,T1 a4 G63 3-H" => "line 4: run_does_not_count"

  // Substitutions.
  "top,B1 SUB LIC x for l1,B1 x HR"       => "0-1, left 0 0"
  "top,B1 SUB LIC x for l1,B1 l1 HR"      => "line 5: out_of_order"
  "top,B1 SUB ESC x for l1"               => "line 4: bad_substitution"
  "T1 PITCHER LIC l1,T1 SUB LIC x for l1,T1 a1 K" => "line 3: no_pitcher"
}

test "a batter whose turn is cut short by the third out leads off the next inning" {
  start = "T1 a1 K,T1 a2 K,T1 a3 S,T1 a4 CS 1X2,B1 l1 K,B1 l2 K,B1 l3 K"
  expect outcome("{start},T2 a4 K") == "line 9: unfinished"
  expect outcome("{start},T2 a5 K") == "line 8: out_of_order"
}

test "a home team that leads doesn't bat in the last inning" {
  start = "top,B1 l1 HR,B1 l2 K,B1 l3 K,B1 l4 K,T2 a4 K,T2 a5 K,T2 a6 K"
  expect outcome_of(Scorebook { ..book_of(start), innings: 2 }) == "0-1, left 0 0 0"
  expect outcome_of(Scorebook { ..book_of("{start},B2 l5 K"), innings: 2 }) == "line 11: game_over"
  expect outcome_of(Scorebook { ..book_of(start), innings: 3 }) == "line 11: unfinished"
}

test "a called game may stop anywhere once it has begun" {
  expect outcome_of(Scorebook { ..book_of("top,B1 l1 D"), called: true }) == "0-0, left 0 1"
  expect outcome_of(Scorebook { ..samples.game([]), called: true }) == "line 1: unfinished"
  expect outcome_of(Scorebook { ..book_of("T1 PITCHER LIC x"), called: true })
    == "line 2: unfinished"
}

test "a pitcher who moves to the field needs his SUB line first, and his reliever a place to bat" {
  (takes_field, relieves) = ("SUB LIC lp for l3", "PITCHER LIC x")
  figures = replay(samples.called_game("a1 S,{takes_field},{relieves},SUB LIC x for l9,a2 K")).tally
  expect figures.count(Player { team: "LIC", code: "lp" }, :hits_allowed) == 1
  expect figures.count(Player { team: "LIC", code: "x" }, :outs_pitched) == 1

  expect outcome_of(samples.called_game("a1 S,{takes_field},{relieves},a2 K"))
    == "line 4: no_pitcher"
  expect outcome_of(samples.called_game("a1 S,{relieves},{takes_field},SUB LIC x for l9,a2 K"))
    == "line 3: bad_substitution"
}
