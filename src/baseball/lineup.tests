import ./samples

fn with_designated_hitter() -> Lineup { Lineup(samples.sheet("AGU", "a")) }

fn with_pitcher_ninth() -> Lineup {
  Lineup(TeamSheet { ..samples.sheet("AGU", "a"), pitcher: "a9" })
}

test "the order comes around, with a substitute in the place that he took" {
  var lineup = with_designated_hitter()
  lineup.substitute("x", "a2")
  for batter in "a1 x a3 a4 a5 a6 a7 a8 a9 a1".words() {
    expect lineup.check_batter("a2") fails Fault { kind: :out_of_order, .. }
    lineup.check_batter(batter)
    lineup.finish_turn()
  }
}

test "nobody comes back, bats in two places or replaces someone who isn't there" {
  var lineup = with_designated_hitter()
  lineup.substitute("x", "a2")
  lineup.change_pitcher("relief")

  (entering, leaving) = each(("a2", "x"), ("ap", "x"), ("a1", "x"), ("x", "x"), ("y", "a2"))
  expect lineup.substitute(entering, leaving) fails Fault { kind: :bad_substitution, .. }
  expect lineup.change_pitcher(each("ap", "a2", "relief")) fails Fault {
    kind: :bad_substitution,
    ..,
  }

  expect lineup.current_pitcher() == "relief"
}

test "after a pinch hitter bats for the pitcher, a reliever needs the mound and a place to bat" {
  var lineup = with_pitcher_ninth()
  lineup.substitute("pinch", "a9")
  expect lineup.current_pitcher() fails Fault { kind: :no_pitcher, .. }
  lineup.change_pitcher("relief")
  expect lineup.current_pitcher() fails Fault { kind: :no_pitcher, .. }
  lineup.substitute("relief", each("pinch", "a4"))
  expect lineup.current_pitcher() == "relief"
}

test "a pitcher who was replaced in the order can't come back to it" {
  var lineup = with_pitcher_ninth()
  lineup.substitute("pinch", "a9")
  expect lineup.substitute("a9", "a1") fails Fault { kind: :bad_substitution, .. }
}

test "a pitcher can move to the field and back" {
  var lineup = with_pitcher_ninth()
  lineup.change_pitcher("a3")
  lineup.change_pitcher("a9")
  expect lineup.current_pitcher() == "a9"
}

test "a team loses its designated hitter once its pitcher is in the order" {
  var lineup = with_designated_hitter()
  if each(true, false) { lineup.substitute("ap", "a4") } else { lineup.change_pitcher("a4") }
  lineup.change_pitcher("relief")
  expect lineup.current_pitcher() fails Fault { kind: :no_pitcher, .. }
}
