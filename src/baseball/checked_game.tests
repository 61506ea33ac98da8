import json
import random
import ./notation { BatterResult, RunningEvent }
import ./samples
import ./tally { Stat }

// A nine-inning game, whose box score was worked out by hand.
const example: [u8] = embed "../../examples/upload.json"

fn example_game() -> Scorebook { json.parse(example).at("games").item(0).decode<Scorebook>() }

test "the README's example is sound" {
  checked = check(example_game())
  expect checked.findings is :replayed(played, disagreements)
    and disagreements == []
    and played.halves.map(half => half.left_on_base())
      == [0, 0, 1, 1, 0, 0, 0, 1, 0, 0, 1, 1, 0, 0, 0, 1, 0, 0]
}

test "the example isn't sound with any one line left out, or entered twice" {
  var book = example_game()
  at = each(0..book.plays.size)
  if each(true, false) { _ = book.plays.remove(at) } else { book.plays.insert(at, book.plays[at]) }
  expect not check(book).is_sound()
}

fn pick<T: Copy>(edit rng: random.Rng, choices: [T]) -> T { choices[rng.below(choices.size)] }

// Any line at all for this half inning, which is impossible more often than not.
fn random_line(edit rng: random.Rng, half: Int, batter: Str, number: Int) -> Text {
  frame = replay.frame_at(half)
  if rng.below(20) == 0 {
    return "{frame} PITCHER {pick(edit rng, ["AGU", "LIC"])} p{number}"
  }

  codes = BatterResult.all.map(it => it.code) + RunningEvent.all.map(it => it.code) + ["K+SB"]
  var line = "{frame} {batter} {pick(edit rng, codes)}"
  for from in ["B", "1", "2", "3"] {
    if rng.below(3) > 0 { continue }
    line.add(" {from}{pick(edit rng, ["-", "-", "X"])}{pick(edit rng, ["1", "2", "3", "H"])}")
  }

  line
}

fn team_total(played: Replay, team: Str, stat: Stat) -> Int {
  played.tally.players()
    .sum(player => if player.team == team { played.tally.count(player, stat) } else { 0 })
}

// The traditional proof of a box score, which here ties the players' figures to the half innings.
fn expect_balance(played: Replay, side: Int, batting: Str, fielding: Str) {
  var left = 0
  for index in side..played.halves.size by 2 { left += played.halves[index].left_on_base() }

  (turns, runs) =
    (team_total(played, batting, :plate_appearances), team_total(played, batting, :runs))
  expect turns == runs + left + team_total(played, fielding, :outs_pitched)
  expect turns == team_total(played, fielding, :batters_faced)
  expect runs == team_total(played, fielding, :runs_allowed)
  expect runs >= team_total(played, batting, :runs_batted_in)
  expect team_total(played, batting, :hits) == team_total(played, fielding, :hits_allowed)
}

test "whatever lines get through, every batter is out, has scored or is left on base" (seed: u32) {
  var rng = random.new(seed), book = Scorebook { ..samples.game([]), innings: 9, called: true }
  var half = 0, turns = [0, 0]
  for number in 0..100 {
    batter = "{["a", "l"][half % 2]}{turns[half % 2] % 9 + 1}"
    book.plays.push(random_line(edit rng, half, batter, number))
    :replayed(played, _) = check(book).findings else {
      _ = book.plays.pop()
      continue
    }

    expect_balance(played, 0, "AGU", "LIC")
    expect_balance(played, 1, "LIC", "AGU")
    turns = [
      team_total(played, "AGU", :plate_appearances),
      team_total(played, "LIC", :plate_appearances),
    ]
    if played.halves[half].is_over() { half += 1 }
  }
}
