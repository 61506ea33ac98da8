import random
import /examples/example
import ./drawn { Refused, pick }
import ./fault { FaultKind }
import ./notation { BatterResult, RunningEvent }
import ./samples
import ./scorebook { Innings, Lines }
import ./tally { Stat }

test "the README's example is sound" {
  checked = check(example.game())
  expect checked.findings is :replayed(played, disagreements)
    and disagreements == []
    and played.halves.map(half => half.left_on_base())
      == [0, 0, 1, 1, 0, 0, 0, 1, 0, 0, 1, 1, 0, 0, 0, 1, 0, 0]
}

test "the example isn't sound with any one line left out, or entered twice" {
  var book = example.game()
  at = each(0..book.plays.size)
  if each(true, false) { _ = book.plays.remove(at) } else { book.plays.insert(at, book.plays[at]) }
  expect not check(book).is_sound()
}

fn verdict(book: Scorebook) -> Text {
  match check(book).findings {
    :impossible(play) => "line {play.line}: {play.fault.kind}"
    :replayed(_, disagreements) => if disagreements.is_empty() {
      "sound"
    } else {
      "totals_disagree"
    }
  }
}

test "Cruz can't pass Abreu, or steal his base, on the way to being put out" {
  var book = example.game()
  book.plays[40] = "T6 cruz T7 BXH"
  expect verdict(book) == "line 41: runner_passed"

  book.plays[40] = "T6 cruz S7"
  book.plays.insert(41, "T6 diaz SB 1X3")
  expect verdict(book) == "line 42: two_runners_on_base"
}

// Its box score has R 2 and ER 1 for Jiménez.
test "the example is sound without its (UR), since Ortiz reached on an error" {
  var book = example.game()
  book.plays[28] = "B4 pena D8 1-H"
  expect verdict(book) == "sound"
}

// A game that's called in T1. `box` has AB, R and H for a1, a2 and so on.
fn short_verdict(plays: Str, box: [(Int, Int, Int)]) -> Text {
  var book = samples.called_game(plays)
  for index, (at_bats, runs, hits) in box {
    book.visitor.box.batting["a{index + 1}"] = samples.batting_line(at_bats, runs, hits)
  }

  verdict(book)
}

test short_verdict {
  "a1 S,a2 D BX3", [(1, 0, 1), (1, 0, 1)]        => "line 2: runner_passed"
  "a1 S,a2 D BX2", [(1, 0, 1), (1, 0, 1)]        => "line 2: runner_passed"
  "a1 S,a2 BB BX2", [(1, 0, 1), (0, 0, 0)]       => "line 2: two_runners_on_base"
  "a1 S,a2 S BX1", [(1, 0, 1), (1, 0, 1)]        => "line 2: two_runners_on_base"
  "a1 S,a2 D 1-3 BX3", [(1, 0, 1), (1, 0, 1)]    => "sound"
  "a1 S,a2 T 1-H BXH", [(1, 1, 1), (1, 0, 1)]    => "sound"
  "a1 S,a2 D 1XH BX3", [(1, 0, 1), (1, 0, 1)]    => "sound"
  "a1 S,a2 G63", [(1, 0, 1), (1, 0, 0)]          => "sound"
  "a1 D,a2 BB,a3 CS 1X2", [(1, 0, 1), (0, 0, 0)] => "sound"
}

// Any line at all for this half inning, which is impossible more often than not.
fn random_line(edit rng: random.Rng, half: Int, batter: Str, number: Int) -> Text {
  frame = replay.frame_at(half)
  if rng.below(20) == 0 {
    return "{frame} PITCHER {pick(edit rng, ["AGU", "LIC"])} p{number}"
  }

  codes = BatterResult.all.map(it => it.code) + RunningEvent.all.map(it => it.code) + ["K+SB"]
  var line = "{frame} {batter} {pick(edit rng, codes)}"
  for from in ["B", "1", "2", "3"] {
    if rng.below(3) > 0 { continue }
    line.add(" {from}{pick(edit rng, ["-", "-", "X"])}{pick(edit rng, ["1", "2", "3", "H"])}")
  }

  line
}

fn team_total(played: Replay, team: Str, stat: Stat) -> Int {
  played.tally.players()
    .sum(player => if player.team == team { played.tally.count(player, stat) } else { 0 })
}

// The traditional proof of a box score, which here ties the players' figures to the half innings.
fn expect_balance(played: Replay, side: Int, batting: Str, fielding: Str) {
  var left = 0
  for index in side..played.halves.size by 2 { left += played.halves[index].left_on_base() }

  (turns, runs) =
    (team_total(played, batting, :plate_appearances), team_total(played, batting, :runs))
  expect turns == runs + left + team_total(played, fielding, :outs_pitched)
  expect turns == team_total(played, fielding, :batters_faced)
  expect runs == team_total(played, fielding, :runs_allowed)
  expect runs >= team_total(played, batting, :runs_batted_in)
  expect team_total(played, batting, :hits) == team_total(played, fielding, :hits_allowed)
}

test "whatever lines get through, every batter is out, has scored or is left on base" (seed: u32) {
  var rng = random.new(seed), book = Scorebook { ..samples.game([]), innings: 9, called: true }
  var half = 0, turns = [0, 0]
  for number in 0..100 {
    batter = "{["a", "l"][half % 2]}{turns[half % 2] % 9 + 1}"
    book.plays.push(random_line(edit rng, half, batter, number))
    :replayed(played, _) = check(book).findings else {
      _ = book.plays.pop()
      continue
    }

    expect_balance(played, 0, "AGU", "LIC")
    expect_balance(played, 1, "LIC", "AGU")
    turns = [
      team_total(played, "AGU", :plate_appearances),
      team_total(played, "LIC", :plate_appearances),
    ]
    if played.halves[half].is_over() { half += 1 }
  }
}

fn first_impossible(book: Scorebook, take plays: Lines) -> ImpossiblePlay? {
  if check(Scorebook { ..book, plays }).findings is :impossible(play) { play } else { none }
}

// The box score is the model's, with every column, so this compares each player's every figure.
test "a drawn game is sound, with the model's half innings" (seed: u32, innings: Innings) {
  game = drawn.game(seed, innings)
  expect first_impossible(game.book, game.book.plays) == none
  :replayed(played, disagreements) = check(game.book).findings else return

  expect disagreements == []
  expect played.halves.map(it => (it.batters, it.outs, it.runs, it.left_on_base()))
    == game.model.halves.map(it => (it.batters, it.outs, it.runs, it.left_on_base))
  expect_balance(played, 0, "AGU", "LIC")
  expect_balance(played, 1, "LIC", "AGU")
}

fn with_refused_line(book: Scorebook, refused: Refused) -> ImpossiblePlay? {
  (before, after) = (book.plays[..refused.after], book.plays[refused.after..])
  first_impossible(book, before + [refused.line] + after)
}

test "a line that the model refuses is reported as the first impossible one" (seed: u32) {
  game = drawn.game(seed, 2)
  for refused in game.refused {
    expect (refused.line, with_refused_line(game.book, refused)?.line)
      == (refused.line, refused.after + 1)
  }
}

// Without this, the tests that compare drawn games with the model could go on passing on games that
// had become too plain.
test "the drawn games have every figure, and every fault of a play or a substitution" {
  var stats = Set<Stat>(), kinds = Set<FaultKind>()
  for seed in 0..20 {
    game = drawn.game(u32(seed), 2)
    figures = replay.replay(game.book).tally
    stats.extend(Stat.all.filter(stat => figures.players().any(it => figures.count(it, stat) > 0)))
    kinds.extend(game.refused.filter_map(it => with_refused_line(game.book, it)?.fault.kind))
  }

  expect Stat.all.filter(stat => not stats.has(stat)) == []
  expect FaultKind.all.filter(kind => not kinds.has(kind))
    == [:unreadable, :wrong_half_inning, :game_over, :unfinished]
}

// Drawn games seldom reach a rare play, such as a third out at a runner's own base as a run scores.
test "every unmarked play in every situation is judged and scored as the model does" {
  set_time_limit(5m)
  start = drawn.situation(each(0..3), each("", "1", "2", "3", "12", "13", "23", "123"))
  var codes = BatterResult.all.map(it => (it.code, ""))
  for result in ["", "K", "BB", "IBB"] {
    codes.extend(RunningEvent.all.map(it => (result, it.code)))
  }

  var differing = List<Text>()
  for runs in drawn.every_set_of_runs([0] + start.model.bases.keys()) {
    for (result, running) in codes {
      game = start.after(result, running, runs)
      if game.refused is [refused] {
        is_refused = with_refused_line(game.book, refused)?.line == refused.after + 1
        if not is_refused { differing.push(refused.line) }
      } else if not check(game.book).is_sound() {
        differing.extend(game.book.plays.last_items(1))
      }
    }
  }

  expect differing.first_items(3) == []
}

// The tests of `is_outdated` stand for other releases' rules, by making up the findings that
// they stored.
test "a game is outdated if any figure was higher, or missing" (seed: u32, stat: Stat) {
  book = drawn.game(seed, 1).book
  played = replay.replay(book)
  var rng = random.new(seed)
  chosen = pick(edit rng, played.tally.players())
  right = played.tally.count(chosen, stat)
  for figure in [0, right, right + 1] {
    var stored = tally.Tally.new()
    for player in played.tally.players() {
      for other in Stat.all {
        count = if (player, other) == (chosen, stat) {
          figure
        } else {
          played.tally.count(player, other)
        }

        for _ in 0..count { stored.credit(player, other) }
      }
    }

    game = CheckedGame { book, findings: :replayed(Replay { ..played, tally: stored }, []) }
    expect game.is_outdated() == (figure != right)
  }
}

test "a game is outdated if it had another verdict, and not just another reason" {
  sound = samples.short_game()
  var misprinted = copy sound, incomplete = copy sound
  misprinted.visitor.box.batting["a1"] = samples.batting_line(1, 0, 1)
  incomplete.visitor.box.batting.clear()
  books = [
    ("sound", sound),
    ("totals_disagree", misprinted),
    ("totals_disagree", incomplete),
    ("impossible_play", samples.game(["T1 a2 K"])),
    ("impossible_play", samples.game(["T1 a1 S", "T1 a2 BB"])),
  ]

  for (verdict, book) in books {
    for (old_verdict, other) in books {
      game = CheckedGame { book, findings: check(other).findings }
      expect game.is_outdated() == (old_verdict != verdict)
    }
  }
}
