import ./replay
import ./samples
import ./tally { Section }

// Replays the start of a game, and returns one player's figures that aren't 0, apart from games.
fn figures(plays: Str, player: Player, section: Section) -> Text {
  counts = replay.replay(samples.called_game(plays)).tally
  shown = section.stats().filter(stat => stat.column != "G" and counts.count(player, stat) > 0)
  shown.map(stat => "{counts.count(player, stat)} {stat.column}").join(", ")
}

fn batting(code: Str, plays: Str) -> Text { figures(plays, Player { team: "AGU", code }, :batting) }

fn pitching(code: Str, plays: Str) -> Text {
  figures(plays, Player { team: "LIC", code }, :pitching)
}

test batting {
  "a1", "a1 HR"                                   => "1 PA, 1 AB, 1 R, 1 H, 1 HR, 1 RBI"
  "a1", "a1 T B-H"                                => "1 PA, 1 AB, 1 R, 1 H, 1 3B"
  "a1", "a1 D BX3"                                => "1 PA, 1 AB, 1 H, 1 2B"
  "a1", "a1 K+PB B-1"                             => "1 PA, 1 AB, 1 SO"
  "a1", "a1 IBB,a2 SB 1-2,a2 K+CS 2X3"            => "1 PA, 1 BB, 1 SB, 1 CS"
  "a1", "a1 CI,a2 PO 1X1"                         => "1 PA"
  "a1", "a1 T,a2 BB,a3 SB 1-2 3-H(E)"             => "1 PA, 1 AB, 1 R, 1 H, 1 3B"
  "a1", "a1 D,a2 BB,a3 SB 1-2 2-H(E)"             => "1 PA, 1 AB, 1 R, 1 H, 1 2B, 1 SB"
  "a2", "a1 T,a2 BB,a3 CS 1-2(E) 3-H(E)"          => "1 PA, 1 BB, 1 CS"
  "a1", "a1 T,a2 BB,a3 CS 1-2(E) 3-H(E)"          => "1 PA, 1 AB, 1 R, 1 H, 1 3B"
  "a2", "a1 T,a2 BB,a3 CS 3-H 1-2(E)"             => "1 PA, 1 BB, 1 CS"
  "a1", "a1 T,a2 BB,a3 CS 3-H 1-2(E)"             => "1 PA, 1 AB, 1 R, 1 H, 1 3B"
  "a1", "a1 T,a2 S,a3 BB+SB 1-2 3-H"              => "1 PA, 1 AB, 1 R, 1 H, 1 3B, 1 SB"
  "a2", "a1 T,a2 S,a3 BB+SB 1-2 3-H"              => "1 PA, 1 AB, 1 H"
  "x", "a1 S,SUB AGU x for a1,a2 HR 1-H"          => "1 R"

  // Runs batted in.
  "a2", "a1 T,a2 SF8 3-H"                         => "1 PA, 1 RBI, 1 SF"
  "a2", "a1 T,a2 SH1 3-H"                         => "1 PA, 1 RBI, 1 SH"
  "a2", "a1 T,a2 G43 3-H"                         => "1 PA, 1 AB, 1 RBI"
  "a2", "a1 T,a2 FC6 3-H"                         => "1 PA, 1 AB, 1 RBI"
  "a2", "a1 T,a2 E6 3-H"                          => "1 PA, 1 AB"
  "a2", "a1 T,a2 E6 3-H(RBI)"                     => "1 PA, 1 AB, 1 RBI"
  "a2", "a1 E6,a2 HR 1-H"                         => "1 PA, 1 AB, 1 R, 1 H, 1 HR, 2 RBI"
  "a2", "a1 D,a2 S 2-H(E)"                        => "1 PA, 1 AB, 1 H"
  "a2", "a1 D,a2 S 2-H(NR)"                       => "1 PA, 1 AB, 1 H"
  "a2", "a1 T,a2 BB+WP 3-H"                       => "1 PA, 1 BB"
  "a2", "a1 T,a2 WP 3-H"                          => ""
  "a3", "a1 T,a2 BB,a3 G643 1X2 3-H"              => "1 PA, 1 AB"
  "a3", "a1 T,a2 BB,a3 G3 1X1 3-H"                => "1 PA, 1 AB"
  "a3", "a1 T,a2 D,a3 G635 2X3 3-H"               => "1 PA, 1 AB, 1 RBI"
  "a4", "a1 T,a2 D,a3 S,a4 FC6 1X2 2-3 3-H"       => "1 PA, 1 AB, 1 RBI"
  "a4", "a1 T,a2 D,a3 S,a4 FC5 1X2 2X3 3-H"       => "1 PA, 1 AB"
  "a3", "a1 T,a2 BB,a3 G635 1X3 3-H"              => "1 PA, 1 AB, 1 RBI"
  "a4", "a1 T,a2 D,a3 S,a4 G536 1X2(TAG) 2X3 3-H" => "1 PA, 1 AB"
  "a4", "a1 T,a2 D,a3 S,a4 HBP 1-2 2-3 3-H"       => "1 PA, 1 RBI, 1 HBP"
}

test pitching {
  "lp", "a1 BB,a2 HR 1-H(UR),a3 K"                        => "1 OUTS, 3 BF, 1 H, 2 R, 1 ER, 1 HR, 1 BB, 1 SO"
  "lp", "a1 HBP,a2 WP 1-2,a2 BK 2-3,a2 PO 3X3"            => "1 OUTS, 1 BF, 1 HBP, 1 WP, 1 BK"

  // A reliever isn't charged with a runner whom he inherits, nor with one who takes his place.
  "lp", "a1 BB,PITCHER LIC r,a2 HR 1-H"                   => "1 BF, 1 R, 1 ER, 1 BB"
  "r", "a1 BB,PITCHER LIC r,a2 HR 1-H"                    => "1 BF, 1 H, 1 R, 1 ER, 1 HR"
  "lp", "a1 BB,PITCHER LIC r,a2 FC 1X2,a3 T 1-H"          => "1 BF, 1 R, 1 ER, 1 BB"
  "r", "a1 BB,PITCHER LIC r,a2 FC 1X2,a3 T 1-H"           => "1 OUTS, 2 BF, 1 H"
  "lp", "a1 BB,PITCHER LIC r,a2 S 1X3,a3 T 1-H"           => "1 BF, 1 BB"
  "lp", "a1 D,PITCHER LIC r,a2 BB,a3 SH 1-2 2XH,a4 D 2-H" => "1 BF, 1 H, 1 R, 1 ER"
}

fn runs_charged(code: Str, plays: Str) -> Text {
  pitching(code, plays)
    .split_text(", ")
    .filter(it => it.words().last() is some("R" | "ER"))
    .join(", ")
}

test runs_charged {
  "lp", "a1 E6,a2 HR 1-H"                        => "2 R, 1 ER"
  "lp", "a1 CI,a2 HR 1-H"                        => "2 R, 1 ER"
  "lp", "a1 E6,a2 HR 1-H(UR)"                    => "2 R, 1 ER"
  "lp", "a1 E6,SUB AGU x for a1,a2 HR 1-H"       => "2 R, 1 ER"
  "lp", "a1 E9 B-H"                              => "1 R"
  "lp", "a1 E6,SUB AGU x for a1,a2 SB 1-2,SUB AGU y for x,a2 S 2-3,a3 WP 3-H" => "1 R"

  // Every other run is earned, even that of a man who takes over his base.
  "lp", "a1 S B-2(E),a2 HR 2-H"                  => "2 R, 2 ER"
  "lp", "a1 K B-1(E),a2 HR 1-H"                  => "2 R, 2 ER"
  "lp", "a1 E6,a2 FC 1X2,a3 HR 1-H"              => "2 R, 2 ER"

  // A fielder's choice changes who is charged with a man's run, but not whether it's earned.
  "lp", "a1 E6,PITCHER LIC r,a2 FC 1X2,a3 T 1-H" => "1 R, 1 ER"
  "lp", "a1 D,PITCHER LIC r,a2 E6,a3 FC 1-2 2X3,a4 S 1-2 2-H" => "1 R"
  "lp", "a1 S,PITCHER LIC r,a2 E6 1-2,a3 G53 1-2 2X3,a4 HR 2-H" => "1 R"
  "r", "a1 S,PITCHER LIC r,a2 E6 1-2,a3 G53 1-2 2X3,a4 HR 2-H" => "1 R, 1 ER"
}

test "a man who reached on an error and was left on base makes no later run unearned" {
  plays = "a1 E6,a2 K,a3 K,a4 K,B1 l1 S,B1 l2 HR 1-H"
  expect figures(plays, Player { team: "AGU", code: "ap" }, :pitching)
    == "2 BF, 2 H, 2 R, 2 ER, 1 HR"
}

test "everyone who appears has played a game, and a pitcher has pitched just one" {
  book = samples.game(["T1 SUB LIC x for l9"] + samples.short_game().plays)
  counts = replay.replay(book).tally
  expect counts.players().size == 21
  expect counts.players().all(player => counts.count(player, :games) == 1)
  expect counts.players().filter(player => counts.count(player, :games_pitched) == 1)
    == [Player { team: "AGU", code: "ap" }, Player { team: "LIC", code: "lp" }]
}
