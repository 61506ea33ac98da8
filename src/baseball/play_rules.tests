import ./half_inning { HalfInning }
import ./notation

// Judges a play that's made with this many outs, and runners on bases such as "13".
fn verdict(outs: Int, bases: Str, text: Str) -> Text {
  var half = HalfInning.new()
  for _ in 0..outs { _ = half.play(Play { batter: "x", result: :strikeout }) }
  for (base, hit) in [('3', BatterResult.triple), ('2', :double), ('1', :single)] {
    if bases.chars.has(base) { _ = half.play(Play { batter: "r", result: hit }) }
  }

  :play(play) = notation.read("T1 a {text}").event else panic("that isn't a play")
  advances = half.play(play)
  check(play, advances, outs) catch e { return "{e.kind}" }
  "ok"
}

test verdict {
  0, "", "D B-1"                     => "wrong_result"
  0, "", "D BX3"                     => "ok"
  0, "", "T BX2"                     => "wrong_result"
  0, "", "HR B-3"                    => "wrong_result"
  0, "", "G63 B-1"                   => "wrong_result"
  0, "", "K+WP B-1"                  => "ok"
  1, "1", "K+WP B-1 1-2"             => "wrong_result"
  2, "1", "K+WP B-1 1-2"             => "ok"
  1, "1", "SH13 1-2"                 => "ok"
  0, "1", "SH1 1-2 B-1(E)"           => "ok"
  1, "1", "SH13"                     => "wrong_result"
  1, "1", "SH13 1X3"                 => "ok"
  2, "1", "SH13 1-2"                 => "wrong_result"
  1, "3", "SF8 3-H"                  => "ok"
  1, "2", "SF8 2-3"                  => "wrong_result"
  2, "3", "SF8 3-H"                  => "wrong_result"
  0, "1", "SB 1-2"                   => "ok"
  0, "1", "SB 1X2"                   => "wrong_result"
  0, "1", "SB 1-2(E)"                => "wrong_result"
  0, "1", "SB 1-3(E)"                => "ok"
  0, "1", "SB 1X3"                   => "ok"
  0, "1", "BB+SB 1-2"                => "wrong_result"
  0, "1", "BB+SB 1-3"                => "ok"
  0, "2", "BB+SB 2-3"                => "ok"
  0, "1", "CS 1-2"                   => "wrong_result"
  0, "1", "CS 1-2(E)"                => "ok"
  0, "13", "BK 1-2 3-H"              => "ok"
  0, "13", "BK 1-2"                  => "wrong_result"
  0, "", "BK"                        => "wrong_result"
  0, "", "BB+BK"                     => "wrong_result"
  0, "1", "WP"                       => "wrong_result"
  0, "3", "WP 3-H(RBI)"              => "wrong_result"

  // The ball is dead once it hits the batter.
  0, "3", "HBP 3-H"                  => "wrong_result"
  0, "1", "HBP 1X2"                  => "wrong_result"
  0, "", "HBP B-2"                   => "wrong_result"
  0, "13", "HBP 1-2"                 => "ok"
  2, "123", "HBP 1-2 2-3 3-H"        => "ok"

  // No steal, wild pitch or balk is counted that can't have happened.
  2, "1", "K+SB 1-2"                 => "wrong_result"
  2, "1", "K+CS 1-2(E)"              => "wrong_result"
  2, "1", "K+WP 1-2"                 => "wrong_result"
  1, "1", "K+WP 1-2"                 => "ok"
  0, "1", "BB+WP 1-2"                => "wrong_result"
  0, "1", "BB+WP 1-3"                => "ok"
  0, "", "BB+WP B-2"                 => "ok"
  0, "", "K+WP BX1"                  => "wrong_result"
  0, "3", "WP 3XH"                   => "wrong_result"
  0, "1", "WP 1X3"                   => "ok"
  0, "3", "OA 3XH"                   => "ok"
  0, "1", "BB+BK 1-2"                => "wrong_result"
  0, "1", "K+BK 1-2"                 => "wrong_result"

  // A run on the play that makes the third out.
  1, "3", "G63 3-H"                  => "ok"
  2, "3", "G63 3-H"                  => "run_does_not_count"
  2, "3", "F8 3-H"                   => "run_does_not_count"
  2, "3", "K+WP 3-H"                 => "run_does_not_count"
  2, "13", "FC64 1X2 3-H"            => "run_does_not_count"
  2, "13", "FC64 1X2(TAG) 3-H"       => "ok"
  2, "123", "K B-1 1X2 2-3 3-H"      => "run_does_not_count"
  0, "13", "G643 1X2 3-H"            => "ok"
  1, "13", "G643 1X2 3-H"            => "run_does_not_count"
  1, "13", "G36 1X2(TAG) 3-H"        => "ok"
  1, "13", "SF8 1X1 3-H"             => "ok"
  2, "23", "FC5 2X3 3-H"             => "ok"
  2, "13", "S8 1X3 3-H"              => "ok"
  2, "3", "S8 BX2 3-H"               => "ok"
  1, "13", "K+CS 1X2 3-H"            => "ok"
  2, "13", "CS 1X2 3-H"              => "ok"

  // A forced runner is forced out wherever he's tagged short of his next base, and a fly that's
  // dropped forces him too.
  2, "13", "FC3 1X1 3-H"             => "run_does_not_count"
  1, "13", "G3 1X1 3-H"              => "run_does_not_count"
  1, "13", "G3 1X1(TAG) 3-H"         => "ok"
  1, "123", "SF8 B-1(E) 1X2 2X3 3-H" => "run_does_not_count"

  // A runner can't cross the plate until those ahead of him have scored or are out.
  2, "23", "S8 3XH 2-H"              => "run_does_not_count"
  2, "23", "WP 3XH 2-H"              => "run_does_not_count"
  2, "1", "HR 1XH"                   => "run_does_not_count"
  2, "123", "D7 3-H 2XH 1-H"         => "run_does_not_count"
  1, "23", "F8 3X3 2-H"              => "run_does_not_count"
  1, "23", "S8 3XH 2-H"              => "ok"
  1, "123", "S8 3XH 2-H 1X3"         => "ok"
}
