// Why a line of a scorebook can't be right.

pub type FaultKind =
  | unreadable
  | after_third_out
  | too_many_outs
  | no_such_runner
  | bad_move
  | two_runners_on_base
  | runner_passed
  | wrong_result
  | run_does_not_count
  | out_of_order
  | bad_substitution
  | no_pitcher
  | wrong_half_inning
  | game_over
  | unfinished

// `kind` is for programs, and `reason` is for the scorer.
pub data Fault { kind: FaultKind, reason: Text }

pub fn Fault.new(kind: FaultKind, take reason: Text) -> Fault { Fault { kind, reason } }
