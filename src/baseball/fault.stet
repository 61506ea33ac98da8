// Why a line of a scorebook can't be right.

pub type FaultKind =
  | unreadable
  | after_third_out
  | too_many_outs
  | no_such_runner
  | bad_move
  | two_runners_on_base
  | runner_passed

// `kind` is for programs, and `reason` is for the scorer.
pub data Fault { kind: FaultKind, reason: Text }

pub fn Fault.new(kind: FaultKind, take reason: Text) -> Fault { Fault { kind, reason } }
