// These tests break each rule in `State.rules` on purpose. The routes never do, so nothing else
// would notice if a rule were weakened or removed.
import ./baseball/samples

fn sound_game() -> CheckedGame { checked_game.check(samples.short_game()) }

fn unsound_game() -> CheckedGame { checked_game.check(samples.game([])) }

fn is_allowed(before: State, make_edit: fn(edit State)) -> Bool {
  var after = copy before, tx = saved_state.fake_tx("ana", Moment.epoch())
  make_edit(edit after)
  saved_state.run_rules(before, after, edit tx)
  tx.broken_rule is none
}

test "an uploaded game is never edited" {
  var before = State {}
  before.versions.insert(("u1", "g"), sound_game())
  expect is_allowed(before, state => state.versions.put(("u2", "g"), unsound_game()))
  expect not is_allowed(before, state => state.versions.put(("u1", "g"), unsound_game()))
}
