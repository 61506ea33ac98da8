// These tests break each rule in `State.rules` on purpose. The routes never do, so nothing else
// would notice if a rule were weakened or removed.
import ./baseball/samples
import ./baseball/scorebook { Scorebook }

const game_id = "1985-11-02-AGU-LIC-1"

fn sound_game() -> CheckedGame { checked_game.check(samples.short_game()) }

fn unsound_game() -> CheckedGame { checked_game.check(samples.game([])) }

fn is_allowed(before: State, make_edit: fn(edit State), role: Int = statistician_role) -> Bool {
  now = samples.date("2027-03-01").start_of_day()
  var after = copy before, tx = saved_state.fake_tx("ana", now, role)
  make_edit(edit after)
  saved_state.run_rules(before, after, edit tx)
  tx.broken_rule is none
}

test "an uploaded game is never edited" {
  var before = State {}
  before.versions.insert(("u1", game_id), sound_game())
  expect is_allowed(before, state => state.versions.put(("u2", game_id), unsound_game()))
  expect not is_allowed(before, state => state.versions.put(("u1", game_id), unsound_game()))
}

test "a version is saved under its own game's id" {
  expect is_allowed(State {}, state => state.versions.insert(("u1", game_id), sound_game()))
  expect not is_allowed(State {}, state => state.versions.insert(("u1", "another"), sound_game()))
}

test "a new game is dated from 1900 to today" {
  (date, is_possible) =
    each(("1899-12-31", false), ("1900-01-01", true), ("2027-03-01", true), ("2027-03-02", false))
  game = checked_game.check(Scorebook { ..samples.short_game(), date: samples.date(date) })
  expect is_allowed(State {}, state => state.versions.insert(("u1", game.book.game_id()), game))
    == is_possible
}

// Uploads u1 to u3 each have a sound version of the game, and u4 an unsound one. u2's is accepted.
fn with_accepted_game() -> State {
  var state = State {}
  for upload in ["u1", "u2", "u3"] { state.versions.insert((upload, game_id), sound_game()) }
  state.versions.insert(("u4", game_id), unsound_game())

  // It has no fingerprint, as if an older release had saved it.
  state.accepted.put((1985, game_id), Acceptance { upload: "u2", accepted_at: Moment.epoch() })
  state
}

fn accept(edit state: State, upload: Str, season: Int = 1985) {
  state.accept(season, game_id, upload, samples.short_game().fingerprint(), Moment.epoch())
}

fn withdraw(edit state: State, recorded_upload: Str) {
  state.withdraw(1985, game_id, through: recorded_upload)
}

test "only the head statistician changes which games are accepted" {
  expect is_allowed(with_accepted_game(), state => accept(edit state, "u3"))
  expect not is_allowed(with_accepted_game(), state => accept(edit state, "u3"), role: 0)
  expect not is_allowed(with_accepted_game(), state => withdraw(edit state, "u2"), role: 0)
}

test "an accepted game is sound, and in its own season" {
  expect not is_allowed(with_accepted_game(), state => accept(edit state, each("u4", "u5")))
  expect not is_allowed(with_accepted_game(), state => accept(edit state, "u3", 1986))
}

test "a game is replaced only by a later upload" {
  expect not is_allowed(with_accepted_game(), state => accept(edit state, "u1"))
}

test "no team gains a second game with one date and number" {
  (number, is_free) = each((1, false), (2, true))
  var before = with_accepted_game(), book = Scorebook { ..samples.short_game(), number }
  if each(true, false) { book.home.team = "TOR" } else { book.visitor.team = "TOR" }
  before.versions.insert(("u1", book.game_id()), checked_game.check(book))

  expect is_allowed(before, state => {
    state.accept(1985, book.game_id(), "u1", book.fingerprint(), Moment.epoch())
  }) == is_free
}

test "a withdrawal is recorded" {
  expect is_allowed(with_accepted_game(), state => withdraw(edit state, "u2"))
  expect not is_allowed(with_accepted_game(), state => withdraw(edit state, "u1"))
  expect not is_allowed(with_accepted_game(), state => {
    state.record_former_book(1985, game_id)
    state.accepted.remove((1985, game_id))
  })
}

test "a withdrawal is never forgotten" {
  var before = State {}
  before.withdrawn.put(game_id, "u2")
  expect is_allowed(before, state => state.withdrawn.put(game_id, "u3"))
  expect not is_allowed(before, state => state.withdrawn.put(game_id, "u1"))
  expect not is_allowed(before, state => state.withdrawn.remove(game_id))
}

test "a scorebook that stops counting is recorded" {
  expect not is_allowed(with_accepted_game(), state => {
    if each(true, false) { accept(edit state, "u3") } else { withdraw(edit state, "u2") }
    state.former_books.remove(samples.short_game().fingerprint())
  })
}

test "a former scorebook is never forgotten" {
  var before = State {}
  book = samples.short_game().fingerprint()
  before.former_books.put(book, ())
  expect not is_allowed(before, state => state.former_books.remove(book))
}

test "an accepted version is never discarded" {
  expect is_allowed(with_accepted_game(), state => state.versions.remove(("u1", game_id)))
  expect not is_allowed(with_accepted_game(), state => state.versions.remove(("u2", game_id)))
}

fn put_roster(edit state: State, codes: Str) {
  state.rosters.put((1985, "LIC"), Frozen.of(Roster(samples.men(codes))))
}

test "only the head statistician changes a roster" {
  var before = State {}
  put_roster(edit before, "l1")
  (role, may) = each((0, false), (statistician_role, true))
  expect is_allowed(State {}, state => put_roster(edit state, "l1"), role) == may
  expect is_allowed(before, state => put_roster(edit state, "l2"), role) == may
  expect is_allowed(before, state => state.rosters.remove((1985, "LIC")), role) == may
}

test "changing a roster never changes which games count" {
  expect not is_allowed(with_accepted_game(), state => {
    withdraw(edit state, "u2")
    put_roster(edit state, "l1")
  })
}

fn upload_by(scorer: Str, games: Int) -> Upload {
  Upload { scorer_id: scorer, scorer_name: scorer, uploaded_at: Moment.epoch(), games }
}

fn with_uploads() -> State {
  var state = State {}
  for scorer in ["ana", "beto"] { state.uploads.insert(scorer, upload_by(scorer, 19_999)) }
  state
}

test "only its scorer or the head statistician discards an upload" {
  expect is_allowed(with_uploads(), state => state.uploads.remove("ana"), role: 0)
  expect is_allowed(with_uploads(), state => state.uploads.remove("beto"))
  expect not is_allowed(with_uploads(), state => state.uploads.remove("beto"), role: 0)
}

test "games are added or discarded only with their upload" {
  var before = with_uploads()
  before.versions.insert(("beto", game_id), sound_game())
  expect not is_allowed(before, state => state.versions.remove(("beto", game_id)), role: 0)
  expect not is_allowed(before, state => state.versions.insert(("ana", game_id), sound_game()))
  expect is_allowed(before, state => {
    state.versions.remove(("beto", game_id))
    state.uploads.remove("beto")
  })
}

test "a scorer's uploads hold at most 20,000 games" {
  expect is_allowed(with_uploads(), state => state.uploads.insert("new", upload_by("ana", 1)))
  expect not is_allowed(with_uploads(), state => state.uploads.insert("new", upload_by("ana", 2)))
}

test "a scorer's uploads hold at most 200 MB" {
  var before = with_uploads()
  before.uploads.put("ana", Upload { ..upload_by("ana", 1), bytes: 199_999_999 })
  (scorer, bytes, fits) = each(("ana", 1, true), ("ana", 2, false), ("beto", 2, true))
  added = Upload { ..upload_by(scorer, 1), bytes }
  expect is_allowed(before, state => state.uploads.insert("new", added)) == fits
}
