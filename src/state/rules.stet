// The rules that every change to the stored data has to keep, by the table that each one watches.
// All are checked on every change, and those given to `keeps_rule` are proved of every route too.
part of state

import time

pub State is saved_state.Stored {
  keeps_members = true

  fn rules(before: State, after: State, edit tx: Tx) {
    // A new table won't compile until it's listed here, so that it's given its rules.
    State { uploads: _, versions: _, accepted: _, withdrawn: _, former_books: _, rosters: _ } =
      after

    rules_on_versions(before, after, edit tx)
    rules_on_accepted(before, after, edit tx)
    rules_on_withdrawals(before, after, edit tx)
    rules_on_former_books(before, after, edit tx)
    rules_on_rosters(before, after, edit tx)
    rules_on_uploads(before, after, edit tx)

    if not tx.skips_proof {
      proved require if before.has_accepted_games() { after.has_accepted_games() }

      // This isn't also guarded, since that would replay each game again while other writers wait.
      proved require after.accepts_by_current_rules(before)

      // Nor is this, which would go through a season's games again.
      proved require if before.has_accepted_games() and before.fits_its_rosters() {
        after.fits_its_rosters()
      }
    }
  }
}

inline fn rules_on_versions(before: State, after: State, edit tx: Tx) {
  versions = after.versions

  is_unedited = versions.all_changes(before.versions, (_, was, now) => was is none or now is none)
  kept_unedited = tx.keeps_rule("an uploaded game is never edited", is_unedited)
  proved require kept_unedited

  // Otherwise one game could be accepted under two ids, and be counted twice.
  under_own_id = versions.all_changes(before.versions, ((_, game), _, now) => {
    version = now else return true
    version.book.game_id() == game
  })

  kept_own_id = tx.keeps_rule("a version is saved under its own game's id", under_own_id)
  proved require kept_own_id

  // This can't be a rule of Scorebook's, since older releases stored games with any date.
  is_dated_well = versions.all_changes(before.versions, (_, _, now) => {
    version = now else return true
    version.book.date.year >= 1900 and version.book.date <= time.date(tx.now)
  })

  kept_dated_well = tx.keeps_rule("a new game is dated from 1900 to today", is_dated_well)
  proved require kept_dated_well

  keeps_accepted = versions.all_changes(before.versions, ((upload, game), was, _) => {
    version = was else return true
    not after.is_accepted(upload, game, version)
  })

  kept_accepted = tx.keeps_rule("an accepted version is never discarded", keeps_accepted)
  proved require kept_accepted

  // The rules on uploads only look at an upload's own row, and this extends them to its games.
  with_upload = versions.all_changes(before.versions, ((upload, _), was, now) => {
    if was is none {
      not before.uploads.has(upload)
    } else {
      now is not none or not after.uploads.has(upload)
    }
  })

  kept_with_upload =
    tx.keeps_rule("games are added or discarded only with their upload", with_upload)
  proved require kept_with_upload
}

inline fn rules_on_accepted(before: State, after: State, edit tx: Tx) {
  accepted = after.accepted

  by_statistician = tx.role >= statistician_role or has_same_games(before, after)
  kept_by_statistician =
    tx.keeps_rule("only the head statistician changes which games are accepted", by_statistician)
  proved require kept_by_statistician

  only_sound = accepted.all_changes(before.accepted, ((season, game), _, now) => {
    acceptance = now else return true
    after.versions.get((acceptance.upload, game)) is some(version)
      and version.is_sound()
      and version.book.season() == season
  })

  kept_only_sound = tx.keeps_rule("an accepted game is sound, and in its own season", only_sound)
  proved require kept_only_sound

  only_later = accepted.all_changes(before.accepted, (_, was, now) => {
    (some(earlier), some(later)) = (was, now) else return true
    earlier.upload < later.upload
  })

  kept_only_later = tx.keeps_rule("a game is replaced only by a later upload", only_later)
  proved require kept_only_later

  booked_once = accepted.all_changes(before.accepted, ((_, game), was, _) => {
    was is not none or after.games_booked(game) <= 1
  })

  // This is only guarded, since the prover can't follow the index's counts through the loop over a
  // whole upload. That accepting and moving each refuse a double-booked game is proved.
  tx.guard_rule("no team gains a second game with one date and number", booked_once)
}

inline fn rules_on_withdrawals(before: State, after: State, edit tx: Tx) {
  is_recorded = after.accepted.all_changes(before.accepted, ((_, game), was, now) => {
    (some(acceptance), none) = (was, now) else return true
    after.withdrawn.get(game) is some(latest) and latest >= acceptance.upload
  })

  kept_recorded = tx.keeps_rule("a withdrawal is recorded", is_recorded)
  proved require kept_recorded

  is_remembered = after.withdrawn.all_changes(before.withdrawn, (_, was, now) => {
    earlier = was else return true
    now is some(later) and later >= earlier
  })

  kept_remembered = tx.keeps_rule("a withdrawal is never forgotten", is_remembered)
  proved require kept_remembered
}

inline fn rules_on_former_books(before: State, after: State, edit tx: Tx) {
  is_recorded = after.accepted.all_changes(before.accepted, ((season, game), _, _) => {
    after.former_books.has(before.counted_fingerprint(season, game) else return true)
  })

  // This is only guarded, since the prover can't follow the fingerprints through the loop over a
  // whole upload. That such a loop leaves a stale scorebook stale is proved.
  tx.guard_rule("a scorebook that stops counting is recorded", is_recorded)

  is_remembered =
    after.former_books.all_changes(before.former_books, (_, _, now) => now is not none)
  kept_remembered = tx.keeps_rule("a former scorebook is never forgotten", is_remembered)
  proved require kept_remembered
}

inline fn rules_on_rosters(before: State, after: State, edit tx: Tx) {
  by_statistician = tx.role >= statistician_role or has_same_rosters(before, after)
  kept_by_statistician =
    tx.keeps_rule("only the head statistician changes a roster", by_statistician)
  proved require kept_by_statistician

  same_games = has_same_rosters(before, after) or has_same_games(before, after)
  kept_same_games = tx.keeps_rule("changing a roster never changes which games count", same_games)
  proved require kept_same_games
}

inline fn rules_on_uploads(before: State, after: State, edit tx: Tx) {
  uploads = after.uploads

  own_uploads = uploads.all_old_rows(before.uploads, upload => upload.may_be_discarded_in(tx))
  kept_own_uploads =
    tx.keeps_rule("only its scorer or the head statistician discards an upload", own_uploads)
  proved require kept_own_uploads

  // A count of games isn't enough, since one game can be as large as a whole upload.
  within_quota = uploads.all_new_values(
    before.uploads,
    upload => upload.scorer_id,
    id => {
      own = uploads.all_with_key(it => it.scorer, id).values()
      own.sum(upload => upload.games) <= 20_000 and own.sum(upload => upload.bytes) <= 200_000_000
    },
  )

  // No route tests the quota, so this guard is what refuses the request.
  tx.guard_rule(
    "a scorer's uploads hold at most 20,000 games and 200 MB",
    within_quota,
    message: "Your uploads would be over 20,000 games or 200 MB. Discard some that aren't needed.",
  )
}

// `all_changes` tests only the rows that changed, so a test that no row passes holds just when none
// did. Unlike comparing the tables, that doesn't read the other rows.
fn has_same_games(before: State, after: State) -> Bool {
  after.accepted.all_changes(before.accepted, (_, _, _) => false)
}

fn has_same_rosters(before: State, after: State) -> Bool {
  after.rosters.all_changes(before.rosters, (_, _, _) => false)
}

// The rules each look at one change. This is what they add up to, and what the totals rely on:
// every accepted game is still there, is sound, and is in its own season.
pub spec fn State.has_accepted_games(self) -> Bool {
  every season: Int, game: Text {
    if @accepted.row((season, game)) is some(acceptance) {
      @versions.row((acceptance.upload, game)) is some(version)
        and version.is_sound()
        and version.book.season() == season
    }
  }
}

pub proof fn new_state_has_accepted_games() { claim State {}.has_accepted_games() }

// Every game that's accepted in this season fits this roster.
pub spec fn State.season_fits(self, season: Int, team: Str, roster: Roster) -> Bool {
  every game: Text {
    if @accepted.row((season, game)) is some(acceptance) {
      @versions.row((acceptance.upload, game)) is some(version)
        and roster_fit.fits(roster, team, version)
    }
  }
}

spec fn State.fits_its_rosters(self) -> Bool {
  every season: Int, team: Text {
    if @rosters.row((season, team)) is some(roster) { @season_fits(season, team, roster.value) }
  }
}

// That's so at the start, whether the data is new or is from before there were rosters.
pub proof fn state_without_rosters_fits(state: State) {
  claim State { ..state, rosters: store.Table() }.fits_its_rosters()
}

// Whatever has been accepted since `before` is sound by this program's rules, with the figures that
// they give, whichever release stored it. It has its own scorebook's fingerprint, too.
spec fn State.accepts_by_current_rules(self, before: State) -> Bool {
  every season: Int, game: Text {
    if @accepted.row((season, game)) is some(acceptance)
        and before.accepted.row((season, game)) != acceptance {
      @versions.row((acceptance.upload, game)) is some(version)
        and if version.book.fingerprint() returns own { acceptance.fingerprint == own }
        and if checked_game.check(version.book) returns today {
          today.is_sound() and version.agrees_with(today)
        }
    }
  }
}
