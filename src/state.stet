// The stored data, and the rules that every change to it has to keep.
import time
import server/saved_state { Tx }
import server/store
import ./baseball/checked_game { CheckedGame }
import ./baseball/roster { Roster }
import ./baseball/roster_fit { Problem }
import ./baseball/scorebook { Booking, Fingerprint }

// A scorer's role is 0.
pub const statistician_role = 1

pub data Upload {
  scorer_id: Text,
  scorer_name: Text,
  uploaded_at: Moment,
  games: Int,
  bytes: Int = 0,  // of its scorebooks as JSON, or 0 if it was saved before they were measured
}

pub fn Upload.may_be_discarded_in(self, tx: Tx) -> Bool {
  @scorer_id == tx.user_id or tx.role >= statistician_role
}

pub data UploadIndexes { scorer: store.Index<Text> }

pub UploadIndexes is store.Indexes<Text, Upload> {
  fn add_keys(edit self, _id: Text, upload: Upload) { @scorer.add(upload.scorer_id) }
}

// Says which upload has the version of a game that counts.
pub data Acceptance {
  upload: Text,
  accepted_at: Moment,
  // Its scorebook's, so that replacing a long game needn't read it. Older releases saved none.
  fingerprint: Fingerprint? = none,
}

pub data AcceptanceIndexes { booking: store.Index<Booking> }

// This can't be a unique index, since older releases accepted games that clash.
pub AcceptanceIndexes is store.Indexes<(Int, Text), Acceptance> {
  fn add_keys(edit self, key: (Int, Text), _acceptance: Acceptance) {
    (first, second) = scorebook.bookings(key.1)
    @booking.add(first)
    @booking.add(second)
  }
}

pub type State {
  // Later uploads have greater ids.
  pub uploads: store.Table<Text, Upload, store.InMemory, UploadIndexes> = store.Table(),
  // Each version of each game, by its upload's id and its game's.
  pub versions: store.Table<(Text, Text), CheckedGame> = store.Table(),
  // By season and game id, so that one version of a game counts at most.
  pub accepted: store.Table<(Int, Text), Acceptance, store.InMemory, AcceptanceIndexes> =
    store.Table(),
  // By game id, the latest upload whose version was ever withdrawn, or that a move from this id
  // made. That upload may be gone.
  pub withdrawn: store.Table<Text, Text> = store.Table(),
  // Each scorebook that has been replaced, withdrawn or moved. Its upload may be gone, and it may
  // count again.
  pub retired: store.Table<Fingerprint, ()> = store.Table(),
  // By season and team. They're frozen so that looking one up for each game doesn't copy it.
  pub rosters: store.Table<(Int, Text), Frozen<Roster>> = store.Table(),
}

pub State is store.Tables

// Reads the version that an acceptance names, without copying it.
pub fn State.read_accepted<R: Owned>(
  self,
  game: Str,
  acceptance: Acceptance,
  use: fn(CheckedGame) -> R,
) -> R {
  @versions.read((acceptance.upload, game), use) else panic("an accepted game is kept")
}

// Whether this upload's version of the game is the one that counts.
pub fn State.is_accepted(self, upload: Str, game: Str, version: CheckedGame) -> Bool {
  @accepted.get((version.book.season(), game))?.upload == upload
}

// Whether this upload's version of the game, or a later upload's, has ever been withdrawn, or the
// game has been moved from this id since.
pub fn State.was_withdrawn(self, upload: Str, game: Str) -> Bool {
  @withdrawn.get(game) is some(latest) and upload <= latest
}

// The fingerprint of the scorebook that counts for this game, if one does.
fn State.counted_fingerprint(self, season: Int, game: Str) -> Fingerprint? {
  acceptance = try @accepted.get((season, game))
  acceptance.fingerprint
    else @versions.read((acceptance.upload, game), version => version.book.fingerprint())
}

// Whether this scorebook has counted before, and isn't the one that counts now.
pub fn State.is_stale(self, season: Int, game: Str, book: Fingerprint) -> Bool {
  @retired.has(book) and @counted_fingerprint(season, game) != book
}

// How many accepted games the busier of this game's teams has with its date and number.
pub fn State.games_booked(self, game: Str) -> Int {
  (first, second) = scorebook.bookings(game)
  max(@accepted.count_by(it => it.booking, first), @accepted.count_by(it => it.booking, second))
}

// Adds an upload in the caller's name, and returns it with its id.
pub fn State.add_upload(
  edit self,
  edit tx: Tx,
  games: [CheckedGame],
  bytes: Int,
) -> (Text, Upload) {
  scorer = tx.members.get(tx.user_id) else panic("a signed-in caller is a member")
  id = tx.new_id()
  upload = Upload {
    scorer_id: scorer.id,
    scorer_name: scorer.name,
    uploaded_at: tx.now,
    games: games.size,
    bytes,
  }

  @uploads.insert(id, upload)
  for game in games { @versions.insert((id, game.book.game_id()), game) }
  (id, upload)
}

// Makes this upload's version of a game the one that counts.
pub fn State.accept(
  edit self,
  season: Int,
  game: Str,
  upload: Str,
  book: Fingerprint,
  now: Moment,
) {
  @retire(season, game)
  @accepted.put((season, game), Acceptance { upload, accepted_at: now, fingerprint: book })
}

// Stops counting a game, and records its versions up to this upload's as withdrawn.
pub fn State.withdraw(edit self, season: Int, game: Str, through: Str) {
  @retire(season, game)
  @accepted.remove((season, game))
  if not @was_withdrawn(through, game) { @withdrawn.put(game, through) }
}

fn State.retire(edit self, season: Int, game: Str) {
  if @counted_fingerprint(season, game) is some(book) { @retired.put(book, ()) }
}

pub spec fn State.fits(self, version: CheckedGame) -> Bool {
  every team: Text {
    if @rosters.row((version.book.season(), team)) is some(roster) {
      roster_fit.fits(roster.value, team, version)
    }
  }
}

// What keeps a game from fitting the rosters as they now stand, by team and then player.
pub fn State.roster_problems(self, version: CheckedGame) -> List<Problem> {
  claim result.is_empty() == @fits(version)

  (visitors, hosts) = (version.book.visitor.team, version.book.home.team)
  (first, second) = if visitors < hosts { (visitors, hosts) } else { (hosts, visitors) }
  @problems_of(first, version) + @problems_of(second, version)
}

fn State.problems_of(self, team: Str, version: CheckedGame) -> List<Problem> {
  roster = @rosters.get((version.book.season(), team)) else return []
  roster_fit.problems(roster.value, team, version)
}

// The rules each look at one change. This is what they add up to, and what the totals rely on:
// every accepted game is still there, is sound, and is in its own season.
pub spec fn State.has_accepted_games(self) -> Bool {
  every season: Int, game: Text {
    if @accepted.row((season, game)) is some(acceptance) {
      @versions.row((acceptance.upload, game)) is some(version)
        and version.is_sound()
        and version.book.season() == season
    }
  }
}

pub proof fn new_state_has_accepted_games() { claim State {}.has_accepted_games() }

// Every game that's accepted in this season fits this roster.
pub spec fn State.season_fits(self, season: Int, team: Str, roster: Roster) -> Bool {
  every game: Text {
    if @accepted.row((season, game)) is some(acceptance) {
      @versions.row((acceptance.upload, game)) is some(version)
        and roster_fit.fits(roster, team, version)
    }
  }
}

spec fn State.fits_its_rosters(self) -> Bool {
  every season: Int, team: Text {
    if @rosters.row((season, team)) is some(roster) { @season_fits(season, team, roster.value) }
  }
}

// That's so at the start, whether the data is new or is from before there were rosters.
pub proof fn state_without_rosters_fits(state: State) {
  claim State { ..state, rosters: store.Table() }.fits_its_rosters()
}

// Whatever has been accepted since `before` is sound by this program's rules, with the figures that
// they give, whichever release stored it. It has its own scorebook's fingerprint, too.
spec fn State.accepts_by_current_rules(self, before: State) -> Bool {
  every season: Int, game: Text {
    if @accepted.row((season, game)) is some(acceptance)
        and before.accepted.row((season, game)) != acceptance {
      @versions.row((acceptance.upload, game)) is some(version)
        and if version.book.fingerprint() returns own { acceptance.fingerprint == own }
        and if checked_game.check(version.book) returns today {
          today.is_sound() and version.agrees_with(today)
        }
    }
  }
}

pub const database = saved_state.Database<State>.new()

pub State is saved_state.Stored {
  keeps_members = true

  fn rules(before: State, after: State, edit tx: Tx) {
    // A new table won't compile until it's listed here.
    State { uploads, versions, accepted, withdrawn, retired, rosters } = after

    is_unedited = versions.all_changes(before.versions, (_, was, now) => was is none or now is none)
    kept_unedited = tx.keeps_rule("an uploaded game is never edited", is_unedited)
    proved require kept_unedited

    // Otherwise one game could be accepted under two ids, and be counted twice.
    under_own_id = versions.all_changes(before.versions, ((_, game), _, now) => {
      version = now else return true
      version.book.game_id() == game
    })

    kept_own_id = tx.keeps_rule("a version is saved under its own game's id", under_own_id)
    proved require kept_own_id

    // This can't be a rule of Scorebook's, since older releases stored games with any date.
    is_dated_well = versions.all_changes(before.versions, (_, _, now) => {
      version = now else return true
      version.book.date.year >= 1900 and version.book.date <= time.date(tx.now)
    })

    kept_dated_well = tx.keeps_rule("a new game is dated from 1900 to today", is_dated_well)
    proved require kept_dated_well

    by_statistician =
      accepted.all_changes(before.accepted, (_, _, _) => tx.role >= statistician_role)
    kept_by_statistician =
      tx.keeps_rule("only the head statistician changes which games are accepted", by_statistician)
    proved require kept_by_statistician

    only_sound = accepted.all_changes(before.accepted, ((season, game), _, now) => {
      acceptance = now else return true
      versions.get((acceptance.upload, game)) is some(version)
        and version.is_sound()
        and version.book.season() == season
    })

    kept_only_sound = tx.keeps_rule("an accepted game is sound, and in its own season", only_sound)
    proved require kept_only_sound

    only_later = accepted.all_changes(before.accepted, (_, was, now) => {
      (some(earlier), some(later)) = (was, now) else return true
      earlier.upload < later.upload
    })

    kept_only_later = tx.keeps_rule("a game is replaced only by a later upload", only_later)
    proved require kept_only_later

    booked_once = accepted.all_changes(before.accepted, ((_, game), was, _) => {
      was is not none or after.games_booked(game) <= 1
    })

    tx.guard_rule("no team gains a second game with one date and number", booked_once)

    is_recorded = accepted.all_changes(before.accepted, ((_, game), was, now) => {
      (some(acceptance), none) = (was, now) else return true
      withdrawn.get(game) is some(latest) and latest >= acceptance.upload
    })

    kept_recorded = tx.keeps_rule("a withdrawal is recorded", is_recorded)
    proved require kept_recorded

    is_remembered = withdrawn.all_changes(before.withdrawn, (_, was, now) => {
      earlier = was else return true
      now is some(later) and later >= earlier
    })

    kept_remembered = tx.keeps_rule("a withdrawal is never forgotten", is_remembered)
    proved require kept_remembered

    is_retired = accepted.all_changes(before.accepted, ((season, game), _, _) => {
      retired.has(before.counted_fingerprint(season, game) else return true)
    })

    tx.guard_rule("a scorebook that stops counting is retired", is_retired)

    stays_retired = retired.all_changes(before.retired, (_, _, now) => now is not none)
    kept_stays_retired = tx.keeps_rule("a retired scorebook is never forgotten", stays_retired)
    proved require kept_stays_retired

    keeps_accepted = versions.all_changes(before.versions, ((upload, game), was, _) => {
      version = was else return true
      not after.is_accepted(upload, game, version)
    })

    kept_accepted = tx.keeps_rule("an accepted version is never discarded", keeps_accepted)
    proved require kept_accepted

    own_uploads = uploads.all_old_rows(before.uploads, upload => upload.may_be_discarded_in(tx))
    kept_own_uploads =
      tx.keeps_rule("only its scorer or the head statistician discards an upload", own_uploads)
    proved require kept_own_uploads

    // The last rule only looks at the upload's own row, and this extends it to the games.
    with_upload = versions.all_changes(before.versions, ((upload, _), was, now) => {
      if was is none {
        not before.uploads.has(upload)
      } else {
        now is not none or not uploads.has(upload)
      }
    })

    kept_with_upload =
      tx.keeps_rule("games are added or discarded only with their upload", with_upload)
    proved require kept_with_upload

    rosters_by_statistician =
      rosters.all_changes(before.rosters, (_, _, _) => tx.role >= statistician_role)
    kept_rosters_by_statistician =
      tx.keeps_rule("only the head statistician changes a roster", rosters_by_statistician)
    proved require kept_rosters_by_statistician

    same_games = rosters.all_changes(before.rosters, (_, _, _) => false)
      or accepted.all_changes(before.accepted, (_, _, _) => false)
    kept_same_games = tx.keeps_rule("changing a roster never changes which games count", same_games)
    proved require kept_same_games

    // A count of games isn't enough, since one game can be as large as a whole upload.
    within_quota = uploads.all_new_values(
      before.uploads,
      upload => upload.scorer_id,
      id => {
        own = uploads.all_with_key(it => it.scorer, id).values()
        own.sum(upload => upload.games) <= 20_000 and own.sum(upload => upload.bytes) <= 200_000_000
      },
    )
    tx.guard_rule(
      "a scorer's uploads hold at most 20,000 games and 200 MB",
      within_quota,
      message: "Your uploads would be over 20,000 games or 200 MB. Discard some that aren't needed.",
    )

    if not tx.skips_proof {
      proved require if before.has_accepted_games() { after.has_accepted_games() }

      // This isn't also guarded, since that would replay each game again while other writers wait.
      proved require after.accepts_by_current_rules(before)

      // Nor is this, which would go through a season's games again.
      proved require if before.has_accepted_games() and before.fits_its_rosters() {
        after.fits_its_rosters()
      }
    }
  }
}
