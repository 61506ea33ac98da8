// The stored data. state/rules.stet has the rules that every change to it has to keep.
part state/rules

import server/saved_state { Tx }
import server/store
import ./baseball/checked_game { CheckedGame }
import ./baseball/roster { Roster }
import ./baseball/roster_fit { Problem }
import ./baseball/scorebook { Booking, Fingerprint }

// A scorer's role is 0.
pub const statistician_role = 1

pub data Upload {
  scorer_id: Text,
  scorer_name: Text,
  uploaded_at: Moment,
  games: Int,
  bytes: Int = 0,  // of its scorebooks as JSON, or 0 if it was saved before they were measured
}

pub fn Upload.may_be_discarded_in(self, tx: Tx) -> Bool {
  @scorer_id == tx.user_id or tx.role >= statistician_role
}

pub data UploadIndexes { scorer: store.Index<Text> }

pub UploadIndexes is store.Indexes<Text, Upload> {
  fn add_keys(edit self, _id: Text, upload: Upload) { @scorer.add(upload.scorer_id) }
}

// Says which upload has the version of a game that counts.
pub data Acceptance {
  upload: Text,
  accepted_at: Moment,
  // Its scorebook's, so that replacing a long game needn't read it. Older releases saved none.
  fingerprint: Fingerprint? = none,
}

pub data AcceptanceIndexes { booking: store.Index<Booking> }

// This can't be a unique index, since older releases accepted games that clash.
pub AcceptanceIndexes is store.Indexes<(Int, Text), Acceptance> {
  fn add_keys(edit self, key: (Int, Text), _acceptance: Acceptance) {
    (first, second) = scorebook.bookings(key.1)
    @booking.add(first)
    @booking.add(second)
  }
}

pub type State {
  // Later uploads have greater ids.
  pub uploads: store.Table<Text, Upload, store.InMemory, UploadIndexes> = store.Table(),
  // Each version of each game, by its upload's id and its game's.
  pub versions: store.Table<(Text, Text), CheckedGame> = store.Table(),
  // By season and game id, so that one version of a game counts at most.
  pub accepted: store.Table<(Int, Text), Acceptance, store.InMemory, AcceptanceIndexes> =
    store.Table(),
  // By game id, the latest upload whose version was ever withdrawn, or that a move from this id
  // made. That upload may be gone.
  pub withdrawn: store.Table<Text, Text> = store.Table(),
  // Each scorebook that has been replaced, withdrawn or moved. Its upload may be gone, and it may
  // count again.
  pub former_books: store.Table<Fingerprint, ()> = store.Table(),
  // By season and team. They're frozen so that looking one up for each game doesn't copy it.
  pub rosters: store.Table<(Int, Text), Frozen<Roster>> = store.Table(),
}

// The table keeps the name that earlier releases saved it under.
pub State is store.Tables { former_books as "retired" }

// Reads the version that an acceptance names. It's copied only if `use` returns it.
pub fn State.read_accepted<R: Owned>(
  self,
  game: Str,
  acceptance: Acceptance,
  use: fn(CheckedGame) -> R,
) -> R {
  @versions.read((acceptance.upload, game), use) else panic("an accepted game is kept")
}

// Whether this upload's version of the game is the one that counts.
pub fn State.is_accepted(self, upload: Str, game: Str, version: CheckedGame) -> Bool {
  @accepted.get((version.book.season(), game))?.upload == upload
}

// Whether this upload's version of the game, or a later upload's, has ever been withdrawn, or the
// game has been moved from this id since.
pub fn State.was_withdrawn(self, upload: Str, game: Str) -> Bool {
  @withdrawn.get(game) is some(latest) and upload <= latest
}

// The fingerprint of the scorebook that counts for this game, if one does.
fn State.counted_fingerprint(self, season: Int, game: Str) -> Fingerprint? {
  acceptance = try @accepted.get((season, game))
  acceptance.fingerprint
    else @versions.read((acceptance.upload, game), version => version.book.fingerprint())
}

// Whether this scorebook has counted before, and isn't the one that counts now.
pub fn State.is_stale(self, season: Int, game: Str, book: Fingerprint) -> Bool {
  @former_books.has(book) and @counted_fingerprint(season, game) != book
}

// How many accepted games the busier of this game's teams has with its date and number.
pub fn State.games_booked(self, game: Str) -> Int {
  (first, second) = scorebook.bookings(game)
  max(@accepted.count_by(it => it.booking, first), @accepted.count_by(it => it.booking, second))
}

// Adds an upload in the caller's name, and returns it with its id.
pub fn State.add_upload(
  edit self,
  edit tx: Tx,
  games: [CheckedGame],
  bytes: Int,
) -> (Text, Upload) {
  scorer = tx.members.get(tx.user_id) else panic("a signed-in caller is a member")
  id = tx.new_id()
  upload = Upload {
    scorer_id: scorer.id,
    scorer_name: scorer.name,
    uploaded_at: tx.now,
    games: games.size,
    bytes,
  }

  @uploads.insert(id, upload)
  for game in games { @versions.insert((id, game.book.game_id()), game) }
  (id, upload)
}

// Makes this upload's version of a game the one that counts.
pub fn State.accept(
  edit self,
  season: Int,
  game: Str,
  upload: Str,
  book: Fingerprint,
  now: Moment,
) {
  @record_former_book(season, game)
  @accepted.put((season, game), Acceptance { upload, accepted_at: now, fingerprint: book })
}

// Stops counting a game, and records its versions up to this upload's as withdrawn.
pub fn State.withdraw(edit self, season: Int, game: Str, through: Str) {
  @record_former_book(season, game)
  @accepted.remove((season, game))
  if not @was_withdrawn(through, game) { @withdrawn.put(game, through) }
}

// Records the scorebook that counts for this game, if one does, as it's about to stop counting.
fn State.record_former_book(edit self, season: Int, game: Str) {
  if @counted_fingerprint(season, game) is some(book) { @former_books.put(book, ()) }
}

pub spec fn State.fits(self, version: CheckedGame) -> Bool {
  every team: Text {
    if @rosters.row((version.book.season(), team)) is some(roster) {
      roster_fit.fits(roster.value, team, version)
    }
  }
}

// What keeps a game from fitting the rosters as they now stand, by team and then player.
pub fn State.roster_problems(self, version: CheckedGame) -> List<Problem> {
  claim result.is_empty() == @fits(version)

  (visitors, hosts) = (version.book.visitor.team, version.book.home.team)
  (first, second) = if visitors < hosts { (visitors, hosts) } else { (hosts, visitors) }
  @problems_of(first, version) + @problems_of(second, version)
}

fn State.problems_of(self, team: Str, version: CheckedGame) -> List<Problem> {
  roster = @rosters.get((version.book.season(), team)) else return []
  roster_fit.problems(roster.value, team, version)
}

pub const database = saved_state.Database<State>.new()
