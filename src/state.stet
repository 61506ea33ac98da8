// The stored data, and the rules that every change to it has to keep.
import server/saved_state { Tx }
import server/store
import ./baseball/checked_game { CheckedGame }

// A scorer's role is 0.
pub const statistician_role = 1

pub data Upload { scorer_id: Text, scorer_name: Text, uploaded_at: Moment }

pub type State {
  // Later uploads have greater ids.
  pub uploads: store.Table<Text, Upload> = store.Table(),
  // Each version of each game, by its upload's id and its game's.
  pub versions: store.Table<(Text, Text), CheckedGame> = store.Table(),
}

pub State is store.Tables

pub const database = saved_state.Database<State>.new()

pub State is saved_state.Stored {
  keeps_members = true

  fn rules(before: State, after: State, edit tx: Tx) {
    State { uploads: _, versions } = after  // A new table won't compile until it's listed here.

    is_unedited = versions.all_changes(before.versions, (_, was, now) => was is none or now is none)
    tx.guard_rule("an uploaded game is never edited", is_unedited)
  }
}
