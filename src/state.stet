// The stored data, and the rules that every change to it has to keep.
import server/saved_state { Tx }
import server/store
import ./team { Absence, Person }

pub type State {
  pub people: store.Table<Text, Person> = store.Table(),
  pub absences: store.Table<Text, Absence> = store.Table(),
}

pub State is store.Tables

pub const database = saved_state.Database<State>.new()

pub State is saved_state.Stored {
  fn rules(_before: State, _after: State, edit _tx: Tx) {}
}
