// The stored data, and the rules that every change to it has to keep.
import server/saved_state { Tx }
import server/store
import ./agreed { AgreedWork }
import ./calendar { Entry, EntryIndexes }
import ./period { Period }
import ./progress { HoursLeft, Timesheet }
import ./series { ReleaseId, Series }
import ./sources { Delivery, Source }
import ./team { Absence, Person }

pub type State {
  pub people: store.Table<Text, Person> = store.Table(),
  pub absences: store.Table<Text, Absence> = store.Table(),
  pub sources: store.Table<Text, Source> = store.Table(),
  pub deliveries: store.Table<(Text, Period), Delivery> = store.Table(),  // by source and period
  pub series: store.Table<Text, Series> = store.Table(),
  pub hours_left: store.Table<(ReleaseId, Text), HoursLeft> = store.Table(),  // by release and task
  pub timesheets: store.Table<Text, Timesheet> = store.Table(),               // by person
  pub agreed: store.Table<ReleaseId, AgreedWork> = store.Table(),
  pub calendar: store.Table<ReleaseId, Entry, store.InMemory, EntryIndexes> = store.Table(),
}

pub State is store.Tables

pub const database = saved_state.Database<State>.new()

pub State is saved_state.Stored {
  fn rules(_before: State, _after: State, edit _tx: Tx) {}
}
