// The part of the stored data that's public. The public routes are given this, and nothing else.
import error
import server/http { Request }
import server/store
import ./calendar { Entry, EntryIndexes }
import ./opening { Publication, PublicationIndexes }
import ./series { ReleaseId }
import ./state { database, State }

pub data PublicRecord {
  calendar: read store.Table<ReleaseId, Entry, store.InMemory, EntryIndexes>,
  published: read store.Table<ReleaseId, Publication, store.InMemory, PublicationIndexes>,
}

pub fn read<T: Copy + Owned, E: Copy>(
  request: Request,
  reply: pure fn(PublicRecord) -> T fails E | error.Error,
) -> T {
  database.read(request, state => reply(record_of(state)))
}

fn record_of(state: State) -> PublicRecord {
  PublicRecord { calendar: state.calendar, published: state.published }
}

// Two offices with the same calendar and the same opened bulletins look the same to the public,
// whatever their plans, people, data and drafts.
pub proof fn nothing_else_shows(one: State, other: State) {
  require identical(one.calendar, other.calendar) and identical(one.published, other.published)
  claim identical(record_of(one), record_of(other))
}
