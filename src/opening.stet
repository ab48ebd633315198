// Opens each bulletin on schedule. Opening is saved, so setting the clock back can't undo it.
import server/http
import server/jobs
import server/saved_state { Tx }
import server/store
import ./calendar { Slot }
import ./drafts { Bulletin }
import ./series { ReleaseId, prerequisites }
import ./state { database, State }

pub data Publication { bulletin: Bulletin, opened_at: Moment }

pub data PublicationIndexes { opened: store.Index<Moment> }

pub PublicationIndexes is store.Indexes<ReleaseId, Publication> {
  fn add_keys(edit self, _id: ReleaseId, publication: Publication) {
    @opened.add(publication.opened_at)
  }
}

// A release has an alarm while it's waiting for nothing but its time.
pub data AlarmIndexes { rings: store.Due }

pub AlarmIndexes is store.Indexes<ReleaseId, Moment> {
  fn add_keys(edit self, _id: ReleaseId, at: Moment) { @rings.add(at) }
}

pub fn add_job(edit router: http.Router<Text>) {
  router.background(() => {
    jobs.when_due(database, state => state.alarms.times(it => it.rings), open_if_due)
  })
}

// The release's announced slot, if it's waiting for nothing but that time.
fn ready_slot(state: State, id: ReleaseId) -> Slot? {
  slot = try state.calendar.get(id)?.slot()
  approved_at = try state.drafts.get(id)?.approved_at
  is_ready = approved_at < slot.day_ends
    and not state.published.has(id)
    and prerequisites(state, id).all(feeder => state.published.has(feeder))
  if is_ready { slot } else { none }
}

// Runs at the end of every change, since an approval, an announcement, an edit to a series or
// another opening may each be the last thing that a release was waiting for.
pub fn set_alarms(before: State, edit after: State, now: Moment) {
  for (id, at) in after.alarms.all().to_list() {
    if ready_slot(after, id)?.opens_at != at { after.alarms.remove(id) }
  }

  for id in after.drafts.all().keys() {
    slot = ready_slot(after, id) else continue

    // A release that has missed its day needs a new date. But if the server was down that day,
    // those that were waiting for each other all open once it's back.
    follows_opening = prerequisites(after, id).any(feeder => not before.published.has(feeder))
    if (now < slot.day_ends or follows_opening) and after.alarms.get(id) != slot.opens_at {
      after.alarms.put(id, slot.opens_at)
    }
  }
}

// Old data (layouts 1 and 2): an alarm may be for a release that isn't ready, so this looks again.
fn open_if_due(edit state: State, edit tx: Tx, id: ReleaseId) {
  tx.allow_when_full()
  if ready_slot(state, id) is some(slot) and slot.opens_at <= tx.now {
    draft = state.drafts.get(id) else panic("a release that's ready has a draft")
    state.published.insert(id, Publication { bulletin: draft.bulletin, opened_at: tx.now })
    state.drafts.remove(id)
  }

  state.alarms.remove(id)
}
