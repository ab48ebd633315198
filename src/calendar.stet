// The public record of announced dates.
import time { Date }
import server/store
import ./series { ReleaseId, is_prerequisite, prerequisites }
import ./state { State }
import ./words { Reason, Title }

// The moments are fixed when the date is announced, so a change of settings can't move a release.
pub data Slot { date: Date, opens_at: Moment, day_ends: Moment }

// With no slot, the date was withdrawn.
pub data Announcement { slot: Slot?, reason: Reason?, at: Moment }

// The history is oldest first. It begins with a date, and each change has its reason.
pub data Entry { title: Title, history: List<Announcement> }
  where history.size >= 1
    and history[0].slot is not none
    and every at in 1..history.size { history[at].reason is not none }

// The latest announcement is the one that stands.
pub fn Entry.slot(self) -> Slot? {
  claim @history.last() is some(latest) and result == latest.slot

  @history[@history.size - 1].slot
}

// Whether its date has ever been moved to a later one, or withdrawn.
pub fn Entry.was_put_off(self) -> Bool {
  for at in 1..@history.size {
    slot = @history[at].slot else return true
    if @history[at - 1].slot is some(earlier) and earlier.date < slot.date { return true }
  }

  false
}

pub fn Entry.extends(self, earlier: Entry) -> Bool {
  @history.size >= earlier.history.size and @history[..earlier.history.size] == earlier.history[..]
}

pub data EntryIndexes { date: store.Index<Date>, changed: store.Index<Moment> }

pub EntryIndexes is store.Indexes<ReleaseId, Entry> {
  fn add_keys(edit self, _id: ReleaseId, entry: Entry) {
    if entry.history.last_where(it => it.slot is not none)?.slot is some(slot) {
      @date.add(slot.date)
    }

    if entry.history.size > 1 { @changed.add(entry.history[entry.history.size - 1].at) }
  }
}

pub fn announced_date(state: State, id: ReleaseId) -> Date? { state.calendar.get(id)?.slot()?.date }

pub spec fn has_only_grown(before: State, after: State) -> Bool {
  every id: ReleaseId {
    if before.calendar.row(id) is some(earlier) {
      after.calendar.row(id) is some(entry) and entry.extends(earlier)
    }
  }
}

// An unopened release has a date only while all that it depends on have dates that are no later.
pub spec fn is_in_order(state: State) -> Bool {
  every id: ReleaseId {
    every feeder: ReleaseId {
      if state.published.row(id) is none
          and announced_date(state, id) is some(date)
          and is_prerequisite(state, id, feeder) {
        announced_date(state, feeder) is some(earlier) and earlier <= date
      }
    }
  }
}

// Describes a release whose date is out of order.
pub fn find_disorder(state: State) -> Text? {
  claim (result is none) == is_in_order(state)

  for row in state.calendar.all() {
    id = row.key()
    if state.published.has(id) { continue }
    date = row.value().slot()?.date else continue
    for feeder in prerequisites(state, id) {
      if not (announced_date(state, feeder) is some(earlier) and earlier <= date) {
        return "{id} depends on {feeder}, which would need a date no later than {date}"
      }
    }
  }

  none
}
