// The stored data, and the rules that every change to it has to keep.
import server/saved_state { Tx }
import server/store
import ./access { chief_role }
import ./agreed { AgreedWork }
import ./calendar { Announcement, Entry, EntryIndexes }
import ./drafts { Draft }
import ./opening { AlarmIndexes, Publication, PublicationIndexes }
import ./period { Period }
import ./progress { HoursLeft, Timesheet }
import ./saved_plans { SavedPlans }
import ./series { ReleaseId, Series, is_prerequisite, prerequisites }
import ./sources { Delivery, Source }
import ./team { Absence, Person }
import ./words { Title, says_something }

pub type State {
  pub people: store.Table<Text, Person> = store.Table(),
  pub absences: store.Table<Text, Absence> = store.Table(),
  pub sources: store.Table<Text, Source> = store.Table(),
  pub deliveries: store.Table<(Text, Period), Delivery> = store.Table(),  // by source and period
  pub series: store.Table<Text, Series> = store.Table(),
  pub hours_left: store.Table<(ReleaseId, Text), HoursLeft> = store.Table(),  // by release and task
  pub timesheets: store.Table<Text, Timesheet> = store.Table(),               // by person
  pub plans: SavedPlans = SavedPlans(),
  pub layout_1_plan: store.Table<ReleaseId, AgreedWork> = store.Table(),  // See old_data.stet.
  pub readonly calendar: store.Table<ReleaseId, Entry, store.InMemory, EntryIndexes> =
    store.Table(),
  pub drafts: store.Table<ReleaseId, Draft> = store.Table(),
  pub alarms: store.Table<ReleaseId, Moment, store.InMemory, AlarmIndexes> = store.Table(),
  pub published: store.Table<ReleaseId, Publication, store.InMemory, PublicationIndexes> =
    store.Table(),
}

pub State is store.Tables { layout_1_plan as "agreed" }

pub fn State.new() -> State { State {} }

pub const database = saved_state.Database<State>.new()

// This is the only way to change the calendar.
pub fn State.add_to_history(edit self, id: ReleaseId, title: Title, announcement: Announcement) {
  // A history begins with a date, and each change has its reason.
  proved require if @calendar.row(id) is none {
    announcement.slot is not none
  } else {
    announcement.reason is not none
  }

  proved require if announcement.reason is some(reason) { says_something(reason) }

  claim @calendar.row(id) is some(entry)
    and entry.history == ((old @calendar).row(id)?.history else []) + [announcement]
  claim @calendar.differs_only_at(old @calendar, id)

  var history = @calendar.get(id)?.history else []
  history.push(announcement)

  // allow(slow-guard): a history is short.
  @calendar.put(id, Entry { title, history })
}

spec fn opens_after_feeders(before: State, after: State) -> Bool {
  every id: ReleaseId {
    every feeder: ReleaseId {
      if before.published.row(id) is none
          and after.published.row(id) is not none
          and is_prerequisite(before, id, feeder) {
        before.published.row(feeder) is not none
      }
    }
  }
}

// Old data (layouts 1 to 7): a title from before there was this rule may stay as it is.
fn stays_legible(was: Title?, is_now: Title?) -> Bool {
  title = is_now else return true
  was == title or says_something(title)
}

pub State is saved_state.Stored {
  keeps_jobs = true

  fn add_to_change(before: State, edit after: State, edit tx: Tx) {
    opening.set_alarms(before, edit after, tx.now)
    saved_plans.note_news(before, edit after, tx.now)
  }

  // This runs after every change, whichever route or job made it. If a rule is broken, nothing is
  // saved.
  fn rules(before: State, after: State, edit tx: Tx) {
    history_grows = after.calendar.all_changes(before.calendar, (_, was, is_now) => {
      is_now is some(entry) and (was is none or was is some(earlier) and entry.extends(earlier))
    })

    kept_history = tx.keeps_rule("every announced date stays in the history", history_grows)
    proved require kept_history

    chief_announces =
      after.calendar.all_changes(before.calendar, (_, _, _) => tx.role >= chief_role)
    kept_announcer = tx.keeps_rule("only the chief announces a date", chief_announces)
    proved require kept_announcer

    chief_approves = after.drafts.all_changes(before.drafts, (_, was, is_now) => {
      is_now?.approved_at is none or (tx.role >= chief_role and was?.bulletin == is_now?.bulletin)
    })

    kept_approver = tx.keeps_rule(
      "only the chief approves a bulletin, and it then stays as it is",
      chief_approves,
    )
    proved require kept_approver

    // An approved draft also goes when it opens.
    approval_stands = after.drafts.all_changes(before.drafts, (id, was, is_now) => {
      was?.approved_at is none
        or was == is_now
        or (tx.role >= chief_role and was?.bulletin == is_now?.bulletin)
        or (is_now is none and after.published.has(id))
    })

    kept_approval = tx.keeps_rule("only the chief withdraws an approval", approval_stands)
    proved require kept_approval

    opens_in_order = after.published.all_changes(before.published, (id, _, _) => {
      prerequisites(before, id).all(feeder => before.published.has(feeder))
    })

    kept_order = tx.keeps_rule("no bulletin opens before those that it depends on", opens_in_order)
    proved require kept_order

    // The same, without trusting `prerequisites` to find them.
    if not tx.skips_proof {
      proved require opens_after_feeders(before, after)
    }

    opens_as_agreed = after.published.all_changes(before.published, (id, was, is_now) => {
      was is none
        and is_now is some(opened)
        and before.drafts.get(id) is some(draft)
        and draft.approved_at is not none
        and draft.bulletin == opened.bulletin
        and before.calendar.get(id)?.slot() is some(slot)
        and slot.opens_at <= tx.now
    })

    kept_embargo =
      tx.keeps_rule("a bulletin opens once, as approved, and not early", opens_as_agreed)
    proved require kept_embargo

    series_are_named = after.series.all_changes(
      before.series,
      (_, was, is_now) => stays_legible(was?.title, is_now?.title),
    )
    sources_are_named = after.sources.all_changes(
      before.sources,
      (_, was, is_now) => stays_legible(was?.title, is_now?.title),
    )
    drafts_are_named = after.drafts.all_changes(before.drafts, (_, was, is_now) => {
      stays_legible(was?.bulletin.headline, is_now?.bulletin.headline)
    })

    kept_names = tx.keeps_rule(
      "a new title or headline has a letter or a digit",
      series_are_named and sources_are_named and drafts_are_named,
    )
    proved require kept_names
  }
}
