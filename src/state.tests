// These tests break each rule in `State.rules` on purpose. The routes never do, so nothing else
// would notice if a rule were weakened or removed.
import json
import settings
import ./calendar { Announcement, Slot }
import ./drafts { Bulletin }
import ./words { Title }
import ./helpers/scenes { cpi, march_date, release, utc_office }

fn slot_on(day: Int) -> Slot {
  date = march_date(day)
  Slot { date, opens_at: date.start_of_day() + 9h, day_ends: date.start_of_day() + 24h }
}

// Gives a release a history with these days of March.
fn put_dates(edit state: State, name: Str, days: [Int]) {
  history = days.map(day => Announcement { slot: slot_on(day), reason: "Why.", at: Moment.epoch() })
  state.calendar.put(release(name), Entry { title: "Title", history })
}

fn is_allowed(before: State, role: Int, now: Moment, make_edit: fn(edit State)) -> Bool {
  var after = copy before, tx = saved_state.fake_tx("ann", now, role)
  make_edit(edit after)
  saved_state.run_rules(before, after, edit tx)
  tx.broken_rule is none
}

test "a history can only grow, and only by the chief's hand" {
  var before = State {}
  put_dates(edit before, "cpi/2027-02", [11, 12])
  now = Moment.epoch()
  expect is_allowed(before, chief_role, now, state => put_dates(edit state, "cpi/2027-02", [
    11, 12, 15,
  ]))
  expect not is_allowed(before, 0, now, state => put_dates(edit state, "cpi/2027-02", [11, 12, 15]))
  expect not is_allowed(
    before,
    chief_role,
    now,
    state => state.calendar.remove(release("cpi/2027-02")),
  )

  rewrites: List<List<Int>> = [[11], [12], [11, 15], [10, 12, 15]]
  for days in rewrites {
    expect not is_allowed(
      before,
      chief_role,
      now,
      state => put_dates(edit state, "cpi/2027-02", days),
    )
  }
}

fn put_draft(edit state: State, name: Str, headline: Title, approved_at: Moment?) {
  bulletin = Bulletin { headline, text: "Text" }
  state.drafts.put(release(name), Draft { bulletin, revision: "1", approved_at })
}

test "an approval is the chief's, and is of the words that were there" {
  var before = State {}
  put_draft(edit before, "cpi/2027-02", "Rose", none)
  now = Moment.epoch()
  expect is_allowed(
    before,
    chief_role,
    now,
    state => put_draft(edit state, "cpi/2027-02", "Rose", now),
  )
  expect not is_allowed(before, 0, now, state => put_draft(edit state, "cpi/2027-02", "Rose", now))

  put_draft(edit before, "cpi/2027-02", "Rose", now)
  role = each(0, chief_role)
  expect not is_allowed(
    before,
    role,
    now,
    state => put_draft(edit state, "cpi/2027-02", "Fell", now),
  )
}

test "only the chief withdraws an approval" {
  var before = State {}
  (name, now) = ("cpi/2027-02", Moment.epoch())
  put_draft(edit before, name, "Rose", now)
  role = each(0, chief_role)
  expect is_allowed(before, role, now, state => put_draft(edit state, name, "Rose", none))
    == (role == chief_role)
  expect not is_allowed(before, role, now, state => put_draft(edit state, name, "Fell", none))

  // The draft can't be removed, with or without its series.
  expect not is_allowed(before, role, now, state => state.drafts.remove(release(name)))
  before.series.put("cpi", json.decode<Series>(cpi))
  expect not is_allowed(before, role, now, state => state.drafts.remove(release(name)))
}

// February's and March's prices are both approved, and announced for the 11th.
fn ready_to_open() -> State {
  var state = State {}
  state.series.put("cpi", json.decode<Series>(cpi))
  for name in ["cpi/2027-02", "cpi/2027-03"] {
    put_dates(edit state, name, [11])
    put_draft(edit state, name, "Rose", Moment.epoch())
  }

  state
}

fn publish(edit state: State, name: Str, headline: Title) {
  bulletin = Bulletin { headline, text: "Text" }
  state.published.put(release(name), Publication { bulletin, opened_at: Moment.epoch() })
}

test "a bulletin can't open before one that it depends on" {
  var before = ready_to_open()
  now = slot_on(11).opens_at
  expect not is_allowed(before, 0, now, state => publish(edit state, "cpi/2027-03", "Rose"))
  publish(edit before, "cpi/2027-02", "Rose")
  expect is_allowed(before, 0, now, state => publish(edit state, "cpi/2027-03", "Rose"))
}

test "a bulletin opens once, as it was approved, and not early" {
  var before = ready_to_open()
  (name, now) = ("cpi/2027-02", slot_on(11).opens_at)
  expect is_allowed(before, 0, now, state => publish(edit state, name, "Rose"))
  expect not is_allowed(before, 0, now - 1ms, state => publish(edit state, name, "Rose"))
  expect not is_allowed(before, 0, now, state => publish(edit state, name, "Fell"))

  put_draft(edit before, name, "Rose", none)
  expect not is_allowed(before, 0, now, state => publish(edit state, name, "Rose"))

  put_draft(edit before, name, "Fell", Moment.epoch())
  publish(edit before, name, "Rose")
  expect not is_allowed(before, 0, now, state => publish(edit state, name, "Fell"))
  expect not is_allowed(before, 0, now, state => state.published.remove(release(name)))
}

test "a new title or headline has a letter or a digit, and an older one may stay"
    with settings.Given = settings.give(utc_office()) {
  var before = State {}
  (name, now, words) = ("cpi/2027-02", Moment.epoch(), each("...", "2.4%"))
  series = json.decode<Series>(cpi.replace("Consumer prices", words))
  source = Source { title: words, frequency: :monthly, usual_delay_days: 5 }
  is_legible = words != "..."
  expect is_allowed(before, 0, now, state => state.series.put("cpi", series)) == is_legible
  expect is_allowed(before, 0, now, state => state.sources.put("prices", source)) == is_legible
  expect is_allowed(before, 0, now, state => put_draft(edit state, name, words, none)) == is_legible

  before.series.put("cpi", series)
  put_dates(edit before, name, [11])
  put_draft(edit before, name, words, none)
  expect is_allowed(before, chief_role, now, state => put_draft(edit state, name, words, now))
  put_draft(edit before, name, words, now)
  expect is_allowed(before, 0, slot_on(11).opens_at, state => publish(edit state, name, words))
}
