// Days on which the clocks change. Some islands change theirs late in the evening.
import server/scenarios { anonymous, becomes_true, consistently, kill, run_command }
import ./helpers/requests { add_series, announce, enter, get_ready, notice }
import ./helpers/scenes { go_to, set_up_office, signed_in, with_server }

test "promised work has its whole day until midnight, even if the clocks change first"
    with scenarios {
  (zone, moment) = each(
    ("America/Nuuk", "2027-03-26T18:00:00-02:00"),
    ("America/Nuuk", "2027-03-27T18:00:00-02:00"),  // 23:00 becomes midnight.
    ("America/Nuuk", "2027-03-27T22:30:00-02:00"),
    ("America/Santiago", "2027-04-03T18:00:00-03:00"),  // Midnight becomes 23:00.
    ("America/Santiago", "2027-04-03T23:00:00-03:00"),
    ("America/Santiago", "2027-04-03T23:00:00-04:00"),
    ("Pacific/Easter", "2027-09-04T18:00:00-06:00"),    // 22:00 becomes 23:00.
    ("Pacific/Auckland", "2027-04-04T00:00:00+13:00"),  // This day has 25 hours.
  )
  with_server(["TIME_ZONE={zone}"], () => {
    enter("/people/bo", `{"skills":["figures"],"hours":[8,8,8,8,8,8,8]}`)
    add_series("prices", [40])
    expect announce([notice("prices/2027-02", "2027-12-01")]).status() == 201
    go_to(moment)
    rota = signed_in("bo").get("/plan/rota")
    expect moment.starts_with(rota.text_at("days.0.date"))
    expect rota.int_at("days.0.work.0.hours") == 8
  })
}

test "a bulletin opens on its day, even if the clocks skip or repeat its time" with scenarios {
  (zone, release_time, opens_at) = each(
    ("Pacific/Auckland", "09:00", "2027-04-04T09:00:00+12:00"),
    ("Pacific/Auckland", "02:30", "2027-04-04T02:30:00+12:00"),  // It's repeated.
    ("Atlantic/Azores", "00:00", "2027-03-28T01:00:00+00:00"),   // It's skipped.
    ("America/Nuuk", "23:30", "2027-03-27T22:30:00-02:00"),      // So is the rest of the day.
  )
  with_server(["TIME_ZONE={zone}", "RELEASE_TIME={release_time}"], () => {
    set_up_office()
    expect announce([notice("cpi/2027-02", opens_at[..10])]).status() == 201
    get_ready("cpi/2027-02")
    go_to(opens_at, early_by: 10s)
    expect consistently(5s, () => anonymous().get("/bulletins/cpi/2027-02").status() == 404)
    expect becomes_true(7s, () => anonymous().get("/bulletins/cpi/2027-02").status() == 200)
  })
}

// Each zone's changes in the year from March 2027.
fn changes_of_the_clocks() -> List<(Zone, Moment)> {
  var changes = List<(Zone, Moment)>()
  for name in tzdata.names() {
    local = tzdata.load(name) else panic("it's listed")
    var after = Clock.now()
    while local.next_change(after) is some(change) and change < Clock.now() + 24h * 366 {
      changes.push((local, change))
      after = change
    }
  }

  changes
}

test "around any zone's change of the clocks, a day's moments and hours are within that day" {
  changes = changes_of_the_clocks()
  expect changes.size > 200
  for (local, change) in changes {
    for half_hours in -24..=24 {
      moment = change + 30m * half_hours
      time_of_day = TimeOfDay {
        hour: (half_hours + 24) / 2 % 24,
        minute: (half_hours + 24) % 2 * 30,
        second: 0,
        ms: 0,
      }

      here = Office { zone: local, release_time: time_of_day, closing_time: time_of_day }
      today = here.today(moment)
      expect today.until_closing
        <= [0, 1, 2, 3, 4, 5, 6, 7].count(hours => here.date_at(moment + 1h * hours) == today.date)

      slot = here.slot(here.date_at(change - 1ms))
      expect here.date_at(slot.opens_at) == slot.date and slot.opens_at < slot.day_ends
      expect here.date_at(slot.day_ends - 1ms) == slot.date
        and here.date_at(slot.day_ends) > slot.date
    }
  }
}

test "the hours until closing time are whole ones, even if the clocks change first" {
  (name, closing_time, moment, hours) = each(
    ("UTC", "17:00", "2027-03-01T00:00:00Z", 8),
    ("UTC", "17:00", "2027-03-01T12:10:00Z", 4),
    ("UTC", "17:00", "2027-03-01T16:00:00Z", 1),
    ("UTC", "17:00", "2027-03-01T16:10:00Z", 0),
    ("UTC", "17:00", "2027-03-01T23:10:00Z", 0),
    ("Pacific/Apia", "16:30", "2027-03-01T12:10:00+13:00", 4),
    ("Pacific/Easter", "23:30", "2027-09-04T18:00:00-06:00", 4),    // 22:00 becomes 23:00.
    ("America/Santiago", "23:30", "2027-04-03T18:00:00-03:00", 6),  // It's repeated.
    ("America/Nuuk", "23:30", "2027-03-27T18:00:00-02:00", 4),      // It's skipped.
  )
  closes = TimeOfDay.read(closing_time) else panic("that's a time")
  local = tzdata.load(name) else panic("that's a zone")
  here = Office { zone: local, release_time: closes, closing_time: closes }
  expect here.today(time.parse(moment) else panic("that's a moment")).until_closing == hours
}

test "a bad time is refused at the start" with scenarios {
  setting = each("RELEASE_TIME", "CLOSING_TIME")
  with_server(() => {
    kill()
    ended = run_command("{setting}={each("25:00", "5pm")}")
    expect ended.exit_code == 2 and ended.stderr.contains(setting)
  })
}
