// Gives drawn offices margins and regular days, and checks the plan's dates against a slow model
// that reads nothing but what was entered and the planned work.
import random
import server/scenarios { Reply, move_clock }
import ./helpers/fortnight { Fortnight }
import ./helpers/replies {
  Planned, drafted_notices, notices_in, offers, plan_by_series, promised, todays_work,
}
import ./helpers/requests { add_series, announce, close_office, enter, notice, send_back }
import ./helpers/scenes { day_of_march, march, march_date, pass_the_night, signed_in, with_office }

// Days are days of March. `bodies` has each series as it was before it had either setting.
data Calendar {
  office: Fortnight,
  bodies: Map<Text, Text> = Map(),
  margins: Map<Text, Int> = Map(),
  regular_days: Map<Text, Int?> = Map(),
  closed: Set<Int> = Set(),
}

// Some series have been announced, and the others haven't.
fn Calendar.set_up(edit self) {
  @office.set_up()
  for name in ["new-0", "new-1", "new-2"] {
    feeder = @office.rng.choice(@office.waits_for.keys()) else panic("there are some")
    @office.feeder_of[name] = feeder
    @office.waits_for[name] = @office.waits_for[feeder]
    add_series(name, [@office.rng.between(2, 16)], depends_on: [feeder])
  }

  add_series("alone", [@office.rng.between(2, 16)])
  @office.waits_for["alone"] = []
  for name in @office.waits_for.keys() {
    @bodies[name] = signed_in("bo").get("/series").json_at("series.{name}")
    @draw_settings(name)
  }
}

fn Calendar.draw_settings(edit self, name: Str) {
  margin = @office.rng.below(if @office.rng.chance(0.1) { 31 } else { 6 })
  regular_day = if @office.rng.chance(0.5) { some(@office.rng.between(1, 31)) } else { none }
  @margins[name] = margin
  @regular_days[name] = regular_day
  regular = regular_day.map(day => "\{\"day\":{day}}") else "null"
  kept = promised()
  enter(
    "/series/{name}",
    "\{\"margin_days\":{margin},\"regular_day\":{regular},{@bodies[name][1..]}",
  )
  expect promised().has_all(kept)
}

fn Calendar.change_a_series(edit self) {
  @draw_settings(copy (@office.rng.choice(@bodies.keys()) else panic("there are some")))
}

fn Calendar.close_for_a_day(edit self) {
  day = @office.today + @office.rng.between(1, 20)
  close_office(march(day), march(day))
  @closed.add(day)
}

fn Calendar.is_open(self, day: Int) -> Bool {
  march_date(day).weekday() <= 5 and not @closed.has(day)
}

fn Calendar.in_hand(self, release: Planned, day: Int) -> Int? {
  var count = 0
  for between in day_of_march(try release.tasks.last()?.last_day()) + 1..day {
    if @is_open(between) { count += 1 }
  }

  count
}

fn Calendar.regular_day(self, name: Str) -> Int? {
  var day = try @regular_days[name]
  while not @is_open(day) { day += 1 }
  day
}

fn Calendar.depends_on(self, name: Str, other: Str) -> Bool {
  @office.feeder_of.get(name) is some(feeder) and (feeder == other or @depends_on(feeder, other))
}

fn Calendar.would_do(self, releases: Map<Text, Planned>, release: Planned, day: Int) -> Bool {
  name = release.series
  @is_open(day)
    and release.tasks.all(task => day_of_march(task.last_day()) < day)
    and not (@in_hand(release, day) is some(days) and days < @margins[name])
    and (release.status == "at_risk" or (@regular_day(name) else 0) <= day)
    and releases.all(
      (other, it) => not @depends_on(name, other) or day_of_march(it.release_day()) <= day
    )
}

fn Calendar.expect_right_dates(self) {
  releases = plan_by_series()
  for name, release in releases {
    expect release.days_in_hand == @in_hand(release, day_of_march(release.release_day()))
    expect release.regular_date == @regular_day(name).map(day => march_date(day))
    if release.status == "promised" { continue }

    var day = @office.today + 1
    while not @would_do(releases, release, day) { day += 1 }
    for other, it in releases {
      if release.status != "at_risk" or it.status != "promised" or not @depends_on(other, name) {
        continue
      }

      while day > day_of_march(it.release_day()) or not @is_open(day) { day -= 1 }
    }

    expect release.date == march_date(day)
  }
}

// The reply has to have just the plan's dates that are `wanted`.
fn expect_promised_once_sent(reply: Reply, wanted: fn(Planned) -> Bool) {
  (before, notices) = (plan_by_series(), notices_in(reply))
  expect notices.size == before.count((_, it) => wanted(it))
  expect notices.all(it => wanted(before[it.series]) and before[it.series].date == it.date)
  send_back(reply)

  for name, release in plan_by_series() {
    if wanted(before[name]) or before[name].status == "promised" {
      expect release.status == "promised" and release.date == before[name].date
    }
  }
}

fn Calendar.send_offers(edit self) {
  through = march_date(@office.today + @office.rng.below(25))
  expect_promised_once_sent(
    offers("{through}"),
    it => it.status == "proposed" and it.release_day() <= through,
  )
}

fn send_drafts() {
  expect_promised_once_sent(drafted_notices(), it => it.status == "at_risk")
}

fn with_calendar(seed: Int, scene: fn(edit Calendar)) {
  var calendar = Calendar { office: Fortnight { rng: random.new(seed) } }
  people: List<Str> = if calendar.office.rng.chance(0.5) { ["bo", "cy"] } else { ["bo"] }
  with_office(people, () => {
    calendar.set_up()
    scene(edit calendar)
  })
}

test "at any hour, the dates are right and can be sent back, and no setting costs a promise" (
  seed: Int,
) with scenarios {
  set_time_limit(5m)
  with_calendar(seed, calendar => {
    for today in 1..=3 {
      calendar.office.today = today
      var work = todays_work()
      for _ in 0..7 {
        match calendar.office.rng.below(8) {
          0 | 1 => _ = calendar.office.give_bad_news()
          2 => calendar.close_for_a_day()
          3 => calendar.send_offers()
          4 => send_drafts()
          5 => for report in replace(edit work, []) { report.send() }
          6 => {
            // This is refused if it has no date, or another date depends on it.
            name = "new-{calendar.office.rng.below(3)}/2027-02"
            expect announce([notice(name, none, "Why.")]).status() is 201 | 409
          }
          else => {}
        }

        calendar.expect_right_dates()
        move_clock(2h)
        calendar.change_a_series()
      }

      pass_the_night(10h, restarts: false)
    }
  })
}

test "with margins and regular days, following the rota still loses no date" (seed: Int)
    with scenarios {
  set_time_limit(5m)
  with_calendar(seed, calendar => {
    for _ in 0..8 {
      calendar.change_a_series()
      if calendar.office.rng.chance(0.3) { calendar.send_offers() }
      calendar.office.pass_a_day()
      calendar.expect_right_dates()
    }
  })
}
