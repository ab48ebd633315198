// Plays out a fortnight in a drawn office, whose people do each day just what the morning's rota
// says. All that's checked here is read from the server's replies.
import random { Rng }
import time { TimeOfDay }
import tzdata
import zone { LocalTime }
import server/scenarios { anonymous, move_clock, wait }
import ./draws { Shape, add_drawn_series, both_sources, promise_drawn_days }
import ./replies { Planned, drafted_notices, drafted_reason, plan, promised, todays_work }
import ./requests {
  add_source, bo_is_away, delete_absence, enter, send_approval, send_back, tell_of, write_draft,
}
import ./scenes { march_date, now, pass_the_night, usual_zone }

// Days are days of March. `waits_for` has the sources that a series needs, itself or through its
// feeder. `expected` has the day of each delivery that hasn't come, and `absences` has their ids.
pub data Fortnight {
  rng: Rng,
  zone: Text = usual_zone,
  first_day: Int = 1,
  today: Int = 1,
  feeder_of: Map<Text, Text> = Map(),
  waits_for: Map<Text, List<Text>> = Map(),
  expected: Map<Text, Int> = Map(),
  has_been_late: Set<Text> = Set(),
  absences: List<Text> = [],
  gained_by_leave: Set<Text> = Set(),
  has_other_trouble: Bool = false,
}

// How long it is until the office's clock shows that hour.
fn Fortnight.time_until(self, day: Int, hour: Int) -> Duration {
  local = tzdata.load(@zone) else panic("that's a zone")
  time = TimeOfDay { hour, minute: 0, second: 0, ms: 0 }
  match local.to_moment(LocalTime { date: march_date(day), time }) {
    :unique(moment) | :ambiguous(moment, _) | :skipped(_, moment) => moment - now()
  }
}

// The dates are the ones on offer, or a little later, so that a slip makes them compete.
pub fn Fortnight.set_up(edit self) {
  @today = @first_day
  move_clock(@time_until(@today, 8))
  for (source, title) in [("survey", "Price survey"), ("census", "Census")] {
    add_source(source, title, usual_delay_days: @today)
    @expected[source] = @today
  }

  drawn = add_drawn_series(edit @rng, Shape {
    series: (3, 6),
    tasks: (1, 2),
    task_units: (2, 10),
    unit_hours: 2,
    feeder_chance: 0.3,
    source_odds: 3,
  })

  for name, series in drawn {
    for feeder in series.depends_on { @feeder_of[name] = feeder }
    @waits_for[name] = series.sources + series.depends_on.flat_map(feeder => @waits_for[feeder])
  }

  promise_drawn_days(edit @rng, drawn, max_spare: 2)
}

// A release can't open before one that it depends on. If that one is finished and just lacks a new
// date, only the chief can keep the promise.
fn Fortnight.expect_kept(self, kept: Set<Text>) {
  releases = plan()
  for release in releases.filter(it => kept.has(it.series) and it.status != "promised") {
    expect releases.any(feeder => {
      @feeder_of.get(release.series) == feeder.series
        and feeder.status == "at_risk"
        and feeder.tasks.is_empty()
        and (feeder.date is some(date) and release.announced is some(due) and due < date)
    })
  }
}

// Whether the public has been given an earlier date for it, or is about to be given a later one.
fn is_seen_to_be_behind(release: Planned) -> Bool {
  first_date = anonymous().get("/calendar/{release.series}/2027-02").text_at("history.0.date")
  release.status == "at_risk" or release.announced is some(date) and first_date < "{date}"
}

fn Fortnight.expect_true_reasons(self) {
  releases = plan()
  for release in releases.filter(it => it.status == "at_risk") {
    reason = drafted_reason(release.series) else panic("a date at risk has a notice")
    if reason.contains("behind schedule") {
      expect releases.any(it => reason.contains("on {it.series} for") and is_seen_to_be_behind(it))
    }

    if release.late_input is some(input) {
      expect @waits_for[release.series].has(input.source) and @has_been_late.has(input.source)
      title = if input.source == "survey" { "Price survey" } else { "Census" }
      expect reason.starts_with("The data from {title} for 2027-02 is late.")
    } else {
      expect @has_other_trouble and not reason.contains("is late")
    }
  }
}

// However late the data has been, the plan had made up for it as far as these dates go.
fn Fortnight.take_leave(edit self) {
  kept = promised()
  @absences.push(bo_is_away(@today + @rng.below(4)))
  @gained_by_leave.add_all(promised().difference(kept))
  @has_other_trouble = true
  expect plan().all(it => it.late_input is none or not kept.has(it.series))
}

pub fn Fortnight.slip(edit self, source: Str) {
  day = @expected.get(source) else return
  @has_been_late.add(source)
  @expected[source] = max(day, @today) + @rng.between(1, 3)
  tell_of(source, "expected", @expected[source])
}

// A slip has its source, and the day that was expected before it. Leave has its id.
pub type BadNews = slip(Text, Int) | leave(Text)

pub fn Fortnight.give_bad_news(edit self) -> BadNews {
  source = both_sources.get(@rng.below(3)) else return :leave(bo_is_away(@rng.between(1, 10)))
  expected = @expected[source]
  @slip(source)
  :slip(source, expected)
}

// Gives some bad news, and later that morning takes it back.
fn Fortnight.false_alarm(edit self) {
  kept = promised()
  source = both_sources[@rng.below(2)]
  unfinished = plan().filter(it => not it.tasks.is_empty())
  if @expected.get(source) is some(day) {
    tell_of(source, "expected", max(day, @today) + @rng.between(1, 4))
    wait(61m, jumps: 2)
    tell_of(source, "expected", day)
  } else if @rng.chance(0.5) and @rng.choice(unfinished) is some(release) {
    path = "/releases/{release.series}/2027-02/tasks/{release.tasks[0].name}"
    enter(path, `{"hours_left":60,"hours_today":0}`)
    wait(61m, jumps: 2)
    enter(path, "\{\"hours_left\":{release.tasks[0].hours_left},\"hours_today\":0}")
  } else {
    id = bo_is_away(@today + @rng.below(3))
    wait(61m, jumps: 2)
    delete_absence(id)
  }

  move_clock(0m - 61m)
  @expect_kept(kept)
}

// Marks some of the deliveries that are due by `day` as arrived.
pub fn Fortnight.receive(edit self, day: Int, chance: F64) {
  for source, due in copy @expected {
    if due > day or not @rng.chance(chance) { continue }
    tell_of(source, "arrived", @today)
    _ = @expected.swap_remove(source)
  }
}

fn approve_what_is_finished() {
  for release in plan().filter(it => it.tasks.is_empty() and not it.is_approved) {
    name = "{release.series}/2027-02"
    expect send_approval(name, write_draft(name, "News")).status() == 204
  }
}

// Bad news is given only before the rota is read. Good news, and the chief's notices, come at any
// time.
pub fn Fortnight.pass_a_day(edit self) {
  for source in both_sources {
    if @rng.chance(if @today == @first_day { 0.7 } else { 0.1 }) { @slip(source) }
  }

  if @rng.chance(0.1) { @take_leave() }
  if @rng.chance(0.2) { @false_alarm() }
  @receive(@today, 0.3)
  @expect_true_reasons()

  var kept = promised()
  work = todays_work()
  @receive(@today + 2, 0.2)
  if @rng.chance(0.2) and @absences.pop() is some(id) {
    delete_absence(id)

    // With no work since, that restores the dates as they were, and so undoes any gain.
    kept.retain(series => not @gained_by_leave.has(series))
  }

  if @rng.chance(0.1) { send_back(drafted_notices()) }

  @expect_kept(kept)

  // The reports may come in the day's last hour, and in a place whose clocks change they often do.
  last_hour = @time_until(@today + 1, 0).round_up(1h) / 1h - 1
  is_late = @zone != usual_zone and @rng.chance(0.5)
  move_clock(1h * if is_late { last_hour } else { @rng.between(1, last_hour) })
  wait(3s)
  for report in work { report.send() }
  if not work.is_empty() { @gained_by_leave.clear() }
  @expect_kept(kept)
  @receive(@today, 0.8)
  @expect_true_reasons()
  approve_what_is_finished()
  wait(3s)

  pass_the_night(@time_until(@today + 1, 8), restarts: @rng.chance(0.2))
  @today += 1

  // Data that's overdue is bad news, but only for the releases that wait for it.
  overdue = Set.of(@expected.keys().filter(source => @expected[source] < @today))
  @has_been_late.add_all(overdue)
  @expect_kept(kept.filter(series => not @waits_for[series].any(source => overdue.has(source))))
}
