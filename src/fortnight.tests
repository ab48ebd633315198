// Plays out a fortnight in a drawn office, whose people do each day just what the morning's rota
// says. All that's checked here is read from the server's replies.
import random { Rng }
import time { Date, TimeOfDay }
import tzdata
import zone { LocalTime }
import server/scenarios { anonymous, move_clock, wait }
import ./helpers/draws {
  Shape, add_drawn_series, both_sources, expect_same_office, promise_drawn_days,
}
import ./helpers/replies { Planned, drafted_notices, drafted_reason, plan, promised, todays_work }
import ./helpers/requests {
  Report, add_series, add_source, announce, bo_is_away, delete_absence, enter, give_cy_other_work,
  notice, send_approval, send_back, tell_of, write_draft,
}
import ./helpers/scenes {
  march, march_date, now, pass_the_night, signed_in, usual_zone, with_office,
}

// Days are days of March. `waits_for` has the sources that a series needs, itself or through its
// feeder. `expected` has the day of each delivery that hasn't come, and `absences` has their ids.
pub data Fortnight {
  rng: Rng,
  zone: Text = usual_zone,
  first_day: Int = 1,
  today: Int = 1,
  feeder_of: Map<Text, Text> = Map(),
  waits_for: Map<Text, List<Text>> = Map(),
  expected: Map<Text, Int> = Map(),
  has_been_late: Set<Text> = Set(),
  absences: List<Text> = [],
  gained_by_leave: Set<Text> = Set(),
  has_other_trouble: Bool = false,
}

// How long it is until the office's clock shows that hour.
fn Fortnight.time_until(self, day: Int, hour: Int) -> Duration {
  local = tzdata.load(@zone) else panic("that's a zone")
  time = TimeOfDay { hour, minute: 0, second: 0, ms: 0 }
  match local.to_moment(LocalTime { date: march_date(day), time }) {
    :unique(moment) | :ambiguous(moment, _) | :skipped(_, moment) => moment - now()
  }
}

// The dates are the ones on offer, or a little later, so that a slip makes them compete.
pub fn Fortnight.set_up(edit self) {
  @today = @first_day
  move_clock(@time_until(@today, 8))
  for (source, title) in [("survey", "Price survey"), ("census", "Census")] {
    add_source(source, title, usual_delay_days: @today)
    @expected[source] = @today
  }

  drawn = add_drawn_series(edit @rng, Shape {
    series: (3, 6),
    tasks: (1, 2),
    task_units: (2, 10),
    unit_hours: 2,
    feeder_chance: 0.3,
    source_odds: 3,
  })

  for name, series in drawn {
    for feeder in series.depends_on { @feeder_of[name] = feeder }
    @waits_for[name] = series.sources + series.depends_on.flat_map(feeder => @waits_for[feeder])
  }

  promise_drawn_days(edit @rng, drawn, max_spare: 2)
}

// A release can't open before one that it depends on. If that one is finished and just lacks a new
// date, only the chief can keep the promise.
fn Fortnight.expect_kept(self, kept: Set<Text>) {
  releases = plan()
  for release in releases.filter(it => kept.has(it.series) and it.status != "promised") {
    expect releases.any(feeder => {
      @feeder_of.get(release.series) == feeder.series
        and feeder.status == "at_risk"
        and feeder.tasks.is_empty()
        and (feeder.date is some(date) and release.announced is some(due) and due < date)
    })
  }
}

// Whether the public has been given an earlier date for it, or is about to be given a later one.
fn Planned.is_seen_to_be_behind(self) -> Bool {
  first_date = anonymous().get("/calendar/{@series}/2027-02").text_at("history.0.date")
  @status == "at_risk" or @announced is some(date) and first_date < "{date}"
}

fn Fortnight.expect_true_reasons(self) {
  releases = plan()
  for release in releases.filter(it => it.status == "at_risk") {
    reason = drafted_reason(release.series) else panic("a date at risk has a notice")
    if reason.contains("behind schedule") {
      expect releases.any(it => reason.contains("on {it.series} for") and it.is_seen_to_be_behind())
    }

    if release.late_input is some(input) {
      expect @waits_for[release.series].has(input.source) and @has_been_late.has(input.source)
      title = if input.source == "survey" { "Price survey" } else { "Census" }
      expect reason.starts_with("The data from {title} for 2027-02 is late.")
    } else {
      expect @has_other_trouble and not reason.contains("is late")
    }
  }
}

// However late the data has been, the plan had made up for it as far as these dates go.
fn Fortnight.take_leave(edit self) {
  kept = promised()
  @absences.push(bo_is_away(@today + @rng.below(4)))
  @gained_by_leave.add_all(promised().difference(kept))
  @has_other_trouble = true
  expect plan().all(it => it.late_input is none or not kept.has(it.series))
}

fn Fortnight.slip(edit self, source: Str) {
  day = @expected.get(source) else return
  @has_been_late.add(source)
  @expected[source] = max(day, @today) + @rng.between(1, 3)
  tell_of(source, "expected", @expected[source])
}

// Gives some bad news, and later that morning takes it back.
fn Fortnight.false_alarm(edit self) {
  kept = promised()
  source = both_sources[@rng.below(2)]
  unfinished = plan().filter(it => not it.tasks.is_empty())
  if @expected.get(source) is some(day) {
    tell_of(source, "expected", max(day, @today) + @rng.between(1, 4))
    wait(61m, jumps: 2)
    tell_of(source, "expected", day)
  } else if @rng.chance(0.5) and @rng.choice(unfinished) is some(release) {
    path = "/releases/{release.series}/2027-02/tasks/{release.tasks[0].name}"
    enter(path, `{"hours_left":60,"hours_today":0}`)
    wait(61m, jumps: 2)
    enter(path, "\{\"hours_left\":{release.tasks[0].hours_left},\"hours_today\":0}")
  } else {
    id = bo_is_away(@today + @rng.below(3))
    wait(61m, jumps: 2)
    delete_absence(id)
  }

  move_clock(0m - 61m)
  @expect_kept(kept)
}

// Marks some of the deliveries that are due by `day` as arrived.
fn Fortnight.receive(edit self, day: Int, chance: F64) {
  for source, due in copy @expected {
    if due > day or not @rng.chance(chance) { continue }
    tell_of(source, "arrived", @today)
    _ = @expected.swap_remove(source)
  }
}

fn approve_what_is_finished() {
  for release in plan().filter(it => it.tasks.is_empty() and not it.is_approved) {
    name = "{release.series}/2027-02"
    expect send_approval(name, write_draft(name, "News")).status() == 204
  }
}

// Bad news is given only before the rota is read. Good news, and the chief's notices, come at any
// time.
pub fn Fortnight.pass_a_day(edit self) {
  for source in both_sources {
    if @rng.chance(if @today == @first_day { 0.7 } else { 0.1 }) { @slip(source) }
  }

  if @rng.chance(0.1) { @take_leave() }
  if @rng.chance(0.2) { @false_alarm() }
  @receive(@today, 0.3)
  @expect_true_reasons()

  var kept = promised()
  work = todays_work()
  @receive(@today + 2, 0.2)
  if @rng.chance(0.2) and @absences.pop() is some(id) {
    delete_absence(id)

    // With no work since, that restores the dates as they were, and so undoes any gain.
    kept.retain(series => not @gained_by_leave.has(series))
  }

  if @rng.chance(0.1) { send_back(drafted_notices()) }

  @expect_kept(kept)

  // The reports may come in the day's last hour, and in a place whose clocks change they often do.
  last_hour = @time_until(@today + 1, 0).round_up(1h) / 1h - 1
  is_late = @zone != usual_zone and @rng.chance(0.5)
  move_clock(1h * if is_late { last_hour } else { @rng.between(1, last_hour) })
  wait(3s)
  for report in work { report.send() }
  if not work.is_empty() { @gained_by_leave.clear() }
  @expect_kept(kept)
  @receive(@today, 0.8)
  @expect_true_reasons()
  approve_what_is_finished()
  wait(3s)

  pass_the_night(@time_until(@today + 1, 8), restarts: @rng.chance(0.2))
  @today += 1

  // Data that's overdue is bad news, but only for the releases that wait for it.
  overdue = Set.of(@expected.keys().filter(source => @expected[source] < @today))
  @has_been_late.add_all(overdue)
  @expect_kept(kept.filter(series => not @waits_for[series].any(source => overdue.has(source))))
}

fn play_a_fortnight(seed: Int) {
  var fortnight = Fortnight { rng: random.new(seed) }
  people: List<Str> = if fortnight.rng.chance(0.7) { ["bo", "cy"] } else { ["bo"] }
  with_office(people, () => {
    fortnight.set_up()
    for _ in 0..12 { fortnight.pass_a_day() }
  })
}

test "no date is lost by following the rota or by a false alarm, and each risk has its reason" (
  seed: Int,
) with scenarios {
  set_time_limit(5m)
  play_a_fortnight(seed)
}

// In this office, a date gains while a survey is overdue, and the survey comes in the morning.
test "data that's late but in time for its task isn't taken for a false alarm" with scenarios {
  play_a_fortnight(50)
  expect_same_office("7bdabf42")
}

// Each zone's clocks change on that day of March, or in the night after it.
const changes_of_the_clocks = [
  ("America/Nuuk", 27),         // 23:00 becomes midnight.
  ("Atlantic/Azores", 27),      // Midnight becomes 01:00.
  ("America/Santiago", 34),     // Midnight becomes 23:00.
  ("Pacific/Easter", 34),       // 22:00 becomes 21:00.
  ("Australia/Lord_Howe", 34),  // 02:00 becomes 01:30.
]

test "nor is a date lost, or its reason, when the clocks change" (seed: Int) with scenarios {
  set_time_limit(5m)
  var rng = random.new(seed)
  (zone, changes_on) = changes_of_the_clocks[rng.below(changes_of_the_clocks.size)]
  first_day = changes_on - rng.below(4)
  var fortnight = Fortnight { rng, zone, first_day }
  with_office([], zone, () => {
    // The clocks change at weekends, so these people work then too.
    for person in ["bo", "cy"] {
      enter("/people/{person}", `{"skills":["figures"],"hours":[8,8,8,8,8,8,8]}`)
    }

    fortnight.set_up()
    for _ in 0..7 { fortnight.pass_a_day() }
  })
}

test "a false alarm costs no date while the work goes on as it would have" (seed: Int)
    with scenarios {
  var fortnight = Fortnight { rng: random.new(seed) }
  with_office(["bo", "cy"], () => {
    fortnight.set_up()
    (kept, work) = (promised(), todays_work())
    for source in both_sources { fortnight.slip(source) }
    if todays_work() != work { return }
    for report in work { report.send() }
    pass_the_night(24h, restarts: false)
    for source in both_sources { tell_of(source, "arrived", 1) }
    expect promised().size == kept.size
  })
}

// A task follows the earlier ones of its release, and all those of its feeder.
fn Fortnight.follows(self, later: Report, earlier: Report) -> Bool {
  (later.series == earlier.series and later.task > earlier.task)
    or @feeder_of.get(later.series) == earlier.series
}

test "no task is planned for a day on which one that it follows was worked on" (seed: Int)
    with scenarios {
  var fortnight = Fortnight { rng: random.new(seed) }
  with_office(["bo", "cy"], () => {
    fortnight.set_up()
    for day in 1..=5 {
      fortnight.today = day
      fortnight.receive(day, 1.0)
      work = todays_work()
      for at, report in work {
        report.send()
        for next in todays_work() {
          expect not work[..at + 1].any(done => fortnight.follows(next, done))
        }
      }

      pass_the_night(24h, restarts: false)
    }
  })
}

// The work that needs the survey can't begin in the first week, and the survey comes by Friday.
test "data that holds up no work is never blamed, whatever else goes wrong and when" (seed: Int)
    with scenarios {
  var rng = random.new(seed)
  with_office(["bo", "cy"], () => {
    add_series("first", [40])
    for at in 0..rng.between(1, 3) {
      add_series("series-{at}", [rng.between(4, 20)], sources: ["survey"], depends_on: ["first"])
    }

    offered = plan().map(it => notice("{it.series}/2027-02", "{it.release_day()}"))
    expect announce(offered).status() == 201
    for today in 1..=4 {
      var work = todays_work()
      for _ in 0..3 {
        match rng.below(4) {
          0 => tell_of("survey", "expected", rng.between(today, 5))
          1 => _ = bo_is_away(today + rng.below(8))
          2 => for report in replace(edit work, []) { report.send() }
          else => {}
        }

        expect plan().all(it => it.late_input is none)
        move_clock(5h)
      }

      pass_the_night(9h, restarts: false)
      expect plan().all(it => it.late_input is none) and not drafted_notices().contains("is late")
    }
  })
}

// A slip has its source, and the day that was expected before it. Leave has its id.
pub type BadNews = slip(Text, Int) | leave(Text)

pub fn Fortnight.give_bad_news(edit self) -> BadNews {
  source = both_sources.get(@rng.below(3)) else return :leave(bo_is_away(@rng.between(1, 10)))
  expected = @expected[source]
  @slip(source)
  :slip(source, expected)
}

// None of these is work or an announcement.
fn change_nothing() {
  expect announce([]).status() == 201
  expect announce([notice("series-0/2027-02", "2027-03-01", "Too soon.")]).status() == 400
  enter("/sources/survey/2027-02", signed_in("bo").get("/sources/survey/2027-02").body)
}

fn Fortnight.take_back_bad_news(edit self, pieces: Int, after: Duration = 0s) {
  var news = List<(BadNews, Set<Text>)>()
  for _ in 0..pieces {
    kept = promised()
    news.push((@give_bad_news(), kept))
  }

  change_nothing()
  move_clock(after)
  while news.pop() is some((latest, kept)) {
    match latest {
      :leave(id) => delete_absence(id)
      :slip(source, day) => {
        // Data that slipped in steps may be on time after all.
        is_a_step = news.last() is some((:slip(earlier, _), _)) and earlier == source
        if is_a_step and @rng.chance(0.7) { continue }
        @expected[source] = day
        tell_of(source, "expected", day)
      }
    }

    expect promised().has_all(kept)
  }
}

fn take_back_bad_news(seed: Int) {
  var fortnight = Fortnight { rng: random.new(seed) }
  with_office(["bo"], () => {
    fortnight.set_up()
    fortnight.take_back_bad_news(pieces: 6)
  })
}

test "several pieces of bad news can be taken back in turn" (seed: Int) with scenarios {
  set_time_limit(2m)
  take_back_bad_news(seed)
}

// In this office, one piece of news gives back the date that an earlier one cost.
test "a plan to go back to is remembered even while its dates are kept again" with scenarios {
  take_back_bad_news(-2)
  expect_same_office("cc0176b0")
}

fn take_back_after_a_days_work(seed: Int) {
  var fortnight = Fortnight { rng: random.new(seed) }
  with_office(["bo"], () => {
    fortnight.set_up()
    _ = bo_is_away(fortnight.rng.between(2, 4))
    work = todays_work()
    if fortnight.rng.chance(0.8) { give_cy_other_work() }
    move_clock(1h * fortnight.rng.between(6, 12))
    has_reported = fortnight.rng.chance(0.8)
    if has_reported {
      for report in work { report.send() }
    }

    for _ in 0..3 {
      after = if has_reported { 1h * fortnight.rng.below(2) } else { 1h }
      fortnight.take_back_bad_news(pieces: fortnight.rng.between(1, 2), after)
    }
  })
}

test "bad news can be taken back at any hour, whichever of the day's rotas was followed" (seed: Int)
    with scenarios {
  set_time_limit(2m)
  take_back_after_a_days_work(seed)
}

// In these offices, an hour passes in which Cy does none of what the later rota had for him.
test "going back to the morning's rota doesn't forget the plans since" with scenarios {
  (seed, fingerprint) = each((24, "37b78b47"), (-2, "6fb82217"))
  take_back_after_a_days_work(seed)
  expect_same_office(fingerprint)
}

// A notice with no date withdraws one, and the next for that release then gives it a date afresh.
test "no announcement costs another date, whatever it asks for and at any hour" (seed: Int)
    with scenarios {
  set_time_limit(2m)
  var fortnight = Fortnight { rng: random.new(seed) }
  people: List<Str> = if fortnight.rng.chance(0.5) { ["bo", "cy"] } else { ["bo"] }
  with_office(people, () => {
    fortnight.set_up()
    for name in ["new-0", "new-1"] { add_series(name, [fortnight.rng.between(2, 16)]) }
    for _ in 0..14 {
      if fortnight.rng.chance(0.2) { _ = fortnight.give_bad_news() }
      move_clock(1h * fortnight.rng.below(2))
      var named = plan().map(it => it.series)
      fortnight.rng.shuffle(edit named)
      named.truncate(fortnight.rng.between(1, 2))
      notices = named.map(name => {
        date = if fortnight.rng.chance(0.2) { none } else { some(fortnight.rng.between(2, 16)) }
        notice("{name}/2027-02", date.map(day => march(day)), "Why.")
      })

      others = promised().filter(name => not named.has(name))
      expect announce(notices).status() is 201 | 409
      expect promised().has_all(others)
    }
  })
}

// In this office, the first of two slips costs one date and saves another.
test "taking back two slips at once doesn't stop at the plan between them" with scenarios {
  take_back_after_a_days_work(74)
  expect_same_office("ec30df11")
}

// In this office, the third piece of news gives back the dates that the second cost.
test "of two plans that kept the same dates, news is taken back to the one it followed"
    with scenarios {
  take_back_bad_news(28148)
  expect_same_office("5cb470cf")
}

// In these offices, the planner happens to meet an older plan's dates while its bad news stands.
test "more bad news isn't mistaken for news that's taken back" with scenarios {
  (seed, fingerprint) = each(
    (408, "3982221a"),
    (27729, "683f7fbb"),
    (524301, "4fa54eb7"),
    (-10076161853379036, "60fcca39"),
  )
  take_back_after_a_days_work(seed)
  expect_same_office(fingerprint)
}

test "nor is it when several pieces are taken back in turn" with scenarios {
  take_back_bad_news(-2136983146865549)
  expect_same_office("4d9df356")
}
