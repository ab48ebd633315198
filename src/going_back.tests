// Rule 9: a change that's taken back restores every date. A late report takes back the news that it
// was missing. The written cases come first, and then the drawn offices.
import json
import random
import server/scenarios { move_clock, send_sigterm, start, wait }
import ./helpers/draws { both_sources, expect_same_office }
import ./helpers/fortnight { BadNews, Fortnight }
import ./helpers/replies {
  Planned, drafted_notices, hours_on, in_plan, is_promised, is_put_off, offers, plan, promised,
  todays_work, work_on,
}
import ./helpers/requests {
  Report, add_series, add_source, announce, bo_is_away, delete_absence, enter, notice, promise,
  report, rewrite_series, send_approval, send_back, tell_of, write_draft,
}
import ./helpers/restless_office { Change, RestlessOffice, with_restless_office }
import ./helpers/scenes {
  begin_the_day, go_past, go_to, march, march_date, pass_the_night, signed_in, with_office,
  with_small_office, with_utc_office,
}

test "a slip that's taken back restores every date" with scenarios {
  with_small_office(() => {
    tell_of("survey", "expected", 2)
    wait(3h)
    tell_of("survey", "expected", 1)
    expect is_promised("prices", 3) and is_promised("wages", 4) and is_promised("rents", 5)
    expect drafted_notices().int_at("notices.size") == 0
  })
}

test "a date that gained by a false alarm is given back, unless work has followed" with scenarios {
  has_worked = each(false, true)
  with_office(["bo"], () => {
    add_series("visitors", [8])
    add_series("prices", [8], sources: ["survey"])
    add_series("rents", [8])
    promise([("visitors", 2), ("prices", 4), ("rents", 4)])
    _ = bo_is_away(3)
    expect is_promised("prices", 4) and is_put_off("rents", 5)

    tell_of("survey", "expected", 4)
    expect is_put_off("prices", 8) and is_promised("rents", 4)
    if has_worked {
      for report in todays_work() { report.send() }
    }

    tell_of("survey", "expected", 1)
    for day in 1..=2 {
      expect is_promised("prices", 4) != has_worked and is_promised("rents", 4) == has_worked
      for report in todays_work() { report.send() }
      if day == 1 { tell_of("survey", "arrived", 1) }
      pass_the_night(24h, restarts: true)
    }
  })
}

test "a report that's corrected back isn't work that has followed from a false alarm"
    with scenarios {
  corrected_to = each(0, 2)
  with_office(["bo"], () => {
    add_series("visitors", [8])
    add_series("prices", [8], sources: ["survey"])
    add_series("rents", [8])
    promise([("visitors", 2), ("prices", 4), ("rents", 4)])
    _ = bo_is_away(3)
    tell_of("survey", "expected", 4)
    expect is_put_off("prices", 8) and is_promised("rents", 4)

    report("bo", "visitors", worked: 8, left: 0)
    report("bo", "visitors", worked: corrected_to, left: 8 - corrected_to)
    tell_of("survey", "expected", 1)
    expect is_promised(if corrected_to == 0 { "prices" } else { "rents" }, 4)
  })
}

// This changes today's rota, but nobody else's work or dates.
fn give_cy_other_work() {
  enter("/people/cy", `{"skills":["filing"]}`)
  enter(
    "/series/files",
    `
      {"title":"Files","first_period":"2027-02","last_period":"2027-02",
      "tasks":[{"name":"file","skill":"filing","hours":8}]}
      `,
  )
}

test "a false alarm is undone after a day on which people kept to the morning's rota"
    with scenarios {
  with_office(["bo"], () => {
    add_series("visitors", [8])
    add_series("prices", [8], sources: ["survey"])
    add_series("rents", [8])
    promise([("visitors", 2), ("prices", 4), ("rents", 4)])
    _ = bo_is_away(3)
    work = todays_work()
    give_cy_other_work()
    move_clock(10h)
    for report in work { report.send() }
    expect is_promised("prices", 4) and is_put_off("rents", 5)

    tell_of("survey", "expected", 4)
    expect is_put_off("prices", 8) and is_promised("rents", 4)
    tell_of("survey", "expected", 1)
    expect is_promised("prices", 4)
  })
}

test "news that got worse in steps is undone at once" with scenarios {
  with_office(["bo"], () => {
    add_series("visitors", [8])
    add_series("prices", [8], sources: ["survey"])
    add_series("rents", [8])
    add_series("trade", [8], sources: ["survey"])
    promise([("visitors", 2), ("prices", 4), ("rents", 4), ("trade", 10)])
    _ = bo_is_away(3)
    (shown, rota) = (signed_in("bo").get("/plan").body, signed_in("bo").get("/plan/rota").body)

    tell_of("survey", "expected", 4)
    expect not is_promised("prices", 4) and is_promised("rents", 4) and is_promised("trade", 10)
    tell_of("survey", "expected", 12)
    expect not is_promised("trade", 10)
    tell_of("survey", "expected", 1)
    expect is_promised("prices", 4) and is_promised("trade", 10)
    expect signed_in("bo").get("/plan").body == shown
      and signed_in("bo").get("/plan/rota").body == rota
  })
}

test "a report that's corrected at once costs no date" with scenarios {
  with_office(["bo", "cy"], () => {
    go_past(1, 8)
    for (name, hours) in [("a", 24), ("b", 8), ("c", 8)] { add_series(name, [hours]) }
    send_back(offers("2027-12-31"))
    report("bo", "a", worked: 8, left: 0)
    report("bo", "a", worked: 0, left: 24)
    expect is_promised("b", 2) and is_promised("c", 3) and is_promised("a", 4)
    expect drafted_notices().int_at("notices.size") == 0
  })
}

test "a report that's corrected after a restart costs no date" with scenarios {
  with_utc_office(["bo", "cy"], () => {
    for (name, hours) in [("a", 24), ("b", 8), ("c", 8)] { add_series(name, [hours]) }
    send_back(offers("2027-12-31"))
    report("bo", "a", worked: 8, left: 0)
    send_sigterm()
    go_to("2027-03-01T08:20:00Z")
    start([])

    report("bo", "a", worked: 0, left: 24)
    expect is_promised("b", 2) and is_promised("c", 3) and is_promised("a", 4)
    expect work_on(1) == ["bo a 8", "cy b 8"]
  })
}

test "a renamed task has all its hours to do, until it has its old name again" with scenarios {
  with_utc_office(["bo"], () => {
    add_series("a", [16])
    report("bo", "a", worked: 0, left: 0)
    promise([("a", 2)])
    revision = write_draft("a/2027-02", "News")

    rewrite_series("a", "task-0", "renamed")
    expect in_plan("a").tasks.map(it => it.hours_left) == [16] and is_put_off("a", 3)
    refusal = send_approval("a/2027-02", revision)
    expect refusal.status() == 409 and refusal.text_at("error") == "unfinished"

    rewrite_series("a", "renamed", "task-0")
    expect is_promised("a", 2) and send_approval("a/2027-02", revision).status() == 204
  })
}

test "data that's marked as arrived, and set back, costs no date" with scenarios {
  with_office(["bo", "cy"], () => {
    go_past(1, 8)
    add_source("survey", "Price survey", usual_delay_days: 3)
    for (name, hours) in [("a", 8), ("b", 24), ("c", 8)] { add_series(name, [hours], ["survey"]) }
    send_back(offers("2027-12-31"))
    tell_of("survey", "arrived", 1)
    tell_of("survey", "expected", 3)
    expect is_promised("a", 5) and is_promised("c", 8) and is_promised("b", 9)
  })
}

test "an absence that's deleted, and entered again, costs no date" with scenarios {
  with_office(["bo", "cy"], () => {
    go_past(1, 8)
    add_series("a", [24])
    add_series("b", [24, 24])
    add_series("c", [4])
    absence = bo_is_away(2, through: 3)
    send_back(offers("2027-12-31"))
    delete_absence(absence)
    _ = bo_is_away(2, through: 3)
    expect is_promised("a", 4) and is_promised("c", 5) and is_promised("b", 11)
  })
}

test "an absence that's entered and deleted in the evening costs no date, with others at risk"
    with scenarios {
  with_office(["bo"], () => {
    go_past(1, 8)
    add_series("a", [12])
    add_series("b", [24, 8])
    add_series("c", [24, 4])
    promise([("a", 8), ("b", 15), ("c", 20)])
    _ = bo_is_away(3, through: 4)
    report("bo", "b", worked: 4, left: 20)
    begin_the_day(2)
    _ = bo_is_away(6, through: 9)
    for (hour, through) in [(17, 5), (19, 6)] {
      go_past(2, hour)
      kept = promised()
      delete_absence(bo_is_away(4, through))
      expect promised() == kept
    }
  })
}

test "a report that comes the next morning keeps the date that the rota was keeping"
    with scenarios {
  with_office(["bo", "cy"], () => {
    go_past(1, 8)
    add_series("a", [4])
    add_series("b", [8])
    add_series("c", [16, 8])
    add_series("d", [16])
    promise([("a", 2), ("b", 3), ("c", 7), ("d", 4)])
    _ = bo_is_away(3, through: 5)
    go_to("{march(1)}T16:30:00-01:00")
    report("bo", "a", worked: 4, left: 0)
    report("cy", "b", worked: 8, left: 0)
    begin_the_day(2)
    expect is_promised("d", 4) and is_put_off("c", 9)
    expect hours_on(2, "cy") == 8 and hours_on(2, "bo") == 0

    begin_the_day(3)
    expect is_promised("c", 7)
    report("cy", "d", worked: 0, left: 8)
    expect is_promised("d", 4) and is_put_off("c", 9)
    expect todays_work().map(it => (it.person, it.series)) == [("cy", "d")]
    expect hours_on(3, "cy") == 8
  })
}

test "taking back bad news restores no hours that have passed and were on no rota" with scenarios {
  with_office(["bo"], () => {
    add_series("prices", [16])
    promise([("prices", 3)])
    report("bo", "prices", worked: 8, left: 8)
    absence = bo_is_away(2)
    go_past(2, 12)
    delete_absence(absence)
    expect is_put_off("prices", 4) and hours_on(2) == 4
  })
}

test "a false alarm costs no date while the work goes on as it would have" (seed: Int)
    with scenarios {
  var fortnight = Fortnight { rng: random.new(seed) }
  with_office(["bo", "cy"], () => {
    fortnight.set_up()
    (kept, work) = (promised(), todays_work())
    for source in both_sources { fortnight.slip(source) }
    if todays_work() != work { return }
    for report in work { report.send() }
    pass_the_night(24h, restarts: false)
    for source in both_sources { tell_of(source, "arrived", 1) }
    expect promised().size == kept.size
  })
}

// None of these is work or an announcement.
fn change_nothing() {
  expect announce([]).status() == 201
  expect announce([notice("series-0/2027-02", "2027-03-01", "Too soon.")]).status() == 400
  enter("/sources/survey/2027-02", signed_in("bo").get("/sources/survey/2027-02").body)
}

fn Fortnight.take_back_bad_news(edit self, pieces: Int, after: Duration = 0s) {
  var news = List<(BadNews, Set<Text>)>()
  for _ in 0..pieces {
    kept = promised()
    news.push((@give_bad_news(), kept))
  }

  change_nothing()
  move_clock(after)
  while news.pop() is some((latest, kept)) {
    match latest {
      :leave(id) => delete_absence(id)
      :slip(source, day) => {
        // Data that slipped in steps may be on time after all.
        is_a_step = news.last() is some((:slip(earlier, _), _)) and earlier == source
        if is_a_step and @rng.chance(0.7) { continue }
        @expected[source] = day
        tell_of(source, "expected", day)
      }
    }

    expect promised().has_all(kept)
  }
}

fn take_back_bad_news(seed: Int) {
  var fortnight = Fortnight { rng: random.new(seed) }
  with_office(["bo"], () => {
    fortnight.set_up()
    fortnight.take_back_bad_news(pieces: 6)
  })
}

test "several pieces of bad news can be taken back in turn" (seed: Int) with scenarios {
  set_time_limit(2m)
  take_back_bad_news(seed)
}

// In this office, one piece of news gives back the date that an earlier one cost.
test "a plan to go back to is remembered even while its dates are kept again" with scenarios {
  take_back_bad_news(-2)
  expect_same_office("cc0176b0")
}

// In this office, the third piece of news gives back the dates that the second cost.
test "of two plans that kept the same dates, news is taken back to the one it followed"
    with scenarios {
  take_back_bad_news(28148)
  expect_same_office("5cb470cf")
}

// In this office, the planner happens to meet an older plan's dates while its bad news stands.
test "bad news that stands isn't taken back with the pieces that came after it" with scenarios {
  take_back_bad_news(-2136983146865549)
  expect_same_office("4d9df356")
}

fn take_back_after_a_days_work(seed: Int) {
  var fortnight = Fortnight { rng: random.new(seed) }
  with_office(["bo"], () => {
    fortnight.set_up()
    _ = bo_is_away(fortnight.rng.between(2, 4))
    work = todays_work()
    if fortnight.rng.chance(0.8) { give_cy_other_work() }
    move_clock(1h * fortnight.rng.between(6, 12))
    has_reported = fortnight.rng.chance(0.8)
    if has_reported {
      for report in work { report.send() }
    }

    for _ in 0..3 {
      after = if has_reported { 1h * fortnight.rng.below(2) } else { 1h }
      fortnight.take_back_bad_news(pieces: fortnight.rng.between(1, 2), after)
    }
  })
}

test "bad news can be taken back at any hour, whichever of the day's rotas was followed" (seed: Int)
    with scenarios {
  set_time_limit(2m)
  take_back_after_a_days_work(seed)
}

// In these offices, an hour passes in which Cy does none of what the later rota had for him.
test "going back to the morning's rota doesn't forget the plans since" with scenarios {
  (seed, fingerprint) = each((24, "37b78b47"), (-2, "6fb82217"))
  take_back_after_a_days_work(seed)
  expect_same_office(fingerprint)
}

// In this office, the first of two slips costs one date and saves another.
test "taking back two slips at once doesn't stop at the plan between them" with scenarios {
  take_back_after_a_days_work(74)
  expect_same_office("ec30df11")
}

// In these offices, the planner happens to meet an older plan's dates while its bad news stands.
test "more bad news isn't mistaken for news that's taken back" with scenarios {
  (seed, fingerprint) = each(
    (408, "3982221a"),
    (27729, "683f7fbb"),
    (524301, "4fa54eb7"),
    (-10076161853379036, "60fcca39"),
  )
  take_back_after_a_days_work(seed)
  expect_same_office(fingerprint)
}

// Any news, or a report of work that wasn't done, or a slip in a series.
fn RestlessOffice.draw_mistake(edit self) -> Change {
  (series, task) = @left.keys()[@below(@left.size)]
  entered = signed_in("bo").get("/series").json_at("series.{series}")
  match @below(8) {
    0 | 1 => {
      (person, worked) = (@any_of(copy @people), 4 * @below(3))
      had_worked = @worked.get((person, series, task)) else 0
      left = if @below(2) == 0 { 0 } else { max(@left[(series, task)] + had_worked - worked, 0) }
      :report(Report { person, series, task, worked, left })
    }
    2 => {
      feeders = json.parse(entered).at("depends_on").json()
      (old_text, new_text) = [
        (feeders[..], "[]"),
        (`"task-0"`, `"renamed"`),
        (
          `"tasks":[{"name":"task`,
          `"tasks":[{"name":"new","skill":"figures","hours":6},{"name":"task`,
        ),
        (`"figures"`, `"drawing"`),
      ][@below(4)]
      :put("/series/{series}", entered.replace(old_text, new_text))
    }
    else => @draw_news()
  }
}

// Di has her own skill and her own date, so her absences matter to nobody else.
fn give_di_a_date() {
  enter("/people/di", `{"skills":["filing"]}`)
  enter(
    "/series/files",
    `
      {"title":"Files","first_period":"2027-03","last_period":"2027-03",
      "tasks":[{"name":"file","skill":"filing","hours":16}]}
      `,
  )
  expect announce([notice("files/2027-03", march(60))]).status() == 201
}

fn RestlessOffice.change_something_else(edit self) {
  (person, day) = if @below(2) == 0 { ("di", march(32 + @below(10))) } else { ("bo", march(200)) }
  _ = @make(
    :leave(json.object().put("person", person).put("from", day).put("through", day).finish())
  )
}

fn RestlessOffice.take_back_mistakes(edit self, count: Int) {
  var mistakes = List<(Set<Text>, Change)>()
  for _ in 0..count {
    (kept, mistake) = (promised(), @draw_mistake())
    if mistake is :report(_) and signed_in("bo").get("/series").contains("renamed") { continue }
    mistakes.push((kept, @make(mistake)))
    if @below(4) == 0 { @change_something_else() }
  }

  @pass_hours(1)
  while mistakes.pop() is some((kept, correction)) {
    _ = @make(correction)
    expect promised().has_all(kept)
  }
}

fn take_back_mistakes(seed: Int) {
  with_restless_office(seed, office => {
    give_di_a_date()
    office.fall_behind(days: 4, check: it => it.take_back_mistakes([1, 1, 2, 3, 8][it.below(5)]))
  })
}

test "any changes that are taken back in turn cost no date" (seed: Int) with scenarios {
  set_time_limit(5m)
  take_back_mistakes(seed)
}

// In this office, two absences overlap, and the plan that had the other one differs less.
test "a change that could be taking back either of two costs no date" with scenarios {
  take_back_mistakes(5811)
  expect_same_office("33dc518d")
}

// Nothing is approved here, so a release misses its day, and then holds up those that depend on it.
fn RestlessOffice.is_held_up(self, releases: [Planned], series: Text) -> Bool {
  release = releases.first_where(it => it.series == series) else panic("nothing opens")
  has_missed = release.announced is some(date) and date < march_date(@day)
  (has_missed and release.tasks.is_empty())
    or @feeders.get(series) is some(feeder) and @is_held_up(releases, feeder)
}

// Marks the deliveries that would be overdue tomorrow as arrived.
fn RestlessOffice.receive_data(self) {
  for source in both_sources {
    news = signed_in("bo").get("/sources/{source}/2027-02")
    if news.text_at("status") == "expected" and news.text_at("date") <= march(@day) {
      tell_of(source, "arrived", @day)
    }
  }
}

// Everyone follows the rota. A mistake may be made last thing at night, and corrected in the
// morning.
fn RestlessOffice.report_the_next_morning(edit self) {
  for _ in 0..@below(3) { _ = @make(@draw_news()) }
  @receive_data()
  var late = List<Change>()
  (kept, work) = (promised(), @rota())
  go_past(@day, 17 + @below(7))
  for done in work {
    if @below(4) == 0 {
      _ = @make(:report(done))
    } else {
      late.push(:report(Report { ..done, worked: 0 }))
    }
  }

  mistake = @draw_news()
  if mistake is not :report(_) and @below(3) == 0 { late.push(@make(mistake)) }
  @pass_the_night()
  if @below(3) == 0 { @change_something_else() }
  @rng.shuffle(edit late)
  for change in late { _ = @make(change) }

  releases = plan()
  for release in releases.filter(it => kept.has(it.series)) {
    expect release.status == "promised" or @is_held_up(releases, release.series)
  }
}

fn report_late(seed: Int) {
  with_restless_office(seed, office => {
    give_di_a_date()
    for _ in 0..10 { office.report_the_next_morning() }
  })
}

test "once the late reports are in, each date that yesterday's plan kept is kept" (seed: Int)
    with scenarios {
  set_time_limit(5m)
  report_late(seed)
}

// In this office, data is hoped for a day early, and midnight puts it back to where it was.
test "a change that midnight takes back costs no date" with scenarios {
  report_late(4104)
  expect_same_office("6de87785")
}
