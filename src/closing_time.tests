// Rule 13: new work fits before closing time, and hours that were given count until midnight.
import random { Rng }
import server/scenarios { kill, move_clock, start, wait }
import ./helpers/draws { Shape, add_drawn_series, both_sources, expect_same_office }
import ./helpers/replies {
  blames_the_survey, drafted_notices, hours_on, is_promised, is_put_off, plan, planned, promised,
  rota_on, todays_work,
}
import ./helpers/requests {
  add_series, add_source, announce, bo_is_away, delete_absence, notice, promise, report,
  send_approval, tell_of, write_draft,
}
import ./helpers/scenes {
  go_past, go_to, march, march_date, pass_the_night, signed_in, with_office,
}

test "data that comes at noon gets the hours that are left until closing time" with scenarios {
  (settings, hours, offered): (List<Text>, Int, Int) =
    each(([], 4, 3), (["CLOSING_TIME=21:00"], 8, 2))
  with_office(["bo"], settings: settings, () => {
    add_series("prices", [8], sources: ["survey"])
    go_past(1, 12)
    tell_of("survey", "arrived", 1)
    expect hours_on(1) == hours and hours_on(2) == 8 - hours
    expect rota_on(1)[0].hours_available == hours and planned("prices/2027-02") == march(offered)

    reply = announce([notice("prices/2027-02", march(2))])
    expect if offered == 2 { reply.status() == 201 } else { reply.text_at("error") == "no_plan" }
  })
}

test "data that comes in the last hour saves no date" with scenarios {
  hour = each(8, 16)
  with_office(["bo"], () => {
    add_series("prices", [8], sources: ["survey"])
    promise([("prices", 3)])
    go_past(2, hour)
    tell_of("survey", "arrived", 2)
    if hour == 8 {
      expect is_promised("prices", 3)
    } else {
      expect hours_on(2) == 0 and is_put_off("prices", 4) and blames_the_survey("prices")
    }
  })
}

test "an idle colleague isn't given the evening" with scenarios {
  with_office(["bo", "cy"], () => {
    add_series("prices", [16])
    go_past(1, 16)
    report("bo", "prices", worked: 8, left: 8)
    expect hours_on(1, "cy") == 0 and planned("prices/2027-02") == march(3)
  })
}

test "hours that were given for a date still count, and come back with it" with scenarios {
  with_office(["bo"], () => {
    add_series("prices", [8])
    promise([("prices", 2)])
    go_past(1, 16)
    expect is_promised("prices", 2) and hours_on(1) == 8
    absence = bo_is_away(1)
    expect is_put_off("prices", 3)
    delete_absence(absence)
    expect is_promised("prices", 2)
  })
}

test "hours that were given at noon aren't given again with each plan" with scenarios {
  with_office(["bo"], () => {
    add_series("prices", [8], sources: ["survey"])
    promise([("prices", 3)])
    go_past(1, 12)
    tell_of("survey", "arrived", 1)
    delete_absence(bo_is_away(1))
    expect hours_on(1) == 4
    expect announce([notice("prices/2027-02", march(2), "Why.")]).text_at("error") == "no_plan"

    for worked in 1..=4 {
      go_past(1, 12 + worked)
      report("bo", "prices", worked, left: 8 - worked)
      _ = bo_is_away(25)
      expect hours_on(1) == 4 - worked
    }
  })
}

test "the morning's unreported hours leave the afternoon free" with scenarios {
  with_office(["bo"], () => {
    add_series("wages", [4])
    add_series("prices", [8], sources: ["survey"])
    promise([("wages", 2)])
    go_past(1, 12)
    tell_of("survey", "arrived", 1)
    expect is_promised("wages", 2) and hours_on(1) == 8
    go_past(1, 16)
    expect is_promised("wages", 2) and hours_on(1) == 4
  })
}

test "the day's first rota counts, even if nobody read it or the office closes at dawn"
    with scenarios {
  with_office(["bo"], settings: ["CLOSING_TIME={each("17:00", "05:00")}"], () => {
    add_series("prices", [8], sources: ["survey"])
    promise([("prices", 3)])
    go_past(1, 20)
    tell_of("survey", "arrived", 1)
    pass_the_night(20h, restarts: each(false, true))
    expect is_promised("prices", 3) and hours_on(2) == 8
  })
}

test "a report that was made by mistake leaves no hours behind" with scenarios {
  with_office(["bo", "cy"], () => {
    add_series("prices", [16])
    promise([("prices", 5)])
    go_past(1, 16)
    report("cy", "prices", worked: 8, left: 8)
    report("cy", "prices", worked: 0, left: 16)
    _ = bo_is_away(1)
    expect hours_on(1, "cy") == 0
  })
}

test "hours that are given because of a report are remembered too" with scenarios {
  with_office(["bo", "cy"], () => {
    add_series("prices", [4])
    add_series("wages", [8])
    promise([("prices", 2)])
    go_past(1, 12)
    report("bo", "wages", worked: 8, left: 0)
    go_past(1, 16)
    expect is_promised("prices", 2) and hours_on(1, "cy") == 4
  })
}

// Only the latest day's given hours are stored, so an earlier day's are read from its saved rotas.
test "hours that were given still count if the clock is set back to their day" with scenarios {
  with_office(["bo"], () => {
    add_series("prices", [16])
    promise([("prices", 3)])
    go_past(2, 0)
    absence = bo_is_away(1)
    go_past(1, 20)
    expect is_put_off("prices", 4) and hours_on(1) == 0
    delete_absence(absence)
    expect is_promised("prices", 3) and hours_on(1) == 8
  })
}

test "an office that closes late hands work over in the evening only if it has to" with scenarios {
  has_reported = each(false, true)
  with_office(["bo", "cy"], settings: ["CLOSING_TIME=21:00"], () => {
    add_series("prices", [6])
    add_series("wages", [2])
    promise([("prices", 2), ("wages", 2)])
    if has_reported { report("bo", "prices", worked: 1, left: 5) }
    expect hours_on(1, "cy") == 0

    // Bo couldn't now do both before midnight, but he may have done them already.
    go_past(1, 18)
    expect is_promised("prices", 2) and is_promised("wages", 2) and hours_on(1, "cy") == 0
    report("bo", "prices", worked: 8, left: 0)
    expect is_promised("prices", 2) and is_promised("wages", 2) and hours_on(1, "cy") == 2
  })
}

test "a task that comes to light when an approval is withdrawn isn't given the evening"
    with scenarios {
  with_office(["bo"], () => {
    add_series("prices", [8])
    promise([("prices", 2)])
    report("bo", "prices", worked: 0, left: 0)
    expect send_approval("prices/2027-02", write_draft("prices/2027-02", "News")).status() == 204
    add_series("prices", [8, 8])
    go_past(1, 16)
    expect signed_in("ann").delete("/releases/prices/2027-02/approval").status() == 204
    expect hours_on(1) == 0 and is_put_off("prices", 3)
  })
}

// The earlier rota had only unannounced work for Bo, and he reports none of it.
test "an evening with no reports doesn't go back to a rota from before an announcement"
    with scenarios {
  with_office(["bo"], () => {
    for source in ["survey", "census"] { add_source(source, "Price survey", usual_delay_days: 3) }

    add_series("unannounced", [40])
    add_series("wages", [8], sources: ["census"])
    add_series("prices", [8], sources: ["survey"])
    promise([("wages", 25)])
    tell_of("census", "arrived", 1)
    tell_of("survey", "expected", 1)
    promise([("prices", 3)])

    go_past(1, 23)
    tell_of("survey", "expected", 3)
    expect blames_the_survey("prices")
  })
}

test "the day's hours for a date count all evening, and only until midnight" with scenarios {
  reports_that_day = each(true, false)
  with_office(["bo"], () => {
    add_series("a", [24])
    add_series("b", [8])
    promise([("a", 4)])
    for time_of_day in ["16:50", "17:05", "23:50"] {
      go_to("{march(1)}T{time_of_day}:00-01:00")
      expect is_promised("a", 4)
        and hours_on(1) == 8
        and drafted_notices().int_at("notices.size") == 0
      expect planned("b/2027-02") == march(5)
      expect announce([notice("b/2027-02", march(3))]).text_at("error") == "no_plan"
    }

    if not reports_that_day {
      go_past(2, 8)
      expect is_put_off("a", 5)
    }

    report("bo", "a", worked: if reports_that_day { 8 } else { 0 }, left: 16)
    expect is_promised("a", 4)
  })
}

// `given` is by person, series and task. For each unreported hour that a rota has had for an
// announced date today, it has the hour of the day at which that was first seen.
data Watched {
  rng: Rng,
  closes_at: Int,
  day: Int = 1,
  hour: Int = 8,
  given: Map<(Text, Text, Text), List<Int>> = Map(),
  absences: List<Text> = [],
}

// Both deliveries are due on the 3rd, so they're good news if they come sooner.
fn with_watched_office(seed: Int, scene: fn(edit Watched)) {
  var rng = random.new(seed)
  closes_at = [17, 17, 14, 21][rng.below(4)]
  var office = Watched { rng, closes_at }
  with_office(["bo", "cy"], settings: ["CLOSING_TIME={closes_at}:00"], () => {
    go_past(1, 8)
    for source in both_sources { add_source(source, "T", usual_delay_days: 3) }

    shape = Shape { series: (3, 7), tasks: (1, 2), task_units: (2, 12), source_odds: 4 }
    _ = add_drawn_series(edit office.rng, shape)
    scene(edit office)
  })
}

fn Watched.announce_some(edit self) {
  offered = plan().filter(it => it.status != "promised" and @rng.chance(0.4))
  notices = offered.map(it => notice("{it.series}/2027-02", "{it.release_day()}", "Why."))
  expect announce(notices).status() == 201
}

// Anyone who's given new hours can work them by closing time, along with those that they were given
// too recently to have done.
fn Watched.expect_work_to_fit(edit self) {
  announced = plan().filter(it => it.announced is not none).map(it => it.series)
  for workday in rota_on(@day) {
    var given_at = List<Int>(), has_new_hours = false
    for share in workday.work {
      work = (workday.person, share.series, share.task)
      var hours: List<Int> = @given.get(work) else []
      if hours.size < share.hours { has_new_hours = true }
      hours.grow_to(share.hours, @hour)
      given_at.extend(hours[..share.hours])
      if announced.has(share.series) { @given[work] = hours }
    }

    for since in 0..=@hour {
      expect not has_new_hours
        or given_at.count(at => at >= since) <= max(@closes_at - since - 1, 0)
    }
  }
}

fn Watched.hear_news(edit self) {
  match @rng.below(7) {
    0 => tell_of(both_sources[@rng.below(2)], "arrived", @day)
    1 => tell_of(both_sources[@rng.below(2)], "expected", @day + @rng.below(3))
    2 => @absences.push(bo_is_away(@day + @rng.below(2)))
    3 => if @absences.pop() is some(id) { delete_absence(id) }
    4 => @announce_some()
    5 => add_series("series-{@rng.below(3)}", [@rng.between(2, 16)])
    else => {
      kill()
      start([])
    }
  }
}

fn watch_two_days(seed: Int) {
  with_watched_office(seed, office => {
    office.announce_some()
    office.expect_work_to_fit()
    for hours in 9..24 + 21 {
      kept = promised()
      (office.day, office.hour) = (1 + hours / 24, hours % 24)
      go_past(office.day, office.hour)
      if office.hour == 0 { office.given.clear() } else { expect promised() == kept }
      office.expect_work_to_fit()
      while office.hour >= 8 and office.rng.chance(0.4) {
        office.hear_news()
        office.expect_work_to_fit()
      }
    }
  })
}

test "no rota has new work that would run past closing time, and the clock costs no date" (
  seed: Int,
) with scenarios {
  set_time_limit(2m)
  watch_two_days(seed)
}

// In this office, two rotas each fill Cy's afternoon with a different task.
test "hours from different rotas don't add up to more than there was time for" with scenarios {
  watch_two_days(64)
  expect_same_office("2c934d89")
}

// Work that wasn't promised gets fewer of the day's hours as it goes on.
test "a rota can be followed from whatever hour it was read" (seed: Int) with scenarios {
  set_time_limit(2m)
  with_watched_office(seed, office => {
    for day in 1..=4 {
      go_past(day, 8)
      if day == 3 {
        for source in both_sources { tell_of(source, "arrived", day) }
      }

      office.announce_some()
      go_past(day, office.rng.between(9, 13))
      if office.rng.chance(0.5) { office.announce_some() }
      (kept, work) = (promised(), todays_work())
      for _ in 0..office.rng.below(3) {
        move_clock(1h)
        if day < 3 and office.rng.chance(0.5) {
          tell_of(both_sources[office.rng.below(2)], "arrived", day)
        } else {
          _ = bo_is_away(100)
        }
      }

      go_past(day, office.rng.between(16, 23))
      wait(3s)
      for done in work { done.send() }
      expect promised().has_all(kept)

      // A release that's finished misses its day, since nobody approves it.
      go_past(day + 1, 8)
      due = plan().filter(it => it.announced is some(date) and date <= march_date(day))
      expect promised().has_all(kept.difference(Set.of(due.map(it => it.series))))
    }
  })
}

// The chief asks for the soonest date that she can get for each release.
fn announce_all_evening(seed: Int) {
  with_watched_office(seed, office => {
    office.announce_some()
    var kept = promised(), work = todays_work()
    for hour in 9..24 {
      go_past(1, hour)
      if office.rng.chance(0.1) and work.pop() is some(done) { done.send() }
      if office.rng.chance(0.2) { _ = bo_is_away(100) }
      if hour >= office.closes_at and office.rng.choice(plan()) is some(release) {
        for day in 2..16 {
          if release.status != "proposed" { break }
          if announce([notice("{release.series}/2027-02", march(day))]).status() == 201 {
            kept.add(release.series)
            break
          }
        }
      }

      expect promised() == kept
    }

    for done in work { done.send() }
    expect promised() == kept
  })
}

test "until midnight, a rota that isn't yet reported costs no date and frees no hours" (seed: Int)
    with scenarios {
  set_time_limit(2m)
  announce_all_evening(seed)
}

// In this office, an announcement after closing time leaves Bo's hours out of today's rota.
test "reporting the morning's rota doesn't cost a date that was announced since" with scenarios {
  announce_all_evening(14)
  expect_same_office("ed4c8ab6")
}
