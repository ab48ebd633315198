// Rule 10: a date that late data puts at risk says which data it was, and no other data is blamed.
import random
import server/scenarios { Reply, kill, move_clock, start, wait }
import ./helpers/replies {
  LateInput, blames_the_survey, drafted_notices, drafted_reason, in_plan, is_promised, is_put_off,
  plan, survey_is_late, todays_work,
}
import ./helpers/requests {
  add_series, add_source, announce, bo_is_away, enter, notice, promise, send_approval, tell_of,
  write_draft,
}
import ./helpers/scenes {
  march, pass_the_night, signed_in, with_office, with_office_of_two, with_small_office,
}

test "of two dates that need the same hours, the one that's lost names the survey" with scenarios {
  with_small_office(wages_on: 5, () => {
    tell_of("survey", "expected", 2)
    (kept, lost) = if is_promised("wages", 5) { ("wages", "rents") } else { ("rents", "wages") }
    expect is_put_off("prices", 4) and is_promised(kept, 5) and is_put_off(lost, 8)
    expect blames_the_survey(lost)
  })
}

test "a notice names the survey after the task that waited for it is done" with scenarios {
  restarts = each(false, true)
  with_office_of_two(() => {
    tell_of("survey", "expected", 3)
    for day in 1..=10 {
      expect in_plan("accounts").status == "at_risk" and blames_the_survey("accounts")
      expect drafted_notices().int_at("notices.size") == 1
        and drafted_reason("accounts") == survey_is_late
      for report in todays_work() { report.send() }
      if day == 3 { tell_of("survey", "arrived", 3) }
      pass_the_night(24h, restarts)
    }
  })
}

test "a survey that came too late in the day to be used is still to blame" with scenarios {
  with_small_office(() => {
    tell_of("survey", "expected", 2)
    pass_the_night(24h, restarts: false)
    expect todays_work().is_empty()
    tell_of("survey", "arrived", 2)
    expect is_promised("prices", 3)
    pass_the_night(24h, restarts: false)
    expect is_promised("rents", 5) and blames_the_survey("prices") and blames_the_survey("wages")
  })
}

test "a release that's finished too late in its day to be approved names the survey"
    with scenarios {
  with_small_office(() => {
    tell_of("survey", "expected", 2)
    pass_the_night(48h, restarts: false)
    tell_of("survey", "arrived", 3)
    for report in todays_work() { report.send() }
    expect is_promised("prices", 3)
    _ = bo_is_away(25)  // This is news, so the plan that keeps prices is saved.
    pass_the_night(24h, restarts: false)
    expect blames_the_survey("prices")
  })
}

test "a notice names the survey after the release that waited for it has opened" with scenarios {
  with_small_office(() => {
    tell_of("survey", "expected", 2)
    expect announce([notice("prices/2027-02", march(4), "It's late.")]).status() == 201
    pass_the_night(48h, restarts: false)
    tell_of("survey", "arrived", 3)
    for report in todays_work() { report.send() }
    expect send_approval("prices/2027-02", write_draft("prices/2027-02", "News")).status() == 204
    pass_the_night(25h, restarts: false)
    wait(3s)
    expect signed_in("bo").get("/bulletins/prices/2027-02").status() == 200
    expect drafted_reason("wages") == survey_is_late
  })
}

test "a delay that was made up for isn't blamed for later trouble" with scenarios {
  with_office(["bo"], () => {
    add_series("visitors", [16])
    add_series("prices", [8, 8], sources: ["survey"], depends_on: ["visitors"])
    promise([("visitors", 5), ("prices", 5)])
    tell_of("survey", "expected", 2)
    expect is_promised("prices", 5)
    match each("absence", "work not reported by midnight", "task opened again") {
      "absence" => _ = bo_is_away(4)
      "work not reported by midnight" => move_clock(16h)
      else => {
        for day in 1..=3 {
          for report in todays_work() { report.send() }
          if day == 2 { tell_of("survey", "arrived", 2) }
          pass_the_night(24h, restarts: false)
        }

        enter("/releases/prices/2027-02/tasks/task-0", `{"hours_left":8,"hours_today":0}`)
      }
    }

    expect drafted_reason("prices") is some(reason) and not reason.contains("is late")
  })
}

test "a survey that isn't needed yet isn't blamed for a day's work that was missed" with scenarios {
  with_office(["bo"], () => {
    add_series("visitors", [24])
    add_series("prices", [8], sources: ["survey"], depends_on: ["visitors"])
    promise([("visitors", 5), ("prices", 5)])

    // Bo does nothing on Monday. By Tuesday the survey is overdue, but it's for Thursday's work.
    move_clock(12h)
    expect is_promised("prices", 5)
    pass_the_night(12h, restarts: false)
    expect is_put_off("prices", 8) and in_plan("prices").late_input is none
    expect drafted_reason("prices") is some(reason) and not reason.contains("is late")
  })
}

test "data that was hoped for early is late only if an announcement counted on that"
    with scenarios {
  is_announced = each(false, true)
  with_office(["bo"], () => {
    add_source("survey", "Price survey", usual_delay_days: 3)
    add_series("prices", [8], sources: ["survey"])
    promise([("prices", 5)])
    tell_of("survey", "expected", 1)
    if is_announced {
      expect announce([notice("prices/2027-02", march(3), "It's early.")]).status() == 201
    }

    _ = bo_is_away(4)
    tell_of("survey", "expected", 3)
    expect is_put_off("prices", 8) and blames_the_survey("prices") == is_announced
  })
}

test "sending an empty list of notices doesn't make data late" with scenarios {
  with_office(["bo"], () => {
    add_source("survey", "Price survey", usual_delay_days: 3)
    add_series("prices", [8], sources: ["survey"])
    promise([("prices", 5)])
    tell_of("survey", "expected", 1)
    expect signed_in("ann").post("/announcements", drafted_notices().body).int_at("announced") == 0

    _ = bo_is_away(4)
    tell_of("survey", "expected", 3)
    expect drafted_reason("prices") == "More time is needed to prepare it."
  })
}

test "where trouble mixes, the survey is named only while it's late and in the way" with scenarios {
  with_office(["bo"], () => {
    add_series("visitors", [24])
    add_series("prices", [8], sources: ["survey"], depends_on: ["visitors"])
    promise([("visitors", 4), ("prices", 5)])
    _ = bo_is_away(4)
    for (day, is_blamed) in [(2, false), (4, true), (1, false)] {
      tell_of("survey", "expected", day)
      expect is_put_off("prices", 8) and blames_the_survey("prices") == is_blamed
    }
  })
}

test "if the data that was named comes on time after all, other late data is named" with scenarios {
  with_office(["bo"], () => {
    add_source("census", "Census", usual_delay_days: 1)
    add_series("visitors", [8], sources: ["census"])
    add_series("prices", [8], sources: ["survey"], depends_on: ["visitors"])
    promise([("visitors", 3), ("prices", 4)])
    tell_of("census", "expected", 10)
    tell_of("survey", "expected", 5)
    expect in_plan("prices").late_input == LateInput { source: "census", period: "2027-02" }
    tell_of("census", "expected", 1)
    expect is_promised("visitors", 3) and drafted_reason("prices") == survey_is_late
  })
}

test "a source that was blamed can be deleted once nothing waits for it" with scenarios {
  with_small_office(() => {
    tell_of("survey", "expected", 2)
    add_series("prices", [40])
    expect signed_in("bo").delete("/sources/survey").status() == 204
    expect drafted_reason("prices") == "More time is needed to prepare it."
  })
}

// The work that needs the survey can't begin in the first week, and the survey comes by Friday.
test "data that holds up no work is never blamed, whatever else goes wrong and when" (seed: Int)
    with scenarios {
  var rng = random.new(seed)
  with_office(["bo", "cy"], () => {
    add_series("first", [40])
    for at in 0..rng.between(1, 3) {
      add_series("series-{at}", [rng.between(4, 20)], sources: ["survey"], depends_on: ["first"])
    }

    offered = plan().map(it => notice("{it.series}/2027-02", "{it.release_day()}"))
    expect announce(offered).status() == 201
    for today in 1..=4 {
      var work = todays_work()
      for _ in 0..3 {
        match rng.below(4) {
          0 => tell_of("survey", "expected", rng.between(today, 5))
          1 => _ = bo_is_away(today + rng.below(8))
          2 => for report in replace(edit work, []) { report.send() }
          else => {}
        }

        expect plan().all(it => it.late_input is none)
        move_clock(5h)
      }

      pass_the_night(9h, restarts: false)
      expect plan().all(it => it.late_input is none) and not drafted_notices().contains("is late")
    }
  })
}
