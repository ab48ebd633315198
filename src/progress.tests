import random
import server/scenarios { day, move_clock }
import ./helpers/fortnight { Fortnight }
import ./helpers/replies { planned, todays_work }
import ./helpers/requests { announce, notice }
import ./helpers/scenes {
  closes_at_six, cpi, pass_the_night, set_up_office, signed_in, with_office, with_server,
}

const compile = "/releases/cpi/2027-02/tasks/compile"

test "hours that were worked today aren't planned again" with scenarios {
  with_server(closes_at_six, () => {
    set_up_office()
    bo = signed_in("bo")
    _ = bo.put("/sources/prices/2027-02", `{"status":"arrived","date":"2027-03-01"}`)
    expect planned("cpi/2027-02") == "2027-03-04"

    // A second report replaces the first, and overtime leaves no hours and not fewer than none.
    for (worked, left_today) in [(6, 2), (5, 3), (11, 0)] {
      expect bo.put(compile, "\{\"hours_left\":8,\"hours_today\":{worked}}").status() == 200
      first = bo.get("/plan/rota")
      expect first.text_at("days.0.date")
        == if left_today > 0 { "2027-03-01" } else { "2027-03-02" }
      if left_today > 0 { expect first.int_at("days.0.work.0.hours") == left_today }
      expect planned("cpi/2027-02") == "2027-03-04"
    }

    move_clock(day)
    expect bo.get("/plan/rota").int_at("days.0.work.0.hours") == 8
  })
}

test "a finished task leaves the plan, along with its wait for data" with scenarios {
  with_server(closes_at_six, () => {
    set_up_office()
    bo = signed_in("bo")
    expect bo.put(compile, `{"hours_left":0,"hours_today":0}`).status() == 200
    expect planned("cpi/2027-02") == "2027-03-02"

    // A series that's deleted and entered again starts from nothing.
    expect bo.delete("/series/gdp").status() == 204 and bo.delete("/series/cpi").status() == 204
    expect bo.put("/series/cpi", cpi).status() == 200
    expect planned("cpi/2027-02") == "2027-03-11"
  })
}

test "the next task doesn't begin on the day that the last one was finished" with scenarios {
  with_server(closes_at_six, () => {
    set_up_office()
    bo = signed_in("bo")
    _ = bo.put("/sources/prices/2027-02", `{"status":"arrived","date":"2027-03-01"}`)
    expect bo.put(compile, `{"hours_left":8,"hours_today":0}`).status() == 200
    expect planned("cpi/2027-02") == "2027-03-03"

    // At four, Bo has done the day's work. Ann can't be counted on to write until midnight.
    move_clock(7h)
    expect bo.put(compile, `{"hours_left":0,"hours_today":8}`).status() == 200
    expect planned("cpi/2027-02") == "2027-03-03"
    expect announce([notice("cpi/2027-02", "2027-03-02")]).text_at("error") == "no_plan"
  })
}

test "a report has to be of a real task, by someone on the team" with scenarios {
  with_server(() => {
    set_up_office()
    (bo, done) = (signed_in("bo"), `{"hours_left":0,"hours_today":8}`)
    expect bo.put("/releases/cpi/2027-02/tasks/nap", done).status() == 404
    expect bo.put("/releases/cpi/2027-01/tasks/compile", done).status() == 404
    expect bo.delete("/people/bo").status() == 204
    expect bo.put(compile, done).text_at("error") == "not_on_team"
  })
}

// A task follows the earlier ones of its release, and all those of its feeder.
fn Fortnight.follows(self, later: requests.Report, earlier: requests.Report) -> Bool {
  (later.series == earlier.series and later.task > earlier.task)
    or @feeder_of.get(later.series) == earlier.series
}

test "no task is planned for a day on which one that it follows was worked on" (seed: Int)
    with scenarios {
  var fortnight = Fortnight { rng: random.new(seed) }
  with_office(["bo", "cy"], () => {
    fortnight.set_up()
    for today in 1..=5 {
      fortnight.today = today
      fortnight.receive(today, 1.0)
      work = todays_work()
      for at, report in work {
        report.send()
        for next in todays_work() {
          expect not work[..at + 1].any(done => fortnight.follows(next, done))
        }
      }

      pass_the_night(24h, restarts: false)
    }
  })
}
