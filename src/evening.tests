// The office closes at 17:00, and is planned through the afternoon and the evening.
import json { Json }
import time { Date }
import server/scenarios { move_clock }
import ./late_survey {
  add_series, blames_the_survey, bo_is_away, enter, is_promised, is_put_off, march, march_date,
  promise, tell_of, with_office,
}
import ./scenes { announce, go_to, notice, planned, signed_in }

// Moves to ten past that hour, on that day of March.
fn go_past(day: Int, hour: Int) { go_to("{march(day)}T{hour.zero_pad(2)}:10:00-01:00") }

data Share is Json { series: Text, task: Text, hours: Int }
data Workday is Json { date: Date, person: Text, hours_available: Int, work: List<Share> }

fn rota_on(day: Int) -> List<Workday> {
  days = json.decode<List<Workday>>(signed_in("bo").get("/plan/rota").json_at("days"))
  days.filter(it => it.date == march_date(day))
}

fn hours_on(day: Int, person: Str = "bo") -> Int {
  rota_on(day).filter(it => it.person == person).sum(it => it.work.sum(share => share.hours))
}

fn report(person: Str, series: Str, worked: Int, left: Int) {
  body = json.object().put("hours_left", left).put("hours_today", worked).finish()
  expect signed_in(person).put("/releases/{series}/2027-02/tasks/task-0", body).status() == 200
}

test "data that comes at noon gets the hours that are left until closing time" with scenarios {
  (settings, hours, offered): (List<Text>, Int, Int) =
    each(([], 4, 3), (["CLOSING_TIME=21:00"], 8, 2))
  with_office(["bo"], settings: settings, () => {
    add_series("prices", [8], source: "survey")
    go_past(1, 12)
    tell_of("survey", "arrived", 1)
    expect hours_on(1) == hours and hours_on(2) == 8 - hours
    expect rota_on(1)[0].hours_available == hours and planned("prices/2027-02") == march(offered)

    reply = announce([notice("prices/2027-02", march(2))])
    expect if offered == 2 { reply.status() == 201 } else { reply.text_at("error") == "no_plan" }
  })
}

test "data that comes in the last hour saves no date" with scenarios {
  hour = each(8, 16)
  with_office(["bo"], () => {
    add_series("prices", [8], source: "survey")
    promise([("prices", 3)])
    go_past(2, hour)
    tell_of("survey", "arrived", 2)
    if hour == 8 {
      expect is_promised("prices", 3)
    } else {
      expect hours_on(2) == 0 and is_put_off("prices", 4) and blames_the_survey("prices")
    }
  })
}

test "an idle colleague isn't given the evening" with scenarios {
  with_office(["bo", "cy"], () => {
    add_series("prices", [16])
    go_past(1, 16)
    report("bo", "prices", worked: 8, left: 8)
    expect hours_on(1, "cy") == 0 and planned("prices/2027-02") == march(3)
  })
}

test "hours that were given for a date still count, and come back with it" with scenarios {
  with_office(["bo"], () => {
    add_series("prices", [8])
    promise([("prices", 2)])
    go_past(1, 16)
    expect is_promised("prices", 2) and hours_on(1) == 8
    absence = bo_is_away(1)
    expect is_put_off("prices", 3)
    expect signed_in("bo").delete("/absences/{absence}").status() == 204
    expect is_promised("prices", 2)
  })
}
