// What a scene reads from the server: the plan, the rota and the drafted notices.
import json { Json }
import time { Date }
import server/scenarios { Reply }
import ./requests { Report }
import ./scenes { march, march_date, signed_in }

// The date that the plan has for a release such as cpi/2027-02, or else what's in its way.
pub fn planned(name: Str) -> Text {
  plan = json.parse(signed_in("bo").get("/plan").body)
  for entry in plan.at("releases").items() {
    if "{entry.at("series").text()}/{entry.at("period").text()}" == name {
      return entry.at("date").opt_text() else entry.at("obstacle").text()
    }
  }

  "not in the plan"
}

// A field of a release in the plan, as JSON.
pub fn field(name: Str, key: Str) -> Text? {
  plan = json.parse(signed_in("bo").get("/plan").body)
  for entry in plan.at("releases").items() {
    if entry.at("series").text() == name {
      return entry.at(key).as_text() else entry.at(key).json()
    }
  }

  none
}

pub fn is_promised(name: Str, day: Int) -> Bool {
  field(name, "status") == "promised" and field(name, "date") == march(day)
}

pub fn is_put_off(name: Str, day: Int) -> Bool {
  field(name, "status") == "at_risk" and field(name, "date") == march(day)
}

pub data Share is Json { series: Text, task: Text, hours: Int }

pub data Workday is Json { date: Date, person: Text, hours_available: Int, work: List<Share> }

pub fn rota_on(day: Int) -> List<Workday> {
  days = json.decode<List<Workday>>(signed_in("bo").get("/plan/rota").json_at("days"))
  days.filter(it => it.date == march_date(day))
}

pub fn hours_on(day: Int, person: Str = "bo") -> Int {
  rota_on(day).filter(it => it.person == person).sum(it => it.work.sum(share => share.hours))
}

pub fn todays_work() -> List<Report> {
  plan = json.parse(signed_in("bo").get("/plan").body)
  rota = json.parse(signed_in("bo").get("/plan/rota").body)
  var left = Map<(Text, Text), Int>(), reports = List<Report>()
  for release in plan.at("releases").items() {
    for task in release.at("tasks").items() {
      left[(release.at("series").text(), task.at("name").text())] = task.at("hours_left").int()
    }
  }

  for workday in rota.at("days").items() {
    if workday.at("date").text() != plan.at("today").text() { break }
    for share in workday.at("work").items() {
      (series, task) = (share.at("series").text(), share.at("task").text())
      hours = share.at("hours").int()
      reports.push(Report {
        person: workday.at("person").text(),
        series,
        task,
        body: json.object()
          .put("hours_left", left[(series, task)] - hours)
          .put("hours_today", hours)
          .finish(),
      })
    }
  }

  reports
}

pub fn drafts() -> Reply { signed_in("bo").get("/plan/notices") }

pub fn drafted_reason(name: Str) -> Text? {
  notices = json.parse(drafts().body)
  for entry in notices.at("notices").items() {
    if entry.at("series").text() == name { return entry.at("reason").text() }
  }

  none
}

pub const survey_is_late = "The data from Price survey for 2027-02 is late."

pub const survey_input = `{"source":"survey","period":"2027-02"}`

// Whether the plan and the drafted notice both put a date at risk down to the survey.
pub fn blames_the_survey(name: Str) -> Bool {
  field(name, "late_input") == survey_input
    and drafted_reason(name) is some(reason)
    and reason.starts_with(survey_is_late)
}
