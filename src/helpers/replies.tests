// What a scene reads from the server: the plan, the rota and the drafted notices.
import json { Json }
import time { Date }
import server/scenarios { Reply }
import ./requests { Report }
import ./scenes { march_date, signed_in }

pub data LateInput is Json { source: Text, period: Text }

pub data PlannedTask is Json {
  name: Text,
  hours_left: Int,
  person: Text?,
  from: Date?,
  through: Date?,
  waits_for: json.RawJson?,
}

// A release, as `GET /plan` shows it.
pub data Planned is Json {
  series: Text,
  period: Text,
  status: Text,
  is_approved: Bool,
  announced: Date?,
  date: Date?,
  days_in_hand: Int?,
  regular_date: Date?,
  obstacle: Text?,
  late_input: LateInput?,
  tasks: List<PlannedTask>,
}

// These three fail the test if the release is blocked.
pub fn Planned.release_day(self) -> Date { @date else panic("it all fits") }
pub fn PlannedTask.first_day(self) -> Date { @from else panic("it all fits") }
pub fn PlannedTask.last_day(self) -> Date { @through else panic("it all fits") }

pub fn plan() -> List<Planned> {
  json.decode_strict<List<Planned>>(signed_in("bo").get("/plan").json_at("releases"))
}

// The plan of an office that has one release for each series, and where none may be blocked.
pub fn plan_by_series() -> Map<Text, Planned> {
  releases = plan()
  for release in releases {
    expect release.date is not none and release.tasks.all(task => task.through is not none)
  }

  Map.of(releases, it => (it.series, it))
}

// `name` is a release such as cpi/2027-02, or just a series for the first of its releases.
fn find_in_plan(name: Str) -> Planned? {
  plan().first_where(it => it.series == name or "{it.series}/{it.period}" == name)
}

pub fn in_plan(name: Str) -> Planned { find_in_plan(name) else panic("it's in the plan") }

// The date that the plan has for a release, or else what's in its way.
pub fn planned(name: Str) -> Text {
  found = find_in_plan(name) else return "not in the plan"
  found.date.map(date => "{date}") else (found.obstacle else panic("it has no date"))
}

// The series whose dates the plan keeps.
pub fn promised() -> Set<Text> {
  Set.of(plan().filter(it => it.status == "promised").map(it => it.series))
}

pub fn is_promised(name: Str, day: Int) -> Bool {
  found = in_plan(name)
  found.status == "promised" and found.date == march_date(day)
}

pub fn is_put_off(name: Str, day: Int) -> Bool {
  found = in_plan(name)
  found.status == "at_risk" and found.date == march_date(day)
}

pub data Share is Json { series: Text, period: Text, task: Text, hours: Int }

// One person's day, as `GET /plan/rota` shows it.
pub data RotaDay is Json { date: Date, person: Text, hours_available: Int, work: List<Share> }

pub fn rota() -> List<RotaDay> {
  json.decode_strict<List<RotaDay>>(signed_in("bo").get("/plan/rota").json_at("days"))
}

pub fn rota_on(day: Int) -> List<RotaDay> { rota().filter(it => it.date == march_date(day)) }

pub fn hours_on(day: Int, person: Str = "bo") -> Int {
  rota_on(day).filter(it => it.person == person).sum(it => it.work.sum(share => share.hours))
}

// Lists each share of the day's work, as in "bo prices 8".
pub fn work_on(day: Int) -> List<Text> {
  rota_on(day).flat_map(it => it.work.map(share => "{it.person} {share.series} {share.hours}"))
}

// What people will report if they do as today's rota says.
pub fn todays_work() -> List<Report> {
  shown = signed_in("bo").get("/plan")
  var left = Map<(Text, Text), Int>(), reports = List<Report>()
  for it in json.decode<List<Planned>>(shown.json_at("releases")) {
    for task in it.tasks { left[(it.series, task.name)] = task.hours_left }
  }

  for workday in rota().filter(it => "{it.date}" == shown.text_at("today")) {
    for share in workday.work {
      Share { series, task, hours, .. } = share
      reports.push(Report {
        person: workday.person,
        series,
        task,
        worked: hours,
        left: left[(series, task)] - hours,
      })
    }
  }

  reports
}

pub fn offers(through: Str) -> Reply { signed_in("bo").get("/plan/offers?through={through}") }

pub fn drafted_notices() -> Reply { signed_in("bo").get("/plan/notices") }

// One of the offers, or of the drafted notices.
pub data Notice is Json { series: Text, period: Text, date: Date?, reason: Text? }

pub fn notices_in(drafted: Reply) -> List<Notice> {
  json.decode<List<Notice>>(drafted.json_at("notices"))
}

// It's none if the series has no drafted notice.
pub fn drafted_reason(series: Str) -> Text? {
  drafted = try notices_in(drafted_notices()).first_where(it => it.series == series)
  drafted.reason else panic("a drafted notice has a reason")
}

pub const survey_is_late = "The data from Price survey for 2027-02 is late."

// Whether the plan and the drafted notice both put a date at risk down to the survey.
pub fn blames_the_survey(name: Str) -> Bool {
  in_plan(name).late_input == LateInput { source: "survey", period: "2027-02" }
    and drafted_reason(name) is some(reason)
    and reason.starts_with(survey_is_late)
}
