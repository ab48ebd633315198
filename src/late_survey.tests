// A survey comes late to two tiny offices, whose series each cover just February.
import json
import server/scenarios { Reply, wait }
import ./scenes { announce, notice, signed_in, with_server }

const survey_is_late = "The data from Price survey for 2027-02 is late."

// The scene begins on Monday the 1st at 08:00.
fn with_office(people: [Str], scene: fn()) {
  with_server(["TIME_ZONE=Etc/GMT+1"], () => {
    for person in people { enter("/people/{person}", `{"skills":["figures"]}`) }
    enter("/sources/survey", `{"title":"Price survey","frequency":"monthly","usual_delay_days":1}`)
    scene()
  })
}

fn enter(path: Str, body: Str) { expect signed_in("bo").put(path, body).status() == 200 }

fn march(day: Int) -> Text { "2027-03-{day.zero_pad(2)}" }

// The first task waits for `source`.
fn add_series(name: Str, hours: [Int], source: Str? = none, depends_on: Str? = none) {
  inputs = source.map(it => "\{\"source\":\"{it}\"}") else ""
  tasks = List.filled_by(hours.size, at => {
    """
      \{"name":"task-{at}","skill":"figures","hours":{hours[at]},
      "inputs":[{if at == 0 { inputs[..] } else { "" }}]}
      """
  })

  feeders = depends_on.map(it => "\{\"series\":\"{it}\"}") else ""
  body = """
    \{"title":"{name}","first_period":"2027-02","last_period":"2027-02",
    "depends_on":[{feeders}],"tasks":[{tasks.join(",")}]}
    """
  enter("/series/{name}", body)
}

fn promise(days: [(Str, Int)]) {
  notices = days.map(((name, day)) => notice("{name}/2027-02", march(day)))
  expect announce(notices).status() == 201
}

fn with_small_office(wages_on: Int = 4, scene: fn()) {
  with_office(["bo"], () => {
    add_series("prices", [8], source: "survey")
    add_series("wages", [8], depends_on: "prices")
    add_series("rents", [8], depends_on: "prices")
    promise([("prices", 3), ("wages", wages_on), ("rents", 5)])
    scene()
  })
}

fn tell_of(source: Str, status: Str, day: Int) {
  news = json.object().put("status", status).put("date", march(day)).finish()
  enter("/sources/{source}/2027-02", news)
}

fn bo_is_away(day: Int) {
  leave = json.object().put("person", "bo").put("from", march(day)).put("through", march(day))
  expect signed_in("bo").post("/absences", leave.finish()).status() == 201
}

// A field of a release in the plan, as JSON.
fn field(name: Str, key: Str) -> Text? {
  plan = json.parse(signed_in("bo").get("/plan").body)
  for entry in plan.at("releases").items() {
    if entry.at("series").text() == name {
      return entry.at(key).as_text() else entry.at(key).json()
    }
  }

  none
}

fn is_promised(name: Str, day: Int) -> Bool {
  field(name, "status") == "promised" and field(name, "date") == march(day)
}

fn is_put_off(name: Str, day: Int) -> Bool {
  field(name, "status") == "at_risk" and field(name, "date") == march(day)
}

fn drafts() -> Reply { signed_in("bo").get("/plan/notices") }

test "a date that's lost gives way to one that can be kept" with scenarios {
  with_small_office(() => {
    tell_of("survey", "expected", 2)
    expect is_promised("rents", 5) and is_put_off("prices", 4) and is_put_off("wages", 8)
    rota = signed_in("bo").get("/plan/rota")
    expect rota.text_at("days.1.date") == march(4)
    expect rota.text_at("days.1.work.0.series") == "rents"

    expect drafts().int_at("notices.size") == 2
    for at in 0..2 {
      expect drafts().text_at("notices.{at}.reason").starts_with(survey_is_late)
    }

    expect signed_in("ann").post("/announcements", drafts().body).status() == 201
    expect is_promised("prices", 4) and is_promised("wages", 8) and is_promised("rents", 5)
    expect signed_in("bo").get("/calendar/rents/2027-02").int_at("history.size") == 1
  })
}

test "a slip that's taken back restores every date" with scenarios {
  with_small_office(() => {
    tell_of("survey", "expected", 2)
    wait(3h)
    tell_of("survey", "expected", 1)
    expect is_promised("prices", 3) and is_promised("wages", 4) and is_promised("rents", 5)
    expect drafts().int_at("notices.size") == 0
  })
}

test "an absence costs only the date whose hours it takes, and no data is blamed" with scenarios {
  with_small_office(() => {
    bo_is_away(4)
    expect is_promised("prices", 3) and is_promised("wages", 4) and is_put_off("rents", 8)
    expect not signed_in("bo").get("/plan").contains("late_input")
    expect drafts().int_at("notices.size") == 1
    expect drafts().text_at("notices.0.reason") == "More time is needed to prepare it."
  })
}
