// Helpers for the tests that run the whole server. A scene starts on Monday 2027-03-01 at 09:00
// UTC.
import json
import time
import server/scenarios { Reply, TestClient, as_user, move_clock }
import ./main
import ./period { Period }
import ./series { ReleaseId }

// Ann is the chief, and Bo and Cy are the other statisticians.
pub fn with_server(settings: List<Text> = [], scene: fn()) {
  tokens: List<Text> = [
    "CHIEF_TOKENS=ann:ann-0123456789abcdef",
    "STAFF_TOKENS=bo:bo-0123456789abcdef,cy:cy-0123456789abcdef",
  ]
  scenarios.run(main.main, settings: tokens + settings, scene)
}

// With this, a whole day's work fits between the start of a scene and closing time.
pub const closes_at_six: List<Text> = ["CLOSING_TIME=18:00"]

pub fn signed_in(name: Str) -> TestClient {
  as_user(name).with_header("authorization", "Bearer {name}-0123456789abcdef")
}

pub fn now() -> Moment { Moment.from_ms(scenarios.checkpoint().at) }

pub fn go_to(moment: Str, early_by: Duration = 0s) {
  move_clock((time.parse(moment) else panic("that's a moment")) - early_by - now())
}

// Reads a release as it's written in a path, as in cpi/2027-02.
pub fn release(text: Str) -> ReleaseId {
  (series, period) = text.cut('/')
  ReleaseId { series, period: Period.read(period else "") else panic("that's a release") }
}

pub const cpi = `
  {"title":"Consumer prices","first_period":"2027-02","tasks":[
  {"name":"compile","skill":"prices","hours":16,"inputs":[{"source":"prices"}]},
  {"name":"write","skill":"writing","hours":8}]}
  `

pub const gdp = `
  {"title":"National accounts","first_period":"2027-Q1",
  "depends_on":[{"series":"cpi"}],"tasks":[{"name":"balance","skill":"accounts","hours":40}]}
  `

// A monthly price survey feeds the consumer price index, which feeds the quarterly accounts.
pub fn set_up_office() {
  for (path, body) in [
    ("/people/ann", `{"skills":["writing"]}`),
    ("/people/bo", `{"skills":["prices"]}`),
    ("/people/cy", `{"skills":["accounts"]}`),
    ("/sources/prices", `{"title":"Price survey","frequency":"monthly","usual_delay_days":5}`),
    ("/series/cpi", cpi),
    ("/series/gdp", gdp),
  ] {
    expect signed_in("bo").put(path, body).status() == 200
  }
}

// The date that the plan has for a release such as cpi/2027-02, or else what's in its way.
pub fn planned(name: Str) -> Text {
  plan = json.parse(signed_in("bo").get("/plan").body)
  for entry in plan.at("releases").items() {
    if "{entry.at("series").text()}/{entry.at("period").text()}" == name {
      return entry.at("date").opt_text() else entry.at("obstacle").text()
    }
  }

  "not in the plan"
}

// One item for `announce`. With no date, it withdraws the one that stands.
pub fn notice(name: Str, date: Str?, reason: Str? = none) -> Text {
  id = release(name)
  quoted_date = date.map(text => json.quote(text)) else "null"
  quoted_reason = reason.map(text => json.quote(text)) else "null"
  """
    \{"series":"{id.series}","period":"{id.period}","date":{quoted_date},"reason":{quoted_reason}}
    """
}

pub fn announce(notices: List<Text>) -> Reply {
  signed_in("ann").post("/announcements", "\{\"notices\":[{notices.join(",")}]}")
}

pub fn finish_tasks(name: Str) {
  for task in if name.starts_with("cpi/") { ["compile", "write"][..] } else { ["balance"][..] } {
    done = signed_in("bo").put("/releases/{name}/tasks/{task}", `{"hours_left":0,"hours_today":0}`)
    expect done.status() == 200
  }
}

// `seen` is the revision that the sender last saw.
pub fn save_draft(person: Str, name: Str, headline: Str, seen: Text?) -> Reply {
  var body = json.object().put("headline", headline).put("text", "In detail.")
  if seen is some(revision) { body = body.put("revision", revision) }
  signed_in(person).put("/releases/{name}/draft", body.finish())
}

// Returns the draft's revision.
pub fn write_draft(name: Str, headline: Str) -> Text {
  figures = `[{"label":"Change on the year","value":"2.40","unit":"%"}]`
  draft = signed_in("bo").get("/releases/{name}/draft")
  seen = if draft.status() == 200 { draft.json_at("revision") } else { "null" }
  body = """
    \{"headline":{json.quote(headline)},"text":"In detail.","figures":{figures},"revision":{seen}}
    """
  signed_in("bo").put("/releases/{name}/draft", body).text_at("revision")
}

pub fn send_approval(name: Str, revision: Str) -> Reply {
  body = json.object().put("revision", revision).finish()
  signed_in("ann").post("/releases/{name}/approval", body)
}

// Finishes a release's work, writes its bulletin and has the chief approve it.
pub fn get_ready(name: Str) {
  finish_tasks(name)
  expect send_approval(name, write_draft(name, "News of {name}")).status() == 204
}
