// What the people in a scene send to the server. Unless it says otherwise, a helper is for an
// office from `with_office`, and a day is a day of March.
import json
import server/scenarios { Reply }
import ./scenes { march, now, release, signed_in }

// It does nothing, but its `calls` are a record of what was sent, and in which hour.
pub port Sent {
  note(hour: Int, change: Text)
}

fn note_sent(change: Str) { Sent.note(now().seconds() / 3600, change) }

pub fn enter(path: Str, body: Str, by: Str = "bo") {
  note_sent("{by} {path} {body}")
  expect signed_in(by).put(path, body).status() == 200
}

// It's monthly, and each delivery is due that many days after its month.
pub fn add_source(name: Str, title: Str, usual_delay_days: Int) {
  source = json.object().put("title", title).put("frequency", "monthly")
  enter("/sources/{name}", source.put("usual_delay_days", usual_delay_days).finish())
}

// It has one release, and a task for each of `hours`. The first task waits for `sources`.
pub fn add_series(
  name: Str,
  hours: [Int],
  sources: List<Text> = [],
  depends_on: List<Text> = [],
  period: Str = "2027-02",
) {
  inputs = sources.map(it => "\{\"source\":\"{it}\"}").join(",")
  tasks = List.filled_by(hours.size, at => {
    """
      \{"name":"task-{at}","skill":"figures","hours":{hours[at]},
      "inputs":[{if at == 0 { inputs[..] } else { "" }}]}
      """
  })

  feeders = depends_on.map(it => "\{\"series\":\"{it}\"}").join(",")
  body = """
    \{"title":"{name}","first_period":"{period}","last_period":"{period}",
    "depends_on":[{feeders}],"tasks":[{tasks.join(",")}]}
    """
  enter("/series/{name}", body)
}

// `fields` is JSON, such as `"margin_days":1`.
pub fn add_to_series(name: Str, fields: Str) {
  enter(
    "/series/{name}",
    "\{{fields},{signed_in("bo").get("/series").json_at("series.{name}")[1..]}",
  )
}

// Replaces some of the series' JSON.
pub fn rewrite_series(name: Str, was: Str, is_now: Str) {
  entered = signed_in("bo").get("/series").json_at("series.{name}")
  expect entered.contains(was)
  enter("/series/{name}", entered.replace(was, is_now))
}

// `delivery` is written as in a path, such as census/2026-12, or is just a source for February's.
pub fn tell_of(delivery: Str, status: Str, day: Int) {
  news = json.object().put("status", status).put("date", march(day)).finish()
  enter("/sources/{delivery}{if delivery.has('/') { "" } else { "/2027-02" }}", news)
}

// `absence` is JSON. Returns its id.
pub fn add_absence(absence: Str) -> Text {
  note_sent(absence)
  reply = signed_in("bo").post("/absences", absence)
  expect reply.status() == 201
  reply.text_at("id")
}

pub fn delete_absence(id: Str) {
  note_sent("an absence is deleted")
  expect signed_in("bo").delete("/absences/{id}").status() == 204
}

// Returns the absence's id.
pub fn bo_is_away(day: Int, through: Int? = none) -> Text {
  leave = json.object().put("person", "bo").put("from", march(day))
  add_absence(leave.put("through", march(through else day)).finish())
}

// These two are dates in full.
pub fn close_office(from: Str, through: Str) {
  _ = add_absence(json.object().put("from", from).put("through", through).finish())
}

// `worked` and `left` are a report's `hours_today` and `hours_left`.
pub data Report { person: Text, series: Text, task: Text, worked: Int, left: Int }

pub fn Report.send(self) {
  path = "/releases/{@series}/2027-02/tasks/{@task}"
  body = json.object().put("hours_left", @left).put("hours_today", @worked).finish()
  enter(path, body, by: @person)
}

// Reports on the series' first task.
pub fn report(person: Str, series: Str, worked: Int, left: Int) {
  Report { person, series, task: "task-0", worked, left }.send()
}

// One item for `announce`. With no date, it withdraws the one that stands.
pub fn notice(name: Str, date: Str?, reason: Str? = none) -> Text {
  id = release(name)
  quoted_date = date.map(text => json.quote(text)) else "null"
  quoted_reason = reason.map(text => json.quote(text)) else "null"
  """
    \{"series":"{id.series}","period":"{id.period}","date":{quoted_date},"reason":{quoted_reason}}
    """
}

pub fn announce(notices: List<Text>) -> Reply {
  note_sent(notices.join(","))
  signed_in("ann").post("/announcements", "\{\"notices\":[{notices.join(",")}]}")
}

pub fn promise(days: [(Str, Int)]) {
  notices = days.map(((name, day)) => notice("{name}/2027-02", march(day)))
  expect announce(notices).status() == 201
}

// The chief announces the offers or the drafted notices, just as they came.
pub fn send_back(drafted: Reply) {
  note_sent("notices are sent back")
  expect signed_in("ann").post("/announcements", drafted.body).status() == 201
}

pub fn finish_tasks(name: Str) {
  for task in if name.starts_with("cpi/") { ["compile", "write"][..] } else { ["balance"][..] } {
    done = signed_in("bo").put("/releases/{name}/tasks/{task}", `{"hours_left":0,"hours_today":0}`)
    expect done.status() == 200
  }
}

// `seen` is the revision that the sender last saw.
pub fn save_draft(person: Str, name: Str, headline: Str, seen: Text?) -> Reply {
  var body = json.object().put("headline", headline).put("text", "In detail.")
  if seen is some(revision) { body = body.put("revision", revision) }
  signed_in(person).put("/releases/{name}/draft", body.finish())
}

// Returns the draft's revision.
pub fn write_draft(name: Str, headline: Str) -> Text {
  figures = `[{"label":"Change on the year","value":"2.40","unit":"%"}]`
  draft = signed_in("bo").get("/releases/{name}/draft")
  seen = if draft.status() == 200 { draft.json_at("revision") } else { "null" }
  body = """
    \{"headline":{json.quote(headline)},"text":"In detail.","figures":{figures},"revision":{seen}}
    """
  signed_in("bo").put("/releases/{name}/draft", body).text_at("revision")
}

pub fn send_approval(name: Str, revision: Str) -> Reply {
  body = json.object().put("revision", revision).finish()
  signed_in("ann").post("/releases/{name}/approval", body)
}

// Finishes a release's work, writes its bulletin and has the chief approve it.
pub fn get_ready(name: Str) {
  finish_tasks(name)
  expect send_approval(name, write_draft(name, "News of {name}")).status() == 204
}
