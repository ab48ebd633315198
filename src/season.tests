// Plays out three months in a busy office, whose people do each day just what the rota says. All
// that's checked here is read from the server's replies.
import json
import time { Date }
import server/scenarios { anonymous, day, move_clock, wait }
import ./helpers/replies { planned }
import ./helpers/requests { announce, notice, send_approval, write_draft }
import ./helpers/scenes { gdp, set_up_office, signed_in, with_server }

const trade = `
  {"title":"Trade","first_period":"2027-02","depends_on":[{"series":"cpi"}],"tasks":[
  {"name":"clean","skill":"prices","hours":27},{"name":"write","skill":"writing","hours":13}]}
  `

const tourism = `
  {"title":"Tourism","first_period":"2027-02","tasks":[{"name":"count","skill":"accounts","hours":45},
  {"name":"price","skill":"prices","hours":21},{"name":"write","skill":"writing","hours":30}]}
  `

const announced = [
  "cpi/2027-02", "trade/2027-02", "tourism/2027-02", "cpi/2027-03", "trade/2027-03",
  "tourism/2027-03", "gdp/2027-Q1",
]

fn set_up_busy_office() {
  set_up_office()
  bo = signed_in("bo")
  for (path, body) in [
    ("/people/ann", `{"skills":["writing","prices"],"hours":[5,5,5,5,5,0,0]}`),
    ("/people/cy", `{"skills":["accounts","writing"]}`),
    ("/series/trade", trade),
    ("/series/tourism", tourism),
    ("/series/gdp", gdp.replace(`{"series":"cpi"}`, `{"series":"trade"},{"series":"tourism"}`)),
  ] {
    expect bo.put(path, body).status() == 200
  }

  expect bo.post("/absences", `{"person":"bo","from":"2027-04-12","through":"2027-04-14"}`).status()
    == 201
  expect announce(announced.map(name => notice(name, planned(name)))).status() == 201
}

fn hours_of(person: Str, today: Date) -> Int {
  if today.weekday() > 5 or (person == "bo" and "2027-04-12" <= "{today}" <= "2027-04-14") {
    return 0
  }

  if person == "ann" { 5 } else { 8 }
}

fn name_of(entry: json.Node) -> Text { "{entry.at("series").text()}/{entry.at("period").text()}" }

// Does today's work, and has the chief approve what that finishes.
fn work_a_day(today: Date) {
  (plan, rota) = (
    json.parse(signed_in("bo").get("/plan").body),
    json.parse(signed_in("bo").get("/plan/rota").body),
  )
  var left = Map<Text, Int>()
  for release in plan.at("releases").items() {
    for task in release.at("tasks").items() {
      left["{name_of(release)}/tasks/{task.at("name").text()}"] = task.at("hours_left").int()
    }
  }

  for workday in rota.at("days").items() {
    if workday.at("date").text() != "{today}" { break }
    person = workday.at("person").text()
    var worked = 0
    for share in workday.at("work").items() {
      (name, hours) = (name_of(share), share.at("hours").int())
      task = "{name}/tasks/{share.at("task").text()}"
      left[task] -= hours
      worked += hours
      report = json.object().put("hours_left", left[task]).put("hours_today", hours).finish()
      expect signed_in(person).put("/releases/{task}", report).status() == 200
      if left.all((other, hours_left) => hours_left == 0 or not other.starts_with("{name}/")) {
        expect send_approval(name, write_draft(name, "News")).status() == 204
      }
    }

    expect worked <= hours_of(person, today)
  }
}

// March's survey is due on April 5th, and nobody warns that it will be late.
test "a season's bulletins all open on their last announced dates" with scenarios {
  set_time_limit(5m)
  march_comes = each("2027-04-05", "2027-04-08", "2027-04-23")
  with_server(() => {
    set_up_busy_office()
    ann = signed_in("ann")
    for days in 0..80 {
      today = Date.of(2027, 3, 1)?.plus_days(days) else panic("that's a date")
      drafts = ann.get("/plan/notices")
      if drafts.int_at("notices.size") > 0 {
        expect "2027-04-05" < "{today}" <= march_comes
        expect ann.post("/announcements", drafts.body).status() == 201
        expect ann.get("/plan/notices").int_at("notices.size") == 0
      }

      work_a_day(today)
      for (period, comes) in [("2027-02", "2027-03-05"), ("2027-03", march_comes)] {
        arrived = json.object().put("status", "arrived").put("date", comes).finish()
        if comes == "{today}" {
          expect ann.put("/sources/prices/{period}", arrived).status() == 200
        }
      }

      move_clock(day)
      wait(3s)
    }

    for name in announced {
      entry = anonymous().get("/calendar/{name}")
      expect anonymous()
        .get("/bulletins/{name}")
        .text_at("opened_at")
        .starts_with(entry.text_at("date"))
      if name.starts_with("tourism") or name.ends_with("02") {
        expect entry.int_at("history.size") == 1
      }
    }

    was_moved = anonymous().get("/calendar/cpi/2027-03").int_at("history.size") > 1
    expect was_moved == (march_comes != "2027-04-05")
  })
}
