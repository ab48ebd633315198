// Margins, regular days and offers, in an office where Bo works alone.
import json { Json }
import time { Date }
import server/scenarios { Reply }
import ./late_survey {
  blames_the_survey, bo_is_away, drafted_reason, drafts, enter, march, march_date, promise, tell_of,
  todays_work, with_office,
}
import ./scenes { announce, go_to, notice, planned, signed_in }

// It's Monday the 1st at 08:10.
fn with_bo(scene: fn()) {
  with_office(["bo"], "UTC", () => {
    go_to("2027-03-01T08:10:00Z")
    scene()
  })
}

// A series of one task, which covers February unless it's given a later `last_period`.
data Monthly {
  hours: Int = 8,
  margin: Int? = none,
  depends_on: Text? = none,
  needs_survey: Bool = false,
  last_period: Text = "2027-02",
}

fn Monthly.body(self, title: Str) -> Text {
  feeders = @depends_on.map(it => "\{\"series\":\"{it}\"}") else ""
  inputs = if @needs_survey { `{"source":"survey"}` } else { "" }
  margin = @margin.map(it => "\"margin_days\":{it},") else ""
  """
    \{"title":"{title}","first_period":"2027-02","last_period":"{@last_period}",{margin}
    "depends_on":[{feeders}],
    "tasks":[\{"name":"all","skill":"figures","hours":{@hours},"inputs":[{inputs}]}]}
    """
}

fn put(name: Str, series: Monthly) { enter("/series/{name}", series.body(name)) }

fn close_office(from: Str, through: Str) {
  closure = json.object().put("from", from).put("through", through).finish()
  expect signed_in("bo").post("/absences", closure).status() == 201
}

data Planned is Json { series: Text, period: Text, status: Text, date: Date?, days_in_hand: Int? }

fn shown(name: Str, period: Str = "2027-02") -> Planned {
  releases = json.decode<List<Planned>>(signed_in("bo").get("/plan").json_at("releases"))
  releases.first_where(it => it.series == name and it.period == period) else panic("it's planned")
}

// `day` is a day of March.
fn expect_date(name: Str, status: Str, day: Int, in_hand: Int?) {
  release = shown(name)
  expect release.status == status and release.date == march_date(day)
  expect release.days_in_hand == in_hand
}

test "a proposed date leaves the margin in hand, in days on which the office is open"
    with scenarios {
  with_bo(() => {
    put("prices", Monthly { hours: 16, margin: 3 })
    expect_date("prices", "proposed", 8, in_hand: 3)
    _ = bo_is_away(4)
    expect_date("prices", "proposed", 8, in_hand: 3)
    close_office(march(4), march(4))
    expect_date("prices", "proposed", 9, in_hand: 3)
  })
}

test "the chief may announce a date with nothing in hand" with scenarios {
  with_bo(() => {
    put("prices", Monthly { hours: 16, margin: 3 })
    refusal = announce([notice("prices/2027-02", march(2))])
    expect refusal.text_at("error") == "no_plan"
    expect refusal.text_at("message")
      == "the soonest date that was found for prices/2027-02 is 2027-03-03"
    expect announce([notice("prices/2027-02", march(3))]).status() == 201
    expect_date("prices", "promised", 3, in_hand: 0)
  })
}

test "a release with no work left needs no days in hand" with scenarios {
  with_bo(() => {
    put("prices", Monthly { hours: 16, margin: 3 })
    enter("/releases/prices/2027-02/tasks/all", `{"hours_left":0,"hours_today":0}`)
    expect_date("prices", "proposed", 2, in_hand: none)
    expect not signed_in("bo").get("/plan").contains("days_in_hand")
  })
}

test "a margin is 0 to 30 days" with scenarios {
  (margin, status) = each((-1, 400), (0, 200), (30, 200), (31, 400))
  with_bo(() => {
    expect signed_in("bo").put("/series/prices", Monthly { margin }.body("T")).status() == status
  })
}

test "margins delay no work, and don't add up along a chain" with scenarios {
  with_bo(() => {
    put("prices", Monthly { margin: 5 })
    put("wages", Monthly { margin: 1, depends_on: "prices" })
    rota = signed_in("bo").get("/plan/rota")
    expect rota.text_at("days.1.date") == march(2)
    expect rota.text_at("days.1.work.0.series") == "wages"
    expect_date("prices", "proposed", 9, in_hand: 5)
    expect_date("wages", "proposed", 9, in_hand: 4)

    put("wages", Monthly { margin: 5, depends_on: "prices" })
    expect_date("wages", "proposed", 10, in_hand: 5)
  })
}

test "a release whose margin doesn't fit in three years is blocked, and takes no hours"
    with scenarios {
  with_bo(() => {
    close_office(march(8), "2031-01-01")
    put("prices", Monthly { margin: 4 })
    put("rents", Monthly { margin: 3 })
    put("wages", Monthly { depends_on: "prices" })
    expect shown("prices").status == "blocked" and shown("prices").days_in_hand is none
    expect planned("prices/2027-02") == "Its date would be beyond the next three years."
    expect planned("wages/2027-02") == "It depends on prices/2027-02, which has no date."
    expect_date("rents", "proposed", 5, in_hand: 3)
    expect todays_work().map(it => it.series) == ["rents"]
    expect announce([notice("prices/2027-02", march(5))]).status() == 201
  })
}

const surveyed = Monthly { margin: 3, needs_survey: true }

fn with_prices_promised(scene: fn()) {
  with_bo(() => {
    put("prices", surveyed)
    expect_date("prices", "proposed", 8, in_hand: 3)
    promise([("prices", 8)])
    scene()
  })
}

data Notice is Json { series: Text, period: Text, date: Date? }

// Lists each notice in a reply, as in "prices/2027-02 2027-03-08".
fn dates_in(reply: Reply) -> List<Text> {
  json.decode<List<Notice>>(reply.json_at("notices"))
    .map(it => "{it.series}/{it.period} {it.date.map(date => "{date}") else "withdrawn"}")
}

fn send_back(reply: Reply) {
  expect signed_in("ann").post("/announcements", reply.body).status() == 201
}

test "a margin is used up before a date is at risk, and the new date has it again" with scenarios {
  with_prices_promised(() => {
    tell_of("survey", "expected", 4)
    expect_date("prices", "promised", 8, in_hand: 0)
    expect dates_in(drafts()).is_empty()

    tell_of("survey", "expected", 5)
    expect_date("prices", "at_risk", 12, in_hand: 3)
    expect blames_the_survey("prices") and dates_in(drafts()) == ["prices/2027-02 2027-03-12"]
    expect announce([notice("prices/2027-02", march(9), "It's late.")]).status() == 201
  })
}

test "a new date is cut back to a promise that depends on it" with scenarios {
  with_prices_promised(() => {
    put("wages", Monthly { depends_on: "prices" })
    promise([("wages", 11)])
    tell_of("survey", "expected", 5)
    expect shown("wages").status == "promised"
    expect_date("prices", "at_risk", 11, in_hand: 2)
    expect dates_in(drafts()) == ["prices/2027-02 2027-03-11"]

    send_back(drafts())
    expect_date("prices", "promised", 11, in_hand: 2)
    expect_date("wages", "promised", 11, in_hand: 1)
  })
}

test "it's cut back to an open weekday, even through another date at risk" with scenarios {
  with_prices_promised(() => {
    put("wages", Monthly { margin: 9, depends_on: "prices" })
    put("rents", Monthly { depends_on: "wages" })
    promise([("wages", 8), ("rents", 14)])  // The 14th is a Sunday.
    close_office(march(12), march(12))
    tell_of("survey", "expected", 5)
    expect dates_in(drafts()) == ["prices/2027-02 2027-03-11", "wages/2027-02 2027-03-11"]
    send_back(drafts())
    expect ["prices", "wages", "rents"].all(name => shown(name).status == "promised")
  })
}

test "a date at risk or on offer follows the new date of one that it depends on" with scenarios {
  with_prices_promised(() => {
    put("wages", Monthly { depends_on: "prices" })
    put("rents", Monthly { depends_on: "prices" })
    promise([("wages", 8)])
    tell_of("survey", "expected", 5)
    expect_date("prices", "at_risk", 12, in_hand: 3)
    expect_date("wages", "at_risk", 12, in_hand: 2)
    expect_date("rents", "proposed", 12, in_hand: 1)
  })
}

test "a date at risk is withdrawn if its margin doesn't fit in three years" with scenarios {
  with_prices_promised(() => {
    put("wages", Monthly { depends_on: "prices" })
    promise([("wages", 8)])
    close_office(march(12), "2031-01-01")
    tell_of("survey", "expected", 5)
    expect dates_in(drafts()) == ["prices/2027-02 withdrawn", "wages/2027-02 withdrawn"]
    send_back(drafts())
    expect shown("prices").status == "blocked" and shown("wages").status == "blocked"
  })
}

// Wages can't begin until Cy is back, by when the late work on prices is long done.
test "late data isn't blamed for a date that only a margin ties to it" with scenarios {
  with_prices_promised(() => {
    enter("/people/cy", `{"skills":["wages"],"hours":[0,0,8,0,0,0,0]}`)
    enter("/series/wages", Monthly { depends_on: "prices" }.body("T").replace("figures", "wages"))
    _ = signed_in("cy")
      .post("/absences", `{"person":"cy","from":"2027-03-03","through":"2027-03-03"}`)
    promise([("wages", 11)])
    _ = signed_in("cy")
      .post("/absences", `{"person":"cy","from":"2027-03-10","through":"2027-03-10"}`)
    tell_of("survey", "expected", 5)
    expect_date("prices", "at_risk", 12, in_hand: 3)
    expect_date("wages", "at_risk", 18, in_hand: 0)
    expect drafted_reason("wages") == "More time is needed to prepare it."
  })
}
