// Margins, regular days and offers, in an office where Bo works alone.
import time { Date }
import server/scenarios { Reply, anonymous }
import ./helpers/replies {
  blames_the_survey, drafted_notices, drafted_reason, in_plan, notices_in, offers, planned,
  todays_work,
}
import ./helpers/requests {
  announce, bo_is_away, close_office, enter, notice, promise, send_back, tell_of,
}
import ./helpers/scenes { go_to, march, march_date, signed_in, with_utc_office }

fn with_bo(scene: fn()) { with_utc_office(["bo"], scene) }

// A series of one task, which covers February unless it's given a later `last_period`.
data Monthly {
  hours: Int = 8,
  margin: Int? = none,
  regular_day: Text? = none,
  depends_on: Text? = none,
  needs_survey: Bool = false,
  last_period: Text = "2027-02",
}

fn Monthly.body(self, title: Str) -> Text {
  feeders = @depends_on.map(it => "\{\"series\":\"{it}\"}") else ""
  inputs = if @needs_survey { `{"source":"survey"}` } else { "" }
  margin = @margin.map(it => "\"margin_days\":{it},") else ""
  regular_day = @regular_day.map(it => "\"regular_day\":{it},") else ""
  """
    \{"title":"{title}","first_period":"2027-02","last_period":"{@last_period}",
    {margin}{regular_day}
    "depends_on":[{feeders}],
    "tasks":[\{"name":"all","skill":"figures","hours":{@hours},"inputs":[{inputs}]}]}
    """
}

fn put(name: Str, series: Monthly) { enter("/series/{name}", series.body(name)) }

// `day` is a day of March.
fn expect_date(name: Str, status: Str, day: Int, in_hand: Int?) {
  release = in_plan(name)
  expect release.status == status and release.date == march_date(day)
  expect release.days_in_hand == in_hand
}

test "a proposed date leaves the margin in hand, in days on which the office is open"
    with scenarios {
  with_bo(() => {
    put("prices", Monthly { hours: 16, margin: 3 })
    expect_date("prices", "proposed", 8, in_hand: 3)
    _ = bo_is_away(4)
    expect_date("prices", "proposed", 8, in_hand: 3)
    close_office(march(4), march(4))
    expect_date("prices", "proposed", 9, in_hand: 3)
  })
}

test "the chief may announce a date with nothing in hand" with scenarios {
  with_bo(() => {
    put("prices", Monthly { hours: 16, margin: 3 })
    refusal = announce([notice("prices/2027-02", march(2))])
    expect refusal.text_at("error") == "no_plan"
    expect refusal.text_at("message")
      == "the soonest date that was found for prices/2027-02 is 2027-03-03"
    expect announce([notice("prices/2027-02", march(3))]).status() == 201
    expect_date("prices", "promised", 3, in_hand: 0)
  })
}

test "a release with no work left needs no days in hand" with scenarios {
  with_bo(() => {
    put("prices", Monthly { hours: 16, margin: 3 })
    enter("/releases/prices/2027-02/tasks/all", `{"hours_left":0,"hours_today":0}`)
    expect_date("prices", "proposed", 2, in_hand: none)
    expect not signed_in("bo").get("/plan").contains("days_in_hand")
  })
}

test "a margin is 0 to 30 days" with scenarios {
  (margin, status) = each((-1, 400), (0, 200), (30, 200), (31, 400))
  with_bo(() => {
    expect signed_in("bo").put("/series/prices", Monthly { margin }.body("T")).status() == status
  })
}

test "margins delay no work, and don't add up along a chain" with scenarios {
  with_bo(() => {
    put("prices", Monthly { margin: 5 })
    put("wages", Monthly { margin: 1, depends_on: "prices" })
    rota = signed_in("bo").get("/plan/rota")
    expect rota.text_at("days.1.date") == march(2)
    expect rota.text_at("days.1.work.0.series") == "wages"
    expect_date("prices", "proposed", 9, in_hand: 5)
    expect_date("wages", "proposed", 9, in_hand: 4)

    put("wages", Monthly { margin: 5, depends_on: "prices" })
    expect_date("wages", "proposed", 10, in_hand: 5)
  })
}

test "a release whose margin doesn't fit in three years is blocked, and takes no hours"
    with scenarios {
  with_bo(() => {
    close_office(march(8), "2031-01-01")
    put("prices", Monthly { margin: 4 })
    put("rents", Monthly { margin: 3 })
    put("wages", Monthly { depends_on: "prices" })
    expect in_plan("prices").status == "blocked" and in_plan("prices").days_in_hand is none
    expect planned("prices/2027-02") == "Its date would be beyond the next three years."
    expect planned("wages/2027-02") == "It depends on prices/2027-02, which has no date."
    expect_date("rents", "proposed", 5, in_hand: 3)
    expect todays_work().map(it => it.series) == ["rents"]
    expect announce([notice("prices/2027-02", march(5))]).status() == 201
  })
}

const surveyed = Monthly { margin: 3, needs_survey: true }

fn with_prices_promised(scene: fn()) {
  with_bo(() => {
    put("prices", surveyed)
    expect_date("prices", "proposed", 8, in_hand: 3)
    promise([("prices", 8)])
    scene()
  })
}

// Lists each notice in a reply, as in "prices/2027-02 2027-03-08".
fn dates_in(reply: Reply) -> List<Text> {
  notices_in(reply)
    .map(it => "{it.series}/{it.period} {it.date.map(date => "{date}") else "withdrawn"}")
}

test "a margin is used up before a date is at risk, and the new date has it again" with scenarios {
  with_prices_promised(() => {
    tell_of("survey", "expected", 4)
    expect_date("prices", "promised", 8, in_hand: 0)
    expect dates_in(drafted_notices()).is_empty()

    tell_of("survey", "expected", 5)
    expect_date("prices", "at_risk", 12, in_hand: 3)
    expect blames_the_survey("prices")
      and dates_in(drafted_notices()) == ["prices/2027-02 2027-03-12"]
    expect announce([notice("prices/2027-02", march(9), "It's late.")]).status() == 201
  })
}

test "a new date is cut back to a promise that depends on it" with scenarios {
  with_prices_promised(() => {
    put("wages", Monthly { depends_on: "prices" })
    promise([("wages", 11)])
    tell_of("survey", "expected", 5)
    expect in_plan("wages").status == "promised"
    expect_date("prices", "at_risk", 11, in_hand: 2)
    expect dates_in(drafted_notices()) == ["prices/2027-02 2027-03-11"]

    send_back(drafted_notices())
    expect_date("prices", "promised", 11, in_hand: 2)
    expect_date("wages", "promised", 11, in_hand: 1)
  })
}

test "a new date is cut back to an open weekday, even through another date at risk" with scenarios {
  with_prices_promised(() => {
    put("wages", Monthly { margin: 9, depends_on: "prices" })
    put("rents", Monthly { depends_on: "wages" })
    promise([("wages", 8), ("rents", 14)])  // The 14th is a Sunday.
    close_office(march(12), march(12))
    tell_of("survey", "expected", 5)
    expect dates_in(drafted_notices()) == ["prices/2027-02 2027-03-11", "wages/2027-02 2027-03-11"]
    send_back(drafted_notices())
    expect ["prices", "wages", "rents"].all(name => in_plan(name).status == "promised")
  })
}

test "a date at risk or on offer follows the new date of one that it depends on" with scenarios {
  with_prices_promised(() => {
    put("wages", Monthly { depends_on: "prices" })
    put("rents", Monthly { depends_on: "prices" })
    promise([("wages", 8)])
    tell_of("survey", "expected", 5)
    expect_date("prices", "at_risk", 12, in_hand: 3)
    expect_date("wages", "at_risk", 12, in_hand: 2)
    expect_date("rents", "proposed", 12, in_hand: 1)
  })
}

test "a date at risk is withdrawn if its margin doesn't fit in three years" with scenarios {
  with_prices_promised(() => {
    put("wages", Monthly { depends_on: "prices" })
    promise([("wages", 8)])
    close_office(march(12), "2031-01-01")
    tell_of("survey", "expected", 5)
    expect dates_in(drafted_notices()) == ["prices/2027-02 withdrawn", "wages/2027-02 withdrawn"]
    send_back(drafted_notices())
    expect in_plan("prices").status == "blocked" and in_plan("wages").status == "blocked"
  })
}

// Wages can't begin until Cy is back, by when the late work on prices is long done.
test "late data isn't blamed for a date that only a margin ties to it" with scenarios {
  with_prices_promised(() => {
    enter("/people/cy", `{"skills":["wages"],"hours":[0,0,8,0,0,0,0]}`)
    enter("/series/wages", Monthly { depends_on: "prices" }.body("T").replace("figures", "wages"))
    _ = signed_in("cy")
      .post("/absences", `{"person":"cy","from":"2027-03-03","through":"2027-03-03"}`)
    promise([("wages", 11)])
    _ = signed_in("cy")
      .post("/absences", `{"person":"cy","from":"2027-03-10","through":"2027-03-10"}`)
    tell_of("survey", "expected", 5)
    expect_date("prices", "at_risk", 12, in_hand: 3)
    expect_date("wages", "at_risk", 18, in_hand: 0)
    expect drafted_reason("wages") == "More time is needed to prepare it."
  })
}

fn on_day(day: Int) -> Text { "\{\"day\":{day}}" }

fn three_months() -> Monthly {
  Monthly { margin: 2, regular_day: on_day(20), last_period: "2027-04" }
}

fn dates_of_prices() -> List<Text> {
  ["02", "03", "04"].map(month => planned("prices/2027-{month}"))
}

test "a release is proposed for its regular date, or as soon after as it can be" with scenarios {
  with_bo(() => {
    put("prices", three_months())
    expect_date("prices", "proposed", 22, in_hand: 14)
    expect dates_of_prices() == ["2027-03-22", "2027-04-20", "2027-05-20"]

    leave = `{"person":"bo","from":"2027-04-01","through":"2027-04-16"}`
    expect signed_in("bo").post("/absences", leave).status() == 201
    expect dates_of_prices() == ["2027-03-22", "2027-04-22", "2027-05-20"]
    expect in_plan("prices/2027-03").regular_date == Date.of(2027, 4, 20)
  })
}

test "a shorter month uses its last day" with scenarios {
  with_bo(() => {
    put("prices", Monthly { ..three_months(), regular_day: on_day(31) })
    expect dates_of_prices() == ["2027-03-31", "2027-04-30", "2027-05-31"]
    put("prices", Monthly { ..three_months(), regular_day: `{"day":31,"months_after":2}` })
    expect dates_of_prices() == ["2027-04-30", "2027-05-31", "2027-06-30"]
  })
}

test "a regular day is 1 to 31, and 1 to 12 months after" with scenarios {
  with_bo(() => {
    for (regular_day, status) in [
      (`{"day":0}`, 400),
      (`{"day":32}`, 400),
      (`{"day":1,"months_after":0}`, 400),
      (`{"day":1,"months_after":13}`, 400),
      (`{"months_after":1}`, 400),
      (`20`, 400),
      (`{"day":1,"months_after":12}`, 200),
    ] {
      reply = signed_in("bo").put("/series/prices", Monthly { regular_day }.body("T"))
      expect reply.status() == status
    }
  })
}

test "the earlier regular date gets the first pick of the hours" with scenarios {
  with_bo(() => {
    put("trade", Monthly { hours: 40, regular_day: on_day(25) })
    put("wages", Monthly { regular_day: on_day(3) })
    expect todays_work().map(it => it.series) == ["wages"]
    expect planned("trade/2027-02") == march(25) and planned("wages/2027-02") == march(3)

    put("trade", Monthly { hours: 40, regular_day: on_day(3) })
    put("wages", Monthly { regular_day: on_day(25) })
    expect todays_work().map(it => it.series) == ["trade"]
    expect planned("trade/2027-02") == march(8) and planned("wages/2027-02") == march(25)
  })
}

// A tie goes to the series whose name comes first.
test "a release with no regular date is wanted by the last day of the next period" with scenarios {
  (name, regular_day, first) = each(
    ("trade", `{"day":30}`, "trade"),
    ("trade", `{"day":31}`, "rents"),
    ("prices", `{"day":31}`, "prices"),
    ("prices", `{"day":1,"months_after":2}`, "rents"),
  )
  with_bo(() => {
    put("rents", Monthly {})
    put(name, Monthly { regular_day })
    expect todays_work().map(it => it.series) == [first]
  })
}

test "a margin or a regular day moves no announced date, and a new one ignores the regular day"
    with scenarios {
  with_prices_promised(() => {
    calendar = anonymous().get("/calendar").body
    put("prices", Monthly { ..surveyed, margin: 30, regular_day: on_day(25) })
    expect_date("prices", "promised", 8, in_hand: 3)
    expect dates_in(drafted_notices()).is_empty() and anonymous().get("/calendar").body == calendar

    put("prices", Monthly { ..surveyed, regular_day: on_day(25) })
    tell_of("survey", "expected", 5)
    expect dates_in(drafted_notices()) == ["prices/2027-02 2027-03-12"]
    expect in_plan("prices").regular_date == march_date(25)
  })
}

test "a regular date allows for closures that have passed, or that outlast the plan"
    with scenarios {
  with_bo(() => {
    put("prices", Monthly { regular_day: on_day(5) })
    close_office(march(5), march(5))
    go_to("2027-03-15T08:10:00Z")
    expect in_plan("prices").regular_date == march_date(8)
      and planned("prices/2027-02") == march(16)

    put("prices", Monthly { regular_day: on_day(25) })
    close_office(march(22), "2031-01-03")
    expect in_plan("prices").status == "blocked"
    expect in_plan("prices").regular_date == Date.of(2031, 1, 6)
    close_office("2031-01-06", "9999-12-31")
    expect in_plan("prices").status == "blocked" and in_plan("prices").regular_date is none
  })
}

test "the offers up to a day can be sent straight back, even after a withdrawal" with scenarios {
  with_bo(() => {
    put("prices", three_months())
    first = `{"series":"prices","period":"2027-02","date":"2027-03-22"}`
    second = `{"series":"prices","period":"2027-03","date":"2027-04-20"}`
    expect offers("2027-04-20").json_at("notices") == "[{first},{second}]"
    expect offers("2027-04-19").json_at("notices") == "[{first}]"
    expect anonymous().get("/plan/offers?through=2027-04-20").status() == 401
    expect anonymous().get("/calendar").int_at("releases.size") == 0

    send_back(offers("2027-04-20"))
    expect in_plan("prices").status == "promised" and in_plan("prices/2027-03").status == "promised"
    expect dates_in(offers("2027-04-20")).is_empty()

    expect announce([notice("prices/2027-03", none, "It's in doubt.")]).status() == 201
    again = offers("2027-04-20")
    expect dates_in(again) == ["prices/2027-03 2027-04-20"]
    expect again.text_at("notices.0.reason") == "A new date has been set."
    send_back(again)
    expect in_plan("prices/2027-03").status == "promised"
  })
}

test "offers are in order of date, series name and period, and leave out the other releases"
    with scenarios {
  with_prices_promised(() => {
    tell_of("survey", "expected", 5)
    put("wages", Monthly { margin: 10, last_period: "2027-03" })
    put("rents", Monthly { depends_on: "wages", last_period: "2027-03" })
    put("trade", Monthly { depends_on: "prices" })
    enter("/series/visitors", Monthly {}.body("T").replace("figures", "unknown"))
    close_office(march(2), "2027-04-01")
    enter("/releases/wages/2027-03/tasks/all", `{"hours_left":0,"hours_today":0}`)
    expect dates_in(offers("9999-12-31")) == [
      "trade/2027-02 2027-04-08",
      "rents/2027-02 2027-04-16",
      "rents/2027-03 2027-04-16",
      "wages/2027-02 2027-04-16",
      "wages/2027-03 2027-04-16",
    ]
  })
}

test "offers need a day to go through" with scenarios {
  with_bo(() => {
    for query in ["", "?through=", "?through=soon", "?through=2027-02-30"] {
      expect signed_in("bo").get("/plan/offers{query}").status() == 400
    }
  })
}
