// The server, the clock and the offices that scenes begin with. A scene starts on Monday
// 2027-03-01 at 09:00 UTC.
//
// This folder has every helper that test files share, and no tests.
import time { Date, TimeOfDay }
import zone { Zone }
import server/scenarios { TestClient, as_user, kill, move_clock, start, wait }
import ../main
import ../office { Office }
import ../period { Period }
import ../series { ReleaseId }
import ./requests { add_series, add_source, enter, promise }

// Ann is the chief, and Bo and Cy are the other statisticians.
pub fn with_server(settings: List<Text> = [], autostart: Bool = true, scene: fn()) {
  tokens: List<Text> = [
    "CHIEF_TOKENS=ann:ann-0123456789abcdef",
    "STAFF_TOKENS=bo:bo-0123456789abcdef,cy:cy-0123456789abcdef",
  ]
  scenarios.run(main.main, autostart, tokens + settings, scene)
}

// With this, a whole day's work fits between the start of a scene and closing time.
pub const closes_at_six: List<Text> = ["CLOSING_TIME=18:00"]

pub fn signed_in(name: Str) -> TestClient {
  as_user(name).with_header("authorization", "Bearer {name}-0123456789abcdef")
}

pub fn now() -> Moment { Moment.from_ms(scenarios.checkpoint().at) }

// The 32nd is April 1st.
pub fn march_date(day: Int) -> Date {
  Date.of(2027, 2, 28)?.plus_days(day) else panic("that's a date")
}

pub fn march(day: Int) -> Text { "{march_date(day)}" }

pub fn day_of_march(date: Date) -> Int { time.days_between(march_date(0), date) }

pub fn go_to(moment: Str, early_by: Duration = 0s) {
  move_clock((time.parse(moment) else panic("that's a moment")) - early_by - now())
}

// Moves to ten past that hour, on that day of March, in the `usual_zone`.
pub fn go_past(day: Int, hour: Int) { go_to("{march(day)}T{hour.zero_pad(2)}:10:00-01:00") }

// Moves to ten past eight, with the server's jobs having run that day.
pub fn begin_the_day(day: Int) {
  go_past(day, 7)
  wait(1h, jumps: 2)
}

pub fn pass_the_night(time: Duration, restarts: Bool) {
  if restarts { kill() }
  move_clock(time)
  if restarts { start([]) }
}

// Reads a release as it's written in a path, as in cpi/2027-02.
pub fn release(text: Str) -> ReleaseId {
  (series, period) = text.cut('/')
  ReleaseId { series, period: Period.read(period else "") else panic("that's a release") }
}

pub const cpi = `
  {"title":"Consumer prices","first_period":"2027-02","tasks":[
  {"name":"compile","skill":"prices","hours":16,"inputs":[{"source":"prices"}]},
  {"name":"write","skill":"writing","hours":8}]}
  `

pub const gdp = `
  {"title":"National accounts","first_period":"2027-Q1",
  "depends_on":[{"series":"cpi"}],"tasks":[{"name":"balance","skill":"accounts","hours":40}]}
  `

// A monthly price survey feeds the consumer price index, which feeds the quarterly accounts.
pub fn set_up_office() {
  for (path, body) in [
    ("/people/ann", `{"skills":["writing"]}`),
    ("/people/bo", `{"skills":["prices"]}`),
    ("/people/cy", `{"skills":["accounts"]}`),
    ("/sources/prices", `{"title":"Price survey","frequency":"monthly","usual_delay_days":5}`),
    ("/series/cpi", cpi),
    ("/series/gdp", gdp),
  ] {
    expect signed_in("bo").put(path, body).status() == 200
  }
}

// In this zone, the scene begins on Monday the 1st at 08:00.
pub const usual_zone: Str = "Etc/GMT+1"

// Everyone has the one skill that `add_series` asks for, and a survey is due on the 1st. Unlike
// those of `set_up_office`, this office's series each cover just one period.
pub fn with_office(people: [Str], zone: Str = usual_zone, settings: List<Text> = [], scene: fn()) {
  with_server(settings + ["TIME_ZONE={zone}"], () => {
    for person in people { enter("/people/{person}", `{"skills":["figures"]}`) }
    add_source("survey", "Price survey", usual_delay_days: 1)
    scene()
  })
}

// That office, with the default settings, on Monday the 1st at 08:10.
pub fn with_utc_office(people: [Str], scene: fn()) {
  with_office(people, "UTC", () => {
    go_to("2027-03-01T08:10:00Z")
    scene()
  })
}

// The default settings, for a test that runs no server.
pub fn utc_office() -> Office {
  nine = TimeOfDay { hour: 9, minute: 0, second: 0, ms: 0 }
  Office { zone: Zone.new_utc(), release_time: nine, closing_time: TimeOfDay { ..nine, hour: 17 } }
}

// Wages and rents both depend on prices, which waits for the survey. Bo has no day to spare.
pub fn with_small_office(wages_on: Int = 4, scene: fn()) {
  with_office(["bo"], () => {
    add_series("prices", [8], sources: ["survey"])
    add_series("wages", [8], depends_on: ["prices"])
    add_series("rents", [8], depends_on: ["prices"])
    promise([("prices", 3), ("wages", wages_on), ("rents", 5)])
    scene()
  })
}

pub data Hours {
  accounts: List<Int> = [20, 20],
  prices: List<Int> = [28],
  visitors: List<Int> = [20, 6],
}

// All three are promised for the 10th, and two of them wait for the survey.
pub fn with_office_of_two(hours: Hours = Hours {}, scene: fn()) {
  with_office(["bo", "cy"], () => {
    add_series("accounts", hours.accounts, sources: ["survey"])
    add_series("prices", hours.prices, sources: ["survey"])
    add_series("visitors", hours.visitors)
    promise([("accounts", 10), ("prices", 10), ("visitors", 10)])
    scene()
  })
}
