import server/scenarios { Reply, anonymous, day, move_clock }
import ./helpers/replies { drafted_notices, drafted_reason, planned }
import ./helpers/requests { add_series, announce, bo_is_away, enter, notice, promise, send_back }
import ./helpers/scenes { march, set_up_office, signed_in, with_office, with_server }

// Announces the soonest dates for the first quarter's releases, and for April's prices.
fn set_up_promises() {
  set_up_office()
  names = ["cpi/2027-02", "cpi/2027-03", "gdp/2027-Q1", "cpi/2027-04"]
  expect announce(names.map(name => notice(name, planned(name)))).status() == 201
  expect drafted_notices().int_at("notices.size") == 0
}

fn report_march(news: Str) {
  expect signed_in("bo").put("/sources/prices/2027-03", news).status() == 200
}

test "a late survey puts the dates that depend on it at risk, and no others" with scenarios {
  with_server(() => {
    set_up_promises()
    report_march(`{"status":"expected","date":"2027-04-12"}`)

    late = "The data from Price survey for 2027-03 is late."
    follows = "This release depends on Consumer prices for 2027-03, which is behind schedule."
    expect drafted_notices().json_at("notices")
      == """
        [\{"series":"cpi","period":"2027-03","was":"2027-04-09","date":"2027-04-16","reason":"{late}"},
        \{"series":"gdp","period":"2027-Q1","was":"2027-04-16","date":"2027-04-23","reason":"{late} {follows}"}]
        """.replace("\n", "")

    plan = signed_in("bo").get("/plan")
    for at, status in ["promised", "at_risk", "at_risk", "promised", "proposed"] {
      expect plan.text_at("releases.{at}.status") == status
    }

    expect plan.text_at("releases.2.announced") == "2027-04-16"
    expect plan.text_at("releases.2.late_input.source") == "prices"

    // Nothing is public until the chief sends it.
    expect anonymous().get("/calendar/cpi/2027-03").text_at("date") == "2027-04-09"
    send_back(drafted_notices())
    expect anonymous().get("/calendar/cpi/2027-03").text_at("history.1.reason") == late
    expect drafted_notices().int_at("notices.size") == 0
  })
}

test "a draft goes away if the survey comes in time after all" with scenarios {
  with_server(() => {
    set_up_promises()
    report_march(`{"status":"expected","date":"2027-04-12"}`)
    report_march(`{"status":"expected","date":"2027-04-02"}`)
    expect drafted_notices().int_at("notices.size") == 0
  })
}

test "data with no date withdraws every date that depends on it" with scenarios {
  with_server(() => {
    set_up_promises()
    report_march(`{"status":"unknown"}`)
    expect drafted_notices().int_at("notices.size") == 3
    for at in 0..3 {
      expect drafted_notices().json_at("notices.{at}.date") == "null"
    }

    send_back(drafted_notices())
    expect anonymous().get("/calendar/gdp/2027-Q1").text_at("status") == "withdrawn"
  })
}

test "a draft keeps its reason while other dates are announced" with scenarios {
  with_server(() => {
    set_up_promises()
    report_march(`{"status":"expected","date":"2027-04-12"}`)
    before = drafted_notices().body
    expect announce([notice("cpi/2027-05", planned("cpi/2027-05"))]).status() == 201
    expect drafted_notices().body == before
  })
}

test "a draft doesn't blame data that's on time, or say who is away" with scenarios {
  with_server(() => {
    set_up_promises()
    bo = signed_in("bo")
    _ = bo.post("/absences", `{"person":"bo","from":"2027-03-08","through":"2027-03-12"}`)
    expect drafted_notices().int_at("notices.size") == 1
    expect drafted_notices().text_at("notices.0.reason") == "More time is needed to prepare it."

    _ = bo.put("/sources/prices/2027-02", `{"status":"arrived","date":"2027-03-01"}`)
    move_clock(day * 11)
    expect drafted_notices().text_at("notices.0.reason") == "It wasn't ready on the announced date."
  })
}

// Only Bo can do prices, and only Cy can do wages, which depends on it.
fn with_prices_and_wages(scene: fn()) {
  with_office(["bo"], () => {
    enter("/people/cy", `{"skills":["wages"]}`)
    add_series("prices", [8])
    enter(
      "/series/wages",
      `
        {"title":"Wages","first_period":"2027-02","last_period":"2027-02",
        "depends_on":[{"series":"prices"}],"tasks":[{"name":"all","skill":"wages","hours":24}]}
        `,
    )
    promise([("prices", 5), ("wages", 5)])
    scene()
  })
}

const more_time = "More time is needed to prepare it."
const prices_are_behind = "This release depends on prices for 2027-02, which is behind schedule."

test "a release that keeps its date isn't called behind schedule" with scenarios {
  with_prices_and_wages(() => {
    _ = bo_is_away(1)
    expect drafted_notices().int_at("notices.size") == 1
      and drafted_notices().text_at("notices.0.date") == march(8)
    expect drafted_reason("wages") == more_time

    for away in 2..=4 { _ = bo_is_away(away) }
    expect planned("prices/2027-02") == march(8) and planned("wages/2027-02") == march(11)
    expect drafted_reason("prices") == more_time and drafted_reason("wages") == prices_are_behind
  })
}

test "a release that's promised is behind schedule if it was ever put off or withdrawn"
    with scenarios {
  (moves, reason): (List<Int?>, Str) =
    each(([4], more_time), ([3, 4], prices_are_behind), ([none, 5], prices_are_behind))
  with_prices_and_wages(() => {
    for move in moves {
      var notices: List<Text> = [notice("prices/2027-02", move.map(it => march(it)), "Why.")]
      if moves.has(none) {
        notices.push(notice("wages/2027-02", move.map(it => march(it)), "Why."))
      }

      expect announce(notices).status() == 201
    }

    _ = bo_is_away(1)
    expect drafted_notices().int_at("notices.size") == 1 and drafted_reason("wages") == reason
  })
}
