import server/scenarios { anonymous, day, move_clock, power_loss, start }
import ./scenes { announce, notice, set_up_office, with_server }

test "every announced date stays in the history, with the reason for each change" with scenarios {
  with_server(() => {
    set_up_office()
    expect anonymous().get("/calendar/cpi/2027-02").status() == 404
    expect announce([notice("cpi/2027-02", "2027-03-11")]).status() == 201
    expect announce([notice("cpi/2027-02", none, "A storm cut the cable.")]).status() == 201
    expect anonymous().get("/calendar").text_at("releases.0.status") == "withdrawn"
    expect announce([notice("cpi/2027-02", "2027-03-18", "It's mended.")]).status() == 201

    power_loss()
    start([])
    entry = anonymous().get("/calendar/cpi/2027-02")
    expect entry.text_at("title") == "Consumer prices" and entry.text_at("status") == "scheduled"
    expect entry.text_at("date") == "2027-03-18" and entry.int_at("history.size") == 3
    for at, (date, reason) in [
      (`"2027-03-11"`, "null"),
      ("null", `"A storm cut the cable."`),
      (`"2027-03-18"`, `"It's mended."`),
    ] {
      expect entry.json_at("history.{at}.date") == date
      expect entry.json_at("history.{at}.reason") == reason
    }

    move_clock(day * 18)
    expect anonymous().get("/calendar/cpi/2027-02").text_at("status") == "overdue"
  })
}

test "the calendar is in order of date, and the notices have the latest change first"
    with scenarios {
  with_server(() => {
    set_up_office()
    dates = [
      ("gdp/2027-Q1", "2027-04-16"),
      ("cpi/2027-03", "2027-04-09"),
      ("cpi/2027-02", "2027-03-11"),
    ]
    expect announce(dates.map(((name, date)) => notice(name, date))).status() == 201

    first = anonymous().get("/calendar?limit=2")
    expect first.text_at("releases.0.period") == "2027-02" and first.int_at("releases.size") == 2
    rest = anonymous().get("/calendar?limit=2&cursor={first.text_at("next")}")
    expect rest.text_at("releases.0.series") == "gdp" and rest.json_at("next") == "null"
    expect anonymous().get("/calendar?from=2027-04-09").int_at("releases.size") == 2

    expect anonymous().get("/notices").int_at("releases.size") == 0
    expect announce([notice("gdp/2027-Q1", "2027-04-20", "More checks.")]).status() == 201
    move_clock(1h)
    expect announce([notice("cpi/2027-02", "2027-03-12", "More checks.")]).status() == 201
    notices = anonymous().get("/notices")
    expect notices.int_at("releases.size") == 2 and notices.text_at("releases.0.series") == "cpi"
  })
}

test "the release time is the office's, and is fixed when the date is announced" with scenarios {
  with_server(settings: ["TIME_ZONE=Pacific/Fiji", "RELEASE_TIME=10:30"], () => {
    set_up_office()
    expect announce([notice("cpi/2027-02", "2027-03-11")]).status() == 201
    power_loss()
    start(["RELEASE_TIME=06:00"])
    expect anonymous().get("/calendar/cpi/2027-02").text_at("opens_at")
      == "2027-03-10T22:30:00.000Z"
  })
}
