import server/scenarios { Reply, anonymous, day, move_clock, power_loss, start, wait }
import ./helpers/requests {
  add_series, announce, finish_tasks, get_ready, notice, promise, rewrite_series, save_draft,
  send_approval,
}
import ./helpers/scenes {
  cpi, go_to, march, set_up_office, signed_in, with_server, with_utc_office,
}

test "every announced date stays in the history, with the reason for each change" with scenarios {
  with_server(() => {
    set_up_office()
    expect anonymous().get("/calendar/cpi/2027-02").status() == 404
    expect announce([notice("cpi/2027-02", "2027-03-11")]).status() == 201
    expect announce([notice("cpi/2027-02", none, "A storm cut the cable.")]).status() == 201
    expect anonymous().get("/calendar").text_at("releases.0.status") == "withdrawn"
    expect announce([notice("cpi/2027-02", "2027-03-18", "It's mended.")]).status() == 201

    power_loss()
    start([])
    entry = anonymous().get("/calendar/cpi/2027-02")
    expect entry.text_at("title") == "Consumer prices" and entry.text_at("status") == "scheduled"
    expect entry.text_at("date") == "2027-03-18" and entry.int_at("history.size") == 3
    for at, (date, reason) in [
      (`"2027-03-11"`, "null"),
      ("null", `"A storm cut the cable."`),
      (`"2027-03-18"`, `"It's mended."`),
    ] {
      expect entry.json_at("history.{at}.date") == date
      expect entry.json_at("history.{at}.reason") == reason
    }

    move_clock(day * 18)
    expect anonymous().get("/calendar/cpi/2027-02").text_at("status") == "overdue"
  })
}

test "the calendar is in order of date, and the notices have the latest change first"
    with scenarios {
  with_server(() => {
    set_up_office()
    dates = [
      ("gdp/2027-Q1", "2027-04-16"),
      ("cpi/2027-03", "2027-04-09"),
      ("cpi/2027-02", "2027-03-11"),
    ]
    expect announce(dates.map(((name, date)) => notice(name, date))).status() == 201

    first = anonymous().get("/calendar?limit=2")
    expect first.text_at("releases.0.period") == "2027-02" and first.int_at("releases.size") == 2
    rest = anonymous().get("/calendar?limit=2&cursor={first.text_at("next")}")
    expect rest.text_at("releases.0.series") == "gdp" and rest.json_at("next") == "null"
    expect anonymous().get("/calendar?from=2027-04-09").int_at("releases.size") == 2

    expect anonymous().get("/notices").int_at("releases.size") == 0
    expect announce([notice("gdp/2027-Q1", "2027-04-20", "More checks.")]).status() == 201
    move_clock(1h)
    expect announce([notice("cpi/2027-02", "2027-03-12", "More checks.")]).status() == 201
    notices = anonymous().get("/notices")
    expect notices.int_at("releases.size") == 2 and notices.text_at("releases.0.series") == "cpi"
  })
}

test "the release time is the office's, and is fixed when the date is announced" with scenarios {
  with_server(settings: ["TIME_ZONE=Pacific/Fiji", "RELEASE_TIME=10:30"], () => {
    set_up_office()
    expect announce([notice("cpi/2027-02", "2027-03-11")]).status() == 201
    power_loss()
    start(["RELEASE_TIME=06:00"])
    expect anonymous().get("/calendar/cpi/2027-02").text_at("opens_at")
      == "2027-03-10T22:30:00.000Z"
  })
}

test "a change of time zone moves no moment that's already announced" with scenarios {
  with_utc_office(["bo"], () => {
    for name in ["a", "b"] { add_series(name, [8]) }
    promise([("a", 5)])
    go_to("2027-03-01T20:10:00Z")
    start(["TIME_ZONE=Pacific/Pago_Pago"])
    promise([("b", 5)])
    expect anonymous().get("/calendar/a/2027-02").text_at("opens_at") == "2027-03-05T09:00:00.000Z"
    expect anonymous().get("/calendar/b/2027-02").text_at("opens_at") == "2027-03-05T20:00:00.000Z"
  })
}

test "the calendar has a series' title as it was at the latest announcement" with scenarios {
  with_utc_office(["bo"], () => {
    add_series("a", [8])
    rewrite_series("a", `"title":"a"`, `"title":"A"`)
    promise([("a", 5)])
    rewrite_series("a", `"title":"A"`, `"title":"Prices"`)
    expect anonymous().get("/calendar/a/2027-02").text_at("title") == "A"
    expect announce([notice("a/2027-02", march(8), "More checks.")]).status() == 201
    expect anonymous().get("/calendar/a/2027-02").text_at("title") == "Prices"
  })
}

const some_releases = ["cpi/2027-03", "gdp/2027-Q1", "cpi/2027-04"]  // The last has no date.

type Which = Int where 0 <= it <= 2

type OfficeWork =
  | write(Which)
  | approve(Which)
  | withdraw_approval(Which)
  | hear_of_delay
  | take_leave
  | lose_a_skill
  | rename_series
  | add_series
  | pass_a_day

type SomeWork = List<OfficeWork> where it.size <= 12

fn write_in_secret(name: Str) -> Reply {
  draft = signed_in("ann").get("/releases/{name}/draft")
  seen = if draft.status() == 200 { some(draft.text_at("revision")) } else { none }
  save_draft("ann", name, "Secret", seen)
}

// The office may be refused, as when it rewrites an approved draft.
fn OfficeWork.carry_out(self) {
  ann = signed_in("ann")
  reply = match self {
    :write(which) => write_in_secret(some_releases[which])
    :approve(which) => {
      finish_tasks(some_releases[which])
      _ = write_in_secret(some_releases[which])
      send_approval(
        some_releases[which],
        ann.get("/releases/{some_releases[which]}/draft").text_at("revision"),
      )
    }
    :withdraw_approval(which) => ann.delete("/releases/{some_releases[which]}/approval")
    :hear_of_delay => ann.put("/sources/prices/2027-03", `{"status":"unknown"}`)
    :take_leave => ann.post("/absences", `{"from":"2027-03-15","through":"2027-05-15"}`)
    :lose_a_skill => ann.put("/people/cy", `{"skills":[]}`)
    :rename_series => ann.put("/series/cpi", cpi.replace("Consumer", "Secret"))
    :add_series => ann.put("/series/wages", cpi)
    :pass_a_day => return move_clock(day)
  }

  expect reply.status() < 300 or self is :write(_) | :withdraw_approval(_)
}

fn public_replies() -> List<Text> {
  var paths: List<Text> = [
    "/calendar", "/calendar?limit=1", "/calendar?from=2027-04-10", "/notices", "/bulletins",
  ]
  for name in ["cpi/2027-02", "cpi/2027-03", "cpi/2027-04", "gdp/2027-Q1", "wages/2027-02"] {
    paths.extend(["/calendar/{name}", "/bulletins/{name}"])
  }

  paths.map(path => {
    reply = anonymous().get(path)
    "{reply.status()} {reply.body}"
  })
}

// That the public routes read only the public record is proved. This is about what gets into it.
test "nothing that the office does shows, until a date is announced or a bulletin is due" (
  work: SomeWork,
  are_overdue: Bool,
) with scenarios {
  set_time_limit(2m)
  with_server(() => {
    set_up_office()
    dates = [
      ("cpi/2027-02", "2027-03-11"),
      ("cpi/2027-03", "2027-04-09"),
      ("gdp/2027-Q1", "2027-04-16"),
    ]
    expect announce(dates.map(((name, date)) => notice(name, date))).status() == 201
    expect announce([notice("gdp/2027-Q1", "2027-04-19", "More checks.")]).status() == 201
    get_ready("cpi/2027-02")
    go_to(if are_overdue { "2027-04-20T00:00:00Z" } else { "2027-03-12T00:00:00Z" })
    wait(3s)
    expect anonymous().get("/bulletins/cpi/2027-02").status() == 200

    seen = public_replies()
    for step in work {
      step.carry_out()
      wait(3s)
      expect public_replies() == seen
    }
  })
}
