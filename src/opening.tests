import random
import server/scenarios {
  Reply, anonymous, becomes_true, consistently, day, kill, move_clock, start,
}
import ./helpers/replies { drafted_notices, planned }
import ./helpers/requests { announce, get_ready, notice, send_back }
import ./helpers/scenes { cpi, gdp, go_to, set_up_office, signed_in, with_server }

fn is_public(name: Str) -> Bool { anonymous().get("/bulletins/{name}").status() == 200 }

fn opens(name: Str) -> Bool { becomes_true(5s, () => is_public(name)) }

fn stays_closed(name: Str) -> Bool { consistently(5s, () => not is_public(name)) }

// February's and March's prices, and the accounts that depend on both, are all due on one morning.
fn set_up_one_morning() {
  set_up_office()
  names = ["cpi/2027-02", "cpi/2027-03", "gdp/2027-Q1"]
  expect announce(names.map(name => notice(name, "2027-04-20"))).status() == 201
}

test "an approved bulletin opens at its announced time, and is then final" with scenarios {
  with_server(() => {
    set_up_office()
    expect announce([notice("cpi/2027-02", "2027-03-11")]).status() == 201
    get_ready("cpi/2027-02")
    go_to("2027-03-11T08:59:50Z")
    expect stays_closed("cpi/2027-02")
    expect anonymous().get("/bulletins").int_at("bulletins.size") == 0
    expect becomes_true(7s, () => is_public("cpi/2027-02"))

    bulletin = anonymous().get("/bulletins/cpi/2027-02")
    expect bulletin.text_at("bulletin.figures.0.value") == "2.40"
    expect bulletin.text_at("opened_at").starts_with("2027-03-11T09:00:00")
    expect anonymous().get("/bulletins").text_at("bulletins.0.headline") == "News of cpi/2027-02"
    expect anonymous().get("/calendar/cpi/2027-02").text_at("status") == "published"
    expect planned("cpi/2027-02") == "not in the plan"

    ann = signed_in("ann")
    rewrite = ann.put("/releases/cpi/2027-02/draft", `{"headline":"H","text":"T","revision":"1"}`)
    expect rewrite.status() == 409 and rewrite.text_at("error") == "published"
    expect not bulletin.contains("revision")
    expect ann.delete("/releases/cpi/2027-02/approval").status() == 404
    expect announce([notice("cpi/2027-02", "2027-03-18", "Too late.")]).status() == 409
    move_clock(-day)
    expect is_public("cpi/2027-02")
  })
}

test "a bulletin waits for those that it depends on, and follows them that day" with scenarios {
  with_server(() => {
    set_up_one_morning()
    for name in ["gdp/2027-Q1", "cpi/2027-03"] { get_ready(name) }
    go_to("2027-04-20T15:00:00Z")
    expect stays_closed("gdp/2027-Q1") and stays_closed("cpi/2027-03")

    get_ready("cpi/2027-02")
    expect opens("gdp/2027-Q1") and is_public("cpi/2027-03") and is_public("cpi/2027-02")
  })
}

test "a bulletin that misses its day stays closed until it has a new date" with scenarios {
  with_server(() => {
    set_up_one_morning()
    for name in ["gdp/2027-Q1", "cpi/2027-03"] { get_ready(name) }
    go_to("2027-04-21T10:00:00Z")
    get_ready("cpi/2027-02")
    expect stays_closed("cpi/2027-02")

    // Nor does it slip out if it stops depending on what held it up.
    alone = gdp.replace(`{"series":"cpi"}`, "")
    expect signed_in("bo").put("/series/gdp", alone).status() == 200
    expect stays_closed("gdp/2027-Q1")

    send_back(drafted_notices())
    go_to("2027-04-22T09:00:00Z")
    expect opens("gdp/2027-Q1") and opens("cpi/2027-03")
  })
}

test "bulletins that were ready open after an outage, however long" with scenarios {
  with_server(() => {
    set_up_one_morning()
    for name in ["gdp/2027-Q1", "cpi/2027-03", "cpi/2027-02"] { get_ready(name) }
    kill()
    move_clock(day * 60)
    start([])
    expect opens("gdp/2027-Q1")
  })
}

test "a bulletin follows its date when that moves, and stays closed if it's held back"
    with scenarios {
  with_server(() => {
    set_up_office()
    expect announce([notice("cpi/2027-02", "2027-03-11")]).status() == 201
    get_ready("cpi/2027-02")
    change = each("sooner", "later", "no date", "no approval")
    reply = match change {
      "sooner" => announce([notice("cpi/2027-02", "2027-03-04", "It's ready.")])
      "later" => announce([notice("cpi/2027-02", "2027-03-12", "More checks.")])
      "no date" => announce([notice("cpi/2027-02", none, "More checks.")])
      else => signed_in("ann").delete("/releases/cpi/2027-02/approval")
    }

    expect reply.status() < 300

    go_to("2027-03-04T09:00:00Z")
    expect opens("cpi/2027-02") == (change == "sooner")
    go_to("2027-03-11T09:00:00Z")
    expect opens("cpi/2027-02") == (change == "sooner")
    go_to("2027-03-12T09:00:00Z")
    expect opens("cpi/2027-02") == (change is "sooner" | "later")
  })
}

// February's prices and wages are finished, and prices is approved and announced for the 8th.
fn set_up_prices_and_wages() {
  set_up_office()
  expect signed_in("bo").put("/series/wages", cpi).status() == 200
  for task in ["compile", "write"] {
    path = "/releases/wages/2027-02/tasks/{task}"
    expect signed_in("bo").put(path, `{"hours_left":0,"hours_today":0}`).status() == 200
  }

  get_ready("cpi/2027-02")
  dates = [notice("wages/2027-02", "2027-03-02"), notice("cpi/2027-02", "2027-03-08")]
  expect announce(dates).status() == 201
}

fn let_prices_depend(on_wages: Bool) -> Reply {
  fed = cpi.replace(`"tasks"`, `"depends_on":[{"series":"wages"}],"tasks"`)
  signed_in("bo").put("/series/cpi", if on_wages { fed[..] } else { cpi })
}

test "a bulletin that misses its day doesn't open on a date that it used to have" with scenarios {
  with_server(() => {
    set_up_prices_and_wages()
    expect let_prices_depend(on_wages: true).status() == 200
    expect announce([notice("cpi/2027-02", "2027-03-02", "It's ready.")]).status() == 201
    go_to("2027-03-03T10:00:00Z")
    expect let_prices_depend(on_wages: false).status() == 200
    go_to("2027-03-08T09:00:00Z")
    expect stays_closed("cpi/2027-02")
  })
}

type Change = depend | stop_depending | move | withdraw_approval | approve_again

// The server stays up, so a bulletin has just its own day on which to open.
test "whatever changes, a bulletin opens if it's ready on its day, and on no other" (seed: Int)
    with scenarios {
  var rng = random.new(seed), changes = List<(Int, Change)>()
  for change in Change.all {
    // A move is to the next day, which has to be a weekday while it waits for wages.
    last_day = if change is :move { 4 } else { 7 }
    if rng.chance(0.8) { changes.push((rng.between(1, last_day), change)) }
  }

  with_server(() => {
    set_up_prices_and_wages()
    var due = 8, is_approved = true, depends = false
    for today in 1..=9 {
      for (_, change) in changes.filter(((on, _)) => on == today) {
        match change {
          :depend | :stop_depending => {
            depends = change is :depend
            expect let_prices_depend(on_wages: depends).status() == 200
          }
          :move => {
            due = today + 1
            expect announce([notice("cpi/2027-02", "2027-03-0{due}", "Why.")]).status() == 201
          }
          :withdraw_approval | :approve_again => {
            expect signed_in("ann").delete("/releases/cpi/2027-02/approval").status() == 204
            is_approved = change is :approve_again
            if is_approved { get_ready("cpi/2027-02") }
          }
        }
      }

      // Wages is never approved. The next day's changes come before the release time.
      go_to("2027-03-0{today}T10:00:00Z")
      is_ready = due == today and is_approved and not depends
      expect opens("cpi/2027-02") == is_ready
      if is_ready { return }
      move_clock(22h)
    }
  })
}
