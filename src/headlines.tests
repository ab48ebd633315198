// Headlines in the calendar, in an office where Bo works alone.
import json
import server/scenarios { anonymous, kill, start, wait }
import ./helpers/requests { announce, enter, notice, send_approval, write_draft }
import ./helpers/scenes { go_to, signed_in, with_server }

const february = "prices/2027-02"
const rose = "Prices rose 2.4%"

const prices = `
  {"title":"Consumer prices","first_period":"2027-02","last_period":"2027-03",
  "tasks":[{"name":"all","skill":"figures","hours":8}]}
  `

// It's Monday the 1st at 08:10. February's prices are finished, and announced for the 3rd.
fn with_prices(scene: fn()) {
  with_server(() => {
    go_to("2027-03-01T08:10:00Z")
    enter("/people/bo", `{"skills":["figures"]}`)
    enter("/series/prices", prices)
    finish(february)
    expect announce([notice(february, "2027-03-03")]).status() == 201
    scene()
  })
}

fn finish(name: Str) {
  enter("/releases/{name}/tasks/all", `{"hours_left":0,"hours_today":0}`)
}

fn approve(name: Str, headline: Str) {
  expect send_approval(name, write_draft(name, headline)).status() == 204
}

// Goes to 09:10 on that day, and lets whatever is due open.
fn go_to_morning(date: Str) {
  go_to("{date}T09:10:00Z")
  wait(3s)
}

// Every route that has the release shows it this way, with a token or without.
fn expect_shown(name: Str, status: Str, headline: Str?) {
  for reader in [anonymous(), signed_in("bo"), signed_in("ann")] {
    entry = reader.get("/calendar/{name}")
    expect entry.text_at("status") == status
    expect entry.json_at("headline") == (headline.map(text => json.quote(text)) else "null")
    expect reader.get("/calendar").body.contains(entry.body)
    expect reader.get("/notices").body.contains(entry.body) == (entry.int_at("history.size") > 1)
  }
}

test "a release with no draft has a null headline" with scenarios {
  with_prices(() => {
    expect_shown(february, "scheduled", none)
    expect anonymous().get("/calendar/prices/2027-03").status() == 404
  })
}

test "a headline that's never approved is never shown" with scenarios {
  with_prices(() => {
    _ = write_draft(february, rose)
    expect_shown(february, "scheduled", none)
    go_to_morning("2027-03-03")
    expect_shown(february, "overdue", none)
  })
}

test "an opened bulletin's headline is in the calendar, and stays as it is" with scenarios {
  with_prices(() => {
    approve(february, rose)
    go_to_morning("2027-03-03")
    expect_shown(february, "published", rose)
    expect anonymous().get("/bulletins").text_at("bulletins.0.headline") == rose
    expect anonymous().get("/calendar/{february}").text_at("title") == "Consumer prices"

    enter("/series/prices", prices.replace("Consumer prices", "Cost of living"))
    kill()
    start([])
    expect_shown(february, "published", rose)
  })
}

test "the headline is the one that was approved last, character for character" with scenarios {
  with_prices(() => {
    approve(february, rose)
    expect signed_in("ann").delete("/releases/{february}/approval").status() == 204
    expect_shown(february, "scheduled", none)

    corrected = "Prices in Savai‘i rose “only” 2.1%"
    approve(february, corrected)
    go_to_morning("2027-03-03")
    expect_shown(february, "published", corrected)
  })
}

test "a headline isn't trimmed, tidied or cut short" with scenarios {
  headlines: List<Text> = [
    "  Prices  rose\n",
    `"Rose" \ <b>fell</b> & 2%`,
    "Sa\u{304}moa",
    "null",
    "𝛑".repeat(200),
  ]
  headline = each(headlines)
  with_prices(() => {
    approve(february, headline)
    go_to_morning("2027-03-03")
    expect_shown(february, "published", headline)
    expect anonymous().get("/bulletins").text_at("bulletins.0.headline") == headline
  })
}

test "the notices have the headline too" with scenarios {
  with_prices(() => {
    moved = notice(february, "2027-03-04", "The figures need another check.")
    expect announce([moved]).status() == 201
    expect anonymous().get("/notices").json_at("releases.0.headline") == "null"

    approve(february, rose)
    go_to_morning("2027-03-04")
    expect_shown(february, "published", rose)
    notices = anonymous().get("/notices")
    expect notices.text_at("releases.0.headline") == rose
    expect notices.int_at("releases.0.history.size") == 2
    expect notices.text_at("releases.0.history.0.date") == "2027-03-03"
    expect notices.text_at("releases.0.history.1.date") == "2027-03-04"
  })
}

test "each page of the calendar has its own releases' headlines" with scenarios {
  with_prices(() => {
    approve(february, rose)
    expect announce([notice("prices/2027-03", "2027-04-06")]).status() == 201
    go_to_morning("2027-03-03")

    first = anonymous().get("/calendar?limit=1")
    expect first.text_at("releases.0.period") == "2027-02"
    expect first.text_at("releases.0.headline") == rose
    rest = anonymous().get("/calendar?limit=1&cursor={first.text_at("next")}")
    expect rest.text_at("releases.0.period") == "2027-03"
    expect rest.json_at("releases.0.headline") == "null"
  })
}

test "an approved headline isn't shown before its announced time" with scenarios {
  with_prices(() => {
    approve(february, rose)
    expect_shown(february, "scheduled", none)
    go_to("2027-03-03T08:59:50Z")
    wait(5s)
    expect_shown(february, "scheduled", none)
    wait(7s)
    expect_shown(february, "published", rose)
  })
}

test "an approved headline isn't shown once its date is put off or withdrawn" with scenarios {
  (date, status) = each((some("2027-03-04"), "scheduled"), (none, "withdrawn"))
  with_prices(() => {
    approve(february, rose)
    expect announce([notice(february, date, "More checks.")]).status() == 201
    go_to_morning("2027-03-03")
    expect_shown(february, status, none)
  })
}

test "the headline of a bulletin that missed its day waits for its new date" with scenarios {
  with_prices(() => {
    go_to_morning("2027-03-04")
    approve(february, rose)
    wait(3s)
    expect_shown(february, "overdue", none)

    expect announce([notice(february, "2027-03-05", "It's ready.")]).status() == 201
    go_to_morning("2027-03-05")
    expect_shown(february, "published", rose)
  })
}

test "a headline waits for the releases that its bulletin depends on" with scenarios {
  with_prices(() => {
    march = "prices/2027-03"
    both = [notice(february, "2027-04-06", "More checks."), notice(march, "2027-04-06")]
    expect announce(both).status() == 201
    finish(march)
    approve(march, "Prices fell 0.3%")
    go_to_morning("2027-04-06")
    expect_shown(march, "overdue", none)

    approve(february, rose)
    wait(3s)
    expect_shown(february, "published", rose)
    expect_shown(march, "published", "Prices fell 0.3%")
  })
}

fn first_page_sizes() -> List<Int> {
  ["/calendar", "/notices"].map(path => anonymous().get(path).int_at("releases.size"))
}

// The store ends a page early if its rows are large, as these long reasons make them.
test "headlines don't change where a page ends" with scenarios {
  set_time_limit(2m)
  with_prices(() => {
    names = List.filled_by(99, at => "series-{at}/2027-02")
    for at, name in names {
      enter("/series/series-{at}", prices)
      finish(name)
      approve(name, "𝛑".repeat(200))
    }

    for date in ["2027-03-05", "2027-03-04", "2027-03-03"] {
      expect announce(names.map(name => notice(name, date, "𝛑".repeat(1000)))).status() == 201
    }

    sizes = first_page_sizes()
    expect sizes.all(size => size < names.size)
    go_to_morning("2027-03-03")
    expect anonymous().get("/bulletins").int_at("bulletins.size") == names.size
    expect first_page_sizes() == sizes
  })
}
