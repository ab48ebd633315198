import random
import server/scenarios { anonymous, move_clock }
import ./helpers/fortnight { Fortnight }
import ./helpers/replies { is_promised, plan, planned, promised }
import ./helpers/requests { add_series, announce, notice, promise }
import ./helpers/scenes { cpi, march, set_up_office, signed_in, with_office, with_server }

test "a date is announced only if a plan meets it" with scenarios {
  with_server(() => {
    set_up_office()
    too_soon = announce([notice("cpi/2027-02", "2027-03-10")])
    expect too_soon.text_at("message")
      == "the soonest date that was found for cpi/2027-02 is 2027-03-11"
    expect announce([notice("cpi/2027-02", "2027-03-15")]).status() == 201
    expect planned("cpi/2027-02") == "2027-03-15"

    _ = signed_in("bo").put("/sources/prices/2027-03", `{"status":"unknown"}`)
    expect announce([notice("cpi/2027-03", "2027-12-01")]).text_at("error") == "no_plan"
  })
}

test "only the chief announces" with scenarios {
  with_server(() => {
    set_up_office()
    body = "\{\"notices\":[{notice("cpi/2027-02", "2027-03-11")}]}"
    expect signed_in("bo").post("/announcements", body).status() == 403
    expect signed_in("ann").post("/announcements", body).status() == 201
  })
}

test "a notice that makes no sense is refused" with scenarios {
  with_server(() => {
    set_up_office()
    expect announce([notice("cpi/2027-02", "2027-03-11")]).status() == 201
    for (wrong, status) in [
      (notice("cpi/2027-02", "2027-03-12"), 400),  // There's no reason.
      (notice("cpi/2027-02", "2027-03-12", " "), 400),
      (notice("cpi/2027-02", "2027-03-11", "The same."), 409),
      (notice("cpi/2027-02", "2027-03-01", "Today."), 400),
      (notice("cpi/2027-02", "9999-12-31", "Never."), 400),
      (notice("cpi/2027-03", none, "It had no date."), 409),
      (notice("cpi/2027-01", "2027-03-11"), 409),
      (`{"series":"cpi","period":"2027-02","reason":"No date."}`, 400),
      (`{"series":"cpi","period":"2027-02","was":"2027-03-10","date":null,"reason":"Stale."}`, 409),
    ] {
      expect announce([wrong]).status() == status
    }

    twice = [notice("cpi/2027-02", "2027-03-12", "Once."), notice("cpi/2027-02", none, "Twice.")]
    expect announce(twice).text_at("field") == "notices[1]"
    expect planned("cpi/2027-02") == "2027-03-11"
  })
}

test "the calendar never has a release before one that it depends on" with scenarios {
  with_server(() => {
    set_up_office()
    (accounts, prices) = (notice("gdp/2027-Q1", "2027-04-16"), notice("cpi/2027-03", "2027-04-09"))
    expect announce([accounts, prices]).text_at("error") == "out_of_order"
    expect announce([accounts, prices, notice("cpi/2027-02", "2027-03-11")]).status() == 201

    later = notice("cpi/2027-03", "2027-04-19", "The basket is being reviewed.")
    expect announce([later]).text_at("message")
      == "gdp/2027-Q1 depends on cpi/2027-03, which would need a date no later than 2027-04-16"
    expect announce([notice("cpi/2027-03", none, "Unsure.")]).text_at("error") == "out_of_order"
    expect announce([later, notice("gdp/2027-Q1", "2027-04-19", "It follows prices.")]).status()
      == 201
  })
}

test "a date can't change with a reason that says nothing" with scenarios {
  with_office(["bo"], () => {
    add_series("prices", [8])
    promise([("prices", 3)])
    for reason in ["\u{200b}", "\u{0}", "..."] {
      expect announce([notice("prices/2027-02", march(4), reason)]).status() == 400
    }

    expect anonymous().get("/calendar/prices/2027-02").int_at("history.size") == 1
    expect announce([notice("prices/2027-02", march(4), "遅延")]).status() == 201
  })
}

test "a reason needs a letter or a digit that shows, of any script, even for a first date"
    with scenarios {
  (reason, status) = each(
    ("7", 201),
    ("٣", 201),
    ("\u{200b}я", 201),
    ("\u{301}", 400),   // An accent by itself.
    ("\u{3164}", 400),  // A Hangul filler, which is an invisible letter.
    ("🙁", 400),
  )
  with_office(["bo"], () => {
    add_series("prices", [8])
    expect announce([notice("prices/2027-02", march(3), reason)]).status() == status
  })
}

test "a date can't be brought forward into the hours that another needs" with scenarios {
  with_office(["bo"], () => {
    add_series("prices", [16])
    promise([("prices", 3)])
    add_series("wages", [8])
    promise([("wages", 4)])
    refusal = announce([notice("wages/2027-02", march(2), "It's wanted sooner.")])
    expect refusal.text_at("error") == "no_plan"
    expect refusal.text_at("message")
      == "the soonest date that was found for wages/2027-02 is 2027-03-04"
    expect is_promised("prices", 3) and is_promised("wages", 4)
  })
}

// A notice with no date withdraws one, and the next for that release then gives it a date afresh.
test "no announcement costs another date, whatever it asks for and at any hour" (seed: Int)
    with scenarios {
  set_time_limit(2m)
  var fortnight = Fortnight { rng: random.new(seed) }
  people: List<Str> = if fortnight.rng.chance(0.5) { ["bo", "cy"] } else { ["bo"] }
  with_office(people, () => {
    fortnight.set_up()
    for name in ["new-0", "new-1"] { add_series(name, [fortnight.rng.between(2, 16)]) }
    for _ in 0..14 {
      if fortnight.rng.chance(0.2) { _ = fortnight.give_bad_news() }
      move_clock(1h * fortnight.rng.below(2))
      var named = plan().map(it => it.series)
      fortnight.rng.shuffle(edit named)
      named.truncate(fortnight.rng.between(1, 2))
      notices = named.map(name => {
        date = if fortnight.rng.chance(0.2) { none } else { some(fortnight.rng.between(2, 16)) }
        notice("{name}/2027-02", date.map(day => march(day)), "Why.")
      })

      others = promised().filter(name => not named.has(name))
      expect announce(notices).status() is 201 | 409
      expect promised().has_all(others)
    }
  })
}
