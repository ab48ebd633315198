// Changes that should cost no date: those that affect nobody's work, and those that are taken back.
// A late report takes back the news that it was missing.
import server/scenarios { wait }
import ./helpers/replies {
  drafted_notices, hours_on, is_promised, is_put_off, offers, promised, todays_work,
}
import ./helpers/requests {
  add_series, add_source, add_to_series, bo_is_away, delete_absence, enter, promise, report,
  send_back, tell_of,
}
import ./helpers/scenes { begin_the_day, go_past, go_to, march, with_office }

test "a margin, or a person with no skills, costs no date" with scenarios {
  sets_a_margin = each(true, false)
  with_office(["bo"], () => {
    go_past(1, 8)
    add_series("a", [15])
    add_series("b", [12, 13])
    add_series("c", [16, 8])
    add_series("d", [25, 4, 12])
    add_series("e", [16])
    add_series("f", [16, 4, 12], depends_on: ["e"])
    promise([("a", 15), ("b", 17), ("c", 24), ("d", 25), ("e", 8), ("f", 33)])
    for day in 2..=9 { begin_the_day(day) }
    go_past(9, 12)
    report("bo", "a", worked: 3, left: 4)
    report("bo", "b", worked: 2, left: 8)
    report("bo", "d", worked: 2, left: 23)
    begin_the_day(10)
    go_past(10, 15)
    kept = promised()
    expect kept.has("b")

    if sets_a_margin {
      add_to_series("a", `"margin_days":1`)
    } else {
      enter("/people/cy", `{"skills":[]}`)
    }

    expect promised() == kept
  })
}

test "a report that's corrected at once costs no date" with scenarios {
  with_office(["bo", "cy"], () => {
    go_past(1, 8)
    for (name, hours) in [("a", 24), ("b", 8), ("c", 8)] { add_series(name, [hours]) }
    send_back(offers("2027-12-31"))
    report("bo", "a", worked: 8, left: 0)
    report("bo", "a", worked: 0, left: 24)
    expect is_promised("b", 2) and is_promised("c", 3) and is_promised("a", 4)
    expect drafted_notices().int_at("notices.size") == 0
  })
}

test "nor does data that's marked as arrived, and set back" with scenarios {
  with_office(["bo", "cy"], () => {
    go_past(1, 8)
    add_source("survey", "Price survey", usual_delay_days: 3)
    for (name, hours) in [("a", 8), ("b", 24), ("c", 8)] { add_series(name, [hours], ["survey"]) }
    send_back(offers("2027-12-31"))
    tell_of("survey", "arrived", 1)
    tell_of("survey", "expected", 3)
    expect is_promised("a", 5) and is_promised("c", 8) and is_promised("b", 9)
  })
}

test "nor does an absence that's deleted, and entered again" with scenarios {
  with_office(["bo", "cy"], () => {
    go_past(1, 8)
    add_series("a", [24])
    add_series("b", [24, 24])
    add_series("c", [4])
    absence = bo_is_away(2, through: 3)
    send_back(offers("2027-12-31"))
    delete_absence(absence)
    _ = bo_is_away(2, through: 3)
    expect is_promised("a", 4) and is_promised("c", 5) and is_promised("b", 11)
  })
}

test "nor does an absence that's entered and deleted in the evening, with dates at risk"
    with scenarios {
  with_office(["bo"], () => {
    go_past(1, 8)
    add_series("a", [12])
    add_series("b", [24, 8])
    add_series("c", [24, 4])
    promise([("a", 8), ("b", 15), ("c", 20)])
    _ = bo_is_away(3, through: 4)
    report("bo", "b", worked: 4, left: 20)
    begin_the_day(2)
    _ = bo_is_away(6, through: 9)
    for (hour, through) in [(17, 5), (19, 6)] {
      go_past(2, hour)
      kept = promised()
      delete_absence(bo_is_away(4, through))
      expect promised() == kept
    }
  })
}

test "a report that's corrected back isn't work that has followed from a false alarm"
    with scenarios {
  corrected_to = each(0, 2)
  with_office(["bo"], () => {
    add_series("visitors", [8])
    add_series("prices", [8], sources: ["survey"])
    add_series("rents", [8])
    promise([("visitors", 2), ("prices", 4), ("rents", 4)])
    _ = bo_is_away(3)
    tell_of("survey", "expected", 4)
    expect is_put_off("prices", 8) and is_promised("rents", 4)

    report("bo", "visitors", worked: 8, left: 0)
    report("bo", "visitors", worked: corrected_to, left: 8 - corrected_to)
    tell_of("survey", "expected", 1)
    expect is_promised(if corrected_to == 0 { "prices" } else { "rents" }, 4)
  })
}

test "a report that comes the next morning keeps the date that the rota was keeping"
    with scenarios {
  with_office(["bo", "cy"], () => {
    go_past(1, 8)
    add_series("a", [4])
    add_series("b", [8])
    add_series("c", [16, 8])
    add_series("d", [16])
    promise([("a", 2), ("b", 3), ("c", 7), ("d", 4)])
    _ = bo_is_away(3, through: 5)
    go_to("{march(1)}T16:30:00-01:00")
    report("bo", "a", worked: 4, left: 0)
    report("cy", "b", worked: 8, left: 0)
    begin_the_day(2)
    expect is_promised("d", 4) and is_put_off("c", 9)
    expect hours_on(2, "cy") == 8 and hours_on(2, "bo") == 0

    begin_the_day(3)
    expect is_promised("c", 7)
    report("cy", "d", worked: 0, left: 8)
    expect is_promised("d", 4) and is_put_off("c", 9)
    expect todays_work().map(it => (it.person, it.series)) == [("cy", "d")]
    expect hours_on(3, "cy") == 8
  })
}
