// Rule 7: a date that's lost anyway takes no hours that would keep another. The scheduler's own
// tests try this on drawn offices.
import server/scenarios
import ./helpers/replies { drafted_notices, is_promised, is_put_off, survey_is_late }
import ./helpers/requests { bo_is_away, send_back, tell_of }
import ./helpers/scenes { march, signed_in, with_small_office }

test "a date that's lost gives way to one that can be kept" with scenarios {
  with_small_office(() => {
    tell_of("survey", "expected", 2)
    expect is_promised("rents", 5) and is_put_off("prices", 4) and is_put_off("wages", 8)
    rota = signed_in("bo").get("/plan/rota")
    expect rota.text_at("days.1.date") == march(4)
    expect rota.text_at("days.1.work.0.series") == "rents"

    expect drafted_notices().int_at("notices.size") == 2
    for at in 0..2 {
      expect drafted_notices().text_at("notices.{at}.reason").starts_with(survey_is_late)
    }

    send_back(drafted_notices())
    expect is_promised("prices", 4) and is_promised("wages", 8) and is_promised("rents", 5)
    expect signed_in("bo").get("/calendar/rents/2027-02").int_at("history.size") == 1
  })
}

test "an absence costs only the date whose hours it takes, and no data is blamed" with scenarios {
  with_small_office(() => {
    _ = bo_is_away(4)
    expect is_promised("prices", 3) and is_promised("wages", 4) and is_put_off("rents", 8)
    expect not signed_in("bo").get("/plan").contains("late_input")
    expect drafted_notices().int_at("notices.size") == 1
    expect drafted_notices().text_at("notices.0.reason") == "More time is needed to prepare it."
  })
}
