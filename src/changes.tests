// Changes that should cost no date: those that affect nobody's work, and those that are taken back.
import server/scenarios { wait }
import ./evening { go_past, report }
import ./fortnight { promised }
import ./late_survey { add_series, enter, promise, with_office }
import ./scenes { signed_in }

// Moves to ten past eight, with the server's jobs having run that day.
pub fn begin_the_day(day: Int) {
  go_past(day, 7)
  wait(1h, jumps: 2)
}

// `fields` is JSON, such as `"margin_days":1`.
pub fn add_to_series(name: Str, fields: Str) {
  enter(
    "/series/{name}",
    "\{{fields},{signed_in("bo").get("/series").json_at("series.{name}")[1..]}",
  )
}

test "a margin, or a person with no skills, costs no date" with scenarios {
  sets_a_margin = each(true, false)
  with_office(["bo"], () => {
    go_past(1, 8)
    add_series("a", [15])
    add_series("b", [12, 13])
    add_series("c", [16, 8])
    add_series("d", [25, 4, 12])
    add_series("e", [16])
    add_series("f", [16, 4, 12], depends_on: "e")
    promise([("a", 15), ("b", 17), ("c", 24), ("d", 25), ("e", 8), ("f", 33)])
    for day in 2..=9 { begin_the_day(day) }
    go_past(9, 12)
    report("bo", "a", worked: 3, left: 4)
    report("bo", "b", worked: 2, left: 8)
    report("bo", "d", worked: 2, left: 23)
    begin_the_day(10)
    go_past(10, 15)
    kept = promised()
    expect kept.has("b")

    if sets_a_margin {
      add_to_series("a", `"margin_days":1`)
    } else {
      enter("/people/cy", `{"skills":[]}`)
    }

    expect promised() == kept
  })
}
