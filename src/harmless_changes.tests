// Rule 15: a change that affects nobody's work costs no date.
import server/scenarios
import ./helpers/draws { expect_same_office }
import ./helpers/replies { promised }
import ./helpers/requests { add_series, add_to_series, bo_is_away, enter, promise, report }
import ./helpers/restless_office { RestlessOffice, with_restless_office }
import ./helpers/scenes { begin_the_day, go_past, signed_in, with_office }

test "a margin, or a person with no skills, costs no date" with scenarios {
  sets_a_margin = each(true, false)
  with_office(["bo"], () => {
    go_past(1, 8)
    add_series("a", [15])
    add_series("b", [12, 13])
    add_series("c", [16, 8])
    add_series("d", [25, 4, 12])
    add_series("e", [16])
    add_series("f", [16, 4, 12], depends_on: ["e"])
    promise([("a", 15), ("b", 17), ("c", 24), ("d", 25), ("e", 8), ("f", 33)])
    for day in 2..=9 { begin_the_day(day) }
    go_past(9, 12)
    report("bo", "a", worked: 3, left: 4)
    report("bo", "b", worked: 2, left: 8)
    report("bo", "d", worked: 2, left: 23)
    begin_the_day(10)
    go_past(10, 15)
    kept = promised()
    expect kept.has("b")

    if sets_a_margin {
      add_to_series("a", `"margin_days":1`)
    } else {
      enter("/people/cy", `{"skills":[]}`)
    }

    expect promised() == kept
  })
}

fn RestlessOffice.change_nobodys_work(edit self) {
  series = @left.keys()[@below(@left.size)].0
  entered = signed_in("bo").get("/series").json_at("series.{series}")
  match @below(5) {
    0 => if not entered.contains("margin") { add_to_series(series, `"margin_days":2`) }
    1 => enter("/series/{series}", entered.replace(`"title":"`, `"title":"New `))
    2 => enter("/people/ann", "\{\"skills\":[],\"hours\":[{@below(9)},8,8,8,8,0,0]}")
    3 => enter("/series/autumn", entered.replace("2027-02", "2027-09"))
    else => _ = bo_is_away(200 + @below(100))
  }
}

fn change_nobodys_work(seed: Int) {
  with_restless_office(seed, office => office.fall_behind(days: 10, check: it => {
    for _ in 0..2 {
      kept = promised()
      it.change_nobodys_work()
      expect promised().has_all(kept)
    }
  }))
}

test "a change that affects nobody's work costs no date" (seed: Int) with scenarios {
  set_time_limit(5m)
  change_nobodys_work(seed)
}

// Only about one office in a thousand has an earlier plan that seems to have its hours back.
test "a harmless change doesn't go back to a plan whose hours were there all along" with scenarios {
  change_nobodys_work(1787)
  expect_same_office("0b950afb")
}
