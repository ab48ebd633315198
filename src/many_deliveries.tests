// Rule 10, for a release that waits for many deliveries, which slip and then turn out to be on
// time.
import random { Rng }
import server/scenarios { kill, start }
import ./helpers/replies {
  LateInput, drafted_notices, drafted_reason, in_plan, is_put_off, planned,
}
import ./helpers/requests { add_series, add_source, announce, notice, tell_of }
import ./helpers/scenes { begin_the_day, go_past, march, with_office }

// Each has its name in capitals as its title, and is due on the 3rd.
fn add_sources(names: [Text]) {
  for name in names { add_source(name, name.upper_ascii(), usual_delay_days: 3) }
}

// Whether the plan and the drafted notice both name it.
fn is_blamed(delivery: Str, by: Str) -> Bool {
  (source, rest) = delivery.cut('/')
  period = rest else panic("that's a delivery")
  in_plan(by).late_input == LateInput { source, period }
    and drafted_reason(by) is some(reason)
    and reason.starts_with("The data from {source.upper_ascii()} for {period} is late.")
}

test "a late delivery is named though eight others were marked a day late" with scenarios {
  with_office(["bo"], () => {
    go_past(1, 8)
    sources: List<Text> = ["x", "y", "z"]
    add_sources(sources)
    add_series("a", [8], sources, period: "2026-Q4")
    expect announce([notice("a/2026-Q4", march(3))]).status() == 201
    begin_the_day(2)
    tell_of("z/2026-12", "expected", 19)
    if each(false, true) {
      kill()
      start([])
    }

    for source in sources {
      for month in 10..=12 {
        if (source[..], month) != ("z", 12) { tell_of("{source}/2026-{month}", "arrived", 1) }
      }
    }

    for day in 2..=5 {
      if day > 2 { begin_the_day(day) }
      expect is_put_off("a", 23) and is_blamed("z/2026-12", by: "a")
      expect drafted_reason("a") == "The data from Z for 2026-12 is late."
    }
  })
}

// While X is late, Y is in time for the work on A, which has days to spare.
test "a late delivery is named though another, which came on time after all, had hidden it"
    with scenarios {
  with_office(["bo"], () => {
    go_past(1, 8)
    add_sources(["x", "y"])
    add_series("a", [8], sources: ["x", "y"])
    add_series("b", [8], depends_on: ["a"])
    expect announce([notice("a/2027-02", march(11)), notice("b/2027-02", march(11))]).status()
      == 201
    tell_of("x/2027-02", "expected", 9)
    tell_of("y/2027-02", "expected", 9)
    expect in_plan("a").status == "promised" and is_blamed("x/2027-02", by: "b")
    tell_of("x/2027-02", "expected", 3)
    expect is_put_off("b", 12) and is_blamed("y/2027-02", by: "b")
  })
}

// Each release depends on the one before it, and has its own sources. Returns the deliveries that
// each waits for, itself or through the others.
fn add_a_chain(edit rng: Rng) -> Map<Text, List<Text>> {
  (period, first_month) = if rng.chance(0.5) { ("2026", 1) } else { ("2026-Q4", 10) }
  var waits_for = Map<Text, List<Text>>(), deliveries = List<Text>()
  for at in 0..rng.between(1, 3) {
    sources = List.filled_by(rng.between(1, 2), it => "source-{at}-{it}")
    add_sources(sources)
    for source in sources {
      for month in first_month..=12 { deliveries.push("{source}/2026-{month.zero_pad(2)}") }
    }

    add_series("series-{at}", [8], sources, waits_for.keys().last_items(1), period)
    waits_for["series-{at}"] = deliveries
  }

  expect announce(waits_for.keys().map(it => notice("{it}/{period}", planned("{it}/{period}"))))
      .status()
    == 201
  waits_for
}

fn named_by(series: Str) -> Text {
  named = in_plan(series).late_input else panic("a delivery is named")
  "{named.source}/{named.period}"
}

// `late` is in the order in which they slipped.
fn expect_blame(waits_for: Map<Text, List<Text>>, late: [Text], is_in_order: Bool) {
  for series, deliveries in waits_for {
    candidates = late.filter(it => deliveries.has(it))
    if candidates.is_empty() { continue }
    delivery = named_by(series)
    expect if is_in_order { delivery == candidates[0] } else { candidates.has(delivery) }
    expect is_blamed(delivery, by: series)
  }
}

test "however many deliveries slip and turn out to be on time, one that's late is named" (seed: Int)
    with scenarios {
  set_time_limit(5m)
  var rng = random.new(seed)
  with_office(["bo"], () => {
    go_past(1, 8)
    waits_for = add_a_chain(edit rng)
    var late = copy (waits_for.values().last() else panic("there's a release"))
    rng.shuffle(edit late)

    // If nobody says anything until they're overdue, they all slip at once.
    is_overdue = rng.chance(0.3)
    if is_overdue {
      begin_the_day(8)
    } else {
      for it in late { tell_of(it, "expected", rng.between(8, 19)) }
    }

    while not late.is_empty() {
      // Going back to the plan that kept a date finds the slips since then all at once, too.
      is_in_order = not is_overdue and in_plan("series-0").status == "at_risk"
      expect_blame(waits_for, late, is_in_order)
      at = if rng.chance(0.7) { 0 } else { rng.between(0, late.size - 1) }
      tell_of(late.remove(at), "arrived", 1)
    }

    expect not drafted_notices().contains("is late")
  })
}

// Only the last release is short of time, and nothing goes wrong but the data.
test "a date that only data has put at risk names it, whatever slipped and came back before" (
  seed: Int,
) with scenarios {
  set_time_limit(5m)
  var rng = random.new(seed)
  with_office(["bo"], () => {
    go_past(1, 8)
    var names = List<Text>(), deliveries = List<Text>(), late = Set<Text>()
    for at in 0..rng.between(2, 4) {
      sources = List.filled_by(rng.between(1, 3), it => "source-{at}-{it}")
      add_sources(sources)
      add_series("series-{at}", [8], sources, names.last_items(1))
      names.push("series-{at}")
      deliveries.extend(sources.map(it => "{it}/2027-02"))
    }

    day = rng.between(10, 18)
    expect announce(names.map(it => notice("{it}/2027-02", march(day)))).status() == 201
    for _ in 0..30 {
      delivery = deliveries[rng.between(0, deliveries.size - 1)]
      is_late = not late.has(delivery)
      if is_late { late.add(delivery) } else { late.swap_remove(delivery) }
      tell_of(delivery, "expected", if is_late { rng.between(4, day) } else { 3 })
      for name in names.filter(it => in_plan(it).status == "at_risk") {
        expect late.has(named_by(name))
      }
    }
  })
}
