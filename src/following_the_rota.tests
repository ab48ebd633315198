// Rule 8: following the rota, with no new bad news, loses no date.
import random
import tasks
import server/scenarios { anonymous, move_clock, wait }
import ./helpers/draws { expect_same_office }
import ./helpers/fortnight { Fortnight }
import ./helpers/replies { is_promised, is_put_off, todays_work }
import ./helpers/requests {
  add_series, announce, close_office, enter, notice, promise, report, tell_of,
}
import ./helpers/scenes {
  Hours, go_to, march, pass_the_night, with_office, with_office_of_two, with_utc_office,
}

test "following the rota keeps its dates while a notice waits for review" with scenarios {
  hours = each(Hours {}, Hours { accounts: [24], prices: [20], visitors: [20, 16] })
  (restarts, reports_after) = (each(false, true), each(0h, 15h))
  with_office_of_two(hours, () => {
    tell_of("survey", "expected", 3)
    for day in 1..=10 {
      expect is_promised("prices", 10) and is_promised("visitors", 10)
      work = todays_work()
      move_clock(reports_after)
      wait(3s)
      for report in work { report.send() }
      if day == 3 { tell_of("survey", "arrived", 3) }
      pass_the_night(24h - reports_after, restarts)
    }
  })
}

test "reports that are sent at the same time keep the rota's dates" with scenarios {
  with_office_of_two(Hours { accounts: [24], prices: [20], visitors: [20, 16] }, () => {
    tell_of("survey", "expected", 3)
    for day in 1..=5 {
      work = todays_work()
      simulate(only: [], () => {
        _ = tasks.map_index(work.size + 1, at => {
          if at < work.size { work[at].send() } else if day == 3 { tell_of("survey", "arrived", 3) }
        })
      })

      pass_the_night(24h, restarts: false)
      expect is_promised("prices", 10) and is_promised("visitors", 10)
    }
  })
}

// This is the rule's limit.
test "a drafted notice gives no holiday even to keep another date, but the chief can"
    with scenarios {
  with_utc_office(["bo"], () => {
    add_series("a", [8])
    add_series("b", [8], depends_on: ["a"])
    for name in ["a", "b"] { report("bo", name, worked: 0, left: 0) }
    promise([("a", 3), ("b", 8)])
    close_office(march(8), march(8))

    go_to("{march(4)}T08:10:00Z")
    expect is_put_off("a", 5) and is_promised("b", 8)
    go_to("{march(5)}T08:10:00Z")
    expect is_put_off("a", 9) and is_put_off("b", 9)
    expect announce([notice("a/2027-02", march(8), "It wasn't approved.")]).status() == 201
    expect is_promised("a", 8) and is_promised("b", 8)
  })
}

fn play_a_fortnight(seed: Int) {
  var fortnight = Fortnight { rng: random.new(seed) }
  people: List<Str> = if fortnight.rng.chance(0.7) { ["bo", "cy"] } else { ["bo"] }
  with_office(people, () => {
    fortnight.set_up()
    for _ in 0..12 { fortnight.pass_a_day() }
  })
}

test "no date is lost by following the rota or by a false alarm, and each risk has its reason" (
  seed: Int,
) with scenarios {
  set_time_limit(5m)
  play_a_fortnight(seed)
}

// In this office, a date gains while a survey is overdue, and the survey comes in the morning.
test "data that's late but in time for its task isn't taken for a false alarm" with scenarios {
  play_a_fortnight(50)
  expect_same_office("7bdabf42")
}

// Each zone's clocks change on that day of March, or in the night after it.
const changes_of_the_clocks = [
  ("America/Nuuk", 27),         // 23:00 becomes midnight.
  ("Atlantic/Azores", 27),      // Midnight becomes 01:00.
  ("America/Santiago", 34),     // Midnight becomes 23:00.
  ("Pacific/Easter", 34),       // 22:00 becomes 21:00.
  ("Australia/Lord_Howe", 34),  // 02:00 becomes 01:30.
]

test "no date is lost, and each risk has its reason, when the clocks change" (seed: Int)
    with scenarios {
  set_time_limit(5m)
  var rng = random.new(seed)
  (zone, changes_on) = changes_of_the_clocks[rng.below(changes_of_the_clocks.size)]
  first_day = changes_on - rng.below(4)
  var fortnight = Fortnight { rng, zone, first_day }
  with_office([], zone, () => {
    // The clocks change at weekends, so these people work then too.
    for person in ["bo", "cy"] {
      enter("/people/{person}", `{"skills":["figures"],"hours":[8,8,8,8,8,8,8]}`)
    }

    fortnight.set_up()
    for _ in 0..7 { fortnight.pass_a_day() }
  })
}
