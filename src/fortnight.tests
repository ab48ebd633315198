// Plays out a fortnight in a drawn office, whose people do each day just what the morning's rota
// says. All that's checked here is read from the server's replies.
import random { Rng }
import server/scenarios { anonymous, move_clock, wait }
import ./helpers/draws { expect_same_office }
import ./helpers/fortnight { Fortnight }
import ./helpers/replies { drafted_notices, plan, promised, todays_work }
import ./helpers/requests { Report, add_series, announce, bo_is_away, enter, notice, tell_of }
import ./helpers/scenes { march, pass_the_night, with_office }

fn play_a_fortnight(seed: Int) {
  var fortnight = Fortnight { rng: random.new(seed) }
  people: List<Str> = if fortnight.rng.chance(0.7) { ["bo", "cy"] } else { ["bo"] }
  with_office(people, () => {
    fortnight.set_up()
    for _ in 0..12 { fortnight.pass_a_day() }
  })
}

test "no date is lost by following the rota or by a false alarm, and each risk has its reason" (
  seed: Int,
) with scenarios {
  set_time_limit(5m)
  play_a_fortnight(seed)
}

// In this office, a date gains while a survey is overdue, and the survey comes in the morning.
test "data that's late but in time for its task isn't taken for a false alarm" with scenarios {
  play_a_fortnight(50)
  expect_same_office("7bdabf42")
}

// Each zone's clocks change on that day of March, or in the night after it.
const changes_of_the_clocks = [
  ("America/Nuuk", 27),         // 23:00 becomes midnight.
  ("Atlantic/Azores", 27),      // Midnight becomes 01:00.
  ("America/Santiago", 34),     // Midnight becomes 23:00.
  ("Pacific/Easter", 34),       // 22:00 becomes 21:00.
  ("Australia/Lord_Howe", 34),  // 02:00 becomes 01:30.
]

test "nor is a date lost, or its reason, when the clocks change" (seed: Int) with scenarios {
  set_time_limit(5m)
  var rng = random.new(seed)
  (zone, changes_on) = changes_of_the_clocks[rng.below(changes_of_the_clocks.size)]
  first_day = changes_on - rng.below(4)
  var fortnight = Fortnight { rng, zone, first_day }
  with_office([], zone, () => {
    // The clocks change at weekends, so these people work then too.
    for person in ["bo", "cy"] {
      enter("/people/{person}", `{"skills":["figures"],"hours":[8,8,8,8,8,8,8]}`)
    }

    fortnight.set_up()
    for _ in 0..7 { fortnight.pass_a_day() }
  })
}

// A task follows the earlier ones of its release, and all those of its feeder.
fn Fortnight.follows(self, later: Report, earlier: Report) -> Bool {
  (later.series == earlier.series and later.task > earlier.task)
    or @feeder_of.get(later.series) == earlier.series
}

test "no task is planned for a day on which one that it follows was worked on" (seed: Int)
    with scenarios {
  var fortnight = Fortnight { rng: random.new(seed) }
  with_office(["bo", "cy"], () => {
    fortnight.set_up()
    for day in 1..=5 {
      fortnight.today = day
      fortnight.receive(day, 1.0)
      work = todays_work()
      for at, report in work {
        report.send()
        for next in todays_work() {
          expect not work[..at + 1].any(done => fortnight.follows(next, done))
        }
      }

      pass_the_night(24h, restarts: false)
    }
  })
}

// The work that needs the survey can't begin in the first week, and the survey comes by Friday.
test "data that holds up no work is never blamed, whatever else goes wrong and when" (seed: Int)
    with scenarios {
  var rng = random.new(seed)
  with_office(["bo", "cy"], () => {
    add_series("first", [40])
    for at in 0..rng.between(1, 3) {
      add_series("series-{at}", [rng.between(4, 20)], sources: ["survey"], depends_on: ["first"])
    }

    offered = plan().map(it => notice("{it.series}/2027-02", "{it.release_day()}"))
    expect announce(offered).status() == 201
    for today in 1..=4 {
      var work = todays_work()
      for _ in 0..3 {
        match rng.below(4) {
          0 => tell_of("survey", "expected", rng.between(today, 5))
          1 => _ = bo_is_away(today + rng.below(8))
          2 => for report in replace(edit work, []) { report.send() }
          else => {}
        }

        expect plan().all(it => it.late_input is none)
        move_clock(5h)
      }

      pass_the_night(9h, restarts: false)
      expect plan().all(it => it.late_input is none) and not drafted_notices().contains("is late")
    }
  })
}

// A notice with no date withdraws one, and the next for that release then gives it a date afresh.
test "no announcement costs another date, whatever it asks for and at any hour" (seed: Int)
    with scenarios {
  set_time_limit(2m)
  var fortnight = Fortnight { rng: random.new(seed) }
  people: List<Str> = if fortnight.rng.chance(0.5) { ["bo", "cy"] } else { ["bo"] }
  with_office(people, () => {
    fortnight.set_up()
    for name in ["new-0", "new-1"] { add_series(name, [fortnight.rng.between(2, 16)]) }
    for _ in 0..14 {
      if fortnight.rng.chance(0.2) { _ = fortnight.give_bad_news() }
      move_clock(1h * fortnight.rng.below(2))
      var named = plan().map(it => it.series)
      fortnight.rng.shuffle(edit named)
      named.truncate(fortnight.rng.between(1, 2))
      notices = named.map(name => {
        date = if fortnight.rng.chance(0.2) { none } else { some(fortnight.rng.between(2, 16)) }
        notice("{name}/2027-02", date.map(day => march(day)), "Why.")
      })

      others = promised().filter(name => not named.has(name))
      expect announce(notices).status() is 201 | 409
      expect promised().has_all(others)
    }
  })
}
