// Plays out a fortnight in a drawn office, whose people do each day just what the morning's rota
// says. All that's checked here is read from the server's replies.
import random { Rng }
import server/scenarios { anonymous, move_clock, wait }
import ./helpers/draws { both_sources, expect_same_office }
import ./helpers/fortnight { BadNews, Fortnight }
import ./helpers/replies { drafted_notices, plan, promised, todays_work }
import ./helpers/requests {
  Report, add_series, announce, bo_is_away, delete_absence, enter, give_cy_other_work, notice,
  tell_of,
}
import ./helpers/scenes { march, pass_the_night, signed_in, with_office }

fn play_a_fortnight(seed: Int) {
  var fortnight = Fortnight { rng: random.new(seed) }
  people: List<Str> = if fortnight.rng.chance(0.7) { ["bo", "cy"] } else { ["bo"] }
  with_office(people, () => {
    fortnight.set_up()
    for _ in 0..12 { fortnight.pass_a_day() }
  })
}

test "no date is lost by following the rota or by a false alarm, and each risk has its reason" (
  seed: Int,
) with scenarios {
  set_time_limit(5m)
  play_a_fortnight(seed)
}

// In this office, a date gains while a survey is overdue, and the survey comes in the morning.
test "data that's late but in time for its task isn't taken for a false alarm" with scenarios {
  play_a_fortnight(50)
  expect_same_office("7bdabf42")
}

// Each zone's clocks change on that day of March, or in the night after it.
const changes_of_the_clocks = [
  ("America/Nuuk", 27),         // 23:00 becomes midnight.
  ("Atlantic/Azores", 27),      // Midnight becomes 01:00.
  ("America/Santiago", 34),     // Midnight becomes 23:00.
  ("Pacific/Easter", 34),       // 22:00 becomes 21:00.
  ("Australia/Lord_Howe", 34),  // 02:00 becomes 01:30.
]

test "nor is a date lost, or its reason, when the clocks change" (seed: Int) with scenarios {
  set_time_limit(5m)
  var rng = random.new(seed)
  (zone, changes_on) = changes_of_the_clocks[rng.below(changes_of_the_clocks.size)]
  first_day = changes_on - rng.below(4)
  var fortnight = Fortnight { rng, zone, first_day }
  with_office([], zone, () => {
    // The clocks change at weekends, so these people work then too.
    for person in ["bo", "cy"] {
      enter("/people/{person}", `{"skills":["figures"],"hours":[8,8,8,8,8,8,8]}`)
    }

    fortnight.set_up()
    for _ in 0..7 { fortnight.pass_a_day() }
  })
}

test "a false alarm costs no date while the work goes on as it would have" (seed: Int)
    with scenarios {
  var fortnight = Fortnight { rng: random.new(seed) }
  with_office(["bo", "cy"], () => {
    fortnight.set_up()
    (kept, work) = (promised(), todays_work())
    for source in both_sources { fortnight.slip(source) }
    if todays_work() != work { return }
    for report in work { report.send() }
    pass_the_night(24h, restarts: false)
    for source in both_sources { tell_of(source, "arrived", 1) }
    expect promised().size == kept.size
  })
}

// A task follows the earlier ones of its release, and all those of its feeder.
fn Fortnight.follows(self, later: Report, earlier: Report) -> Bool {
  (later.series == earlier.series and later.task > earlier.task)
    or @feeder_of.get(later.series) == earlier.series
}

test "no task is planned for a day on which one that it follows was worked on" (seed: Int)
    with scenarios {
  var fortnight = Fortnight { rng: random.new(seed) }
  with_office(["bo", "cy"], () => {
    fortnight.set_up()
    for day in 1..=5 {
      fortnight.today = day
      fortnight.receive(day, 1.0)
      work = todays_work()
      for at, report in work {
        report.send()
        for next in todays_work() {
          expect not work[..at + 1].any(done => fortnight.follows(next, done))
        }
      }

      pass_the_night(24h, restarts: false)
    }
  })
}

// The work that needs the survey can't begin in the first week, and the survey comes by Friday.
test "data that holds up no work is never blamed, whatever else goes wrong and when" (seed: Int)
    with scenarios {
  var rng = random.new(seed)
  with_office(["bo", "cy"], () => {
    add_series("first", [40])
    for at in 0..rng.between(1, 3) {
      add_series("series-{at}", [rng.between(4, 20)], sources: ["survey"], depends_on: ["first"])
    }

    offered = plan().map(it => notice("{it.series}/2027-02", "{it.release_day()}"))
    expect announce(offered).status() == 201
    for today in 1..=4 {
      var work = todays_work()
      for _ in 0..3 {
        match rng.below(4) {
          0 => tell_of("survey", "expected", rng.between(today, 5))
          1 => _ = bo_is_away(today + rng.below(8))
          2 => for report in replace(edit work, []) { report.send() }
          else => {}
        }

        expect plan().all(it => it.late_input is none)
        move_clock(5h)
      }

      pass_the_night(9h, restarts: false)
      expect plan().all(it => it.late_input is none) and not drafted_notices().contains("is late")
    }
  })
}

// None of these is work or an announcement.
fn change_nothing() {
  expect announce([]).status() == 201
  expect announce([notice("series-0/2027-02", "2027-03-01", "Too soon.")]).status() == 400
  enter("/sources/survey/2027-02", signed_in("bo").get("/sources/survey/2027-02").body)
}

fn Fortnight.take_back_bad_news(edit self, pieces: Int, after: Duration = 0s) {
  var news = List<(BadNews, Set<Text>)>()
  for _ in 0..pieces {
    kept = promised()
    news.push((@give_bad_news(), kept))
  }

  change_nothing()
  move_clock(after)
  while news.pop() is some((latest, kept)) {
    match latest {
      :leave(id) => delete_absence(id)
      :slip(source, day) => {
        // Data that slipped in steps may be on time after all.
        is_a_step = news.last() is some((:slip(earlier, _), _)) and earlier == source
        if is_a_step and @rng.chance(0.7) { continue }
        @expected[source] = day
        tell_of(source, "expected", day)
      }
    }

    expect promised().has_all(kept)
  }
}

fn take_back_bad_news(seed: Int) {
  var fortnight = Fortnight { rng: random.new(seed) }
  with_office(["bo"], () => {
    fortnight.set_up()
    fortnight.take_back_bad_news(pieces: 6)
  })
}

test "several pieces of bad news can be taken back in turn" (seed: Int) with scenarios {
  set_time_limit(2m)
  take_back_bad_news(seed)
}

// In this office, one piece of news gives back the date that an earlier one cost.
test "a plan to go back to is remembered even while its dates are kept again" with scenarios {
  take_back_bad_news(-2)
  expect_same_office("cc0176b0")
}

fn take_back_after_a_days_work(seed: Int) {
  var fortnight = Fortnight { rng: random.new(seed) }
  with_office(["bo"], () => {
    fortnight.set_up()
    _ = bo_is_away(fortnight.rng.between(2, 4))
    work = todays_work()
    if fortnight.rng.chance(0.8) { give_cy_other_work() }
    move_clock(1h * fortnight.rng.between(6, 12))
    has_reported = fortnight.rng.chance(0.8)
    if has_reported {
      for report in work { report.send() }
    }

    for _ in 0..3 {
      after = if has_reported { 1h * fortnight.rng.below(2) } else { 1h }
      fortnight.take_back_bad_news(pieces: fortnight.rng.between(1, 2), after)
    }
  })
}

test "bad news can be taken back at any hour, whichever of the day's rotas was followed" (seed: Int)
    with scenarios {
  set_time_limit(2m)
  take_back_after_a_days_work(seed)
}

// In these offices, an hour passes in which Cy does none of what the later rota had for him.
test "going back to the morning's rota doesn't forget the plans since" with scenarios {
  (seed, fingerprint) = each((24, "37b78b47"), (-2, "6fb82217"))
  take_back_after_a_days_work(seed)
  expect_same_office(fingerprint)
}

// A notice with no date withdraws one, and the next for that release then gives it a date afresh.
test "no announcement costs another date, whatever it asks for and at any hour" (seed: Int)
    with scenarios {
  set_time_limit(2m)
  var fortnight = Fortnight { rng: random.new(seed) }
  people: List<Str> = if fortnight.rng.chance(0.5) { ["bo", "cy"] } else { ["bo"] }
  with_office(people, () => {
    fortnight.set_up()
    for name in ["new-0", "new-1"] { add_series(name, [fortnight.rng.between(2, 16)]) }
    for _ in 0..14 {
      if fortnight.rng.chance(0.2) { _ = fortnight.give_bad_news() }
      move_clock(1h * fortnight.rng.below(2))
      var named = plan().map(it => it.series)
      fortnight.rng.shuffle(edit named)
      named.truncate(fortnight.rng.between(1, 2))
      notices = named.map(name => {
        date = if fortnight.rng.chance(0.2) { none } else { some(fortnight.rng.between(2, 16)) }
        notice("{name}/2027-02", date.map(day => march(day)), "Why.")
      })

      others = promised().filter(name => not named.has(name))
      expect announce(notices).status() is 201 | 409
      expect promised().has_all(others)
    }
  })
}

// In this office, the first of two slips costs one date and saves another.
test "taking back two slips at once doesn't stop at the plan between them" with scenarios {
  take_back_after_a_days_work(74)
  expect_same_office("ec30df11")
}

// In this office, the third piece of news gives back the dates that the second cost.
test "of two plans that kept the same dates, news is taken back to the one it followed"
    with scenarios {
  take_back_bad_news(28148)
  expect_same_office("5cb470cf")
}

// In these offices, the planner happens to meet an older plan's dates while its bad news stands.
test "more bad news isn't mistaken for news that's taken back" with scenarios {
  (seed, fingerprint) = each(
    (408, "3982221a"),
    (27729, "683f7fbb"),
    (524301, "4fa54eb7"),
    (-10076161853379036, "60fcca39"),
  )
  take_back_after_a_days_work(seed)
  expect_same_office(fingerprint)
}

test "nor is it when several pieces are taken back in turn" with scenarios {
  take_back_bad_news(-2136983146865549)
  expect_same_office("4d9df356")
}
