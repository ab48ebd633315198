import ./team { Absence }
import ./helpers/scenes { march_date }

fn named(day: DayOfMonth, months_after: MonthsAfter, period: Str) -> Text {
  "{RegularDay { day, months_after }.date_for(Period.read(period) else panic("that's a period"))}"
}

test "a regular day counts from the period's last month, and a shorter month uses its last day" {
  expect named(20, 1, "2027-Q1") == "2027-04-20" and named(1, 1, "2027") == "2028-01-01"
  expect named(31, 12, "2027") == "2028-12-31" and named(31, 2, "2027-11") == "2028-01-31"
  expect named(30, 1, "2027-01") == "2027-02-28" and named(30, 1, "2028-01") == "2028-02-29"
}

type Small = Int where 0 <= it <= 20
data SomeAbsence { from: Small, length: Small, is_closure: Bool }

test "the first open weekday is the one found a day at a time" (
  absences: List<SomeAbsence>,
  from: Small,
) {
  var state = State(), closed = Set<Int>()
  for at, absence in absences {
    through = absence.from + absence.length / 4
    state.absences.put("{at}", Absence {
      person: if absence.is_closure { none } else { some("bo") },
      from: march_date(absence.from),
      through: march_date(through),
    })

    if absence.is_closure {
      for day in absence.from..=through { closed.add(day) }
    }
  }

  var day: Int = from
  while closed.has(day) or march_date(day).weekday() > 5 { day += 1 }
  expect Closures(state).first_open(march_date(from)) == march_date(day).day_number()
}
