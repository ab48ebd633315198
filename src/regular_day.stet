// The day of the month on which readers expect a series.
import json { Json }
import time { Date }
import ./period { Period }
import ./state { State }

pub type DayOfMonth = Int where 1 <= it <= 31
pub type MonthsAfter = Int where 1 <= it <= 12

pub data RegularDay is Json { day: DayOfMonth, months_after: MonthsAfter = 1 }

// The day that it names for a period, whether or not the office is open then.
pub spec fn RegularDay.day_number_for(self, period: Period) -> Int {
  last_month = period.end - 1
  (year, month) = ((last_month + @months_after) / 12, (last_month + @months_after) % 12 + 1)
  Date { year, month, day: min(@day, time.days_in_month(year, month)) }.day_number()
}

pub fn RegularDay.date_for(self, period: Period) -> Date {
  claim result.day_number() == @day_number_for(period)

  months = period.end - 1 + @months_after
  first = Date.of(months / 12, months % 12 + 1, 1) else panic("every month has a first day")
  first.with_day(@day)  // A shorter month uses its last day.
}

// The first and last day number of each closure, in order. A regular day may have passed, and a
// closure may outlast the plan, so the plan's own days wouldn't do.
pub type Closures { spans: List<(Int, Int)> }

pub fn Closures.new(state: State) -> Closures {
  closures = state.absences.all().values().filter(absence => absence.person is none)
  Closures {
    spans: closures.map(it => (Int(it.from.day_number()), Int(it.through.day_number()))).sorted(),
  }
}

// The day number of the first open weekday on or after `date`.
pub fn Closures.first_open(self, date: Date) -> Int {
  claim result >= date.day_number()

  monday = date.day_number() - (date.weekday() - 1)
  var day = weekday_from(date.day_number(), monday)
  for (first, last) in @spans {
    if first > day { break }
    if last >= day { day = weekday_from(last + 1, monday) }
  }

  day
}

// `monday` is any that's no later than `day`.
fn weekday_from(day: Int, monday: Int) -> Int {
  into_week = (day - monday) % 7
  if into_week < 5 { day } else { day + 7 - into_week }
}
