// The office's own clock. Every date in the service is a date in its time zone.
import settings
import time { Date, TimeOfDay }
import tzdata
import zone { LocalTime, Zone }
import ./calendar { Slot }
import ./planning/rota { DayHours, longest_day }

pub data Office { zone: Zone, release_time: TimeOfDay, closing_time: TimeOfDay }

pub fn from_settings() -> Office {
  local = settings.parsed("TIME_ZONE", tzdata.load, "a time zone such as Pacific/Apia")
  release_time = settings.parsed("RELEASE_TIME", TimeOfDay.read, "a time such as 09:00")
    else TimeOfDay { hour: 9, minute: 0, second: 0, ms: 0 }
  closing_time = settings.parsed("CLOSING_TIME", TimeOfDay.read, "a time such as 17:00")
    else TimeOfDay { hour: 17, minute: 0, second: 0, ms: 0 }
  Office { zone: local else Zone.new_utc(), release_time, closing_time }
}

// The office that `main` has set up.
pub fn current() -> Frozen<Office> { settings.Given<Office>.get() }

pub fn Office.date_at(self, moment: Moment) -> Date { @zone.to_local(moment).date }

// `until_closing` is how many whole hours of a day's work fit before closing time.
pub data Today { date: Date, until_closing: DayHours }

// The time on the clock doesn't say how long it is until then, since the clocks may change first.
pub fn Office.today(self, moment: Moment) -> Today {
  date = @date_at(moment)
  until_closing = (@moment_of(date, @closing_time) - moment) / 1h
  Today { date, until_closing: until_closing.clamp(0, longest_day) }
}

pub fn Office.slot(self, date: Date) -> Slot {
  Slot { date, opens_at: @moment_of(date, @release_time), day_ends: @end_of(date) }
}

fn Office.end_of(self, date: Date) -> Moment {
  @zone.start_of_day(date.plus_days(1) else panic("an announced date is within three years"))
}

// If the clocks skip or repeat the time that day, it's the later of the two readings, unless that's
// on the next day.
fn Office.moment_of(self, date: Date, time: TimeOfDay) -> Moment {
  match @zone.to_moment(LocalTime { date, time }) {
    :unique(moment) => moment
    :ambiguous(earlier, later) | :skipped(earlier, later) => if later < @end_of(date) {
      later
    } else {
      earlier
    }
  }
}
