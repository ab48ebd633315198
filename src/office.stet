// The office's own clock. Every date in the service is a date in its time zone.
import settings
import time { Date, TimeOfDay }
import tzdata
import zone { LocalTime, Zone }
import ./calendar { Slot }
import ./planning/rota { DayHours, longest_day }

pub data Office { zone: Zone, release_time: TimeOfDay }

pub fn from_settings() -> Office {
  local = settings.parsed("TIME_ZONE", tzdata.load, "a time zone such as Pacific/Apia")
  release_time = settings.parsed("RELEASE_TIME", TimeOfDay.read, "a time such as 09:00")
    else TimeOfDay { hour: 9, minute: 0, second: 0, ms: 0 }
  Office { zone: local else Zone.new_utc(), release_time }
}

// The office that `main` has set up.
pub fn current() -> Frozen<Office> { settings.Given<Office>.get() }

pub fn Office.date_at(self, moment: Moment) -> Date { @zone.to_local(moment).date }

pub fn Office.end_of_day(self, moment: Moment) -> Moment { @slot(@date_at(moment)).day_ends }

// `hours_left` is the most that anyone could still work, counting the hour that's under way.
pub data Today { date: Date, hours_left: DayHours }

// The time on the clock doesn't say how long it is until midnight, since the clocks may change
// first.
pub fn Office.today(self, moment: Moment) -> Today {
  hours = (@end_of_day(moment) - moment).round_up(1h) / 1h
  Today { date: @date_at(moment), hours_left: hours.clamp(0, longest_day) }
}

// If the clocks skip or repeat the release time that day, it's the later of the two readings,
// unless that's on the next day.
pub fn Office.slot(self, date: Date) -> Slot {
  next_day = date.plus_days(1) else panic("an announced date is within three years")
  day_ends = @zone.start_of_day(next_day)
  opens_at = match @zone.to_moment(LocalTime { date, time: @release_time }) {
    :unique(moment) => moment
    :ambiguous(earlier, later) | :skipped(earlier, later) => if later < day_ends {
      later
    } else {
      earlier
    }
  }

  Slot { date, opens_at, day_ends }
}
