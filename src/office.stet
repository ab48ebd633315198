// The office's own clock. Every date in the service is a date in its time zone.
import settings
import time { Date }
import tzdata
import zone { LocalTime, Zone }

pub data Office { zone: Zone }

pub fn from_settings() -> Office {
  local = settings.parsed("TIME_ZONE", tzdata.load, "a time zone such as Pacific/Apia")
  Office { zone: local else Zone.new_utc() }
}

// The office that `main` has set up.
pub fn current() -> Frozen<Office> { settings.Given<Office>.get() }

pub fn Office.local(self, moment: Moment) -> LocalTime { @zone.to_local(moment) }

pub fn Office.date_at(self, moment: Moment) -> Date { @local(moment).date }
