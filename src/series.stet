// A series is a recurring bulletin. It has one release for each period, which repeats its tasks.
import bytes { Bytes }
import json { Json }
import ./period { Lag, Period }
import ./regular_day { RegularDay }
import ./state { State }
import ./words { Name, Title }

pub type TaskHours = Int where 1 <= it <= 2000
pub type MarginDays = Int where 0 <= it <= 30

pub data Input is Json { source: Name, lag_months: Lag = 0 }
pub data Dependency is Json { series: Name, lag_months: Lag = 0 }

pub type Inputs = List<Input> where it.size <= 10
pub type Dependencies = List<Dependency> where it.size <= 20

pub data Task is Json { name: Name, skill: Name, hours: TaskHours, inputs: Inputs = [] }

pub type Tasks = List<Task>
  where 1 <= it.size <= 20 and Set.of(it.map(task => task.name)).size == it.size,
    "must be 1 to 20 tasks with different names"

// The first period also says whether the series is monthly, quarterly or yearly. Tasks are done in
// the order listed.
pub data Series is Json {
  title: Title,
  first_period: Period,
  last_period: Period? = none,
  depends_on: Dependencies = [],
  tasks: Tasks,
  margin_days: MarginDays? = none,
  regular_day: RegularDay? = none,
}
  where if last_period is some(last) {
    last.months == first_period.months and last.end >= first_period.end
  }, "last_period must be of the same kind as first_period, and not before it"

pub fn Series.has_period(self, period: Period) -> Bool {
  period.months == @first_period.months
    and period.end >= @first_period.end
    and (@last_period is none or @last_period is some(last) and period.end <= last.end)
}

pub data ReleaseId is Bytes, Ordered { series: Text, period: Period }

pub ReleaseId is Shown {
  fn text(self) -> Text { "{@series}/{@period}" }
}

// Returns none if there's no such release.
pub fn series_of(state: State, id: ReleaseId) -> Series? {
  series = try state.series.get(id.series)
  if series.has_period(id.period) { series } else { none }
}

pub spec fn is_release(state: State, id: ReleaseId) -> Bool {
  state.series.row(id.series) is some(series)
    and id.period.months == series.first_period.months
    and series.first_period.end <= id.period.end <= (series.last_period?.end else id.period.end)
}

// A release depends on the one before it in its own series, and on those that it's made from. A
// period that a series doesn't cover has no release to wait for.
pub spec fn is_prerequisite(state: State, id: ReleaseId, feeder: ReleaseId) -> Bool {
  is_release(state, id)
    and is_release(state, feeder)
    and state.series.row(id.series) is some(series)
    and comes_from(id, series.depends_on, feeder)
}

spec fn comes_from(id: ReleaseId, dependencies: [Dependency], feeder: ReleaseId) -> Bool {
  (feeder.series == id.series and feeder.period.end + id.period.months == id.period.end)
    or any dependency in dependencies {
      dependency.series == feeder.series and id.period.needs(feeder.period, dependency.lag_months)
    }
}

pub fn prerequisites(state: State, id: ReleaseId) -> List<ReleaseId> {
  claim every feeder: ReleaseId { result.has(feeder) == is_prerequisite(state, id, feeder) }

  series = series_of(state, id) else return []
  var found = List<ReleaseId>()
  if series.has_period(id.period.previous()) {
    found.push(ReleaseId { series: id.series, period: id.period.previous() })
  }

  for at, dependency in series.depends_on {
    invariant every other: ReleaseId {
      found.has(other)
        == (is_release(state, other) and comes_from(id, series.depends_on[..at], other))
    }

    feeder =
      state.series.get(dependency.series) else panic("a series that's depended on can't be deleted")
    periods = id.period.made_from(feeder.first_period.months, dependency.lag_months)
    spec found_before = found
    for done, period in periods {
      invariant every other: ReleaseId {
        found.has(other)
          == (found_before.has(other)
            or (other.series == dependency.series
              and is_release(state, other)
              and periods[..done].has(other.period)))
      }

      if feeder.has_period(period) {
        found.push_unique(ReleaseId { series: dependency.series, period })
      }
    }
  }

  found
}

// Lists the series so that each comes after those that it depends on with no lag, or returns none
// if those form a circle. A lag always leads to an earlier period, so it can't close one.
pub fn in_order_of_dependency(state: State) -> List<Text>? {
  var listed = Set<Text>(), waiting = state.series.all().to_list()
  while not waiting.is_empty() {
    at = try waiting.find_where(((_, series)) => {
      series.depends_on.all(feeder => feeder.lag_months > 0 or listed.has(feeder.series))
    })

    listed.add(waiting.remove(at).0)
  }

  listed.keys()
}
