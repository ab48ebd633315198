// The plans that the office has been shown. Each new plan starts from one of these. A search from
// nothing might not find its hours again, and would then report a risk although nothing had gone
// wrong.
import bitset { BitSet }
import time { Date }
import server/store
import ./backlog { Backlog }
import ./causes { Causes }
import ./period { Period }
import ./planning/plan { Plan }
import ./planning/problem { Booking }
import ./planning/rota { DayHours }
import ./premises { Premise, Premises }
import ./series { ReleaseId }
import ./slips { Slip, Slips }
import ./state { State }

pub data AgreedDay { person: Text, date: Date, hours: DayHours }

// `due_to_begin` is from the last plan that kept the release's promise, and had no
// date that depends on it at risk for late data. So it shows what has slipped, even behind other
// late data.
pub data AgreedTask { days: List<AgreedDay>, due_to_begin: Date? }

// `kept` is the release's announced date, if the plan met it. If it didn't, `slips` are to blame.
pub data AgreedWork {
  tasks: Map<Text, AgreedTask> = Map(),
  kept: Date? = none,
  slips: Slips = Slips {},
}

// Old data (layouts 1 to 8): the two parts of `slips` are separate fields.
data AgreedWorkV1 {
  tasks: Map<Text, AgreedTask> = Map(),
  kept: Date? = none,
  slips: List<Slip> = [],
  more_slips: BitSet = BitSet(),
}

pub AgreedWorkV1 is store.Row

pub AgreedWork is store.Row {
  version = 2

  fn upgrade(take old: AgreedWorkV1) -> AgreedWork {
    slips = Slips { listed: old.slips, more: old.more_slips }
    AgreedWork { tasks: old.tasks, kept: old.kept, slips }
  }
}

// `deliveries` has the date that the plan assumed for each source and period that it waited for.
// `on_time` has the earliest that any announcement counted on, so that data which was hoped for
// early isn't late when it comes as first expected.
pub data AgreedPlan {
  releases: Map<ReleaseId, AgreedWork> = Map(),
  deliveries: Map<(Text, Period), Date?> = Map(),
  on_time: Map<(Text, Period), Date> = Map(),
  premises: Premises? = none,  // Old data (layouts 1 to 6): a saved plan may have none.
  shared_slips: List<Slip> = [],
}

// `earlier` is the plan that this one takes over from.
pub fn AgreedPlan.new(
  backlog: Backlog,
  plan: Plan,
  causes: Causes,
  earlier: AgreedPlan,
) -> AgreedPlan {
  var agreed = AgreedPlan { shared_slips: causes.shared_slips }
  for input in backlog.awaited {
    key = (input.source, input.period)
    comes = input.delivery.comes_on(backlog.today)
    agreed.deliveries[key] = comes
    if (earlier.on_time.get(key) else comes) is some(date) { agreed.on_time[key] = date }
  }

  var feeds_a_late_one = Set<Size>()
  for at, job in reverse backlog.problem.jobs {
    if causes.by_job[at].late_input() is not none or feeds_a_late_one.has(at) {
      feeds_a_late_one.extend(job.after)
    }
  }

  for at, release in backlog.releases {
    job = backlog.problem.jobs[at]
    is_kept = job.is_kept_by(plan.outcomes[at])
    kept = if is_kept { backlog.announced(at) } else { none }
    var work = AgreedWork { kept, slips: causes.by_job[at].slips }
    for step, task in release.tasks {
      days = plan.work[at][step].map(booking => AgreedDay {
        person: backlog.people[booking.worker],
        date: backlog.date_of(booking.day),
        hours: booking.hours,
      })

      due_to_begin = if (is_kept and not feeds_a_late_one.has(at)) or job.promise is none {
        days.first()?.date
      } else {
        earlier.due_to_begin(release.id, task.name)
      }

      work.tasks[task.name] = AgreedTask { days, due_to_begin }
    }

    agreed.releases[release.id] = work
  }

  agreed
}

// Records that an announcement has counted on this plan's deliveries.
pub fn AgreedPlan.count_on_deliveries(edit self) {
  for key, comes in @deliveries {
    if comes is some(date) { @on_time[key] = min(date, @on_time[key]) }
  }
}

pub fn AgreedPlan.has_deliveries_of(self, backlog: Backlog) -> Bool {
  backlog.awaited.all(it => {
    @deliveries.get((it.source, it.period)) == some(it.delivery.comes_on(backlog.today))
  })
}

// The first few slips that this plan blamed for the job.
pub fn AgreedPlan.slips_of(self, backlog: Backlog, job: Size) -> List<Slip> {
  @releases.get(backlog.releases[job].id)?.slips.listed else []
}

// Whether this plan expected that delivery sooner than it now comes.
pub fn AgreedPlan.expected_sooner(self, state: State, today: Date, slip: Slip) -> Bool {
  expected = @deliveries.get((slip.source, slip.period)) else return true
  expected is some(was_due) and Slip { ..slip, was_due }.still_stands(state, today)
}

// The positions in `shared_slips` of those that are to blame for some release.
pub fn AgreedPlan.shared_in_use(self) -> BitSet {
  var in_use = BitSet()
  for _, work in @releases { in_use.add_all(work.slips.more) }
  in_use
}

pub fn AgreedPlan.due_to_begin(self, id: ReleaseId, task: Str) -> Date? {
  @releases.get(id)?.tasks.get(task)?.due_to_begin
}

// Sets this plan's hours aside for the promised jobs.
pub fn AgreedPlan.set_aside(self, edit backlog: Backlog) {
  claim backlog.has_work_of(old backlog)
  claim every at, job in backlog.problem.jobs {
    job.promise == (old backlog).problem.jobs[at].promise
  }

  for job in 0..backlog.releases.size {
    if backlog.problem.jobs[job].promise is none { continue }
    work = @releases.get(backlog.releases[job].id)
    for step in 0..backlog.releases[job].tasks.size {
      task = work?.tasks.get(backlog.releases[job].tasks[step].name)
      bookings = task.map(it => it.days.filter_map(day => day.booking(backlog))) else []
      backlog.problem.jobs[job].steps[step].agreed = bookings
    }
  }
}

// Returns none if the day has passed, or the person has left.
fn AgreedDay.booking(self, backlog: Backlog) -> Booking? {
  day = backlog.day_of(@date)
  if not (0 <= day < backlog.problem.days()) { return none }
  Booking { worker: try backlog.people.find(@person), day, hours: @hours }
}

// The jobs whose promises this plan kept, as far as those promises still stand.
pub fn AgreedPlan.kept_jobs(self, backlog: Backlog) -> Set<Size> {
  var kept = Set<Size>()
  for at, release in backlog.releases {
    if @releases.get(release.id)?.kept is some(date) and backlog.announced(at) == date {
      kept.add(at)
    }
  }

  kept
}

// How things differ from what this plan expected them to be by now.
pub fn AgreedPlan.changes_in(self, now: Premises) -> Set<Premise>? {
  premises = try @premises
  premises.changes_in(now, (id, task) => {
    if premises.date == now.date { return 0 }
    days = @releases.get(id)?.tasks.get(task)?.days else []
    days.sum(day => if day.date < now.date { day.hours } else { 0 })
  })
}

// How many hours the promises that this plan kept now need, with those that they depend on, beyond
// what's left of the hours that it had.
pub fn AgreedPlan.hours_short(self, backlog: Backlog) -> Int { @shortfalls(backlog).sum() }

// The jobs whose promises this plan kept, and which lack none of those hours.
pub fn AgreedPlan.intact_jobs(self, backlog: Backlog) -> Set<Size> {
  var intact = Set<Size>()
  for job, short in @shortfalls(backlog) {
    if short == 0 and backlog.problem.jobs[job].after.all(it => intact.has(it)) { intact.add(job) }
  }

  intact.intersection(@kept_jobs(backlog))
}

// Each job's part of `hours_short`. Hours count only if they still come after the work that they
// have to follow.
fn AgreedPlan.shortfalls(self, backlog: Backlog) -> List<Int> {
  jobs = backlog.problem.jobs
  var needed = @kept_jobs(backlog)
  for at, job in reverse jobs {
    if needed.has(at) { needed.extend(job.after) }
  }

  var free = copy backlog.problem.capacity
  var short = List<Int>.filled(jobs.size, 0), first_free = List<Int>.filled(jobs.size, 0)
  for job, release in backlog.releases {
    if not needed.has(job) { continue }
    var from = jobs[job].after.map(it => first_free[it]).max() else 0
    for at, step in jobs[job].steps {
      days = @releases.get(release.id)?.tasks.get(release.tasks[at].name)?.days else []
      usable = days
        .filter_map(day => day.booking(backlog))
        .filter(
          it => step.workers.has(it.worker)
            and step.ready is some(ready)
            and max(ready, from) <= it.day
        )
      var left = step.hours
      for it in usable {
        hours = min(left, min(it.hours, free[it.worker][it.day]))
        free[it.worker][it.day] -= hours
        left -= hours
        if hours > 0 { first_free[job] = it.day + 1 }
      }

      from = max(from, first_free[job])
      short[job] += left
    }
  }

  short
}
