// Works out why a promised date is at risk. Each plan sees only what has slipped since the one
// before it, and remembers that for as long as the date stays at risk.
import time { Date }
import ./agreed { AgreedPlan }
import ./backlog { Awaited, Backlog }
import ./period { Period }
import ./planning/plan { Plan }
import ./sources { delivery, usual_date }
import ./state { State }

// Only one is named, and the others stand by in case it turns out to be on time. With no bound,
// each of thousands of releases could carry thousands of overdue deliveries.
const slips_remembered = 8

// A delivery that was found to be coming later than `was_due`.
pub data Slip { source: Text, period: Period, was_due: Date }

// `slips` are of data that the job waits for, itself or through those that it depends on. `held_by`
// is a job that it depends on, which is now in its way. With neither, the cause is inside the
// office.
pub data Cause { slips: List<Slip> = [], held_by: Size? = none }

pub fn Cause.late_input(self) -> Slip? { @slips.first() }

// What has slipped since the last plan, of the data that one job waits for, far enough to hold up
// some task. `in_the_way` is the part that holds up the hours which were set aside for this job.
data NewSlips { all: List<Slip> = [], in_the_way: List<Slip> = [] }

// Returns a cause for each job.
pub fn find_causes(state: State, backlog: Backlog, plan: Plan, earlier: AgreedPlan) -> List<Cause> {
  slips = backlog.awaited.map(input => slip_of(state, backlog, earlier, input))
  var causes = List<Cause>(), news = List<NewSlips>()
  for at, job in backlog.problem.jobs {
    in_the_way = job.after.filter(feeder => is_in_the_way(backlog, plan, earlier, feeder, at))
    var new = own_slips(backlog, earlier, slips, at)
    for feeder in job.after { add_slips(edit new.all, news[feeder].all) }
    for feeder in in_the_way { add_slips(edit new.in_the_way, news[feeder].in_the_way) }

    var cause = Cause {}
    work = earlier.releases.get(backlog.releases[at].id)
    is_at_risk = job.promise is not none and not job.is_kept_by(plan.outcomes[at])

    // A release that the delay leaves to be finished on its own day may yet miss it.
    if is_at_risk or job.promise == 0 {
      cause.slips = (work?.slips else []).filter(slip => slip.still_stands(state, backlog.today))
    }

    if is_at_risk {
      add_slips(edit cause.slips, new.in_the_way)

      // Data can also cost a date by moving other work. But if something else had already put the
      // date at risk, only data that's in its way is blamed.
      if work?.kept is not none or not cause.slips.is_empty() {
        add_slips(edit cause.slips, new.all)
      }

      // A finished release that waits for its notice holds up the others with no further slip.
      for feeder in in_the_way.filter(it => backlog.releases[it].tasks.is_empty()) {
        add_slips(edit cause.slips, causes[feeder].slips)
      }

      cause.held_by = held_by(backlog, at, cause, in_the_way, causes)
    }

    causes.push(cause)
    news.push(new)
  }

  causes
}

// Data that the last plan wasn't waiting for was due on its usual date.
fn slip_of(state: State, backlog: Backlog, earlier: AgreedPlan, input: Awaited) -> Slip? {
  Awaited { source, period, .. } = input
  was_due = match earlier.deliveries.get((source, period)) {
    some(date) => max(try date, earlier.on_time[(source, period)])
    none => usual_date(state, source, period)
  }

  if input.delivery.comes_after(was_due, backlog.today) {
    Slip { source, period, was_due }
  } else {
    none
  }
}

// The news may have been taken back, or the source deleted.
pub fn Slip.still_stands(self, state: State, today: Date) -> Bool {
  state.sources.has(@source) and delivery(state, @source, @period).comes_after(@was_due, today)
}

fn add_slips(edit slips: List<Slip>, more: [Slip]) {
  for slip in more {
    if slips.size == slips_remembered { return }
    if not slips.any(it => it.period == slip.period and it.source == slip.source) {
      slips.push(slip)
    }
  }
}

// `slips` is by the backlog's awaited deliveries. A task that's new, or has been opened again, is
// trouble inside the office however late its data was.
fn own_slips(backlog: Backlog, earlier: AgreedPlan, slips: [Slip?], job: Size) -> NewSlips {
  var found = NewSlips {}
  work = earlier.releases.get(backlog.releases[job].id) else return found
  for task in backlog.releases[job].tasks {
    agreed = work.tasks.get(task.name) else continue
    for input in task.inputs {
      slip = slips[input] else continue
      comes = backlog.awaited[input].delivery.comes_on(backlog.today)
      is_late_for_it = holds_up(comes, agreed.due_to_begin)
      if is_late_for_it { add_slips(edit found.in_the_way, [slip]) }
      if is_late_for_it or holds_up(comes, agreed.days.first()?.date) {
        add_slips(edit found.all, [slip])
      }
    }
  }

  found
}

fn holds_up(comes: Date?, begins: Date?) -> Bool {
  begins is some(day) and not (comes is some(date) and date < day)
}

// A job that's waiting for its own late data isn't held by another. Otherwise, a feeder that has
// late data is the likeliest.
fn held_by(
  backlog: Backlog,
  job: Size,
  cause: Cause,
  in_the_way: [Size],
  causes: [Cause],
) -> Size? {
  late = cause.late_input() else return in_the_way.first()
  is_own = backlog.releases[job].tasks.any(task => {
    task.last_input is some(input) and input.source == late.source and input.period == late.period
  })

  if is_own { return none }
  in_the_way.first_where(feeder => not causes[feeder].slips.is_empty()) else in_the_way.first()
}

// This matters only for a job with a promise, whose feeders all have one too. A feeder's margin is
// never the cause of a risk, since it's cut back for any promise that can be kept.
fn is_in_the_way(
  backlog: Backlog,
  plan: Plan,
  earlier: AgreedPlan,
  feeder: Size,
  job: Size,
) -> Bool {
  released = plan.without_margins[feeder] else return true
  if backlog.problem.jobs[job].promise is some(promised) and promised < released { return true }
  last_day = plan.work[feeder].last()?.last()?.day else return false
  first = backlog.releases[job].tasks.first() else return false
  earlier.due_to_begin(backlog.releases[job].id, first.name) is some(date)
    and backlog.day_of(date) <= last_day
}
