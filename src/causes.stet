// Works out why a promised date is at risk. Each plan sees only what has slipped since the one
// before it, and remembers that for as long as the date stays at risk.
import time { Date }
import ./agreed { AgreedPlan }
import ./backlog { Awaited, Backlog }
import ./planning/plan { Plan }
import ./slips { SharedSlips, Slip, Slips }
import ./sources { usual_date }
import ./state { State }

// `slips` are of data that the job waits for, itself or through those that it depends on. `held_by`
// is a job that it depends on, which is now in its way. With neither, the cause is inside the
// office.
pub data Cause { slips: Slips = Slips {}, held_by: Size? = none }

pub fn Cause.late_input(self) -> Slip? { @slips.listed.first() }

// What has slipped since the last plan, of the data that one job waits for, far enough to hold up
// some task. `in_the_way` is the part that holds up the hours which were set aside for this job.
data NewSlips { all: Slips = Slips {}, in_the_way: Slips = Slips {} }

pub data Causes { by_job: List<Cause>, shared_slips: List<Slip> }

pub fn find_causes(state: State, backlog: Backlog, plan: Plan, earlier: AgreedPlan) -> Causes {
  slips = backlog.awaited.map(input => slip_of(state, backlog, earlier, input))
  var shared = SharedSlips(earlier.shared_slips, earlier.shared_in_use(), state, backlog.today)
  var causes = List<Cause>(), news = List<NewSlips>()
  for at, job in backlog.problem.jobs {
    in_the_way = job.after.filter(feeder => is_in_the_way(backlog, plan, earlier, feeder, at))
    var new = own_slips(backlog, earlier, slips, at, edit shared)
    for feeder in job.after { new.all.add_all(news[feeder].all, edit shared) }
    for feeder in in_the_way { new.in_the_way.add_all(news[feeder].in_the_way, edit shared) }

    var cause = Cause {}
    work = earlier.releases.get(backlog.releases[at].id)
    is_at_risk = job.is_at_risk(plan.outcomes[at])

    // A release that the delay leaves to be finished on its own day may yet miss it.
    if (is_at_risk or job.promise == 0) and work is some(it) {
      cause.slips = it.slips.standing(state, backlog.today, edit shared)
    }

    if is_at_risk {
      cause.slips.add_all(new.in_the_way, edit shared)

      // Data can also cost a date by moving other work. But if something else had already put the
      // date at risk, only data that's in its way is blamed.
      if work?.kept is not none or cause.late_input() is not none {
        cause.slips.add_all(new.all, edit shared)
      }

      // A finished release that waits for its notice holds up the others with no further slip.
      for feeder in in_the_way.filter(it => backlog.releases[it].tasks.is_empty()) {
        cause.slips.add_all(causes[feeder].slips, edit shared)
      }

      cause.held_by = held_by(backlog, at, cause, in_the_way, causes)
    }

    causes.push(cause)
    news.push(new)
  }

  Causes { by_job: causes, shared_slips: shared.slips }
}

// Data that the last plan wasn't waiting for was due on its usual date.
fn slip_of(state: State, backlog: Backlog, earlier: AgreedPlan, input: Awaited) -> Slip? {
  Awaited { source, period, .. } = input
  was_due = match earlier.deliveries.get((source, period)) {
    some(date) => max(try date, earlier.on_time[(source, period)])
    none => usual_date(state, source, period)
  }

  if input.delivery.comes_after(was_due, backlog.today) {
    Slip { source, period, was_due }
  } else {
    none
  }
}

// `slips` is by the backlog's awaited deliveries. A task that's new, or has been opened again, is
// trouble inside the office however late its data was.
fn own_slips(
  backlog: Backlog,
  earlier: AgreedPlan,
  slips: [Slip?],
  job: Size,
  edit shared: SharedSlips,
) -> NewSlips {
  var found = NewSlips {}
  work = earlier.releases.get(backlog.releases[job].id) else return found
  for task in backlog.releases[job].tasks {
    agreed = work.tasks.get(task.name) else continue
    for input in task.inputs {
      slip = slips[input] else continue
      comes = backlog.awaited[input].delivery.comes_on(backlog.today)
      is_late_for_it = holds_up(comes, agreed.due_to_begin)
      if is_late_for_it { found.in_the_way.add(slip, edit shared) }
      if is_late_for_it or holds_up(comes, agreed.days.first()?.date) {
        found.all.add(slip, edit shared)
      }
    }
  }

  found
}

fn holds_up(comes: Date?, begins: Date?) -> Bool {
  begins is some(day) and not (comes is some(date) and date < day)
}

// A job that's waiting for its own late data isn't held by another. Otherwise, a feeder that has
// late data is the likeliest.
fn held_by(
  backlog: Backlog,
  job: Size,
  cause: Cause,
  in_the_way: [Size],
  causes: [Cause],
) -> Size? {
  late = cause.late_input() else return in_the_way.first()
  is_own = backlog.releases[job].tasks.any(task => {
    task.last_input is some(input) and input.source == late.source and input.period == late.period
  })

  if is_own { return none }
  in_the_way.first_where(feeder => causes[feeder].late_input() is not none) else in_the_way.first()
}

// This matters only for a job with a promise, whose feeders all have one too. A feeder's margin is
// never the cause of a risk, since it's cut back for any promise that can be kept.
fn is_in_the_way(
  backlog: Backlog,
  plan: Plan,
  earlier: AgreedPlan,
  feeder: Size,
  job: Size,
) -> Bool {
  released = plan.without_margins[feeder] else return true
  if backlog.problem.jobs[job].promise is some(promised) and promised < released { return true }
  last_day = plan.work[feeder].last()?.last()?.day else return false
  first = backlog.releases[job].tasks.first() else return false
  earlier.due_to_begin(backlog.releases[job].id, first.name) is some(date)
    and backlog.day_of(date) <= last_day
}
