// Works out why a release's work can't go as it was agreed.
import ./agreed { AgreedPlan }
import ./backlog { Awaited, Backlog }
import ./planning/plan { Plan }

// `held_by` is a job that it depends on, which is now in its way. `late_input` is data that it's
// waiting for, itself or through that job. With neither, the cause is inside the office.
pub data Cause { late_input: Awaited? = none, held_by: Size? = none }

// Returns a cause for each job. One whose promise is kept may still pass a delay on to others.
pub fn find_causes(backlog: Backlog, plan: Plan, earlier: AgreedPlan) -> List<Cause> {
  var causes = List<Cause>()
  for at, job in backlog.problem.jobs {
    if own_late_input(backlog, earlier, at) is some(input) {
      causes.push(Cause { late_input: input })
      continue
    }

    in_the_way = job.after.filter(feeder => is_in_the_way(backlog, plan, earlier, feeder, at))
    held_by = in_the_way.first_where(feeder => causes[feeder].late_input is not none)
      else in_the_way.first()
    late_input = if held_by is some(feeder) { causes[feeder].late_input } else { none }
    causes.push(Cause { late_input, held_by })
  }

  causes
}

// Data is to blame only if a task was due to begin before it could be used. If several are, it's
// the one that comes last.
fn own_late_input(backlog: Backlog, earlier: AgreedPlan, job: Size) -> Awaited? {
  var late = List<(Int, Awaited)>()
  for at, task in backlog.releases[job].tasks {
    input = task.last_input else continue
    ready = backlog.problem.jobs[job].steps[at].ready else return input
    if earlier.due_to_begin(backlog.releases[job].id, task.name) is some(date)
        and backlog.day_of(date) < ready {
      late.push((ready, input))
    }
  }

  late.max_by(((ready, _)) => ready).map(((_, input)) => input)
}

fn is_in_the_way(
  backlog: Backlog,
  plan: Plan,
  earlier: AgreedPlan,
  feeder: Size,
  job: Size,
) -> Bool {
  released = plan.outcomes[feeder].day() else return true
  if backlog.problem.jobs[job].promise is some(promised) and promised < released { return true }
  last_day = plan.work[feeder].last()?.last()?.day else return false
  first = backlog.releases[job].tasks.first() else return false
  earlier.due_to_begin(backlog.releases[job].id, first.name) is some(date)
    and backlog.day_of(date) <= last_day
}
