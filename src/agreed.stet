// The hours that were set aside for promised releases when dates were last announced. Later plans
// start from these. A search from nothing might not find them again, and would then report a risk
// although nothing had gone wrong.
import time { Date }
import ./backlog { Backlog }
import ./planning/plan { Plan }
import ./planning/rota { DayHours }
import ./state { State }

pub data AgreedDay { person: Text, date: Date, hours: DayHours }

// `due_to_begin` is from the last plan that kept the release's promise, so it shows what has
// slipped.
pub data AgreedTask { days: List<AgreedDay>, due_to_begin: Date? }

pub data AgreedWork { tasks: Map<Text, AgreedTask> = Map() }

pub fn save(edit state: State, backlog: Backlog, plan: Plan) {
  state.agreed.clear()
  for job, release in backlog.releases {
    if backlog.problem.jobs[job].promise is none { continue }
    is_kept = backlog.problem.jobs[job].is_kept_by(plan.outcomes[job])
    var work = AgreedWork {}
    for step, task in release.tasks {
      days = plan.work[job][step].map(booking => AgreedDay {
        person: backlog.people[booking.worker],
        date: backlog.date_of(booking.day),
        hours: booking.hours,
      })

      due_to_begin = if is_kept { days.first()?.date } else { task.due_to_begin }
      work.tasks[task.name] = AgreedTask { days, due_to_begin }
    }

    state.agreed.put(release.id, work)
  }
}
