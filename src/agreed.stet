// The hours that were set aside for promised releases when dates were last announced. Later plans
// start from these. A search from nothing might not find them again, and would then report a risk
// although nothing had gone wrong.
import time { Date }
import ./backlog { Backlog }
import ./planning/plan { Plan }
import ./planning/rota { DayHours }
import ./state { State }

pub data AgreedDay { person: Text, date: Date, hours: DayHours }

// The days are by task.
pub data AgreedWork { days: Map<Text, List<AgreedDay>> = Map() }

pub fn save(edit state: State, backlog: Backlog, plan: Plan) {
  state.agreed.clear()
  for job, release in backlog.releases {
    if backlog.problem.jobs[job].promise is none { continue }
    var work = AgreedWork {}
    for step, task in release.tasks {
      work.days[task.name] = plan.work[job][step].map(booking => AgreedDay {
        person: backlog.people[booking.worker],
        date: backlog.date_of(booking.day),
        hours: booking.hours,
      })
    }

    state.agreed.put(release.id, work)
  }
}
