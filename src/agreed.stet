// The hours that are set aside for promised releases. Each plan starts from these. A search from
// nothing might not find them again, and would then report a risk although nothing had gone wrong.
import time { Date }
import server/http
import server/jobs
import server/saved_state { Tx }
import ./backlog { Backlog }
import ./office
import ./planning/plan { Plan }
import ./planning/rota { DayHours }
import ./planning/scheduler { schedule }
import ./state { database, State }

pub data AgreedDay { person: Text, date: Date, hours: DayHours }

// `due_to_begin` is from the last plan that kept the release's promise, so it shows what has
// slipped.
pub data AgreedTask { days: List<AgreedDay>, due_to_begin: Date? }

pub data AgreedWork { tasks: Map<Text, AgreedTask> = Map() }

pub fn add_job(edit router: http.Router<Text>) {
  router.background(() => jobs.every(database, "renew the agreed work", 1h, renew))
}

// People follow the latest plan, so once it has found another way to keep the promises, that's the
// one to start from. A plan that breaks one isn't saved until the chief announces something, since
// the bad news may be a mistake, or just work that hasn't been reported yet.
fn renew(edit state: State, edit tx: Tx) {
  if state.agreed.size() == 0 { return }
  backlog = Backlog(state, office.current().local(tx.now))
  plan = schedule(backlog.problem)
  for at, job in backlog.problem.jobs {
    if job.promise is not none and not job.is_kept_by(plan.outcomes[at]) { return }
  }

  save(edit state, backlog, plan)
}

pub fn save(edit state: State, backlog: Backlog, plan: Plan) {
  for id in state.agreed.all().keys() {
    is_promised =
      backlog.job_of.get(id) is some(job) and backlog.problem.jobs[job].promise is not none
    if not is_promised { state.agreed.remove(id) }
  }

  for job, release in backlog.releases {
    if backlog.problem.jobs[job].promise is none { continue }
    is_kept = backlog.problem.jobs[job].is_kept_by(plan.outcomes[job])
    var work = AgreedWork {}
    for step, task in release.tasks {
      days = plan.work[job][step].map(booking => AgreedDay {
        person: backlog.people[booking.worker],
        date: backlog.date_of(booking.day),
        hours: booking.hours,
      })

      due_to_begin = if is_kept { days.first()?.date } else { task.due_to_begin }
      work.tasks[task.name] = AgreedTask { days, due_to_begin }
    }

    if state.agreed.get(release.id) != work { state.agreed.put(release.id, work) }
  }
}
