// A plan is a rota and the release days that it supports. The scheduler only proposes one, and the
// check here decides, so a slip in the scheduler can't lead to a date that no work backs.
import ./problem { Booking, Outcome, Problem }
import ./rota { Rota }

// `work` is the rota by job and then by step, and `outcomes` is by job.
pub type Plan {
  pub readonly rota: Rota,
  pub readonly work: List<List<List<Booking>>>,
  pub readonly outcomes: List<Outcome>,
}

pub fn Plan.checked(problem: Problem, take rota: Rota, take outcomes: List<Outcome>) -> Plan? {
  work = work_in(problem, rota)
  if outcomes.size != problem.jobs.size { return none }
  for job in 0..problem.jobs.size {
    if not is_backed(problem, work, outcomes, job) { return none }
  }

  Plan { rota, work, outcomes }
}

// The jobs whose promises it keeps.
pub fn Plan.kept_jobs(self, problem: Problem) -> Set<Size> {
  var kept = Set<Size>()
  for at, job in problem.jobs {
    if job.is_kept_by(@outcomes[at]) { kept.add(at) }
  }

  kept
}

// Each step's bookings come out in order of worker, and then of day.
fn work_in(problem: Problem, rota: Rota) -> List<List<List<Booking>>> {
  var work = problem.jobs.map(job => List.filled(job.steps.size, List<Booking>()))
  for worker, days in rota.shares {
    for day, shares in days {
      for share in shares {
        work[share.job][share.step].push(Booking { worker, day, hours: share.hours })
      }
    }
  }

  work
}

// Whether every hour of the job is booked before its release day, for someone who can do it, and
// after all that it waits for.
fn is_backed(problem: Problem, work: [List<List<Booking>>], outcomes: [Outcome], at: Size) -> Bool {
  job = problem.jobs[at]
  release_day = outcomes[at].day() else return work[at].all(bookings => bookings.is_empty())
  if release_day < job.earliest { return false }

  var first_free = job.earliest
  for feeder in job.after {
    if not (outcomes[feeder].day() is some(day) and day <= release_day) { return false }
    for bookings in work[feeder] {
      for booking in bookings { first_free = max(first_free, booking.day + 1) }
    }
  }

  for step_at, step in job.steps {
    first_day = max(first_free, step.ready else return false)
    bookings = work[at][step_at]
    if bookings.sum(booking => booking.hours) != step.hours { return false }
    for booking in bookings {
      if not step.workers.has(booking.worker) or booking.worker != bookings[0].worker {
        return false
      }

      if not (first_day <= booking.day < release_day) { return false }
      first_free = max(first_free, booking.day + 1)
    }
  }

  true
}
