// A plan is a rota and the release days that it supports. The scheduler only proposes one, and the
// check here decides, so a slip in the scheduler can't lead to a date that no work backs.
import ./problem { Booking, Job, Outcome, Problem }
import ./rota { Rota, Share }

// `work` is the rota by job and then by step, and `outcomes` is by job. For each job that has a
// promise, `without_margins` has the day that it would get if no job had a margin.
pub type Plan {
  pub readonly rota: Rota,
  pub readonly work: List<List<List<Booking>>>,
  pub readonly outcomes: List<Outcome>,
  pub readonly without_margins: List<Size?>,
}
  claim every job, steps in @work {
    every step, bookings in steps { is_rota_of(@rota, job, step, bookings) }
  }

// On each day of each worker, the bookings have just the hours that the rota gives to that step.
spec fn is_rota_of(rota: Rota, job: Int, step: Int, bookings: [Booking]) -> Bool {
  every worker: Size {
    every day: Size {
      hours_on(bookings, worker, day)
        == hours_for(rota.shares.get(worker)?.get(day) else [], job, step)
    }
  }
}

spec fn hours_on(bookings: [Booking], worker: Int, day: Int) -> Int {
  bookings.sum(it => if it.worker == worker and it.day == day { it.hours } else { 0 })
}

spec fn hours_for(shares: [Share], job: Int, step: Int) -> Int {
  shares.sum(it => if it.job == job and it.step == step { it.hours } else { 0 })
}

// Whether each release day has all of its work behind it.
pub spec fn Plan.backs_its_days(self, problem: Problem) -> Bool {
  @outcomes.size == problem.jobs.size
    and has_each_step(problem, @work)
    and every job in 0..problem.jobs.size { backs(problem, @work, @outcomes, job) }
}

// Whether each day that it proposes is an office day, is no sooner than the job's regular day, and
// leaves the job's margin in hand.
pub spec fn Plan.leaves_margins(self, problem: Problem) -> Bool {
  every at, job in problem.jobs {
    if job.promise is none and @outcomes.get(at) is some(:release_on(day)) {
      can_propose(problem.is_office_day, job, @work.get(at) else [], day)
    }
  }
}

spec fn can_propose(is_office_day: [Bool], job: Job, steps: [List<Booking>], day: Int) -> Bool {
  is_office_day.get(day) == true
    and (job.regular else day) <= day
    and (steps.is_empty() or any from in 0..=day {
      ends_before(steps, from) and is_office_day[from..day].count(is_open => is_open) >= job.margin
    })
}

pub proof fn backs_the_same_work(plan: Plan, problem: Problem, other: Problem) {
  require plan.backs_its_days(problem) and other.has_work_of(problem)
  claim plan.backs_its_days(other)
}

spec fn has_each_step(problem: Problem, work: [List<List<Booking>>]) -> Bool {
  work.size == problem.jobs.size
    and every at, job in problem.jobs { work[at].size == job.steps.size }
}

// A job that has no release day takes no hours. One that has is released no sooner than its
// feeders, and each of its steps is booked in full.
spec fn backs(problem: Problem, work: [List<List<Booking>>], outcomes: [Outcome], at: Int) -> Bool {
  job = problem.jobs[at]
  :release_on(release_day) = outcomes[at]
    else return every bookings in work[at] { bookings.is_empty() }
  job.earliest <= release_day
    and (every feeder in job.after {
      outcomes.get(feeder) is some(:release_on(day)) and day <= release_day
    })
    and every step in 0..job.steps.size { is_booked(job, work, at, step, release_day) }
}

// One person who has the skill does all of the step's hours. They come before the release day, and
// after all that the step waits for.
spec fn is_booked(
  job: Job,
  work: [List<List<Booking>>],
  at: Int,
  step_at: Int,
  release_day: Int,
) -> Bool {
  (step, bookings) = (job.steps[step_at], work[at][step_at])
  ready = step.ready else return false
  bookings.sum(booking => booking.hours) == step.hours and every booking in bookings {
    step.workers.has(booking.worker)
      and booking.worker == bookings[0].worker
      and max(job.earliest, ready) <= booking.day < release_day
      and ends_before(work[at][..step_at], booking.day)
      and every feeder in job.after { ends_before(work[feeder], booking.day) }
  }
}

spec fn ends_before(steps: [List<Booking>], day: Int) -> Bool {
  every bookings in steps {
    every booking in bookings { booking.day < day }
  }
}

pub fn Plan.checked(
  problem: Problem,
  take rota: Rota,
  take outcomes: List<Outcome>,
  take without_margins: List<Size?>,
) -> Plan? {
  claim if result is some(plan) {
    plan.backs_its_days(problem) and plan.rota == old rota and plan.outcomes == old outcomes
  }

  claim if result is some(plan) { plan.leaves_margins(problem) }

  work = work_in(problem, rota)
  if outcomes.size != problem.jobs.size { return none }
  for job in 0..problem.jobs.size {
    if not is_backed(problem, work, outcomes, job) { return none }
  }

  for at, job in problem.jobs {
    day = outcomes[at].day() else continue
    if job.promise is none and not is_fit_to_propose(problem, job, work[at], day) { return none }
  }

  Plan { rota, work, outcomes, without_margins }
}

// The jobs whose promises it keeps.
pub fn Plan.kept_jobs(self, problem: Problem) -> Set<Size> {
  claim every at, job in problem.jobs { result.has(at) == job.is_kept_by(@outcomes[at]) }

  var kept = Set<Size>()
  for at, job in problem.jobs {
    if job.is_kept_by(@outcomes[at]) { kept.add(at) }
  }

  kept
}

// The office days between the job's work and its release. It's none if it lacks either of those.
pub fn Plan.days_in_hand(self, problem: Problem, job: Size) -> Size? {
  last_day = try @work[job].last()?.last()?.day
  problem.office_days(last_day + 1, try @outcomes[job].day())
}

// Each step's bookings come out in order of worker, and then of day.
fn work_in(problem: Problem, rota: Rota) -> List<List<List<Booking>>> {
  claim has_each_step(problem, result)
  claim every job, steps in result {
    every step, bookings in steps { is_rota_of(rota, job, step, bookings) }
  }

  var work = problem.jobs.map(job => List.filled(job.steps.size, List<Booking>()))
  for worker, days in rota.shares {
    invariant has_reached(rota, work, worker, 0, 0)

    for day, shares in days {
      invariant has_reached(rota, work, worker, day, 0)

      for at, share in shares {
        invariant has_reached(rota, work, worker, day, at)

        work[share.job][share.step].push(Booking { worker, day, hours: share.hours })
      }
    }
  }

  work
}

// Whether `work` has the rota's shares up to that position, and no others.
spec fn has_reached(
  rota: Rota,
  work: [List<List<Booking>>],
  worker: Int,
  day: Int,
  at: Int,
) -> Bool {
  every job, steps in work {
    every step, bookings in steps {
      every w: Size {
        every d: Size {
          shares = rota.shares.get(w)?.get(d) else []
          hours_on(bookings, w, d)
            == if w < worker or (w == worker and d < day) {
              hours_for(shares, job, step)
            } else if w == worker and d == day and 0 <= at <= shares.size {
              hours_for(shares[..at], job, step)
            } else {
              0
            }
        }
      }
    }
  }
}

fn is_backed(problem: Problem, work: [List<List<Booking>>], outcomes: [Outcome], at: Size) -> Bool {
  proved require has_each_step(problem, work) and at < work.size and outcomes.size == work.size
  claim result == backs(problem, work, outcomes, at)

  job = problem.jobs[at]
  release_day = outcomes[at].day() else return work[at].all(bookings => bookings.is_empty())
  if release_day < job.earliest { return false }

  var first_free = job.earliest
  for done, feeder in job.after {
    invariant every it in job.after[..done] {
      outcomes.get(it) is some(:release_on(day)) and day <= release_day
    }

    invariant every day: Size {
      (first_free <= day)
        == (job.earliest <= day and every it in job.after[..done] { ends_before(work[it], day) })
    }

    if not (outcomes[feeder].day() is some(day) and day <= release_day) { return false }
    first_free = free_after(work[feeder], first_free)
  }

  spec feeders_end = first_free
  for step_at, step in job.steps {
    invariant every day: Size {
      (first_free <= day) == (feeders_end <= day and ends_before(work[at][..step_at], day))
    }

    first_day = max(first_free, step.ready else return false)
    bookings = work[at][step_at]
    is_sound = bookings.sum(booking => booking.hours) == step.hours and bookings.all(booking => {
      step.workers.has(booking.worker)
        and booking.worker == bookings[0].worker
        and first_day <= booking.day < release_day
    })

    if not is_sound { return false }
    first_free = free_after(work[at][step_at..step_at + 1], first_free)
  }

  true
}

fn is_fit_to_propose(problem: Problem, job: Job, steps: [List<Booking>], day: Size) -> Bool {
  claim if result { can_propose(problem.is_office_day, job, steps, day) }

  if problem.is_office_day.get(day) != true or day < (job.regular else day) { return false }
  from = free_after(steps, 0)
  steps.is_empty() or (from <= day and problem.office_days(from, day) >= job.margin)
}

// The first day from `from` on that's after all of the steps' bookings.
fn free_after(steps: [List<Booking>], from: Int) -> Int {
  claim every day: Size { (result <= day) == (from <= day and ends_before(steps, day)) }

  var first_free = from
  for bookings in steps {
    for booking in bookings { first_free = max(first_free, booking.day + 1) }
  }

  first_free
}
