// A plan in the making, and the moves that the scheduler can make in it.
import ./plan { Plan }
import ./problem { Booking, Obstacle, Outcome, Problem }
import ./rota { Rota }

// `work` repeats the rota by job and then by step, in order of day. An outcome is none until its
// job has been placed.
pub type Draft {
  pub readonly rota: Rota,
  work: List<List<List<Booking>>>,
  pub readonly outcomes: List<Outcome?>,
}

pub spec fn Draft.has_placed(self, job: Int) -> Bool { @outcomes.get(job) is some(some(_)) }

// Whether the job has any part in the draft.
pub spec fn Draft.has_job(self, job: Int) -> Bool { @has_placed(job) or @rota.has_hours_of(job) }

// Whether no job but that one has come into the draft since `before`, or had its outcome changed.
pub spec fn Draft.moved_only(self, before: Draft, job: Int) -> Bool {
  @outcomes.size == before.outcomes.size and every other: Size {
    other == job
      or (@outcomes.get(other) == before.outcomes.get(other)
        and (before.rota.has_hours_of(other) or not @rota.has_hours_of(other)))
  }
}

pub fn Draft.new(problem: Problem) -> Draft {
  claim every job: Size { not result.has_job(job) }

  Draft {
    rota: Rota(problem.capacity, problem.closing),
    work: problem.jobs.map(job => List.filled(job.steps.size, List<Booking>())),
    outcomes: List<Outcome?>.filled(problem.jobs.size, none),
  }
}

// Places each of `jobs` as if it had the office to itself. The rota is left empty, so this shows
// only which promises stand a chance.
pub fn Draft.unhindered(problem: Problem, jobs: [Size]) -> Draft {
  var draft = Draft(problem)
  for job in jobs {
    draft.place_early(problem, job)
    for step, bookings in draft.work[job] {
      for booking in bookings { draft.rota.cancel(booking.worker, booking.day, job, step) }
    }
  }

  draft
}

// Makes room for the steps that were left out of the problem which the draft began with. They get
// only the hours that are now left until closing time.
pub fn Draft.add_steps(edit self, problem: Problem) {
  @rota.move_on(problem.until_closing)
  for at, job in problem.jobs { @work[at].grow_to(job.steps.size, []) }
}

pub fn Draft.finish(take self, problem: Problem, take without_margins: List<Size?>) -> Plan {
  claim result.leaves_margins(problem)
  claim result.backs_its_days(problem) and result.rota.capacity == old @rota.capacity
  claim every job, outcome in result.outcomes { (old @outcomes).get(job) == some(some(outcome)) }

  outcomes = @outcomes.map(outcome => outcome else panic("every job has been placed"))
  Plan.checked(problem, take @rota, outcomes, without_margins)
    else panic("the scheduler's plans pass the check")
}

pub fn Draft.is_placed(self, job: Size) -> Bool { @outcomes[job] is not none }

// Whether the job has a promise, which this draft keeps.
pub fn Draft.keeps(self, problem: Problem, job: Size) -> Bool {
  @outcomes[job] is some(outcome) and problem.jobs[job].is_kept_by(outcome)
}

// Holds the job's agreed hours for it, as far as they still exist, until it's placed. A step
// that's ahead needs only the last of them, and the rest of today may be another step's.
pub fn Draft.reserve(edit self, problem: Problem, job: Size) {
  claim @moved_only(old self, job)

  for at, step in problem.jobs[job].steps {
    var left = step.hours
    for booking in reverse step.agreed {
      left -= @book(job, at, booking.worker, booking.day, min(booking.hours, left))
    }

    @work[job][at].reverse()
  }
}

// Books the job as early as the free hours allow. The jobs that it depends on must be placed first.
// Each step gives up the hours that it holds only as it's booked again, so if those would have
// done, it ends no later than they do.
pub fn Draft.place_early(edit self, problem: Problem, job: Size) {
  claim @moved_only(old self, job) and @has_placed(job)

  day = @book_job(problem, job) catch obstacle { return @block(job, obstacle) }
  @outcomes[job] = some(:release_on(day))
}

// Puts off a placed job's day for its margin and its regular day, but never past `limit`. Its work
// stays where it is. The jobs that it depends on must have their margins first.
pub fn Draft.add_margin(edit self, problem: Problem, job: Size, limit: Int? = none) {
  claim @moved_only(old self, job) and @has_placed(job) == (old self).has_placed(job)

  soonest = @outcomes[job]?.day() else return
  day = @day_to_offer(problem, job, soonest, limit) catch obstacle { return @block(job, obstacle) }
  @outcomes[job] = some(:release_on(day))
}

fn Draft.day_to_offer(self, problem: Problem, at: Size, soonest: Size, limit: Int?) -> Size {
  job = problem.jobs[at]
  var from = if job.promise is none { job.regular else 0 } else { 0 }
  for feeder in job.after {
    from = max(from, @outcomes[feeder]?.day() else fail Obstacle.held_by(feeder))
  }

  var short = @last_day(at).map(last => job.margin - problem.office_days(last + 1, soonest)) else 0
  var cut_back = soonest
  for day in soonest..problem.days() {
    if limit is some(last) and day > last { break }
    if not problem.is_office_day[day] { continue }
    if day >= from and short <= 0 { return day }
    short -= 1
    cut_back = day
  }

  if limit is none { fail Obstacle.too_far_off }
  cut_back
}

fn Draft.block(edit self, job: Size, obstacle: Obstacle) {
  @remove(job)
  @outcomes[job] = some(:blocked(obstacle))
}

pub fn Draft.remove(edit self, job: Size) {
  claim @moved_only(old self, job)
  claim (old self).has_job(job) or not @has_job(job)

  for step in 0..@work[job].size { @cancel(job, step) }
  @outcomes[job] = none
}

// Returns the release day.
fn Draft.book_job(edit self, problem: Problem, at: Size) -> Size {
  claim @moved_only(old self, at)

  job = problem.jobs[at]
  var first_free = max(job.earliest, 0), feeders_released = 0
  for feeder in job.after {
    released = @outcomes[feeder]?.day() else fail Obstacle.held_by(feeder)
    feeders_released = max(feeders_released, released)
    if @last_day(feeder) is some(day) { first_free = max(first_free, day + 1) }
  }

  for step_at, step in job.steps {
    ready = step.ready else fail Obstacle.not_ready(step_at)
    if step.workers.is_empty() { fail Obstacle.nobody_skilled(step_at) }
    from = max(first_free, ready)
    holder = @work[at][step_at].first()?.worker
    workers = step.workers.sorted_by(worker => holder != worker)
    @cancel(at, step_at)
    (worker, end) = @quickest(problem, workers, at, step_at, from) else fail Obstacle.no_room
    var left = step.hours
    for day in from..=end { left -= @book(at, step_at, worker, day, left) }
    first_free = end + 1
  }

  soonest = max(first_free, feeders_released)
  if job.promise is some(promised) and soonest <= promised { return promised }

  // A new date is tomorrow at the soonest, so that the public has notice of it.
  for day in max(soonest, 1)..problem.days() {
    if problem.is_office_day[day] { return day }
  }

  fail Obstacle.no_room
}

// Who could finish a step soonest, and on which day. A tie goes to whoever is listed
// first.
fn Draft.quickest(
  self,
  problem: Problem,
  workers: [Size],
  job: Size,
  step: Size,
  from: Int,
) -> (Size, Size)? {
  hours = problem.jobs[job].steps[step].hours
  var found = List.filled(workers.size, 0)
  for day in from..problem.days() {
    for at, worker in workers {
      found[at] += @rota.room_for(worker, day, job, step)
      if found[at] >= hours { return (worker, day) }
    }
  }

  none
}

// The last day of the job's work, or none if it has none left.
fn Draft.last_day(self, job: Size) -> Size? { @work[job].last()?.last()?.day }

// Returns how many of the hours were booked.
fn Draft.book(edit self, job: Size, step: Size, worker: Size, day: Size, wanted: Size) -> Size {
  hours = @rota.book(worker, day, job, step, wanted)
  if hours > 0 { @work[job][step].push(Booking { worker, day, hours }) }
  hours
}

fn Draft.cancel(edit self, job: Size, step: Size) {
  for booking in replace(edit @work[job][step], []) {
    @rota.cancel(booking.worker, booking.day, job, step)
  }
}

// Moves the work of the placed jobs as late as it can go without changing a promised job's day, to
// leave the nearer days free. One whose promise is broken has no time to spare.
pub fn Draft.push_late(edit self, problem: Problem) {
  claim @outcomes == old @outcomes
  claim every job: Size { (old self).has_job(job) or not @has_job(job) }

  var last_allowed = List<Int>.filled(problem.jobs.size, problem.days() - 1)
  for at in reverse 0..problem.jobs.size {
    (job, released) = (problem.jobs[at], @outcomes[at]?.day() else continue)
    last_day = @last_day(at) else {
      for feeder in job.after {
        last_allowed[feeder] = min(last_allowed[feeder], released - 1)
      }

      continue
    }

    own_limit = match job.promise {
      some(promised) => if @keeps(problem, at) { promised - 1 } else { last_day }
      none => last_allowed[at]
    }

    var end = min(last_allowed[at], own_limit)
    for step in reverse 0..job.steps.size { end = @book_back_from(end, at, step) - 1 }
    for feeder in job.after { last_allowed[feeder] = min(last_allowed[feeder], end) }
  }
}

// Books a step again for the same worker, as late as it fits by `end`, and returns its first day.
// The hours that it had are among the free ones, so it can't begin any earlier than it did.
fn Draft.book_back_from(edit self, end: Int, job: Size, step: Size) -> Size {
  claim @moved_only(old self, job) and @outcomes == old @outcomes

  worker = @work[job][step][0].worker
  var left = @work[job][step].sum(booking => booking.hours), day = end + 1
  @cancel(job, step)
  while left > 0 {
    day -= 1
    left -= @book(job, step, worker, day, left)
  }

  @work[job][step].reverse()
  day
}
