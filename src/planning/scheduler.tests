import random
import ./problem { Booking, Outcome, Step }
import ./rota { DayHours }
import ../helpers/draws { expect_fingerprint }

// Today is a Monday, and everyone works eight hours on weekdays.
fn office(workers: Size, jobs: List<Job>, length: Size = 60) -> Problem {
  is_office_day = List.filled_by(length, day => day % 7 < 5)
  week = is_office_day.map(is_open => DayHours(if is_open { 8 } else { 0 }))
  Problem { capacity: List.filled(workers, week), is_office_day, jobs }
}

// A job of one step, for worker 0.
fn job(hours: Size, ready: Int? = 0, after: List<Size> = []) -> Job {
  Job { steps: [Step { hours, workers: [0], ready }], after }
}

fn days(problem: Problem) -> List<Int> { schedule(problem).outcomes.map(it => it.day() else -1) }

test "a release is on the first office day after its work" {
  expect days(office(1, [job(8)])) == [1]
  expect days(office(1, [job(9)])) == [2]
  expect days(office(1, [job(40)])) == [7]
  expect days(office(1, [job(8, ready: 5)])) == [8]
  expect days(office(1, [Job { steps: [] }])) == [1]
}

test "jobs share a day, but not an hour" {
  expect days(office(1, [job(3), job(5), job(1)])) == [1, 1, 2]
}

test "a step goes to whoever would finish it first" {
  var problem = office(2, [Job { steps: [Step { hours: 8, workers: [0, 1] }] }])
  expect schedule(problem).work[0][0] == [Booking { worker: 0, day: 0, hours: 8 }]
  problem.capacity[0][0] = 4
  expect schedule(problem).work[0][0] == [Booking { worker: 1, day: 0, hours: 8 }]
}

test "the job that's wanted first goes first, after its feeders" {
  urgent = Job { ..job(8, after: [1]), wanted_by: -1 }
  expect days(office(1, [job(8), job(8), urgent])) == [3, 1, 2]
}

test "a job that can't be planned says why, and takes no time from the others" {
  unskilled = Job { steps: [Step { hours: 8, workers: [0] }, Step { hours: 1, workers: [] }] }
  jobs = [job(8, ready: none), unskilled, job(8, after: [1]), job(2000), job(8)]
  expected: List<Outcome> = [
    :blocked(:not_ready(0)),
    :blocked(:nobody_skilled(1)),
    :blocked(:held_by(1)),
    :blocked(:no_room),
    :release_on(1),
  ]
  expect schedule(office(1, jobs)).outcomes == expected
}

fn promised(day: Int, take job: Job) -> Job { Job { ..job, promise: day } }

// Sets the plan's hours aside for the promised jobs, as announcing a date does.
fn agree(edit problem: Problem, plan: Plan) {
  for at in 0..problem.jobs.size {
    if problem.jobs[at].promise is none { continue }
    for step, bookings in plan.work[at] { problem.jobs[at].steps[step].agreed = bookings }
  }
}

test "a promise comes before other work, and keeps its day even if it's ready sooner" {
  expect days(office(1, [job(8), promised(4, job(8))])) == [2, 4]
  expect days(office(1, [job(8), job(8), promised(2, job(8, after: [1]))])) == [3, 1, 2]
}

test "a promise for today stands only if its work is done, and one for yesterday is broken" {
  done = Job { steps: [] }
  expect days(office(1, [promised(0, done), promised(0, job(1)), promised(-1, done)])) == [0, 1, 1]
}

test "late data moves the jobs that need it, and takes no hours from other promises" {
  var problem =
    office(1, [promised(1, job(8)), promised(2, job(8)), promised(3, job(8, after: [0]))])
  agree(edit problem, schedule(problem))
  expect days(problem) == [1, 2, 3]
  problem.jobs[0].steps[0].ready = 1
  expect days(problem) == [2, 2, 3]
}

test "a promise with time to spare makes room for one that's in trouble" {
  var problem = office(1, [promised(3, job(8)), promised(30, job(120))])
  agree(edit problem, schedule(problem))
  problem.jobs[0].steps[0].ready = 2
  expect days(problem) == [3, 30]

  // If it can't be kept, it's put off by no more than it has to be.
  problem.jobs[0].steps[0].ready = 3
  expect days(problem) == [4, 30]
}

test "a promise with no time to spare makes no room for one that's in trouble" {
  var problem = office(1, [promised(1, job(8)), promised(7, job(32))])
  agree(edit problem, schedule(problem))
  problem.jobs[0].steps[0].hours = 16
  expect days(problem) == [8, 7]
}

test "a lost date gives way even if a later promise depends on it" {
  (wages, rents) = (promised(2, job(8, after: [0])), promised(3, job(8, after: [0])))
  var problem = office(1, [promised(1, job(8)), wages, rents, promised(7, job(8, after: [1]))])
  agree(edit problem, schedule(problem))
  problem.jobs[0].steps[0].ready = 1
  expect days(problem) == [2, 4, 3, 7]
}

test "work changes hands if that saves a promise" {
  either = Job { steps: [Step { hours: 16, workers: [0, 1] }] }
  var problem = office(2, [promised(2, either)])
  agree(edit problem, schedule(problem))
  problem.jobs.push(promised(2, job(16)))
  problem.jobs[0].steps[0].workers = [1, 0]
  expect days(problem) == [2, 2]
}

// A small, busy office, made from generated values.
type Small = Int where 0 <= it <= 7
data SomeStep { hours: Small, workers: [Bool; 3], ready: Small }

data SomeJob {
  first: SomeStep,
  second: SomeStep?,
  after: Small?,
  promise: Small?,
  wanted_by: Small,
}

type SomeJobs = List<SomeJob> where it.size <= 10
data SomeOffice { jobs: SomeJobs, days_off: List<(Small, Small)> }

fn SomeStep.step(self) -> Step {
  workers = List<Size>.filled_by(3, worker => worker).filter(it => @workers[it] or it == @ready % 3)
  Step { hours: 1 + @hours * 3, workers, ready: @ready }
}

fn SomeOffice.problem(self) -> Problem {
  var problem = office(3, [])
  for (worker, day) in @days_off { problem.capacity[worker % 3][day] = 0 }
  for at, some_job in @jobs {
    var made = Job { steps: [some_job.first.step()], wanted_by: some_job.wanted_by }
    if some_job.second is some(second) { made.steps.push(second.step()) }
    if some_job.after is some(feeder) and at > 0 { made.after.push(feeder % at) }

    // The calendar never has a date for a release without one for each that it depends on.
    if made.after.all(feeder => problem.jobs[feeder].promise is not none) {
      made.promise = some_job.promise.map(day => day * 3)
    }

    problem.jobs.push(made)
  }

  problem
}

fn keeps_all_that(problem: Problem, plan: Plan, earlier: Plan) -> Bool {
  List<Size>.filled_by(problem.jobs.size, at => at).all(at => {
    problem.jobs[at].is_kept_by(plan.outcomes[at])
      or not problem.jobs[at].is_kept_by(earlier.outcomes[at])
  })
}

test "any dates that a plan offers can be promised, and are then kept" (given: SomeOffice) {
  var problem = given.problem()
  offered = schedule(problem)
  for at, outcome in offered.outcomes {
    problem.jobs[at].promise = outcome.day().map(day => Int(day))
  }

  agree(edit problem, offered)
  expect keeps_all_that(problem, schedule(problem), offered)
}

test "good news never breaks a promise" (given: SomeOffice, lucky: List<Small>) {
  var problem = given.problem()
  before = schedule(problem)
  agree(edit problem, before)
  for at in lucky.filter(it => it < problem.jobs.size) {
    edit step = problem.jobs[at].steps[0]
    if at % 2 == 0 { step.ready = 0 } else { step.hours = step.hours.ceil_div(2) }
    problem.capacity[at % 3][at] = 8
  }

  expect keeps_all_that(problem, schedule(problem), before)
}

test "late data breaks no promise that doesn't depend on it" (
  given: SomeOffice,
  late: Small,
  by: Small,
) {
  var problem = given.problem()
  if late >= problem.jobs.size { return }
  before = schedule(problem)
  agree(edit problem, before)
  problem.jobs[late].steps[0].ready = 8 + by

  after = schedule(problem)
  var affected = Set<Size>()
  for at, each_job in problem.jobs {
    if at == late or each_job.after.any(feeder => affected.has(feeder)) {
      affected.add(at)
    } else if each_job.is_kept_by(before.outcomes[at]) {
      expect each_job.is_kept_by(after.outcomes[at])
    }
  }
}

test "work that wasn't promised makes no difference to work that was" (given: SomeOffice) {
  problem = given.problem()
  var alone = copy problem
  for edit each_job in alone.jobs {
    if each_job.promise is none { each_job.steps = [] }
  }

  (busy_days, quiet_days) = (days(problem), days(alone))
  for at, each_job in problem.jobs {
    if each_job.promise is not none { expect busy_days[at] == quiet_days[at] }
  }
}

// Moves on to tomorrow, with today's work done just as the plan had it.
fn after_a_day(problem: Problem, plan: Plan) -> Problem {
  var next = copy problem
  _ = next.is_office_day.remove(0)
  for edit hours in next.capacity { _ = hours.remove(0) }
  for at in 0..next.jobs.size {
    edit each_job = next.jobs[at]
    each_job.promise = each_job.promise.map(day => day - 1)
    for step_at, bookings in plan.work[at] {
      edit step = each_job.steps[step_at]
      step.hours -= bookings.filter(it => it.day == 0).sum(it => it.hours)
      step.ready = step.ready.map(day => day - 1)
      step.agreed =
        step.agreed.filter(it => it.day > 0).map(it => Booking { ..it, day: it.day - 1 })
    }

    each_job.steps.retain(step => step.hours > 0)

    // A release that has opened is in nobody's way.
    if each_job.promise == -1 and each_job.steps.is_empty() { each_job.promise = 0 }
  }

  next
}

// Without `agree` this fails now and then, which is why the server saves each day's plan.
test "doing what the plan says never breaks a promise" (given: SomeOffice) {
  var problem = given.problem()
  var plan = schedule(problem)

  // The chief postpones what can't be met. With no new date, it would hold up its dependents
  // forever.
  for at, outcome in plan.outcomes {
    if problem.jobs[at].promise is not none {
      problem.jobs[at].promise = outcome.day().map(day => Int(day))
    }
  }

  for _ in 0..15 {
    agree(edit problem, plan)
    next = after_a_day(problem, plan)
    next_plan = schedule(next)
    for at, each_job in problem.jobs {
      if each_job.is_kept_by(plan.outcomes[at]) {
        expect next.jobs[at].is_kept_by(next_plan.outcomes[at])
      }
    }

    problem = next
    plan = next_plan
  }
}

// An office that has promised the dates that it was offered, or a day later, and whose data then
// slips. Its days are few and full, so that the jobs compete for them.
fn office_after_a_slip(edit rng: random.Rng) -> Problem {
  workers = 1 + rng.below(2)
  var problem = office(workers, [])
  for at in 0..3 + rng.below(4) {
    steps = List.filled_by(1 + rng.below(4) / 3, _ => Step {
      hours: 4 * (1 + rng.below(3)),
      workers: List<Size>.filled_by(workers, worker => worker),
    })

    after = List<Size>.filled_by(at, feeder => feeder).filter(_ => rng.below(3) == 0)
    problem.jobs.push(Job { steps, after })
  }

  offered = schedule(problem)
  for at, outcome in offered.outcomes {
    var day = (outcome.day() else panic("it all fits")) + rng.below(3) / 2
    for feeder in problem.jobs[at].after { day = max(day, problem.jobs[feeder].promise else 0) }
    problem.jobs[at].promise = day
  }

  agree(edit problem, offered)
  for at, edit each_job in problem.jobs {
    if at == 0 or rng.below(5) == 0 { each_job.steps[0].ready = 1 + rng.below(3) }
  }

  problem
}

// The jobs, and all that they depend on.
fn and_all_feeders(problem: Problem, take jobs: Set<Size>) -> Set<Size> {
  for at in reverse 0..problem.jobs.size {
    if jobs.has(at) { jobs.extend(problem.jobs[at].after) }
  }

  jobs
}

// Whether a job would meet its promise if it had the hours of the dates that are lost. The work
// that the kept dates need stays where the plan has it, and each other step stays with its worker.
fn would_be_kept(problem: Problem, plan: Plan, hopeful: Size) -> Bool {
  jobs = List<Size>.filled_by(problem.jobs.size, at => at)
  kept = jobs.filter(at => problem.jobs[at].is_kept_by(plan.outcomes[at]))
  (fixed, needed) =
    (and_all_feeders(problem, Set.of(kept)), and_all_feeders(problem, Set.of([hopeful])))
  var free = copy problem.capacity, done_before = List<Int>.filled(jobs.size, 0)
  for at in fixed {
    for booking in plan.work[at].flat_map(bookings => bookings) {
      free[booking.worker][booking.day] -= booking.hours
      done_before[at] = max(done_before[at], booking.day + 1)
    }
  }

  for at in jobs.filter(it => needed.has(it) and not fixed.has(it)) {
    var day = problem.jobs[at].after.map(feeder => done_before[feeder]).max() else 0
    for step_at, step in problem.jobs[at].steps {
      day = max(max(day, problem.jobs[at].earliest), step.ready else return false)
      worker = plan.work[at][step_at][0].worker
      var left = step.hours
      while left > 0 {
        hours = min(left, free[worker][day])
        free[worker][day] -= hours
        left -= hours
        day += 1
      }
    }

    done_before[at] = day
  }

  problem.jobs[hopeful].promise is some(promised) and done_before[hopeful] <= promised
}

fn expect_no_needless_loss(problem: Problem) {
  plan = schedule(problem)
  for at, each_job in problem.jobs {
    expect each_job.is_kept_by(plan.outcomes[at]) or not would_be_kept(problem, plan, at)
  }
}

test "no date that's lost takes the hours that would keep another" (seed: Int) {
  var rng = random.new(seed)
  for _ in 0..20 { expect_no_needless_loss(office_after_a_slip(edit rng)) }
}

// Three people have promised a year's dates for fifteen monthly series, just as they were offered.
// Then two of them each take ten days off.
fn busy_year(seed: Int) -> Problem {
  var rng = random.new(seed), problem = office(3, [], length: 1096)
  series = List.filled_by(15, at => {
    steps = List.filled_by(3, _ => Step { hours: rng.between(1, 14), workers: [0, 1, 2] })
    Job { steps, after: if at > 0 and rng.chance(0.5) { [rng.below(at)] } else { [] } }
  })

  for month in 0..13 {
    for at, each_series in series {
      var after = each_series.after.map(feeder => Size(month * series.size + feeder))
      if month > 0 { after.push((month - 1) * series.size + at) }
      problem.jobs.push(Job { ..each_series, after, earliest: month * 30, wanted_by: month })
    }
  }

  offered = schedule(problem)
  for at, outcome in offered.outcomes {
    problem.jobs[at].promise = outcome.day().map(day => Int(day))
  }

  agree(edit problem, offered)
  for day in 0..10 {
    problem.capacity[0][day] = 0
    problem.capacity[1][30 + day] = 0
  }

  problem
}

// This office has a date to save late in the year, which a poor use of the tries never reaches.
fn busy_year_with_a_late_rescue() -> Problem {
  problem = busy_year(8)
  jobs = problem.jobs.map(it => (it.steps.map(step => step.hours), it.after, it.promise else 0))
  expect_fingerprint("{jobs} {problem.capacity}", "5128e077")
  problem
}

test "a date late in a busy year is saved too" {
  expect_no_needless_loss(busy_year_with_a_late_rescue())
}

// These offices have so many dates at risk that the tries for saving them can run out.
test "no lost date takes the hours that would keep another, in any busy year" (seed: Int) {
  set_time_limit(2m)
  expect_no_needless_loss(busy_year(seed))
}

test "a busy year loses no date because other work was entered" {
  problem = busy_year_with_a_late_rescue()
  var busier = copy problem
  unpromised = Job { steps: List.filled(5, Step { hours: 1, workers: [0, 1, 2] }) }
  busier.jobs.grow_by(520, unpromised)
  expect schedule(busier).kept_jobs(busier).size == schedule(problem).kept_jobs(problem).size
}

test "the hours that pass before closing time move no promised work" (
  given: SomeOffice,
  at_the_news: DayHours,
  passed: DayHours,
) {
  var problem = given.problem()
  for edit each_job in problem.jobs { each_job.steps[0].ready = 0 }
  problem.closing.max_new_hours = at_the_news
  problem.until_closing = at_the_news
  first = schedule(problem)
  expect first.rota.shares.all(days => days[0].sum(share => share.hours) <= at_the_news)

  problem.until_closing = max(at_the_news - passed, 0)
  later = schedule(problem)
  for at, each_job in problem.jobs {
    if each_job.promise is not none { expect later.work[at] == first.work[at] }
  }

  for days in later.rota.shares {
    others = days[0].filter(share => problem.jobs[share.job].promise is none)
    expect others.sum(share => share.hours) <= problem.until_closing
  }
}

test "margins and regular days move no work, and change no promise that's kept" (
  seed: Int,
  settings: [(Small, Small?); 8],
) {
  var rng = random.new(seed)
  var problem = office_after_a_slip(edit rng)
  problem.jobs.push(job(8, after: [0]))
  problem.jobs.push(job(8))
  plain = schedule(problem)
  for at, edit each_job in problem.jobs {
    each_job.margin = settings[at].0
    each_job.regular = settings[at].1.map(day => day * 3)
  }

  plan = schedule(problem)
  expect plan.work == plain.work and plan.kept_jobs(problem) == plain.kept_jobs(problem)
  expect plan.without_margins == plain.without_margins
}
