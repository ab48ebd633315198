// What the planner is asked, in plain numbers. Day 0 is today, and earlier days are negative.
import ./closing { Closing }
import ./rota { DayHours, longest_day }

pub data Booking { worker: Size, day: Size, hours: DayHours }

// One person does all of a step. It can begin on `ready`, or never if that's none, and no sooner
// than the day after the step before it ends. `agreed` is the time that was set aside for it by an
// earlier plan, which may no longer suit it.
pub data Step { hours: Size, workers: List<Size>, ready: Int? = 0, agreed: List<Booking> = [] }

// The work that's left on one release. `after` lists the earlier jobs that it depends on: their
// work comes before its work, and they're released no later than it is. Nothing happens before
// `earliest`. `promise` is its announced day. Of the jobs that have none, those with a lower
// `wanted_by` get their pick of the hours first. A new day leaves `margin` days in hand, and
// for a job with no promise it's no sooner than `regular`.
pub data Job {
  steps: List<Step>,
  after: List<Size> = [],
  earliest: Int = 0,
  promise: Int? = none,
  wanted_by: Int = 0,
  margin: Size = 0,
  regular: Int? = none,
}

// `capacity` is by worker and then by day, for as many days as `is_office_day` has. The promises
// are planned with `closing`, which is as it was at the latest news, so the passing hours don't
// move their work. The other jobs have only `until_closing`, the whole hours that are left now.
pub data Problem {
  capacity: List<List<DayHours>>,
  is_office_day: List<Bool>,
  jobs: List<Job>,
  closing: Closing = Closing {},
  until_closing: DayHours = longest_day,
}

pub fn Problem.days(self) -> Size { @is_office_day.size }

// How many office days there are from `from` on, before `end`. A promise can be later than the last
// planned day if the clock has been set back.
pub fn Problem.office_days(self, from: Size, end: Size) -> Size {
  @is_office_day[from..min(end, @days())].count(is_open => is_open)
}

// Whether the job has a promise, or one that has a promise depends on it, however indirectly.
pub spec fn Problem.needs_for_promise(self, job: Int) -> Bool {
  decreases @jobs.size - job

  0 <= job < @jobs.size
    and (@jobs[job].promise is not none or any later in job + 1..@jobs.size {
      (any feeder in @jobs[later].after { feeder == job }) and @needs_for_promise(later)
    })
}

// Whether the two differ only in their promises, and in the hours that were set aside for those.
pub spec fn Problem.has_work_of(self, other: Problem) -> Bool {
  @capacity == other.capacity
    and @is_office_day == other.is_office_day
    and @jobs.size == other.jobs.size
    and every at, job in @jobs { job.has_work_of(other.jobs[at]) }
}

spec fn Job.has_work_of(self, other: Job) -> Bool {
  @after == other.after
    and @earliest == other.earliest
    and @margin == other.margin
    and @regular == other.regular
    and @steps.size == other.steps.size
    and every at, step in @steps {
      step.hours == other.steps[at].hours
        and step.workers == other.steps[at].workers
        and step.ready == other.steps[at].ready
    }
}

// Why a job has no release day. Each number is a step of that job, or for `held_by` another job.
// With `too_far_off` its work would fit, but the day to offer is after the last that's planned.
pub type Obstacle = not_ready(Size) | nobody_skilled(Size) | held_by(Size) | no_room | too_far_off

pub type Outcome = release_on(Size) | blocked(Obstacle)

pub fn Outcome.day(self) -> Size? {
  match self {
    :release_on(day) => day
    :blocked(_) => none
  }
}

pub fn Job.is_kept_by(self, outcome: Outcome) -> Bool {
  @promise is some(promised) and outcome is :release_on(day) and day == promised
}

// Whether the job has a promise that the outcome doesn't keep.
pub fn Job.is_at_risk(self, outcome: Outcome) -> Bool {
  @promise is not none and not @is_kept_by(outcome)
}
