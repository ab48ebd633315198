import ./problem { Job, Step }
import ./rota { DayHours }

// Two workers have a week. Job 0 has two steps, and job 1 depends on it.
fn two_jobs() -> Problem {
  Problem {
    capacity: List.filled(2, List<DayHours>.filled(7, 8)),
    is_office_day: List.filled(7, true),
    jobs: [
      Job {
        steps: [Step { hours: 8, workers: [0], ready: 1 }, Step { hours: 4, workers: [0, 1] }],
      },
      Job { steps: [Step { hours: 2, workers: [1] }], after: [0] },
    ],
  }
}

// Each booking is a worker, a day, a job, a step and some hours.
type Entry = (Size, Size, Size, Size, Size)

fn passes(problem: Problem, entries: [Entry], outcomes: List<Outcome>) -> Bool {
  var rota = Rota(problem.capacity)
  for (worker, day, job, step, hours) in entries { _ = rota.book(worker, day, job, step, hours) }
  Plan.checked(problem, rota, outcomes, without_margins: []) is not none
}

const sound: List<Entry> = [(0, 1, 0, 0, 8), (1, 2, 0, 1, 4), (1, 3, 1, 0, 2)]

test "a sound plan passes" {
  expect passes(two_jobs(), sound, [:release_on(3), :release_on(4)])
}

test "work that's missing, misassigned or too early is refused" {
  (at, wrong): (Size, List<Entry>) = each(
    (0, [(0, 1, 0, 0, 7)]),                   // An hour is missing.
    (0, [(1, 1, 0, 0, 8)]),                   // The worker lacks the skill.
    (0, [(0, 0, 0, 0, 8)]),                   // The input hasn't come.
    (1, [(1, 1, 0, 1, 4)]),                   // The step before hasn't ended.
    (1, [(0, 2, 0, 1, 2), (1, 2, 0, 1, 2)]),  // Two people share a step.
    (2, [(1, 2, 1, 0, 2)]),                   // The job that feeds it hasn't ended.
  )
  var entries = copy sound
  _ = entries.remove(at)
  expect not passes(two_jobs(), entries + wrong, [:release_on(3), :release_on(4)])
}

test "a release day comes after the work, and no sooner than those that it depends on" {
  expect not passes(two_jobs(), sound, [:release_on(2), :release_on(4)])
  expect not passes(two_jobs(), sound, [:release_on(5), :release_on(4)])
  expect passes(two_jobs(), sound, [:release_on(4), :release_on(4)])
  expect not passes(two_jobs(), sound[2..], [:blocked(:no_room), :release_on(4)])
}

test "a job can't begin before its earliest day, or without its input" {
  var too_soon = two_jobs(), no_input = two_jobs()
  too_soon.jobs[0].earliest = 2
  no_input.jobs[1].steps[0].ready = none
  expect not passes(each(too_soon, no_input), sound, [:release_on(3), :release_on(4)])
}

test "a proposed day needs its margin, its regular day and an open office, but a promise doesn't" {
  var short = two_jobs(), early = two_jobs(), closed = two_jobs()
  short.jobs[1].margin = 1
  early.jobs[1].regular = 5
  closed.is_office_day[4] = false
  var problem = each(short, early, closed)
  expect not passes(problem, sound, [:release_on(3), :release_on(4)])
  expect passes(problem, sound, [:release_on(3), :release_on(5)])
  problem.jobs[1].promise = 4
  expect passes(problem, sound, [:release_on(3), :release_on(4)])
}
