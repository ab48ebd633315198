import ./plan { Booking }
import ./problem { Job, Outcome, Step }
import ./rota { DayHours }

// Today is a Monday, and everyone works eight hours on weekdays.
fn office(workers: Size, jobs: List<Job>) -> Problem {
  is_office_day = List.filled_by(60, day => day % 7 < 5)
  week = is_office_day.map(is_open => DayHours(if is_open { 8 } else { 0 }))
  Problem { capacity: List.filled(workers, week), is_office_day, jobs }
}

// A job of one step, for worker 0.
fn job(hours: Size, ready: Int? = 0, after: List<Size> = []) -> Job {
  Job { steps: [Step { hours, workers: [0], ready }], after }
}

fn days(problem: Problem) -> List<Int> { schedule(problem).outcomes.map(it => it.day() else -1) }

test "a release is on the first office day after its work" {
  expect days(office(1, [job(8)])) == [1]
  expect days(office(1, [job(9)])) == [2]
  expect days(office(1, [job(40)])) == [7]
  expect days(office(1, [job(8, ready: 5)])) == [8]
  expect days(office(1, [Job { steps: [] }])) == [1]
}

test "jobs share a day, but not an hour" {
  expect days(office(1, [job(3), job(5), job(1)])) == [1, 1, 2]
}

test "a step goes to whoever would finish it first" {
  var problem = office(2, [Job { steps: [Step { hours: 8, workers: [0, 1] }] }])
  expect schedule(problem).work[0][0] == [Booking { worker: 0, day: 0, hours: 8 }]
  problem.capacity[0][0] = 4
  expect schedule(problem).work[0][0] == [Booking { worker: 1, day: 0, hours: 8 }]
}

test "the job that's wanted first goes first, after its feeders" {
  urgent = Job { ..job(8, after: [1]), wanted_by: -1 }
  expect days(office(1, [job(8), job(8), urgent])) == [3, 1, 2]
}

test "a job that can't be planned says why, and takes no time from the others" {
  unskilled = Job { steps: [Step { hours: 8, workers: [0] }, Step { hours: 1, workers: [] }] }
  jobs = [job(8, ready: none), unskilled, job(8, after: [1]), job(2000), job(8)]
  expected: List<Outcome> = [
    :blocked(:not_ready(0)),
    :blocked(:nobody_skilled(1)),
    :blocked(:held_by(1)),
    :blocked(:no_room),
    :release_on(1),
  ]
  expect schedule(office(1, jobs)).outcomes == expected
}
