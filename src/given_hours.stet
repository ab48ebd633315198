// The hours that a day's rotas have given people for announced dates. They may be done and not yet
// reported, so closing time doesn't take them away.
import time { Date }
import server/store
import ./backlog { Backlog }
import ./calendar { announced_date }
import ./planning/closing { Closing }
import ./planning/rota { DayHours, longest_day }
import ./progress { Assignment, Workday, hours_worked, reported_on }
import ./series { ReleaseId }
import ./state { State }

// `max_new_hours` is how many more hours the promises may be given. News sets it to those that are
// then left until closing time, and a report that keeps to the rota sets it to 0. A day's first
// rota has a whole day, however early the office closes, as the plan of the day before did.
//
// `by_task` has an item for each of an assignment's hours in turn. That's the most
// that the person's day could come to when the hour was given, counting what they had reported.
// It's none for an hour that was reported without having been given.
pub data GivenHours {
  date: Date,
  max_new_hours: DayHours = longest_day,
  by_task: Map<Assignment, List<Int?>> = Map(),
}

pub GivenHours is store.Row { max_new_hours as "until_closing" }

// Leaves out the hours that have been reported, and the time that they took.
pub fn GivenHours.closing(self, state: State, backlog: Backlog) -> Closing {
  reported = reported_on(state, @date)
  var closing = Closing { max_new_hours: @max_new_hours }
  for work, hours in @by_task {
    Assignment { person, release, task } = work
    worker = backlog.people.find(person) else continue
    job = backlog.job_of.get(release) else continue
    step = backlog.releases[job].tasks.find_where(it => it.name == task) else continue
    done = reported.hours_on(work)
    if done >= hours.size { continue }
    worked = hours_worked(state, person, @date)
    closing.worked[worker] = worked
    closing.given[(worker, job, step)] =
      hours[done..].filter_map(it => it.map(most => most - worked))
  }

  closing
}

// `closing` is a plan's, so it has the hours that the plan began with, and those that it added.
pub fn GivenHours.record(edit self, state: State, backlog: Backlog, closing: Closing) {
  reported = reported_on(state, @date)
  for (worker, job, step), given in closing.given {
    (person, release) = (backlog.people[worker], backlog.releases[job])
    work = Assignment { person, release: release.id, task: release.tasks[step].name }
    (done, worked) = (reported.hours_on(work), hours_worked(state, person, @date))
    edit hours = @by_task.get_or_insert(work, [])
    hours.truncate(done)
    hours.grow_to(done, none)
    for left in given { hours.push(left + worked) }
  }
}

// Counts all of a rota's hours for announced dates as given at the start of the day.
pub fn GivenHours.add_rota(edit self, state: State, rota: Workday) {
  for work, hours in rota.hours {
    if announced_date(state, work.release) is none { continue }
    @by_task.get_or_insert(work, []).grow_to(hours, some(longest_day))
  }
}

// Whether the day's reports are part of that rota, or all of it once the day is over. Only the
// given hours are compared, since a rota has fewer of the others as the day goes on.
pub fn GivenHours.fit(self, state: State, rota: Workday, is_over: Bool) -> Bool {
  reported = reported_on(state, @date)
  var to_do = Map<Text, Int>()
  for work, hours in @by_task {
    left = min(rota.hours_on(work), hours.size) - min(reported.hours_on(work), hours.size)
    if left < 0 { return false }
    if left > 0 { to_do.get_or_insert(work.person, 0) += left }
  }

  // Someone who has reported nothing still has all of their rota to do.
  for work, _ in rota.hours {
    person = work.person
    if reported.hours_of(person) == 0 { to_do[person] = rota.hours_of(person) }
  }

  // Other work may have used up the day. A day that has been cut short since is just news.
  to_do.all((person, hours) => {
    usual = state.people.get(person).map(it => it.hours[@date.weekday() - 1]) else 0
    (hours == 0 or not is_over)
      and hours + hours_worked(state, person, @date) <= max(usual, rota.hours_of(person))
  })
}
