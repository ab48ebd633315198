// Turns what the office has entered into the planner's problem.
part backlog_rules

import time { Date }
import ./calendar { announced_date }
import ./drafts { is_approved }
import ./office { Today }
import ./period { month_of, Period }
import ./planning/problem { Job, Problem, Step }
import ./planning/rota { DayHours }
import ./progress { hours_left, hours_worked, reported_hours, reported_on }
import ./regular_day { Closures }
import ./series { ReleaseId, Input, Task, in_order_of_dependency, is_prerequisite, prerequisites }
import ./sources { Delivery, delivery, is_news_of, usual_day_number }
import ./state { State }
import ./team { Absence, Person }

const months_planned = 12  // The plan has each release whose period ends within this many months.
const days_planned = 1096  // It looks for working time this far ahead, which is three years.

pub data Awaited { source: Text, period: Period, delivery: Delivery }

// `inputs` are positions in the backlog's `awaited`, and `last_input` is the one that the task has
// to wait longest for.
pub data PendingTask { name: Text, inputs: List<Size>, last_input: Awaited? }

pub data Pending { id: ReleaseId, is_approved: Bool, tasks: List<PendingTask> }

// `people` names the problem's workers, and `releases` its jobs and their steps.
pub data Backlog {
  today: Date,
  people: List<Text>,
  releases: List<Pending>,
  job_of: Map<ReleaseId, Size> = Map(),
  awaited: List<Awaited> = [],
  awaited_at: Map<(Text, Period), Size> = Map(),
  problem: Problem,
}

pub fn Backlog.new(state: State, now: Today) -> Backlog {
  claim result.has_true_hours(state, now) and result.has_true_work(state)
  claim result.has_true_promises(state) and result.has_true_office_days(state)

  today = now.date

  // A tie for a task goes to the first worker, which keeps those with more skills free.
  team = state.people.all().to_list().sorted_by(((_, person)) => person.skills.size)
  closed = days_away(state, today, none)
  var backlog = Backlog {
    today,
    people: team.map(((name, _)) => name),
    releases: [],
    problem: Problem {
      capacity: team.map(((name, person)) => capacity(state, now, name, person, closed)),
      is_office_day: List.filled_by(days_planned, day => {
        not closed[day] and date_after(today, day).weekday() <= 5
      }),
      jobs: [],
      until_closing: now.until_closing,
    },
  }

  skilled = workers_by_skill(team)
  prove are_skilled(state, backlog.people, skilled)
  worked_today = reported_on(state, today).tasks()
  closures = Closures(state)
  spec empty = backlog
  for id in pending_releases(state, today) {
    invariant backlog.has_true_work(state) and backlog.has_true_news(state)
    invariant backlog.has_true_promises(state)
    invariant backlog.today == today
      and backlog.people == empty.people
      and backlog.problem.capacity == empty.problem.capacity
      and backlog.problem.is_office_day == empty.problem.is_office_day

    backlog.add(state, id, skilled, closures, first_work_day(state, id, worked_today))
  }

  backlog
}

fn workers_by_skill(team: [(Text, Person)]) -> Map<Text, List<Size>> {
  claim every skill, workers in result {
    every worker in workers {
      worker < team.size and any it in team[worker].1.skills { it == skill }
    }
  }

  var skilled = Map<Text, List<Size>>()
  for worker, (_, person) in team {
    for skill in person.skills { skilled.get_or_insert(skill, []).push_unique(worker) }
  }

  skilled
}

pub fn Backlog.date_of(self, day: Int) -> Date { date_after(@today, day) }

pub fn Backlog.day_of(self, date: Date) -> Int { time.days_between(@today, date) }

pub fn Backlog.announced(self, job: Size) -> Date? {
  @problem.jobs[job].promise.map(day => @date_of(day))
}

// It's also none if the office is closed from its regular day until the last date that there is.
pub fn Backlog.regular_date(self, job: Size) -> Date? {
  @today.plus_days(try @problem.jobs[job].regular)
}

fn date_after(today: Date, days: Int) -> Date {
  today.plus_days(days) else panic("a plan's days are far from the year 9999")
}

// For each planned day, whether the person is away, or with none whether the office is closed.
fn days_away(state: State, today: Date, person: Text?) -> List<Bool> {
  claim result.size == days_planned
  claim every day, away in result { away == is_away(state, today, person, day) }

  var away = List.filled(days_planned, false)
  for row in state.absences.all() {
    invariant away.size == days_planned
    invariant every day in 0..days_planned {
      is_away(state, today, person, day)
        == (away[day] or any _, it in _rest.rows_left() { covers(it, today, person, day) })
    }

    absence = row.value()
    if absence.person != person { continue }
    first = max(time.days_between(today, absence.from), 0)
    last = min(time.days_between(today, absence.through), days_planned - 1)
    spec before = away
    for day in first..last + 1 {
      invariant away.size == days_planned
      invariant every it in 0..days_planned { away[it] == (before[it] or first <= it < day) }

      away[day] = true
    }
  }

  away
}

fn capacity(state: State, now: Today, name: Str, person: Person, closed: [Bool]) -> List<DayHours> {
  proved require every day, is_closed in closed { is_closed == is_away(state, now.date, none, day) }
  claim result.size == days_planned and are_hours_of(state, now, name, person, result)

  // Nobody is asked for more than their day, with what they've already done today.
  claim every day, hours in result {
    hours <= person.hours[(now.date.weekday() - 1 + day) % 7] and (hours == 0 or not closed[day])
  }

  claim result[0] == 0
    or result[0] + hours_worked(state, name, now.date) <= person.hours[now.date.weekday() - 1]

  away = days_away(state, now.date, name)
  var hours = List<DayHours>.filled_by(days_planned, day => {
    if closed[day] or away[day] { 0 } else { person.hours[(now.date.weekday() - 1 + day) % 7] }
  })

  hours[0] = max(hours[0] - hours_worked(state, name, now.date), 0)
  hours
}

// Each release comes after those that it depends on, since they end earlier, or at the same time in
// a series that feeds its own.
fn pending_releases(state: State, today: Date) -> List<ReleaseId> {
  var pending = List<ReleaseId>()
  for name in in_order_of_dependency(state) else panic("a circle of series is never saved") {
    series = state.series.get(name) else panic("it was just listed")
    var period = series.first_period
    while series.has_period(period) and period.end <= month_of(today) + months_planned {
      id = ReleaseId { series: name, period }
      if not state.published.has(id) { pending.push(id) }
      period = period.next()
    }
  }

  pending.sorted_by(id => id.period.end)
}

// A task begins on a later day than the work that it follows. The planner isn't shown what's
// finished, so this returns 1 if some of that was done today, and otherwise 0.
fn first_work_day(state: State, id: ReleaseId, worked_today: Map<ReleaseId, Set<Text>>) -> Size {
  if worked_today.is_empty() { return 0 }
  if prerequisites(state, id).any(feeder => worked_today.has(feeder)) { return 1 }
  worked = worked_today.get(id) else return 0
  series = state.series.get(id.series) else panic("a pending release has a series")
  for task in series.tasks {
    if hours_left(state, id, task) > 0 { break }
    if worked.has(task.name) { return 1 }
  }

  0
}

fn Backlog.add(
  edit self,
  state: State,
  id: ReleaseId,
  skilled: Map<Text, List<Size>>,
  closures: Closures,
  first_day: Size,
) {
  proved require @has_true_work(state)
    and @has_true_news(state)
    and are_skilled(state, @people, skilled)
  claim @has_true_work(state) and @has_true_news(state)
  claim if (old self).has_true_promises(state) { @has_true_promises(state) }
  claim @today == old @today
    and @people == old @people
    and @problem.capacity == old @problem.capacity
    and @problem.is_office_day == old @problem.is_office_day

  series = state.series.get(id.series) else panic("a pending release has a series")

  // An approved release is finished, even if its series has since gained a task.
  approved = is_approved(state, id)
  var tasks = List<PendingTask>(), steps = List<Step>()
  for done, task in series.tasks {
    invariant @has_true_news(state)
    invariant identical(self, Backlog { ..old self, awaited: @awaited, awaited_at: @awaited_at })
    invariant are_steps_of(state, @today, @people, id, series.tasks[..done], steps)

    hours = hours_left(state, id, task)
    if hours == 0 or approved { continue }
    inputs = @add_inputs(state, id.period, task)
    last = inputs.max_by(at => @ready_day(@awaited[at].delivery) else Int.max_value())
    last_input = last.map(at => @awaited[at])
    data_ready = if last_input is some(input) { @ready_day(input.delivery) } else { some(0) }
    ready = data_ready.map(day => max(day, first_day))
    prove if ready is some(day) {
      every at in inputs { is_ready_by(@awaited[at].delivery, @today, day) }
    }

    prove if ready is some(day) { has_data_by(state, @today, id.period, task, day) }
    step = Step { hours, workers: skilled.get(task.skill) else [], ready }
    prove is_step_of(state, @today, @people, id, task, step)
    steps.push(step)
    tasks.push(PendingTask { name: task.name, inputs, last_input })
  }

  regular =
    series.regular_day.map(it => closures.first_open(it.date_for(id.period)) - @today.day_number())
  job = Job {
    steps,
    after: @feeders_of(state, id),
    promise: announced_date(state, id).map(date => @day_of(date)),
    earliest: @day_of(id.period.day_after()),
    // Figures are wanted before the next period's are, so a yearly report gives way to monthly
    // ones.
    wanted_by: regular else (@day_of(id.period.next().day_after()) - 1),
    margin: series.margin_days else 0,
    regular,
  }

  prove is_job_of(state, @today, @people, id, job)
  @job_of[id] = @releases.size
  @releases.push(Pending { id, is_approved: approved, tasks })
  @problem.jobs.push(job)
}

// The jobs of the unopened releases that this one depends on.
fn Backlog.feeders_of(self, state: State, id: ReleaseId) -> List<Size> {
  proved require @has_true_work(state)
  claim waits_for_feeders(state, @releases, id, result)

  feeders = prerequisites(state, id)
  var jobs = List<Size>()
  for done, feeder in feeders {
    invariant every it in feeders[..done] {
      state.published.row(it) is not none or any job in jobs { @releases.get(job)?.id == it }
    }

    if @job_of.get(feeder) is some(job) {
      jobs.push(job)
    } else if not state.published.has(feeder) {
      panic("a release is added after those that it depends on")
    }
  }

  jobs
}

// Returns the position in `awaited` of each delivery that the task needs.
fn Backlog.add_inputs(edit self, state: State, period: Period, task: Task) -> List<Size> {
  proved require @has_true_news(state)
  claim @has_true_news(state)
  claim identical(self, Backlog { ..old self, awaited: @awaited, awaited_at: @awaited_at })
  claim @awaits(state, period, task.inputs, result)

  var inputs = List<Size>()
  for done, input in task.inputs {
    source = state.sources.get(input.source) else panic("a source that's in use can't be deleted")
    periods = period.made_from(source.frequency.months, input.lag_months)
    for found, needed in periods {
      invariant @has_true_news(state)
      invariant @awaits(state, period, task.inputs[..done], inputs)
      invariant every it in periods[..found] {
        @awaited_at.get((input.source, it)) is some(at) and inputs.has(at)
      }

      at = @awaited_at.get_or_insert((input.source, needed), @awaited.size)
      if at == @awaited.size {
        news = delivery(state, input.source, needed)
        @awaited.push(Awaited { source: input.source, period: needed, delivery: news })
      }

      inputs.push(at)
    }
  }

  inputs
}

// Data that's expected on some day may come at the end of it. If it's overdue, the plan assumes
// that it comes today.
fn Backlog.ready_day(self, news: Delivery) -> Int? {
  match news {
    :arrived(on) => @day_of(on.date)
    :expected(on) => max(@day_of(on.date), 0) + 1
    :unknown => none
  }
}
