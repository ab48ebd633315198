// What it means for a backlog to be true to what the office has entered. Only proofs use this.
part of backlog

// Each worker is a different person, and has just the hours that the person has.
pub spec fn Backlog.has_true_hours(self, state: State, now: Today) -> Bool {
  @today == now.date
    and @problem.capacity.size == @people.size
    and (every worker, name in @people {
      every other in 0..worker { @people[other] != name }
    })
    and every worker, name in @people {
      state.people.row(name) is some(person)
        and are_hours_of(state, now, name, person, @problem.capacity[worker])
    }
}

// A day's work is what the person said that it is, and none if they're away or the office is
// closed. Today has only what they haven't yet reported.
spec fn are_hours_of(
  state: State,
  now: Today,
  name: Str,
  person: Person,
  days: [DayHours],
) -> Bool {
  every day, hours in days {
    usual = person.hours[(now.date.weekday() - 1 + day) % 7]
    hours
      == if is_away(state, now.date, name, day) or is_away(state, now.date, none, day) {
        0
      } else if day == 0 {
        max(usual - reported_hours(state, name, now.date), 0)
      } else {
        usual
      }
  }
}

// The office days are the weekdays on which the office isn't closed.
pub spec fn Backlog.has_true_office_days(self, state: State) -> Bool {
  every day, is_open in @problem.is_office_day {
    is_open == ((@today.weekday() - 1 + day) % 7 < 5 and not is_away(state, @today, none, day))
  }
}

// With no person, it says whether the office is closed.
spec fn is_away(state: State, today: Date, person: Text?, day: Int) -> Bool {
  any _, absence in state.absences.contents() { covers(absence, today, person, day) }
}

spec fn covers(absence: Absence, today: Date, person: Text?, day: Int) -> Bool {
  absence.person == person
    and absence.from.day_number() <= today.day_number() + day <= absence.through.day_number()
}

// Each job has all that's left of its release's work, and waits for all that the release does.
pub spec fn Backlog.has_true_work(self, state: State) -> Bool {
  @problem.jobs.size == @releases.size
    and (every id, at in @job_of { at < @releases.size and @releases[at].id == id })
    and every at, job in @problem.jobs {
      is_job_of(state, @today, @people, @releases[at].id, job)
        and waits_for_feeders(state, @releases, @releases[at].id, job.after)
    }
}

// Work begins once the period is over. Each unfinished task has a step, unless the release is
// approved. The job has its series' margin, and a regular day that's no sooner than the one named.
spec fn is_job_of(state: State, today: Date, people: [Text], id: ReleaseId, job: Job) -> Bool {
  series = state.series.row(id.series) else return false
  job.earliest == id.period.day_number_after() - today.day_number()
    and are_steps_of(state, today, people, id, series.tasks, job.steps)
    and job.margin == (series.margin_days else 0)
    and if series.regular_day is some(named) {
      job.regular is some(day) and named.day_number_for(id.period) <= today.day_number() + day
    } else {
      job.regular is none
    }
}

spec fn are_steps_of(
  state: State,
  today: Date,
  people: [Text],
  id: ReleaseId,
  tasks: [Task],
  steps: [Step],
) -> Bool {
  unfinished = tasks.filter(
    task => state.drafts.row(id)?.approved_at is none
      and (state.hours_left.row((id, task.name)) else task.hours) > 0
  )
  steps.size == unfinished.size
    and every at, step in steps { is_step_of(state, today, people, id, unfinished[at], step) }
}

spec fn is_step_of(
  state: State,
  today: Date,
  people: [Text],
  id: ReleaseId,
  task: Task,
  step: Step,
) -> Bool {
  step.hours == (state.hours_left.row((id, task.name)) else task.hours)
    and (every worker in step.workers { has_skill(state, people, worker, task.skill) })
    and if step.ready is some(ready) {
      has_data_by(state, today, id.period, task, ready)
    } else {
      true
    }
}

spec fn has_skill(state: State, people: [Text], worker: Int, skill: Text) -> Bool {
  people.get(worker) is some(name)
    and state.people.row(name) is some(person)
    and any it in person.skills { it == skill }
}

spec fn has_data_by(state: State, today: Date, period: Period, task: Task, day: Int) -> Bool {
  every input in task.inputs {
    every needed: Period {
      if is_needed(state, period, input, needed) {
        can_be_used(state, input.source, needed, today, day)
      }
    }
  }
}

spec fn is_needed(state: State, period: Period, input: Input, needed: Period) -> Bool {
  state.sources.row(input.source) is some(source)
    and needed.months == source.frequency.months
    and period.needs(needed, input.lag_months)
}

// Data that hasn't come can't be used today, or on the day that it's expected.
spec fn can_be_used(state: State, source: Text, period: Period, today: Date, day: Int) -> Bool {
  match state.deliveries.row((source, period)) {
    some(news) => is_ready_by(news, today, day)
    none => day > 0 and usual_day_number(state, source, period) < today.day_number() + day
  }
}

spec fn is_ready_by(news: Delivery, today: Date, day: Int) -> Bool {
  match news {
    :arrived(on) => on.date.day_number() <= today.day_number() + day
    :expected(on) => day > 0 and on.date.day_number() < today.day_number() + day
    :unknown => false
  }
}

spec fn waits_for_feeders(state: State, releases: [Pending], id: ReleaseId, after: [Size]) -> Bool {
  every feeder: ReleaseId {
    if is_prerequisite(state, id, feeder) and state.published.row(feeder) is none {
      any job in after { releases.get(job)?.id == feeder }
    }
  }
}

// Each job is promised for its release's date in the calendar, if it has one.
pub spec fn Backlog.has_true_promises(self, state: State) -> Bool {
  every job, release in @releases {
    promise = @problem.jobs.get(job)?.promise
    match announced_date(state, release.id) {
      some(date) => promise is some(day) and @today.day_number() + day == date.day_number()
      none => promise is none
    }
  }
}

// Whether the two differ only in their promises, and in the hours that were set aside for those.
pub spec fn Backlog.has_work_of(self, other: Backlog) -> Bool {
  identical(self, Backlog { ..other, problem: @problem }) and @problem.has_work_of(other.problem)
}

// The rest say what holds while a backlog is being built.
spec fn are_skilled(state: State, people: [Text], skilled: Map<Text, List<Size>>) -> Bool {
  every skill, workers in skilled {
    every worker in workers { has_skill(state, people, worker, skill) }
  }
}

spec fn Backlog.has_true_news(self, state: State) -> Bool {
  every key, at in @awaited_at {
    at < @awaited.size and is_news_of(state, key.0, key.1, @awaited[at].delivery)
  }
}

// Whether `positions` has each delivery that the inputs need.
spec fn Backlog.awaits(
  self,
  state: State,
  period: Period,
  inputs: [Input],
  positions: [Size],
) -> Bool {
  (every at in positions { at < @awaited.size }) and every input in inputs {
    every needed: Period {
      if is_needed(state, period, input, needed) {
        @awaited_at.get((input.source, needed)) is some(at) and positions.has(at)
      }
    }
  }
}
