// What a plan took as given about the promised work. Comparing two plans' premises shows whether a
// change has put things back as they were, whichever routes it came by.
import time { Date }
import ./backlog { Backlog }
import ./planning/rota { DayHours }
import ./series { Dependencies, ReleaseId }
import ./state { State }
import ./team { Skills }

// `hours` is by day.
pub data Member { skills: Skills, hours: List<DayHours> }

// `tasks` has each task's name and skill.
pub data Outline { tasks: List<(Text, Text)>, depends_on: Dependencies }

// `ready` is the first day on which it could be worked on.
pub data TaskLeft { name: Text, hours: Int, ready: Date? }

// The days run from `date` to the last promise. People with no skills are left out, and so are the
// series and releases that have no promise.
pub data Premises {
  date: Date,
  is_office_day: List<Bool>,
  team: Map<Text, Member> = Map(),
  series: Map<Text, Outline> = Map(),
  tasks: Map<ReleaseId, List<TaskLeft>> = Map(),
}

// One thing that can differ between two plans. Days count from the later plan's.
pub type Premise =
  | office_day(Int)
  | skills_of(Text)
  | hours_of(Text, Int)
  | outline_of(Text)
  | task(ReleaseId, Text)

pub fn Premises.new(state: State, backlog: Backlog) -> Premises {
  problem = backlog.problem
  last_promise = problem.jobs.filter_map(job => job.promise).max() else 0
  days = max(last_promise + 1, 0)
  var premises = Premises {
    date: backlog.today,
    is_office_day: problem.is_office_day.first_items(days),
  }

  for worker, name in backlog.people {
    skills = state.people.get(name)?.skills else panic("a worker is on the team")
    if skills.is_empty() { continue }
    premises.team[name] = Member { skills, hours: problem.capacity[worker].first_items(days) }
  }

  for at, release in backlog.releases {
    job = problem.jobs[at]
    if job.promise is none { continue }
    _ = premises.series.get_or_insert_by(release.id.series, () => outline(state, release.id.series))
    premises.tasks[release.id] = List.filled_by(job.steps.size, step => TaskLeft {
      name: release.tasks[step].name,
      hours: job.steps[step].hours,
      ready: job.steps[step].ready.map(day => backlog.date_of(day)),
    })
  }

  premises
}

fn outline(state: State, name: Str) -> Outline {
  series = state.series.get(name) else panic("a planned release has a series")
  Outline { tasks: series.tasks.map(it => (it.name, it.skill)), depends_on: series.depends_on }
}

// What's different in `later`, which has the same promises. `was_to_be_done` gives the hours that
// this plan had for a task before that day, so a report that's missing is a difference too.
pub fn Premises.changes_in(
  self,
  later: Premises,
  was_to_be_done: fn(ReleaseId, Str) -> Int,
) -> Set<Premise> {
  passed = time.days_between(@date, later.date)
  var changes = Set<Premise>()
  for day, is_open in later.is_office_day {
    if @is_office_day.get(passed + day) != is_open { changes.add(:office_day(day)) }
  }

  for name in Set.of(@team.keys() + later.team.keys()) {
    was: read Member? = @team.get(name)
    is_now: read Member? = later.team.get(name)
    if was?.skills != is_now?.skills { changes.add(:skills_of(name)) }
    for day in 0..later.is_office_day.size {
      if was?.hours.get(passed + day) != is_now?.hours.get(day) {
        changes.add(:hours_of(name, day))
      }
    }
  }

  for name, is_now in later.series {
    if @series.get(name) != is_now { changes.add(:outline_of(name)) }
  }

  for id, tasks in later.tasks {
    tasks_then = @tasks.get(id) else []
    for was in tasks_then {
      hours = was.hours - was_to_be_done(id, was.name)
      is_same = if tasks.first_where(it => it.name == was.name) is some(task) {
        task.hours == hours and task.ready == was.ready.map(date => max(date, later.date))
      } else {
        hours == 0
      }

      if not is_same { changes.add(:task(id, was.name)) }
    }

    for task in tasks {
      if not tasks_then.any(it => it.name == task.name) { changes.add(:task(id, task.name)) }
    }
  }

  changes
}
