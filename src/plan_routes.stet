// The private work plan. It's worked out afresh for each request, so it's never out of date.
import json { Json }
import time { Date }
import server/http { Request, SignedIn }
import server/verbs { Verbs }
import ./backlog { Awaited, Backlog }
import ./causes { Cause, find_causes }
import ./office
import ./period { Period }
import ./planning/plan { Plan }
import ./planning/problem { Job, Obstacle, Outcome }
import ./saved_plans { CurrentPlan, current_plan }
import ./state { database }

pub fn add_routes(edit router: http.Router<Text>) {
  router.read("GET /plan", show_plan)
  router.read("GET /plan/rota", show_rota)
}

data PlanView is Json { today: Date, releases: List<ReleaseView> }

type Status = proposed | promised | at_risk | blocked

// A release has either a `date` or an `obstacle`. Only one that's at risk has a `late_input`.
data ReleaseView is Json {
  series: Text,
  period: Period,
  status: Status,
  is_approved: Bool,
  announced: Date?,
  date: Date?,
  days_in_hand: Int?,
  regular_date: Date?,
  obstacle: Text?,
  late_input: LateInput?,
  tasks: List<TaskView>,
}

data TaskView is Json {
  name: Text,
  hours_left: Int,
  person: Text?,
  from: Date?,
  through: Date?,
  waits_for: InputView?,
}

data LateInput is Json { source: Text, period: Period }

data InputView is Json { source: Text, period: Period, expected: Date?, is_overdue: Bool }

fn show_plan(_: SignedIn<Text>, request: Request) -> PlanView {
  (here, now) = (office.current(), Clock.now())
  database.read(request, state => {
    CurrentPlan { backlog, plan, earlier, .. } = current_plan(state, here, now)
    jobs = List.filled_by(backlog.releases.size, job => job)
    by_date = jobs.sorted_by(job => plan.outcomes[job].day() else Int.max_value())
    causes = find_causes(state, backlog, plan, earlier).by_job
    releases = by_date.map(job => release_view(backlog, plan, job, causes[job]))
    PlanView { today: backlog.today, releases }
  })
}

fn release_view(backlog: Backlog, plan: Plan, job: Size, cause: Cause) -> ReleaseView {
  release = backlog.releases[job]
  outcome = plan.outcomes[job]
  status = status_of(backlog.problem.jobs[job], outcome)
  late_input = if status is :at_risk { cause.late_input() } else { none }
  ReleaseView {
    series: release.id.series,
    period: release.id.period,
    status,
    is_approved: release.is_approved,
    announced: backlog.announced(job),
    date: outcome.day().map(day => backlog.date_of(day)),
    days_in_hand: plan.days_in_hand(backlog.problem, job),
    regular_date: backlog.regular_date(job),
    obstacle: if outcome is :blocked(obstacle) { describe(backlog, job, obstacle) } else { none },
    late_input: late_input.map(input => LateInput { source: input.source, period: input.period }),
    tasks: List.filled_by(release.tasks.size, step => {
      (task, bookings) = (release.tasks[step], plan.work[job][step])
      TaskView {
        name: task.name,
        hours_left: backlog.problem.jobs[job].steps[step].hours,
        person: bookings.first().map(booking => backlog.people[booking.worker]),
        from: bookings.first().map(booking => backlog.date_of(booking.day)),
        through: bookings.last().map(booking => backlog.date_of(booking.day)),
        waits_for: input_view(task.last_input, backlog.today),
      }
    }),
  }
}

fn status_of(job: Job, outcome: Outcome) -> Status {
  if job.is_kept_by(outcome) { return :promised }
  if job.is_at_risk(outcome) { return :at_risk }
  if outcome is :blocked(_) { :blocked } else { :proposed }
}

// Returns none unless there's something to wait for.
fn input_view(input: Awaited?, today: Date) -> InputView? {
  Awaited { source, period, delivery } = try input
  match delivery {
    :arrived(_) => none
    :expected(on) => InputView { source, period, expected: on.date, is_overdue: on.date < today }
    :unknown => InputView { source, period, expected: none, is_overdue: false }
  }
}

fn describe(backlog: Backlog, job: Size, obstacle: Obstacle) -> Text {
  tasks = backlog.releases[job].tasks
  match obstacle {
    :not_ready(step) => "The task {tasks[step].name} needs data that has no expected date."
    :nobody_skilled(step) => "Nobody has the skill for the task {tasks[step].name}."
    :held_by(feeder) => "It depends on {backlog.releases[feeder].id}, which has no date."
    :no_room => "Its work doesn't fit in the next three years."
    :too_far_off => "Its date would be beyond the next three years."
  }
}

data RotaView is Json { days: List<WorkdayView> }
data WorkdayView is Json { date: Date, person: Text, hours_available: Int, work: List<ShareView> }
data ShareView is Json { series: Text, period: Period, task: Text, hours: Int }

fn show_rota(_: SignedIn<Text>, request: Request) -> RotaView {
  (here, now) = (office.current(), Clock.now())
  database.read(request, state => {
    CurrentPlan { backlog, plan, .. } = current_plan(state, here, now)
    rota = plan.rota
    var days = List<WorkdayView>()
    for day in 0..backlog.problem.days() {
      for worker, person in backlog.people {
        work = rota.shares[worker][day].map(share => {
          release = backlog.releases[share.job]
          task = release.tasks[share.step].name
          ShareView {
            series: release.id.series,
            period: release.id.period,
            task,
            hours: share.hours,
          }
        })

        if work.is_empty() { continue }
        hours_available = rota.hours_available(worker, day)
        days.push(WorkdayView { date: backlog.date_of(day), person, hours_available, work })
      }
    }

    RotaView { days }
  })
}
