// Reports of how the work is going.
import error
import json { Json }
import time { Date }
import server/http { Request, Response, SignedIn }
import server/store
import server/verbs { Verbs }
import ./drafts { refuse_if_approved }
import ./office
import ./period { Period }
import ./saved_plans
import ./series { ReleaseId, Task, series_of }
import ./state { database, State }
import ./words { Name }

pub type HoursLeft = Int where 0 <= it <= 2000
pub type HoursWorked = Int where 0 <= it <= 24

// What one person did on the last day that they reported, by release and task. Without it, a plan
// made in the afternoon would give them a second day's work.
pub data Timesheet { date: Date, hours: Map<(ReleaseId, Text), HoursWorked> = Map() }

pub fn hours_left(state: State, id: ReleaseId, task: Task) -> Size {
  state.hours_left.get((id, task.name)) else task.hours
}

// All that the person has reported for that date, on any task.
pub spec fn reported_hours(state: State, person: Str, date: Date) -> Int {
  if state.timesheets.row(person) is some(sheet) and sheet.date == date {
    sheet.hours.entry_list().sum(it => it.value)
  } else {
    0
  }
}

pub fn hours_worked(state: State, person: Str, date: Date) -> Int {
  claim result == reported_hours(state, person, date)

  sheet = state.timesheets.get(person) else return 0
  if sheet.date == date { sheet.hours.values().sum() } else { 0 }
}

// One person's work on one task.
pub data Assignment { person: Text, release: ReleaseId, task: Text }

// Old data (layouts 2 to 8): it's a tuple of the same three.
pub Assignment is store.Row {
  version = 2

  fn upgrade(take old: (Text, ReleaseId, Text)) -> Assignment {
    Assignment { person: old.0, release: old.1, task: old.2 }
  }
}

// The hours that the whole team spends on one day.
pub data Workday { hours: Map<Assignment, Int> = Map() }

pub fn reported_on(state: State, date: Date) -> Workday {
  var reported = Workday {}
  for (person, sheet) in state.timesheets.all().to_list() {
    for (release, task), hours in sheet.hours {
      if sheet.date == date and hours > 0 {
        reported.hours[Assignment { person, release, task }] = hours
      }
    }
  }

  reported
}

// The tasks that anyone worked on, by release.
pub fn Workday.tasks(self) -> Map<ReleaseId, Set<Text>> {
  var tasks = Map<ReleaseId, Set<Text>>()
  for work, _ in @hours { _ = tasks.get_or_insert(work.release, Set()).add(work.task) }
  tasks
}

pub fn Workday.hours_on(self, work: Assignment) -> Int { @hours.get(work) else 0 }

pub fn Workday.hours_of(self, person: Str) -> Int {
  @hours.map((work, hours) => if work.person == person { hours } else { 0 }).sum()
}

pub fn Workday.is_part_of(self, whole: Workday) -> Bool {
  @hours.all((work, hours) => hours <= whole.hours_on(work))
}

pub fn add_routes(edit router: http.Router<Text>) {
  router.write("PUT /releases/:series/:period/tasks/:task", report)
}

// `hours_today` is all that the caller has spent on the task today, so a report can be corrected.
data Report is Json { hours_left: HoursLeft, hours_today: HoursWorked }

fn report(
  caller: SignedIn<Text>,
  request: Request,
  series: Name,
  period: Period,
  task: Name,
  sent: Report,
) -> Response {
  here = office.current()
  id = ReleaseId { series, period }
  database.write(request, caller, (state, tx) => {
    tasks = error.found(series_of(state, id)).tasks
    was_left =
      hours_left(state, id, tasks.first_where(it => it.name == task) else fail error.not_found())
    if sent.hours_left > 0 { refuse_if_approved(state, id) }
    if sent.hours_today > 0 and not state.people.has(tx.user_id) {
      fail error.conflict("the name that you sign in with isn't on the team", code: "not_on_team")
    }

    today = here.date_at(tx.now)
    var sheet = state.timesheets.get(tx.user_id) else Timesheet { date: today }
    if sheet.date != today { sheet = Timesheet { date: today } }
    worked = sent.hours_today - (sheet.hours.get((id, task)) else 0)

    before = copy state
    state.hours_left.put((id, task), sent.hours_left)
    sheet.hours[(id, task)] = sent.hours_today
    state.timesheets.put(tx.user_id, sheet)
    progress = was_left - sent.hours_left
    saved_plans.note_report(before, edit state, here, tx.now, worked, progress)
    http.json_of(200, sent)
  })
}
