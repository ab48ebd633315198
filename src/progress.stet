// Reports of how the work is going.
import error
import json { Json }
import time { Date }
import server/http { Request, Response, SignedIn }
import server/verbs { Verbs }
import ./drafts { refuse_if_approved }
import ./office
import ./period { Period }
import ./series { ReleaseId, Task, series_of }
import ./state { database, State }
import ./words { Name }

pub type HoursLeft = Int where 0 <= it <= 2000
pub type HoursWorked = Int where 0 <= it <= 24

// What one person did on the last day that they reported, by release and task. Without it, a plan
// made in the afternoon would give them a second day's work.
pub data Timesheet { date: Date, hours: Map<(ReleaseId, Text), HoursWorked> = Map() }

pub fn hours_left(state: State, id: ReleaseId, task: Task) -> Size {
  state.hours_left.get((id, task.name)) else task.hours
}

pub fn hours_worked(state: State, person: Str, date: Date) -> Int {
  sheet = state.timesheets.get(person) else return 0
  if sheet.date == date { sheet.hours.values().sum() } else { 0 }
}

pub fn add_routes(edit router: http.Router<Text>) {
  router.write("PUT /releases/:series/:period/tasks/:task", report)
}

// `hours_today` is all that the caller has spent on the task today, so a report can be corrected.
data Report is Json { hours_left: HoursLeft, hours_today: HoursWorked }

fn report(
  caller: SignedIn<Text>,
  request: Request,
  series: Name,
  period: Period,
  task: Name,
  sent: Report,
) -> Response {
  here = office.current()
  id = ReleaseId { series, period }
  database.write(request, caller, (state, tx) => {
    if not error.found(series_of(state, id)).tasks.any(it => it.name == task) {
      fail error.not_found()
    }

    if sent.hours_left > 0 { refuse_if_approved(state, id) }
    if sent.hours_today > 0 and not state.people.has(tx.user_id) {
      fail error.conflict("the name that you sign in with isn't on the team", code: "not_on_team")
    }

    state.hours_left.put((id, task), sent.hours_left)
    today = here.date_at(tx.now)
    var sheet = state.timesheets.get(tx.user_id) else Timesheet { date: today }
    if sheet.date != today { sheet = Timesheet { date: today } }
    sheet.hours[(id, task)] = sent.hours_today
    state.timesheets.put(tx.user_id, sheet)
    http.json_of(200, sent)
  })
}
