// Entering and changing the series.
import error
import json { Json }
import time { Date }
import server/http { Request, Response, SignedIn }
import server/store
import server/verbs { Verbs }
import ./calendar { find_disorder }
import ./drafts { Draft }
import ./office
import ./period { month_of }
import ./refusals
import ./series { ReleaseId, Series, in_order_of_dependency }
import ./state { database, State }
import ./words { Name, check_new_title }

const max_series = 100

// Every release from a series' first period on is planned, so a mistyped year mustn't add hundreds.
const max_months_back = 36

pub fn add_routes(edit router: http.Router<Text>) {
  router.read("GET /series", list_series)

  // allow(mass-assignment): the office sets every field.
  router.write("PUT /series/:name", put_series)
  router.write("DELETE /series/:name", delete_series)
}

data AllSeries is Json { series: Map<Text, Series> }

fn list_series(_: SignedIn<Text>, request: Request) -> AllSeries {
  database.read(request, state => AllSeries { series: state.series.all().to_map() })
}

fn put_series(caller: SignedIn<Text>, request: Request, name: Name, series: Series) -> Response {
  here = office.current()
  database.write(request, caller, (state, tx) => {
    check_new_title(series.title)
    if state.series.get(name)?.first_period != series.first_period {
      if is_announced(state, name) {
        fail error.conflict("first_period is fixed once a date is announced", code: "announced")
      }

      check_first_period(series, here.date_at(tx.now))
    }

    state.series.put(name, series)
    if state.series.size() > max_series {
      fail error.conflict("there can be at most {max_series} series", code: "too_many")
    }

    check_references(state, series)
    if in_order_of_dependency(state) is none {
      fail error.conflict("a release would depend on itself", code: "circular")
    }

    for (id, entry) in state.calendar.all().to_list() {
      if id.series == name and entry.slot() is not none and not series.has_period(id.period) {
        return refusals.conflict("announced", "{id} has a date, and would be left out")
      }
    }

    if find_disorder(state) is some(message) { return refusals.conflict("out_of_order", message) }
    http.json_of(200, series)
  })
}

fn is_announced(state: State, name: Str) -> Bool {
  state.calendar.all().keys().any(id => id.series == name)
}

fn check_first_period(series: Series, today: Date) {
  if series.first_period.end < month_of(today) - max_months_back {
    refusal = error.bad_request("must end within the last {max_months_back} months, or later")
    fail error.with_field(refusal, "first_period")
  }
}

fn check_references(state: State, series: Series) {
  for at, dependency in series.depends_on {
    if not state.series.has(dependency.series) {
      fail error.with_field(error.bad_request("isn't a series"), "depends_on[{at}].series")
    }
  }

  for task_at, task in series.tasks {
    for at, input in task.inputs {
      if not state.sources.has(input.source) {
        field = "tasks[{task_at}].inputs[{at}].source"
        fail error.with_field(error.bad_request("isn't a source"), field)
      }
    }
  }
}

fn delete_series(caller: SignedIn<Text>, request: Request, name: Name) -> Response {
  database.write(request, caller, (state, _) => {
    if not state.series.has(name) { fail error.not_found() }
    if is_announced(state, name) {
      fail error.conflict("it's in the calendar, so end it with last_period", code: "announced")
    }

    state.series.remove(name)
    if state.series.all().values().any(other => other.depends_on.any(it => it.series == name)) {
      fail error.conflict("another series depends on it", code: "in_use")
    }

    for key in state.hours_left.all().keys() {
      if key.0.series == name { state.hours_left.remove(key) }
    }

    remove_drafts(edit state.drafts, name) catch Approved(found) {
      return refusals.conflict("approved", "the chief has to withdraw approval of {found.id} first")
    }

    http.empty(204)
  })
}

data Approved { id: ReleaseId }

fn remove_drafts(edit drafts: store.Table<ReleaseId, Draft>, name: Str) {
  claim every id: ReleaseId {
    identical(drafts.row(id), (old drafts).row(id))
      or (id.series == name
        and drafts.row(id) is none
        and (old drafts).row(id)?.approved_at is none)
  }

  for id in drafts.all().keys() {
    if id.series != name { continue }
    if drafts.get(id)?.approved_at is not none { fail Approved { id } }
    drafts.remove(id)
  }
}
