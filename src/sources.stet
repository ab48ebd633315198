// The surveys and other data that the office waits for, and when each period's delivery comes.
import error
import json { Json }
import time { Date }
import server/http { Request, Response, SignedIn }
import server/verbs { Verbs }
import ./office
import ./period { Frequency, Period }
import ./state { database, State }
import ./words { Name, Title, check_new_title }

const max_sources = 500

pub type UsualDelay = Int where 0 <= it <= 730

// A delivery usually comes `usual_delay_days` after the last day of its period.
pub data Source is Json { title: Title, frequency: Frequency, usual_delay_days: UsualDelay }

pub data On { date: Date }

// With `unknown`, nobody can say when it will come.
pub type Delivery = expected(On) | arrived(On) | unknown
pub Delivery is Json { tag = :member("status") }

// What the office was last told about a delivery, or else its usual date.
pub spec fn is_news_of(state: State, name: Text, period: Period, news: Delivery) -> Bool {
  if state.deliveries.row((name, period)) is some(told) { return news == told }
  news is :expected(on) and on.date.day_number() == usual_day_number(state, name, period)
}

pub spec fn usual_day_number(state: State, name: Text, period: Period) -> Int {
  period.day_number_after() - 1 + (state.sources.row(name)?.usual_delay_days else 0)
}

pub fn delivery(state: State, name: Str, period: Period) -> Delivery {
  claim is_news_of(state, name, period, result)

  state.deliveries.get((name, period)) else :expected(On { date: usual_date(state, name, period) })
}

pub fn usual_date(state: State, name: Str, period: Period) -> Date {
  source = state.sources.get(name) else panic("a source that's in use can't be deleted")
  period.day_after().plus_days(source.usual_delay_days - 1)
    else panic("a period is far from the year 9999")
}

// Data that's overdue is assumed to come today.
pub fn Delivery.comes_on(self, today: Date) -> Date? {
  match self {
    :arrived(on) => on.date
    :expected(on) => max(on.date, today)
    :unknown => none
  }
}

pub fn Delivery.comes_after(self, date: Date, today: Date) -> Bool {
  @comes_on(today).map(comes => comes > date) else true
}

pub fn add_routes(edit router: http.Router<Text>) {
  router.read("GET /sources", list_sources)

  // allow(mass-assignment): the office sets every field.
  router.write("PUT /sources/:name", put_source)
  router.write("DELETE /sources/:name", delete_source)
  router.read("GET /sources/:name/:period", show_delivery)

  // allow(mass-assignment): the office sets every field.
  router.write("PUT /sources/:name/:period", put_delivery)
}

data Sources is Json { sources: Map<Text, Source> }

fn list_sources(_: SignedIn<Text>, request: Request) -> Sources {
  database.read(request, state => Sources { sources: state.sources.all().to_map() })
}

fn put_source(caller: SignedIn<Text>, request: Request, name: Name, source: Source) -> Response {
  database.write(request, caller, (state, _) => {
    check_new_title(source.title)
    state.sources.put(name, source)
    if state.sources.size() > max_sources {
      fail error.conflict("there can be at most {max_sources} sources", code: "too_many")
    }

    http.json_of(200, source)
  })
}

fn delete_source(caller: SignedIn<Text>, request: Request, name: Name) -> Response {
  database.write(request, caller, (state, _) => {
    if not state.sources.has(name) { fail error.not_found() }
    for series in state.series.all().values() {
      if series.tasks.any(task => task.inputs.any(input => input.source == name)) {
        fail error.conflict("a task waits for it", code: "in_use")
      }
    }

    state.sources.remove(name)
    _ = state.deliveries.remove_range(:under(name))
    http.empty(204)
  })
}

fn require_delivery(state: State, name: Str, period: Period) {
  source = error.found(state.sources.get(name))
  if source.frequency.months != period.months { fail error.not_found() }
}

fn show_delivery(_: SignedIn<Text>, request: Request, name: Name, period: Period) -> Delivery {
  database.read(request, state => {
    require_delivery(state, name, period)
    delivery(state, name, period)
  })
}

fn put_delivery(
  caller: SignedIn<Text>,
  request: Request,
  name: Name,
  period: Period,
  news: Delivery,
) -> Response {
  here = office.current()
  database.write(request, caller, (state, tx) => {
    require_delivery(state, name, period)
    if news is :arrived(on) and on.date > here.date_at(tx.now) {
      fail error.with_field(error.bad_request("can't be in the future"), "date")
    }

    state.deliveries.put((name, period), news)
    http.json_of(200, news)
  })
}
