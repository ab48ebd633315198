import json
import time { TimeOfDay }
import tzdata
import server/scenarios { wait }
import ./calendar { Announcement }
import ./series { Series }
import ./team { Person }
import ./helpers/replies { drafted_reason }
import ./helpers/requests { announce, notice, tell_of }
import ./helpers/scenes {
  cpi, march_date, release, set_up_office, signed_in, utc_office, with_server,
}

// February's prices could come out on the 11th, and are promised for the 18th.
fn promise_with_a_spare_week() {
  set_up_office()
  expect announce([notice("cpi/2027-02", "2027-03-18")]).status() == 201
}

test "a revised plan that keeps every promise becomes the agreed one" with scenarios {
  with_server(() => {
    promise_with_a_spare_week()
    tell_of("prices", "expected", 12)
    wait(61m, jumps: 10)

    // The office had made up for the survey, so it's this that breaks the promise.
    leave = `{"person":"ann","from":"2027-03-17","through":"2027-03-17"}`
    expect signed_in("ann").post("/absences", leave).status() == 201
    expect drafted_reason("cpi") == "More time is needed to prepare it."
  })
}

test "a change to a person, a series or a source saves the plan that it replaces too"
    with scenarios {
  census = `{"title":"Census","frequency":"monthly","usual_delay_days":5}`
  with_census = cpi.replace(`{"source":"prices"}`, `{"source":"prices"},{"source":"census"}`)
  (path, body, reason): (Str, Text, Str) = each(
    (
      "/people/ann",
      `{"skills":["writing"],"hours":[8,8,0,8,8,0,0]}`,
      "More time is needed to prepare it.",
    ),
    (
      "/series/cpi",
      with_census.replace(`"hours":8`, `"hours":9`),
      "More time is needed to prepare it.",
    ),
    ("/sources/census", census.replace("5", "15"), "The data from Census for 2027-02 is late."),
  )
  with_server(() => {
    set_up_office()
    bo = signed_in("bo")
    expect bo.put("/sources/census", census).status() == 200
      and bo.put("/series/cpi", with_census).status() == 200
    expect announce([notice("cpi/2027-02", "2027-03-18")]).status() == 201
    tell_of("prices", "expected", 12)
    expect bo.put(path, body).status() == 200
    expect drafted_reason("cpi") == reason
  })
}

test "a revised plan that breaks a promise doesn't replace the agreed one" with scenarios {
  with_server(() => {
    promise_with_a_spare_week()
    agreed_rota = signed_in("bo").get("/plan/rota").body
    tell_of("prices", "expected", 12 + 366)
    wait(61m, jumps: 10)
    expect drafted_reason("cpi") == "The data from Price survey for 2027-02 is late."
    tell_of("prices", "expected", 5)
    expect signed_in("bo").get("/plan/rota").body == agreed_rota
  })
}

test "work that wasn't promised doesn't shorten the list of plans to go back to" {
  var state = State()
  state.people.put("bo", Person { skills: ["figures"] })
  tasks = List.filled_by(20, at => "\{\"name\":\"task-{at}\",\"skill\":\"other\",\"hours\":1}")
  large = "\{\"title\":\"T\",\"first_period\":\"2024-03\",\"tasks\":[{tasks.join(",")}]}"
  for at in 0..10 { state.series.put("large-{at}", json.decode<Series>(large)) }

  // This is promised, and at risk, since nobody has the skill.
  slot = utc_office().slot(march_date(3))
  announcement = Announcement { slot, reason: none, at: Moment.epoch() }
  state.add_to_history(release("large-0/2024-03"), "T", announcement)
  current = current_plan(state, utc_office(), march_date(1).start_of_day())
  expect fallback_limit(current.backlog, current.plan) == max_fallbacks
}

// The days are from Friday to Monday, and the clocks change at the weekend.
test "plans are saved by the office's own days and hours, even when its clocks change" {
  (name, friday) = each(
    ("UTC", 26),
    ("America/Nuuk", 26),
    ("Atlantic/Azores", 26),
    ("America/Santiago", 33),
    ("Pacific/Easter", 33),
    ("Pacific/Auckland", 33),
    ("Australia/Lord_Howe", 33),
  )
  has_news = each(false, true)  // It comes every half hour.
  here = Office { ..utc_office(), zone: tzdata.load(name) else panic("that's a zone") }
  first_day = march_date(1).plus_days(friday - 1) else panic("that's a date")
  var now = here.zone.start_of_day(first_day), saved_on = Set<Date>()
  var plans = SavedPlans { unsaved_from: now }
  for _ in 0..4 * 48 {
    today = here.zone.to_local(now).date
    last_id = plans.last_id()
    if has_news {
      plans.note_change(State(), here, now)
    } else {
      plans.catch_up(State(), here, now)
    }

    saved = plans.last_id() - last_id

    // A day's last plan is saved as soon as the day is over.
    expect saved == Int(has_news) + Int(not saved_on.has(today) and today != first_day)

    if saved > 0 {
      expect plans.by_id.get(plans.last_id())?.date
        == if has_news { some(today) } else { today.plus_days(-1) }
      saved_on.add(today)
    }

    now += 30m
  }

  expect saved_on.size >= if has_news { 4 } else { 3 }
}
