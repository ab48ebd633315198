// Data in the earlier layouts, which old_data.stet lists.
import json
import server/scenarios { start, wait, write_file }
import ./agreed { AgreedDay, AgreedTask }
import ./calendar { Announcement }
import ./series { Series }
import ./sources { On, Source }
import ./team { Person }
import ./helpers/replies { LateInput, in_plan, is_promised, is_put_off, plan, work_on }
import ./helpers/requests { report, tell_of }
import ./helpers/scenes { go_to, march, march_date, release, utc_office, with_server }

// Prices and rents both need Tuesday, and layout 1's one plan gave it to rents.
fn state_in_layout_1() -> State {
  var state = State()
  state.people.put("bo", Person { skills: ["figures"] })
  state.sources.put("survey", Source { title: "Survey", frequency: :monthly, usual_delay_days: 1 })
  series = json.decode<Series>(`
    {"title":"T","first_period":"2027-02","last_period":"2027-02",
    "tasks":[{"name":"all","skill":"figures","hours":8,"inputs":[{"source":"survey"}]}]}
    `)
  for (name, day) in [("prices", 3), ("rents", 2)] {
    id = release("{name}/2027-02")
    state.series.put(name, series)
    announcement = Announcement {
      slot: utc_office().slot(march_date(3)),
      reason: none,
      at: Moment.epoch(),
    }

    state.add_to_history(id, "T", announcement)
    days: List<AgreedDay> = [AgreedDay { person: "bo", date: march_date(day), hours: 8 }]
    task = AgreedTask { days, due_to_begin: march_date(2) }
    state.layout_1_plan.put(id, AgreedWork { tasks: Map.of_pairs([("all", task)]) })
  }

  state
}

test "the hours that layout 1 set aside still count" {
  current = current_plan(state_in_layout_1(), utc_office(), march_date(1).start_of_day())
  kept = current.plan.kept_jobs(current.backlog.problem)
  expect kept.map(job => current.backlog.releases[job].id) == [release("rents/2027-02")]
}

test "a date that late data put at risk in layout 1 still says so" {
  var state = state_in_layout_1()
  state.deliveries.put(("survey", release("rents/2027-02").period), :unknown)
  CurrentPlan { backlog, plan, earlier, .. } =
    current_plan(state, utc_office(), march_date(1).start_of_day())
  causes = find_causes(state, backlog, plan, earlier).by_job
  expect causes.map(cause => cause.late_input()?.source else "") == ["survey", "survey"]
}

test "hours on a rota that layout 2 saved today count as given" {
  var state = state_in_layout_1()
  state.deliveries.put(("survey", release("rents/2027-02").period), :arrived(On {
    date: march_date(1),
  }))

  work = Assignment { person: "bo", release: release("rents/2027-02"), task: "all" }
  rota = Workday { hours: Map.of_pairs([(work, 8)]) }
  saved = SavedPlan { date: march_date(2), rota, fallbacks: [], agreed: Frozen.of(AgreedPlan {}) }
  now = march_date(2).start_of_day() + 16h + 10m
  state.plans.by_id.put(1, saved)
  state.plans.set_unsaved_from(copy state, utc_office(), now)

  current = current_plan(state, utc_office(), now)
  kept = current.plan.kept_jobs(current.backlog.problem)
  expect kept.map(job => current.backlog.releases[job].id) == [release("rents/2027-02")]
}

// Each of these is the data folder of a scene, as a build with that layout left it. Today's code
// can't write them again.
//
// In the first three, A is announced for 3 March, and waits for 2026-Q4 from the monthly sources X,
// Y and Z. It's 08:10 on the 2nd, so all nine are overdue, and Z's 2026-12 is expected on the 19th.
const layout_1_late_data = embed "old_stores/layout_1_late_data/"
const layout_2_late_data = embed "old_stores/layout_2_late_data/"
const layout_8_late_data = embed "old_stores/layout_8_late_data/"

// Bo and Cy have A (24 hours), B (8) and C (8), announced for the days on offer. At 08:10 on the
// 1st, Bo has reported by mistake that he did all of A in eight hours.
const layout_8_mistaken_report = embed "old_stores/layout_8_mistaken_report/"

// The server starts on those files at 08:20 on that day of March.
fn with_store(files: [(Str, [u8])], day: Int, scene: fn()) {
  with_server(autostart: false, () => {
    for (name, content) in files { write_file("data/{name}", content) }
    go_to("{march(day)}T08:20:00Z")
    start([])
    scene()
  })
}

test "a mistake that layout 8 stored can still be taken back" with scenarios {
  with_store(layout_8_mistaken_report, day: 1, () => {
    report("bo", "a", worked: 0, left: 24)
    expect is_promised("b", 2) and is_promised("c", 3) and is_promised("a", 4)
    expect work_on(1) == ["bo a 8", "cy b 8"]
  })
}

test "a store in layout 1 or 2 still has its date at risk, and its late data" with scenarios {
  with_store(if each(1, 2) == 1 { layout_1_late_data } else { layout_2_late_data }, day: 2, () => {
    expect is_put_off("a", 23) and in_plan("a").late_input is not none
    shown = plan()
    wait(1h, jumps: 2)  // The hourly job runs.
    start([])
    expect plan() == shown
  })
}

// A release lists eight slips, and has the ninth among its `more`.
test "every slip that layout 8 stored is still to blame in its turn" with scenarios {
  with_store(layout_8_late_data, day: 2, () => {
    for source in ["x", "y", "z"] {
      for month in 10..=12 {
        period = "2026-{month}"
        expect in_plan("a").late_input == LateInput { source, period }
        tell_of("{source}/{period}", "arrived", 1)
      }
    }
  })
}
