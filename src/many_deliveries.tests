// A release waits for many deliveries, which slip and then turn out to be on time.
import json
import server/scenarios
import ./changes { begin_the_day }
import ./evening { go_past }
import ./late_survey { drafted_reason, enter, field, is_put_off, march, with_office }
import ./scenes { announce, notice }

fn add_source(name: Str) {
  source = json.object().put("title", name.upper_ascii()).put("frequency", "monthly")
  enter("/sources/{name}", source.put("usual_delay_days", 3).finish())
}

// It has one release, whose one task needs those sources.
fn add_series(name: Str, period: Str, sources: [Text], depends_on: [Text] = []) {
  inputs = sources.map(it => "\{\"source\":\"{it}\"}").join(",")
  feeders = depends_on.map(it => "\{\"series\":\"{it}\"}").join(",")
  body = """
    \{"title":"{name}","first_period":"{period}","last_period":"{period}","depends_on":[{feeders}],
    "tasks":[\{"name":"task-0","skill":"figures","hours":8,"inputs":[{inputs}]}]}
    """
  enter("/series/{name}", body)
}

// A delivery is written as in a path, as in z/2026-12.
fn tell_of(delivery: Str, status: Str, day: Int) {
  enter("/sources/{delivery}", json.object().put("status", status).put("date", march(day)).finish())
}

// Whether the plan and the drafted notice both name it.
fn is_blamed(delivery: Str, by: Str) -> Bool {
  (source, rest) = delivery.cut('/')
  period = rest else panic("that's a delivery")
  field(by, "late_input") == json.object().put("source", source).put("period", period).finish()
    and drafted_reason(by) is some(reason)
    and reason.starts_with("The data from {source.upper_ascii()} for {period} is late.")
}

test "a late delivery is named though eight others were marked a day late" with scenarios {
  with_office(["bo"], () => {
    go_past(1, 8)
    sources: List<Text> = ["x", "y", "z"]
    for source in sources { add_source(source) }
    add_series("a", "2026-Q4", sources)
    expect announce([notice("a/2026-Q4", march(3))]).status() == 201
    begin_the_day(2)
    tell_of("z/2026-12", "expected", 19)
    for source in sources {
      for month in 10..=12 {
        if (source[..], month) != ("z", 12) { tell_of("{source}/2026-{month}", "arrived", 1) }
      }
    }

    for day in 2..=5 {
      if day > 2 { begin_the_day(day) }
      expect is_put_off("a", 23) and is_blamed("z/2026-12", by: "a")
      expect drafted_reason("a") == "The data from Z for 2026-12 is late."
    }
  })
}
