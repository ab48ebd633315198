// A drawn office that falls behind, and whose people change anything at any hour.
import json
import random { Rng }
import server/scenarios
import ./draws { Shape, add_drawn_series, both_sources, promise_drawn_days }
import ./replies { todays_work }
import ./requests { Report, add_absence, add_source, delete_absence, enter, report }
import ./scenes { begin_the_day, go_past, march, signed_in, with_office }

// An absence is given as its JSON.
pub type Change = put(path: Text, body: Text) | report(Report) | leave(Text) | end_leave(Text)

// `worked` has today's reports, by person, series and task, and `left` is by series and task.
pub data RestlessOffice {
  rng: Rng,
  people: List<Text>,
  feeders: Map<Text, Text> = Map(),
  day: Int = 1,
  hour: Int = 8,
  worked: Map<(Text, Text, Text), Int> = Map(),
  left: Map<(Text, Text), Int> = Map(),
}

pub fn with_restless_office(seed: Int, scene: fn(edit RestlessOffice)) {
  var office = RestlessOffice { rng: random.new(seed), people: ["bo"] }
  if office.rng.chance(0.5) { office.people.push("cy") }
  with_office([], () => {
    office.set_up()
    scene(edit office)
  })
}

// The dates are those on offer, or have up to a week to spare.
fn RestlessOffice.set_up(edit self) {
  go_past(1, 8)
  for person in @people { enter("/people/{person}", `{"skills":["figures"]}`) }
  for source in both_sources { add_source(source, "T", usual_delay_days: 2) }

  drawn = add_drawn_series(edit @rng, Shape {
    series: (4, 7),
    tasks: (1, 3),
    task_units: (2, 20),
    feeder_chance: 0.4,
    source_odds: 6,
  })

  for name, series in drawn {
    for feeder in series.depends_on { @feeders[name] = feeder }
    for step, left in series.hours { @left[(name, "task-{step}")] = left }
  }

  max_spare = @rng.between(0, 7)
  promise_drawn_days(edit @rng, drawn, max_spare)
}

pub fn RestlessOffice.below(edit self, limit: Int) -> Int { @rng.between(0, limit - 1) }

pub fn RestlessOffice.any_of(edit self, choices: [Text]) -> Text { choices[@below(choices.size)] }

pub fn RestlessOffice.pass_hours(edit self, most: Int) {
  hours = min(@below(most + 1), 23 - @hour)
  @hour += hours
  scenarios.move_clock(1h * hours)
}

pub fn RestlessOffice.pass_the_night(edit self) {
  (@day, @hour) = (@day + 1, 8)
  @worked.clear()
  begin_the_day(@day)
}

fn absences() -> Map<Text, json.RawJson> {
  json.decode<Map<Text, json.RawJson>>(signed_in("bo").get("/absences").json_at("absences"))
}

// Returns the change that takes it back.
pub fn RestlessOffice.make(edit self, change: Change) -> Change {
  bo = signed_in("bo")
  match change {
    :put(path, body) => {
      (list, name) = path[1..].cut('/')
      was = if list == "sources" {
        bo.get(path).body
      } else {
        bo.get("/{list}").json_at("{list}.{name else ""}")
      }

      enter(path, body)
      :put(path, was)
    }
    :report(it) => {
      work = (it.person, it.series, it.task)
      task = (it.series, it.task)
      was = Report { ..it, worked: @worked.get(work) else 0, left: @left[task] }
      it.send()
      @worked[work] = it.worked
      @left[task] = it.left
      :report(was)
    }
    :leave(body) => {
      _ = add_absence(body)
      :end_leave(body)
    }
    :end_leave(body) => {
      ids = absences().filter((_, it) => it.text() == body).keys()
      delete_absence(ids[0])
      :leave(body)
    }
  }
}

// It may be good news or bad.
pub fn RestlessOffice.draw_news(edit self) -> Change {
  person = @any_of(copy @people)
  match @below(7) {
    0 | 1 => {
      news = if @below(3) == 0 {
        json.object().put("status", "arrived").put("date", march(@day))
      } else {
        json.object().put("status", "expected").put("date", march(@day + @below(5)))
      }

      :put("/sources/{both_sources[@below(2)]}/2027-02", news.finish())
    }
    2 => {
      hours = List.filled_by(7, day => if day < 5 or @below(3) == 0 { 8 - @below(3) } else { 0 })
      skills: List<Text> = if @below(5) == 0 { [] } else { ["figures"] }
      :put("/people/{person}", json.object().put("skills", skills).put("hours", hours).finish())
    }
    3 => {
      (series, task) = @left.keys()[@below(@left.size)]
      worked = @worked.get((person, series, task)) else 0
      :report(Report { person, series, task, worked, left: @below(3) * @below(12) })
    }
    else => {
      entered: List<Text> = absences().values().map(it => "{it.text()}")
      if not entered.is_empty() and @below(2) == 0 { return :end_leave(@any_of(entered)) }
      from = @day + @below(7)
      leave = json.object().put("person", person).put("from", march(from))
      :leave(leave.put("through", march(from + @below(2))).finish())
    }
  }
}

// The reports that people would send if they did as today's rota says, on top of what they've done.
pub fn RestlessOffice.rota(self) -> List<Report> {
  todays_work().map(it => Report {
    ..it,
    worked: it.worked + (@worked.get((it.person, it.series, it.task)) else 0),
    left: @left[(it.series, it.task)] - it.worked,
  })
}

// Each day has some news, and only some of its work is done. `check` runs several times a day.
pub fn RestlessOffice.fall_behind(edit self, days: Int, check: fn(edit RestlessOffice)) {
  for _ in 0..days {
    var work = @rota()
    for _ in 0..3 {
      match @below(4) {
        0 | 1 => _ = @make(@draw_news())
        2 => if work.pop() is some(done) { _ = @make(:report(done)) }
        else => {}
      }

      @pass_hours(4)
      check(edit self)
    }

    @pass_the_night()
  }
}
