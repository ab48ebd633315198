// Plays out drawn offices that fall behind, and whose people change anything at any hour. All
// that's checked here is read from the server's replies.
import json { Json }
import random { Rng }
import server/scenarios
import ./helpers/draws {
  Shape, add_drawn_series, both_sources, expect_same_office, promise_drawn_days,
}
import ./helpers/replies { Planned, plan, promised, todays_work }
import ./helpers/requests {
  Report, add_absence, add_source, add_to_series, announce, bo_is_away, delete_absence, enter,
  notice, report, tell_of,
}
import ./helpers/scenes { begin_the_day, go_past, march, march_date, signed_in, with_office }

// An absence is given as its JSON.
type Change = put(path: Text, body: Text) | report(Report) | leave(Text) | end_leave(Text)

// `worked` has today's reports, by person, series and task, and `left` is by series and task.
data Office {
  rng: Rng,
  people: List<Text>,
  feeders: Map<Text, Text> = Map(),
  day: Int = 1,
  hour: Int = 8,
  worked: Map<(Text, Text, Text), Int> = Map(),
  left: Map<(Text, Text), Int> = Map(),
}

fn with_drawn_office(seed: Int, scene: fn(edit Office)) {
  var office = Office { rng: random.new(seed), people: ["bo"] }
  if office.rng.chance(0.5) { office.people.push("cy") }
  with_office([], () => {
    office.set_up()
    scene(edit office)
  })
}

// The dates are those on offer, or have up to a week to spare.
fn Office.set_up(edit self) {
  go_past(1, 8)
  for person in @people { enter("/people/{person}", `{"skills":["figures"]}`) }
  for source in both_sources { add_source(source, "T", usual_delay_days: 2) }

  drawn = add_drawn_series(edit @rng, Shape {
    series: (4, 7),
    tasks: (1, 3),
    task_units: (2, 20),
    feeder_chance: 0.4,
    source_odds: 6,
  })

  for name, series in drawn {
    for feeder in series.depends_on { @feeders[name] = feeder }
    for step, left in series.hours { @left[(name, "task-{step}")] = left }
  }

  max_spare = @rng.between(0, 7)
  promise_drawn_days(edit @rng, drawn, max_spare)
}

fn Office.below(edit self, limit: Int) -> Int { @rng.between(0, limit - 1) }

fn Office.any_of(edit self, choices: [Text]) -> Text { choices[@below(choices.size)] }

fn Office.pass_hours(edit self, most: Int) {
  hours = min(@below(most + 1), 23 - @hour)
  @hour += hours
  scenarios.move_clock(1h * hours)
}

fn Office.pass_the_night(edit self) {
  (@day, @hour) = (@day + 1, 8)
  @worked.clear()
  begin_the_day(@day)
}

fn absences() -> Map<Text, json.RawJson> {
  json.decode<Map<Text, json.RawJson>>(signed_in("bo").get("/absences").json_at("absences"))
}

// Returns the change that takes it back.
fn Office.make(edit self, change: Change) -> Change {
  bo = signed_in("bo")
  match change {
    :put(path, body) => {
      (list, name) = path[1..].cut('/')
      was = if list == "sources" {
        bo.get(path).body
      } else {
        bo.get("/{list}").json_at("{list}.{name else ""}")
      }

      enter(path, body)
      :put(path, was)
    }
    :report(it) => {
      work = (it.person, it.series, it.task)
      task = (it.series, it.task)
      was = Report { ..it, worked: @worked.get(work) else 0, left: @left[task] }
      it.send()
      @worked[work] = it.worked
      @left[task] = it.left
      :report(was)
    }
    :leave(body) => {
      _ = add_absence(body)
      :end_leave(body)
    }
    :end_leave(body) => {
      ids = absences().filter((_, it) => it.text() == body).keys()
      delete_absence(ids[0])
      :leave(body)
    }
  }
}

// It may be good news or bad.
fn Office.draw_news(edit self) -> Change {
  person = @any_of(copy @people)
  match @below(7) {
    0 | 1 => {
      news = if @below(3) == 0 {
        json.object().put("status", "arrived").put("date", march(@day))
      } else {
        json.object().put("status", "expected").put("date", march(@day + @below(5)))
      }

      :put("/sources/{both_sources[@below(2)]}/2027-02", news.finish())
    }
    2 => {
      hours = List.filled_by(7, day => if day < 5 or @below(3) == 0 { 8 - @below(3) } else { 0 })
      skills: List<Text> = if @below(5) == 0 { [] } else { ["figures"] }
      :put("/people/{person}", json.object().put("skills", skills).put("hours", hours).finish())
    }
    3 => {
      (series, task) = @left.keys()[@below(@left.size)]
      worked = @worked.get((person, series, task)) else 0
      :report(Report { person, series, task, worked, left: @below(3) * @below(12) })
    }
    else => {
      entered: List<Text> = absences().values().map(it => "{it.text()}")
      if not entered.is_empty() and @below(2) == 0 { return :end_leave(@any_of(entered)) }
      from = @day + @below(7)
      leave = json.object().put("person", person).put("from", march(from))
      :leave(leave.put("through", march(from + @below(2))).finish())
    }
  }
}

// The reports that people would send if they did as today's rota says, on top of what they've done.
fn Office.rota(self) -> List<Report> {
  todays_work().map(it => Report {
    ..it,
    worked: it.worked + (@worked.get((it.person, it.series, it.task)) else 0),
    left: @left[(it.series, it.task)] - it.worked,
  })
}

// Each day has some news, and only some of its work is done. `check` runs several times a day.
fn Office.fall_behind(edit self, days: Int, check: fn(edit Office)) {
  for _ in 0..days {
    var work = @rota()
    for _ in 0..3 {
      match @below(4) {
        0 | 1 => _ = @make(@draw_news())
        2 => if work.pop() is some(done) { _ = @make(:report(done)) }
        else => {}
      }

      @pass_hours(4)
      check(edit self)
    }

    @pass_the_night()
  }
}

fn Office.change_nobodys_work(edit self) {
  series = @left.keys()[@below(@left.size)].0
  entered = signed_in("bo").get("/series").json_at("series.{series}")
  match @below(5) {
    0 => if not entered.contains("margin") { add_to_series(series, `"margin_days":2`) }
    1 => enter("/series/{series}", entered.replace(`"title":"`, `"title":"New `))
    2 => enter("/people/ann", "\{\"skills\":[],\"hours\":[{@below(9)},8,8,8,8,0,0]}")
    3 => enter("/series/autumn", entered.replace("2027-02", "2027-09"))
    else => _ = bo_is_away(200 + @below(100))
  }
}

fn change_nobodys_work(seed: Int) {
  with_drawn_office(seed, office => office.fall_behind(days: 10, check: it => {
    for _ in 0..2 {
      kept = promised()
      it.change_nobodys_work()
      expect promised().has_all(kept)
    }
  }))
}

test "a change that affects nobody's work costs no date" (seed: Int) with scenarios {
  set_time_limit(5m)
  change_nobodys_work(seed)
}

// Only about one office in a thousand has an earlier plan that seems to have its hours back.
test "nor does it go back to a plan whose hours were there all along" with scenarios {
  change_nobodys_work(1787)
  expect_same_office("0b950afb")
}

// Any news, or a report of work that wasn't done, or a slip in a series.
fn Office.draw_mistake(edit self) -> Change {
  (series, task) = @left.keys()[@below(@left.size)]
  entered = signed_in("bo").get("/series").json_at("series.{series}")
  match @below(8) {
    0 | 1 => {
      (person, worked) = (@any_of(copy @people), 4 * @below(3))
      had_worked = @worked.get((person, series, task)) else 0
      left = if @below(2) == 0 { 0 } else { max(@left[(series, task)] + had_worked - worked, 0) }
      :report(Report { person, series, task, worked, left })
    }
    2 => {
      feeders = json.parse(entered).at("depends_on").json()
      (old_text, new_text) = [
        (feeders[..], "[]"),
        (`"task-0"`, `"renamed"`),
        (
          `"tasks":[{"name":"task`,
          `"tasks":[{"name":"new","skill":"figures","hours":6},{"name":"task`,
        ),
        (`"figures"`, `"drawing"`),
      ][@below(4)]
      :put("/series/{series}", entered.replace(old_text, new_text))
    }
    else => @draw_news()
  }
}

// Di has her own skill and her own date, so her absences matter to nobody else.
fn give_di_a_date() {
  enter("/people/di", `{"skills":["filing"]}`)
  enter(
    "/series/files",
    `
      {"title":"Files","first_period":"2027-03","last_period":"2027-03",
      "tasks":[{"name":"file","skill":"filing","hours":16}]}
      `,
  )
  expect announce([notice("files/2027-03", march(60))]).status() == 201
}

fn Office.change_something_else(edit self) {
  (person, day) = if @below(2) == 0 { ("di", march(32 + @below(10))) } else { ("bo", march(200)) }
  _ = @make(
    :leave(json.object().put("person", person).put("from", day).put("through", day).finish())
  )
}

fn Office.take_back_mistakes(edit self, count: Int) {
  var mistakes = List<(Set<Text>, Change)>()
  for _ in 0..count {
    (kept, mistake) = (promised(), @draw_mistake())
    if mistake is :report(_) and signed_in("bo").get("/series").contains("renamed") { continue }
    mistakes.push((kept, @make(mistake)))
    if @below(4) == 0 { @change_something_else() }
  }

  @pass_hours(1)
  while mistakes.pop() is some((kept, correction)) {
    _ = @make(correction)
    expect promised().has_all(kept)
  }
}

fn take_back_mistakes(seed: Int) {
  with_drawn_office(seed, office => {
    give_di_a_date()
    office.fall_behind(days: 4, check: it => it.take_back_mistakes([1, 1, 2, 3, 8][it.below(5)]))
  })
}

test "any changes that are taken back in turn cost no date" (seed: Int) with scenarios {
  set_time_limit(5m)
  take_back_mistakes(seed)
}

// Nothing is approved here, so a release misses its day, and then holds up those that depend on it.
fn Office.is_held_up(self, releases: [Planned], series: Text) -> Bool {
  release = releases.first_where(it => it.series == series) else panic("nothing opens")
  has_missed = release.announced is some(date) and date < march_date(@day)
  (has_missed and release.tasks.is_empty())
    or @feeders.get(series) is some(feeder) and @is_held_up(releases, feeder)
}

// Marks the deliveries that would be overdue tomorrow as arrived.
fn Office.receive_data(self) {
  for source in both_sources {
    news = signed_in("bo").get("/sources/{source}/2027-02")
    if news.text_at("status") == "expected" and news.text_at("date") <= march(@day) {
      tell_of(source, "arrived", @day)
    }
  }
}

// Everyone follows the rota. A mistake may be made last thing at night, and corrected in the
// morning.
fn Office.report_the_next_morning(edit self) {
  for _ in 0..@below(3) { _ = @make(@draw_news()) }
  @receive_data()
  var late = List<Change>()
  (kept, work) = (promised(), @rota())
  go_past(@day, 17 + @below(7))
  for done in work {
    if @below(4) == 0 {
      _ = @make(:report(done))
    } else {
      late.push(:report(Report { ..done, worked: 0 }))
    }
  }

  mistake = @draw_news()
  if mistake is not :report(_) and @below(3) == 0 { late.push(@make(mistake)) }
  @pass_the_night()
  if @below(3) == 0 { @change_something_else() }
  @rng.shuffle(edit late)
  for change in late { _ = @make(change) }

  releases = plan()
  for release in releases.filter(it => kept.has(it.series)) {
    expect release.status == "promised" or @is_held_up(releases, release.series)
  }
}

fn report_late(seed: Int) {
  with_drawn_office(seed, office => {
    give_di_a_date()
    for _ in 0..10 { office.report_the_next_morning() }
  })
}

test "once the late reports are in, each date that yesterday's plan kept is kept" (seed: Int)
    with scenarios {
  set_time_limit(5m)
  report_late(seed)
}

// In this office, data is hoped for a day early, and midnight puts it back to where it was.
test "a change that midnight takes back costs no date" with scenarios {
  report_late(4104)
  expect_same_office("6de87785")
}

// In this office, two absences overlap, and the plan that had the other one differs less.
test "a change that could be taking back either of two costs no date" with scenarios {
  take_back_mistakes(5811)
  expect_same_office("33dc518d")
}
