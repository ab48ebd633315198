// Plays out drawn offices that fall behind, and whose people change anything at any hour. All
// that's checked here is read from the server's replies.
import json { Json }
import server/scenarios
import ./helpers/draws { both_sources, expect_same_office }
import ./helpers/replies { Planned, plan, promised }
import ./helpers/requests { Report, add_to_series, announce, bo_is_away, enter, notice, tell_of }
import ./helpers/restless_office { Change, RestlessOffice, with_restless_office }
import ./helpers/scenes { go_past, march, march_date, signed_in }

fn RestlessOffice.change_nobodys_work(edit self) {
  series = @left.keys()[@below(@left.size)].0
  entered = signed_in("bo").get("/series").json_at("series.{series}")
  match @below(5) {
    0 => if not entered.contains("margin") { add_to_series(series, `"margin_days":2`) }
    1 => enter("/series/{series}", entered.replace(`"title":"`, `"title":"New `))
    2 => enter("/people/ann", "\{\"skills\":[],\"hours\":[{@below(9)},8,8,8,8,0,0]}")
    3 => enter("/series/autumn", entered.replace("2027-02", "2027-09"))
    else => _ = bo_is_away(200 + @below(100))
  }
}

fn change_nobodys_work(seed: Int) {
  with_restless_office(seed, office => office.fall_behind(days: 10, check: it => {
    for _ in 0..2 {
      kept = promised()
      it.change_nobodys_work()
      expect promised().has_all(kept)
    }
  }))
}

test "a change that affects nobody's work costs no date" (seed: Int) with scenarios {
  set_time_limit(5m)
  change_nobodys_work(seed)
}

// Only about one office in a thousand has an earlier plan that seems to have its hours back.
test "nor does it go back to a plan whose hours were there all along" with scenarios {
  change_nobodys_work(1787)
  expect_same_office("0b950afb")
}

// Any news, or a report of work that wasn't done, or a slip in a series.
fn RestlessOffice.draw_mistake(edit self) -> Change {
  (series, task) = @left.keys()[@below(@left.size)]
  entered = signed_in("bo").get("/series").json_at("series.{series}")
  match @below(8) {
    0 | 1 => {
      (person, worked) = (@any_of(copy @people), 4 * @below(3))
      had_worked = @worked.get((person, series, task)) else 0
      left = if @below(2) == 0 { 0 } else { max(@left[(series, task)] + had_worked - worked, 0) }
      :report(Report { person, series, task, worked, left })
    }
    2 => {
      feeders = json.parse(entered).at("depends_on").json()
      (old_text, new_text) = [
        (feeders[..], "[]"),
        (`"task-0"`, `"renamed"`),
        (
          `"tasks":[{"name":"task`,
          `"tasks":[{"name":"new","skill":"figures","hours":6},{"name":"task`,
        ),
        (`"figures"`, `"drawing"`),
      ][@below(4)]
      :put("/series/{series}", entered.replace(old_text, new_text))
    }
    else => @draw_news()
  }
}

// Di has her own skill and her own date, so her absences matter to nobody else.
fn give_di_a_date() {
  enter("/people/di", `{"skills":["filing"]}`)
  enter(
    "/series/files",
    `
      {"title":"Files","first_period":"2027-03","last_period":"2027-03",
      "tasks":[{"name":"file","skill":"filing","hours":16}]}
      `,
  )
  expect announce([notice("files/2027-03", march(60))]).status() == 201
}

fn RestlessOffice.change_something_else(edit self) {
  (person, day) = if @below(2) == 0 { ("di", march(32 + @below(10))) } else { ("bo", march(200)) }
  _ = @make(
    :leave(json.object().put("person", person).put("from", day).put("through", day).finish())
  )
}

fn RestlessOffice.take_back_mistakes(edit self, count: Int) {
  var mistakes = List<(Set<Text>, Change)>()
  for _ in 0..count {
    (kept, mistake) = (promised(), @draw_mistake())
    if mistake is :report(_) and signed_in("bo").get("/series").contains("renamed") { continue }
    mistakes.push((kept, @make(mistake)))
    if @below(4) == 0 { @change_something_else() }
  }

  @pass_hours(1)
  while mistakes.pop() is some((kept, correction)) {
    _ = @make(correction)
    expect promised().has_all(kept)
  }
}

fn take_back_mistakes(seed: Int) {
  with_restless_office(seed, office => {
    give_di_a_date()
    office.fall_behind(days: 4, check: it => it.take_back_mistakes([1, 1, 2, 3, 8][it.below(5)]))
  })
}

test "any changes that are taken back in turn cost no date" (seed: Int) with scenarios {
  set_time_limit(5m)
  take_back_mistakes(seed)
}

// Nothing is approved here, so a release misses its day, and then holds up those that depend on it.
fn RestlessOffice.is_held_up(self, releases: [Planned], series: Text) -> Bool {
  release = releases.first_where(it => it.series == series) else panic("nothing opens")
  has_missed = release.announced is some(date) and date < march_date(@day)
  (has_missed and release.tasks.is_empty())
    or @feeders.get(series) is some(feeder) and @is_held_up(releases, feeder)
}

// Marks the deliveries that would be overdue tomorrow as arrived.
fn RestlessOffice.receive_data(self) {
  for source in both_sources {
    news = signed_in("bo").get("/sources/{source}/2027-02")
    if news.text_at("status") == "expected" and news.text_at("date") <= march(@day) {
      tell_of(source, "arrived", @day)
    }
  }
}

// Everyone follows the rota. A mistake may be made last thing at night, and corrected in the
// morning.
fn RestlessOffice.report_the_next_morning(edit self) {
  for _ in 0..@below(3) { _ = @make(@draw_news()) }
  @receive_data()
  var late = List<Change>()
  (kept, work) = (promised(), @rota())
  go_past(@day, 17 + @below(7))
  for done in work {
    if @below(4) == 0 {
      _ = @make(:report(done))
    } else {
      late.push(:report(Report { ..done, worked: 0 }))
    }
  }

  mistake = @draw_news()
  if mistake is not :report(_) and @below(3) == 0 { late.push(@make(mistake)) }
  @pass_the_night()
  if @below(3) == 0 { @change_something_else() }
  @rng.shuffle(edit late)
  for change in late { _ = @make(change) }

  releases = plan()
  for release in releases.filter(it => kept.has(it.series)) {
    expect release.status == "promised" or @is_held_up(releases, release.series)
  }
}

fn report_late(seed: Int) {
  with_restless_office(seed, office => {
    give_di_a_date()
    for _ in 0..10 { office.report_the_next_morning() }
  })
}

test "once the late reports are in, each date that yesterday's plan kept is kept" (seed: Int)
    with scenarios {
  set_time_limit(5m)
  report_late(seed)
}

// In this office, data is hoped for a day early, and midnight puts it back to where it was.
test "a change that midnight takes back costs no date" with scenarios {
  report_late(4104)
  expect_same_office("6de87785")
}

// In this office, two absences overlap, and the plan that had the other one differs less.
test "a change that could be taking back either of two costs no date" with scenarios {
  take_back_mistakes(5811)
  expect_same_office("33dc518d")
}
