// The proofs stop at the plan. This checks the replies that are made from it, in drawn offices,
// against nothing but what was entered.
import json { Json }
import random { Rng }
import time { Date }
import server/scenarios
import ./helpers/replies { Planned, plan_by_series, rota }
import ./helpers/requests { add_source, announce, enter, notice }
import ./helpers/scenes { closes_at_six, march_date, signed_in, with_server }

const people = ["ann", "bo", "cy"]
const skills = ["counting", "writing"]

data Member is Json { skills: List<Text>, hours: List<Int> }
data Leave is Json { person: Text?, from: Date, through: Date }
data Input is Json { source: Text }
data Task is Json { name: Text, skill: Text, hours: Int, inputs: List<Input> }
data Feeder is Json { series: Text }

data Series is Json {
  title: Text,
  first_period: Text,
  last_period: Text,
  depends_on: List<Feeder>,
  tasks: List<Task>,
}

// Each series has one release. `worked` is what Bo has reported today.
data Entered {
  team: Map<Text, Member> = Map(),
  leave: List<Leave> = [],
  series: Map<Text, Series> = Map(),
  survey_on: Int,
  worked: Int = 0,
}

fn enter_an_office(edit rng: Rng) -> Entered {
  var office = Entered { survey_on: rng.between(1, 9) }
  for at, name in people {
    own = List<Text>.filled_by(rng.between(1, 2), it => skills[(at + it) % 2])
    office.team[name] = Member {
      skills: own,
      hours: List.filled_by(7, day => rng.between(if day == 2 { 1 } else { 0 }, 8)),
    }

    enter("/people/{name}", json.encode(office.team[name]))
  }

  for _ in 0..rng.below(6) {
    from = rng.between(-3, 14)
    person = people.get(rng.below(4)).map(name => "{name}")
    leave = Leave { person, from: march_date(from), through: march_date(from + rng.below(5)) }
    expect signed_in("bo").post("/absences", json.encode(leave)).status() == 201
    office.leave.push(leave)
  }

  add_source("survey", "Survey", usual_delay_days: office.survey_on)
  for at in 0..rng.between(2, 5) {
    tasks = List.filled_by(rng.between(1, 3), step => Task {
      name: "task-{step}",
      skill: skills[rng.below(2)],
      hours: rng.between(2, 20),
      inputs: List.filled(rng.below(2), Input { source: "survey" }),
    })

    depends_on = office.series.keys().filter(_ => rng.chance(0.3)).map(series => Feeder { series })
    series = Series {
      title: "T",
      first_period: "2027-02",
      last_period: "2027-02",
      depends_on,
      tasks,
    }

    enter("/series/series-{at}", json.encode(series))
    office.series["series-{at}"] = series
  }

  office.worked = rng.below(10)
  report = json.object().put("hours_left", 1).put("hours_today", office.worked).finish()
  enter("/releases/series-0/2027-02/tasks/task-0", report)
  office.series["series-0"].tasks[0].hours = 1
  office
}

fn Entered.hours_of(self, person: Text, date: Date) -> Int {
  if @leave.any(it => (it.person else person) == person and it.from <= date <= it.through) {
    return 0
  }

  usual = @team[person].hours[date.weekday() - 1]
  if person == "bo" and date == march_date(1) { max(usual - @worked, 0) } else { usual }
}

// Returns each series' release.
fn Entered.expect_sound_replies(self) -> Map<Text, Planned> {
  workdays = rota()
  expect Set.of(workdays.map(it => (it.person, it.date))).size == workdays.size
  for workday in workdays {
    expect workday.hours_available == @hours_of(workday.person, workday.date)
    expect workday.work.sum(share => share.hours) <= workday.hours_available
  }

  releases = plan_by_series()
  for name, series in @series {
    var last_busy = march_date(0)
    for feeder in series.depends_on {
      expect releases[feeder.series].release_day() <= releases[name].release_day()
      for task in releases[feeder.series].tasks { last_busy = max(last_busy, task.last_day()) }
    }

    for at, task in series.tasks {
      shown = releases[name].tasks[at]
      days = workdays.filter(day => day.work.any(it => it.series == name and it.task == task.name))
      booked = days.sum(
        day => day.work.filter(it => it.series == name and it.task == task.name).sum(it => it.hours)
      )
      expect shown.name == task.name and shown.hours_left == task.hours and booked == task.hours
      expect days.all(day => day.person == shown.person)
        and shown.person is some(person)
        and @team[person].skills.has(task.skill)
      expect days.first()?.date == shown.from and days.last()?.date == shown.through
      expect last_busy < shown.first_day() and shown.last_day() < releases[name].release_day()
      expect task.inputs.is_empty() or march_date(@survey_on) < shown.first_day()
      last_busy = shown.last_day()
    }
  }

  releases
}

test "each date that's shown has its work in the rota, and can be announced and then kept" (
  seed: Int,
) with scenarios {
  set_time_limit(2m)
  var rng = random.new(seed)
  with_server(closes_at_six, () => {
    var office = enter_an_office(edit rng)
    offered = office.expect_sound_replies()
    for _, release in offered {
      expect release.status == "proposed" and release.release_day().weekday() <= 5
      expect not office.leave.any(
        it => it.person is none and it.from <= release.release_day() <= it.through
      )
    }

    expect announce(offered.map((name, it) => notice("{name}/2027-02", "{it.release_day()}")))
        .status()
      == 201

    // This wants its hours sooner than any of them, but nobody was promised it.
    tasks =
      List.filled_by(2, at => Task { name: "task-{at}", skill: skills[at], hours: 60, inputs: [] })
    urgent = Series {
      title: "T",
      first_period: "2026-01",
      last_period: "2026-01",
      depends_on: [],
      tasks,
    }

    enter("/series/urgent", json.encode(urgent))
    office.series["urgent"] = urgent
    later = office.expect_sound_replies()
    expect offered.all(
      (name, it) => later[name].status == "promised" and later[name].date == it.date
    )
  })
}
