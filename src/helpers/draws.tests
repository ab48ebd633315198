// What the tests on drawn offices have in common.
import crc
import random { Rng }
import ./replies { plan }
import ./requests { Sent, add_series, promise }
import ./scenes { day_of_march }

pub const both_sources = ["survey", "census"]

// What an office's series are drawn from. Each pair is the least and the most. A task takes
// `task_units` times `unit_hours`, and one series in `source_odds` waits for each source.
pub data Shape {
  series: (Int, Int),
  tasks: (Int, Int),
  task_units: (Int, Int),
  unit_hours: Int = 1,
  feeder_chance: F64? = none,
  source_odds: Int,
}

// It has at most one source, and depends on at most one series.
pub data DrawnSeries { hours: List<Int>, sources: List<Text> = [], depends_on: List<Text> = [] }

// Enters series-0, series-1 and so on. Each can depend only on an earlier one.
pub fn add_drawn_series(edit rng: Rng, shape: Shape) -> Map<Text, DrawnSeries> {
  var drawn = Map<Text, DrawnSeries>()
  for at in 0..rng.between(shape.series.0, shape.series.1) {
    hours = List.filled_by(rng.between(shape.tasks.0, shape.tasks.1), _ => {
      shape.unit_hours * rng.between(shape.task_units.0, shape.task_units.1)
    })

    var series = DrawnSeries { hours }
    if at > 0 and shape.feeder_chance is some(chance) and rng.chance(chance) {
      series.depends_on.push("series-{rng.below(at)}")
    }

    if both_sources.get(rng.below(shape.source_odds)) is some(source) {
      series.sources.push(source)
    }

    add_series("series-{at}", series.hours, series.sources, series.depends_on)
    drawn["series-{at}"] = series
  }

  drawn
}

// Announces each series for the date on offer, or up to `max_spare` days later.
pub fn promise_drawn_days(edit rng: Rng, drawn: Map<Text, DrawnSeries>, max_spare: Int) {
  var days = Map<Text, Int>()
  for release in plan().sorted_by(it => it.series) {
    offered = day_of_march(release.release_day())
    after_feeder = drawn[release.series].depends_on.map(name => days[name]).max() else 0
    days[release.series] = max(offered + rng.between(0, max_spare), after_feeder)
  }

  promise(days.map((name, day) => (name[..], day)))
}

// A few tests play one seed, because its office has something that's rare. What a seed draws
// changes with any edit to the draws, and the test would then go on passing on some ordinary
// office. So each also has a fingerprint of the office that it's meant to play.
//
// If this fails, don't just paste in the new fingerprint. Undo the change to the draws, or find a
// seed whose office is still as the test's comment describes. A change to the planner can also fail
// it, since people announce the dates on offer and report what the rota says.
pub fn expect_fingerprint(office: Str, fingerprint: Str) {
  expect crc.crc32(0, office).hex(8) == fingerprint
}

// The fingerprint is of all the changes that the scene has sent, and their hours.
pub fn expect_same_office(fingerprint: Str) {
  sent = Sent.note.calls.map(it => "{it.args.hour} {it.args.change}")
  expect_fingerprint(sent.join("\n"), fingerprint)
}
