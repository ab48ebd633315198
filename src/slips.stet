// The late data that's to blame for a release. Only one delivery is named, and the others stand by
// in case it turns out to be on time.
import bitset { BitSet }
import time { Date }
import ./period { Period }
import ./sources { delivery }
import ./state { State }

// Each of thousands of releases may wait for thousands of overdue deliveries. So beyond this many,
// a release has just a bit for each, which stands for an item of the plan's `SharedSlips`.
const slips_listed = 8

// A delivery that was found to be coming later than `was_due`.
pub data Slip { source: Text, period: Period, was_due: Date }

// The news may have been taken back, or the source deleted.
pub fn Slip.still_stands(self, state: State, today: Date) -> Bool {
  state.sources.has(@source) and delivery(state, @source, @period).comes_after(@was_due, today)
}

// `listed` is in the order in which they slipped, and is full if there are `more`.
pub data Slips { listed: List<Slip> = [], more: BitSet = BitSet() }

pub fn Slips.add(edit self, slip: Slip, edit shared: SharedSlips) {
  if @listed.any(it => it.period == slip.period and it.source == slip.source) { return }
  if @listed.size < slips_listed { @listed.push(slip) } else { @more.add(shared.position_of(slip)) }
}

pub fn Slips.add_all(edit self, other: Slips, edit shared: SharedSlips) {
  for slip in other.listed { @add(slip, edit shared) }
  @more.add_all(other.more)
}

// Leaves out those that have turned out to be on time, and moves the next ones up.
pub fn Slips.standing(take self, state: State, today: Date, edit shared: SharedSlips) -> Slips {
  @listed.retain(slip => slip.still_stands(state, today))
  @more.retain_all(shared.standing)
  while @listed.size < slips_listed and @more.first_from(0) is some(at) {
    @more.remove(at)
    @add(copy shared.slips[at], edit shared)
  }

  self
}

// A slip keeps its position from plan to plan, until no release has any `more`. `standing` and
// `positions` have those that some release still blames.
pub type SharedSlips {
  pub readonly slips: List<Slip> = [],
  standing: BitSet = BitSet(),
  positions: Map<(Text, Period), Size> = Map(),
}

// `slips` are those of the last plan, and `in_use` is what its releases had of them.
pub fn SharedSlips.new(slips: [Slip], in_use: BitSet, state: State, today: Date) -> SharedSlips {
  if in_use.is_empty() { return SharedSlips {} }
  var shared = SharedSlips { slips }
  for at in in_use.list().filter(it => slips[it].still_stands(state, today)) {
    shared.standing.add(at)
    shared.positions[(slips[at].source, slips[at].period)] = at
  }

  shared
}

fn SharedSlips.position_of(edit self, slip: Slip) -> Size {
  at = @positions.get_or_insert((slip.source, slip.period), @slips.size)
  if at == @slips.size { @slips.push(slip) }
  at
}
