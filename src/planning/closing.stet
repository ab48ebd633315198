// What closing time leaves of today. Hours that were given for a promise earlier in the day may be
// done already, so they always count. Any others have to fit before closing time.
import ./rota { DayHours, Share, longest_day }

// `max_new_hours` is how many more hours anyone may be given today. For the promises that's as it
// was at the latest news, and for other work it's the whole hours that are now left until closing
// time.
//
// `given` is by worker, job and step. For each hour that was given and isn't yet reported, it has
// how many were left until closing at the time, less any that have been reported since. `worked` is
// all that each worker has reported.
pub data Closing {
  max_new_hours: DayHours = longest_day,
  given: Map<(Size, Size, Size), List<Int>> = Map(),
  worked: Map<Size, Int> = Map(),
}

// How many of the step's hours were given while there were more than `left` until closing time.
fn Closing.given_before(self, left: Int, worker: Size, job: Size, step: Size) -> Int {
  @given.get((worker, job, step))?.count(then => then > left) else 0
}

fn Closing.hours_given(self, worker: Size, job: Size, step: Size) -> Int {
  @given.get((worker, job, step))?.size else 0
}

// How many hours a step may have today, beside the worker's other `shares`.
pub fn Closing.room_for(self, worker: Size, shares: [Share], job: Size, step: Size) -> Int {
  room = @room(worker, shares, left => @given_before(left, worker, job, step))
  is_all_given = shares.all(it => it.hours <= @hours_given(worker, it.job, it.step))
  if not is_all_given { return room }

  // Work that's been reported doesn't crowd out given hours, but another rota's can.
  max(room, min(@hours_given(worker, job, step), room + (@worked.get(worker) else 0)))
}

// How many new hours the worker could take on, beside those `shares`.
pub fn Closing.spare_hours(self, worker: Size, shares: [Share]) -> Int {
  @room(worker, shares, _ => 0)
}

// No hour can be worked before it's given. So at each earlier time, as well as now, those that were
// given since have to fit in what was then left. Otherwise each new plan could fill the afternoon
// again. `earlier` counts the hours of the work to be added that were given before such a time.
fn Closing.room(self, worker: Size, shares: [Share], earlier: fn(Int) -> Int) -> Int {
  var room: Int = longest_day
  for left in @max_new_hours..=longest_day {
    since = shares.sum(it => max(it.hours - @given_before(left, worker, it.job, it.step), 0))
    room = min(room, earlier(left) + left - since)
  }

  max(room, 0)
}

// Counts the share as given while `max_new_hours` were left.
pub fn Closing.give(edit self, worker: Size, share: Share) {
  @given.get_or_insert((worker, share.job, share.step), []).grow_to(share.hours, @max_new_hours)
}
