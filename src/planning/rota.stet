// Who works on what each day. It's impossible to make a rota that overworks someone.
import ./closing { Closing }

pub const longest_day = 8

pub type DayHours = Int where 0 <= it <= longest_day

// The part of a day that goes to one step of a job.
pub data Share { job: Size, step: Size, hours: DayHours }

// Both lists are by worker, and then by day.
pub type Rota {
  pub readonly capacity: List<List<DayHours>>,
  pub readonly shares: List<List<List<Share>>>,
  pub readonly closing: Closing,
}
  claim @shares.size == @capacity.size
  claim every worker, days in @shares { days.size == @capacity[worker].size }
  // Nobody has more than a day's work on any day.
  claim every worker, days in @shares {
    every day, shares in days { shares.sum(share => share.hours) <= @capacity[worker][day] }
  }

pub spec fn Rota.has_hours_of(self, job: Int) -> Bool {
  any days in @shares {
    any shares in days {
      any share in shares { share.job == job }
    }
  }
}

pub fn Rota.new(take capacity: List<List<DayHours>>, take closing: Closing = Closing {}) -> Rota {
  claim result.capacity == old capacity
  claim every job: Size { not result.has_hours_of(job) }

  shares = capacity.map(days => List.filled(days.size, List<Share>()))
  Rota { capacity, shares, closing }
}

pub fn Rota.free_hours(self, worker: Size, day: Size) -> DayHours {
  @capacity[worker][day] - @shares[worker][day].sum(share => share.hours)
}

// How many of the free hours a step could have, if it has none on that day yet.
pub fn Rota.room_for(self, worker: Size, day: Size, job: Size, step: Size) -> DayHours {
  free = @free_hours(worker, day)
  if day > 0 or free == 0 { return free }
  min(free, @closing.room_for(worker, @shares[worker][0], job, step))
}

// The hours that are booked, and those that still could be.
pub fn Rota.hours_available(self, worker: Size, day: Size) -> Int {
  (hours, shares) = (@capacity[worker][day], @shares[worker][day])
  if day > 0 { return hours }
  min(hours, shares.sum(share => share.hours) + @closing.spare_hours(worker, shares))
}

// Counts all of today's hours as given, and leaves `until_closing` for any that are booked later.
pub fn Rota.move_on(edit self, until_closing: DayHours) {
  for worker, days in @shares {
    for share in days[0] { @closing.give(worker, share) }
  }

  @closing.max_new_hours = until_closing
}

// Books as much of `wanted` as fits in the day, and returns how much that was.
pub fn Rota.book(
  edit self,
  worker: Size,
  day: Size,
  job: Size,
  step: Size,
  wanted: Size,
) -> DayHours {
  claim every other: Size {
    if other != job and @has_hours_of(other) { (old self).has_hours_of(other) }
  }

  hours = min(wanted, @room_for(worker, day, job, step))
  if hours > 0 { @shares[worker][day].push(Share { job, step, hours }) }
  hours
}

pub fn Rota.cancel(edit self, worker: Size, day: Size, job: Size, step: Size) {
  claim every other: Size {
    if @has_hours_of(other) { (old self).has_hours_of(other) }
  }

  @shares[worker][day].retain(share => share.job != job or share.step != step)
}
