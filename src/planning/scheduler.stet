// Decides in which order the jobs get their pick of the free hours.
import ./draft { Draft }
import ./plan { Plan }
import ./problem { Problem }

// How many times to rearrange the work around broken promises. More rounds seldom gain anything.
const rounds = 2

// The jobs that have no promise get the hours that are left once the promised ones are placed.
pub fn schedule(problem: Problem) -> Plan {
  // Nobody is given more on any day than the hours that they have.
  claim result.rota.capacity == problem.capacity
  claim every worker, days in result.rota.shares {
    every day, shares in days {
      shares.sum(share => share.hours) <= problem.capacity[worker][day]
    }
  }

  var draft = plan_promises(problem)
  for job in feeders_first(problem, problem.jobs.map(job => some(job.wanted_by))) {
    if not draft.is_placed(job) { draft.place_early(problem, job) }
  }

  draft.finish(problem)
}

// Promised jobs start from the hours that were agreed for them, so trouble with one can't break
// another. A fresh start may share out the work better, but it's used only if it keeps the same
// promises and more.
fn plan_promises(problem: Problem) -> Draft {
  promised = feeders_first(problem, problem.jobs.map(job => job.promise))
  var agreed = Draft(problem)
  for job in promised { agreed.reserve(problem, job) }
  place_promised(edit agreed, problem, promised)
  broken = broken_in(agreed, problem)
  if broken.is_empty() { return agreed }

  var fresh = Draft(problem)
  place_promised(edit fresh, problem, promised)
  still_broken = broken_in(fresh, problem)
  if still_broken.size < broken.size and broken.has_all(still_broken) { fresh } else { agreed }
}

// After the first pass every job holds hours that would do, so the later ones never break a promise
// or put a broken one off further.
fn place_promised(edit draft: Draft, problem: Problem, promised: [Size]) {
  for job in promised { draft.place_early(problem, job) }
  for _ in 0..rounds {
    if broken_in(draft, problem).is_empty() { return }

    // The broken promises take the gaps that the last pass left, and then the others' spare time.
    place_broken_first(edit draft, problem)
    draft.push_late(problem)
    place_broken_first(edit draft, problem)
  }
}

fn place_broken_first(edit draft: Draft, problem: Problem) {
  ranks = List.filled_by(problem.jobs.size, job => {
    problem.jobs[job].promise.map(day => (draft.keeps(problem, job), day))
  })

  for job in feeders_first(problem, ranks) { draft.place_early(problem, job) }
}

fn broken_in(draft: Draft, problem: Problem) -> Set<Size> {
  var broken = Set<Size>()
  for at, job in problem.jobs {
    if job.promise is not none and not draft.keeps(problem, at) { broken.add(at) }
  }

  broken
}

// Lists the jobs that have a rank, lowest first, with each one's feeders ahead of it.
fn feeders_first<Rank: Ordered + Copy>(problem: Problem, take ranks: List<Rank?>) -> List<Size> {
  var listed = List<(Rank, Size)>()
  for job in reverse 0..ranks.size {
    rank = ranks[job] else continue
    listed.push((rank, job))
    for feeder in problem.jobs[job].after {
      if not (ranks[feeder] is some(own) and own <= rank) { ranks[feeder] = some(rank) }
    }
  }

  listed.sorted().map(((_, job)) => job)
}
