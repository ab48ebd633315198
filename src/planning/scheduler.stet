// Decides in which order the jobs get their pick of the free hours.
import ./draft { Draft }
import ./plan { Plan }
import ./problem { Problem }

// Promised jobs start from the hours that were agreed for them, so trouble with one can't take
// hours from another. The jobs that have no promise get what's left.
pub fn schedule(problem: Problem) -> Plan {
  var draft = Draft(problem)
  promised = feeders_first(problem, problem.jobs.map(job => job.promise))
  for job in promised { draft.reserve(problem, job) }
  for job in promised { draft.place_early(problem, job) }

  for job in feeders_first(problem, problem.jobs.map(job => some(job.wanted_by))) {
    if not draft.is_placed(job) { draft.place_early(problem, job) }
  }

  draft.finish(problem)
}

// Lists the jobs that have a rank, lowest first, with each one's feeders ahead of it.
fn feeders_first<Rank: Ordered + Copy>(problem: Problem, take ranks: List<Rank?>) -> List<Size> {
  var listed = List<(Rank, Size)>()
  for job in reverse 0..ranks.size {
    rank = ranks[job] else continue
    listed.push((rank, job))
    for feeder in problem.jobs[job].after {
      if not (ranks[feeder] is some(own) and own <= rank) { ranks[feeder] = some(rank) }
    }
  }

  listed.sorted().map(((_, job)) => job)
}
