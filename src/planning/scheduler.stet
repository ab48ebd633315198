// Decides in which order the jobs get their pick of the free hours.
import ./draft { Draft }
import ./plan { Plan }
import ./problem { Job, Problem }

// How many times to rearrange the work around broken promises. More rounds seldom gain anything.
const rounds = 2

// How many of people's days may be searched in trying to save broken promises one at a time. Each
// try plans all of them again, so a very large office gets few tries or none.
const rescue_budget = 20_000_000

// The jobs that have no promise get the hours that are left once the promised ones are placed.
pub fn schedule(problem: Problem) -> Plan {
  // Nobody is given more on any day than the hours that they have.
  claim result.rota.capacity == problem.capacity
  claim every worker, days in result.rota.shares {
    every day, shares in days {
      shares.sum(share => share.hours) <= problem.capacity[worker][day]
    }
  }

  // `finish` checks this of every plan.
  claim result.backs_its_days(problem) and result.leaves_margins(problem)

  // Placing the other work changes no promised job's day.
  claim every at, job in problem.jobs {
    job.promise is none
      or with_new_margins(settle_promises(problem), problem).outcomes.get(at)
        == some(some(result.outcomes[at]))
  }

  // A promise that's kept before any margin or regular day is looked at stays kept.
  claim every at, job in problem.jobs {
    if settle_promises(problem).outcomes.get(at) is some(some(outcome))
        and job.is_kept_by(outcome) {
      job.is_kept_by(result.outcomes[at])
    }
  }

  var draft = settle_promises(problem)
  without_margins = draft.outcomes.map(outcome => outcome?.day())
  draft = with_new_margins(draft, problem)
  spec settled = draft
  for job in in_order_of_rank(problem, problem.jobs.map(job => some(job.wanted_by))) {
    invariant every it: Size {
      if settled.has_placed(it) { draft.outcomes.get(it) == settled.outcomes.get(it) }
    }

    if draft.is_placed(job) { continue }
    draft.place_early(problem, job)
    draft.add_margin(problem, job)
  }

  draft.finish(problem, without_margins)
}

// Gives each promised job its day, in a draft that has none of the work that nobody was promised.
// The day of one that's broken has no margin yet.
fn settle_promises(problem: Problem) -> Draft {
  claim result.rota.capacity == problem.capacity
  claim is_for_promises(result, problem) and has_each_promise(result, problem)

  promised = just_the_promises(problem)
  var draft = plan_promises(promised)
  rescue(edit draft, promised)
  draft.add_steps(problem)
  draft
}

// Gives each broken promise its margin again, as far as the kept promises that depend on it allow.
fn with_new_margins(take draft: Draft, problem: Problem) -> Draft {
  claim result.rota.capacity == old draft.rota.capacity
  claim if has_each_promise(old draft, problem) { has_each_promise(result, problem) }
  claim every at, job in problem.jobs {
    if (old draft).outcomes.get(at) is some(some(outcome)) and job.is_kept_by(outcome) {
      result.outcomes.get(at) == some(some(outcome))
    }
  }

  var limits = List<Int?>.filled(problem.jobs.size, none)
  for at, job in reverse problem.jobs {
    limit = (if draft.keeps(problem, at) { job.promise } else { limits[at] }) else continue
    for feeder in job.after { limits[feeder] = min(limits[feeder] else limit, limit) }
  }

  for job in 0..problem.jobs.size {
    if not draft.keeps(problem, job) { draft.add_margin(problem, job, limits[job]) }
  }

  draft
}

// Leaves out the steps that no promise needs, and all that's only for choosing new days. Every job
// keeps its position.
fn just_the_promises(problem: Problem) -> Problem {
  claim has_no_margins(result)
  claim promises_less(result, problem) and promises_less(problem, result)
  claim every at, job in result.jobs { job.steps.is_empty() or problem.needs_for_promise(at) }

  var jobs =
    problem.jobs.map(job => Job { ..job, steps: [], wanted_by: 0, margin: 0, regular: none })
  for job in in_order_of_promise(problem) { jobs[job].steps = problem.jobs[job].steps }
  Problem { ..problem, jobs }
}

spec fn is_for_promises(draft: Draft, problem: Problem) -> Bool {
  every job: Size {
    if draft.has_job(job) { problem.needs_for_promise(job) }
  }
}

spec fn has_only_promised_work(problem: Problem) -> Bool {
  every at, job in problem.jobs { job.steps.is_empty() or problem.needs_for_promise(at) }
}

// A regular day also sets `wanted_by`.
spec fn has_no_margins(problem: Problem) -> Bool {
  every job in problem.jobs {
    job.margin == 0 and job.regular is none and job.wanted_by == 0
  }
}

spec fn has_each_promise(draft: Draft, problem: Problem) -> Bool {
  every at, job in problem.jobs { job.promise is none or draft.has_placed(at) }
}

// Promised jobs start from the hours that were agreed for them, so trouble with one can't break
// another. A fresh start may share out the work better, but it's used only if it keeps the same
// promises and more.
fn plan_promises(problem: Problem) -> Draft {
  // So no margin or regular day can change which are kept.
  proved require has_no_margins(problem)
  claim result.rota.capacity == problem.capacity
  claim is_for_promises(result, problem) and has_each_promise(result, problem)

  promised = in_order_of_promise(problem)
  var agreed = Draft(problem)
  for job in promised { agreed.reserve(problem, job) }
  place_promised(edit agreed, problem, promised)
  broken = broken_in(agreed, problem)
  if broken.is_empty() { return agreed }

  var fresh = Draft(problem)
  place_promised(edit fresh, problem, promised)
  if breaks_fewer(fresh, problem, broken) { fresh } else { agreed }
}

// Broken promises compete for the same hours, and the earliest gets them even if it's lost anyway.
// So this tries giving up all but some of them: first those that stand a chance, and then each one.
fn rescue(edit draft: Draft, problem: Problem) {
  // So other work can't change which are saved, even by using up the tries.
  proved require has_only_promised_work(problem) and has_no_margins(problem)
  claim if old draft.rota.capacity == problem.capacity { draft.rota.capacity == problem.capacity }
  claim if is_for_promises(old draft, problem) { is_for_promises(draft, problem) }
  claim if has_each_promise(old draft, problem) { has_each_promise(draft, problem) }

  broken = broken_in(draft, problem)
  if broken.size < 2 { return }
  promised = in_order_of_promise(problem)
  unhindered = Draft.unhindered(problem, promised)
  hopeful = promised.filter(job => broken.has(job) and unhindered.keeps(problem, job))
  if hopeful.is_empty() { return }
  _ = try_to_keep(edit draft, problem, hopeful)

  // A promise that's saved moves the work around, which may give another a second chance. That
  // comes after the others have had their turn, since the tries may run out.
  var waiting = copy hopeful, failed = List<Size>()
  for _ in 0..rescue_budget / search_size(problem) {
    waiting.retain(job => not draft.keeps(problem, job))
    if waiting.is_empty() { return }
    job = waiting.remove(0)
    if try_to_keep(edit draft, problem, [job]) {
      waiting.append(replace(edit failed, []))
    } else {
      failed.push(job)
    }
  }
}

// Roughly how many of people's days it takes to place each job once. Booking a step costs about as
// much as searching a hundred.
fn search_size(problem: Problem) -> Int {
  setting_up = (1 + problem.capacity.size) * problem.days()
  setting_up + problem.jobs.sum(job => {
    days = job.promise.map(day => max(day - max(job.earliest, 0), 0)) else 0
    job.steps.sum(step => 100 + step.workers.size * days)
  })
}

// Plans as if the only broken promises were those in `wanted`, and fits the others in afterward.
// Returns whether that saved one, at no cost to those that the draft keeps.
fn try_to_keep(edit draft: Draft, problem: Problem, wanted: [Size]) -> Bool {
  proved require has_no_margins(problem)
  claim if old draft.rota.capacity == problem.capacity { draft.rota.capacity == problem.capacity }
  claim if is_for_promises(old draft, problem) { is_for_promises(draft, problem) }
  claim if has_each_promise(old draft, problem) { has_each_promise(draft, problem) }

  broken = broken_in(draft, problem)
  var fewer = copy problem
  for job in broken.difference(Set.of(wanted)) {
    invariant promises_less(fewer, problem) and has_no_margins(fewer)

    fewer.jobs[job].promise = none
  }

  prove every job: Size {
    if fewer.needs_for_promise(job) { problem.needs_for_promise(job) }
  } by {
    needs_less(fewer, problem, job)
  }

  // The hours that the others give up may be enough. If not, the kept promises have to move too.
  var trial = without_broken(draft, problem)
  place_broken_first(edit trial, fewer)
  if not breaks_fewer(trial, problem, broken) { trial = plan_promises(fewer) }
  if not breaks_fewer(trial, problem, broken) { return false }

  place_promised(edit trial, problem, in_order_of_promise(problem))
  draft = trial
  true
}

spec fn promises_less(fewer: Problem, problem: Problem) -> Bool {
  fewer.capacity == problem.capacity
    and fewer.jobs.size == problem.jobs.size
    and every at, job in fewer.jobs {
      job.after == problem.jobs[at].after
        and (job.promise is none or problem.jobs[at].promise is not none)
    }
}

proof fn needs_less(fewer: Problem, problem: Problem, job: Int) {
  require promises_less(fewer, problem)
  claim if fewer.needs_for_promise(job) { problem.needs_for_promise(job) }
  decreases problem.jobs.size - job

  if job >= 0 {
    prove every later in job + 1..problem.jobs.size {
      if fewer.needs_for_promise(later) { problem.needs_for_promise(later) }
    } by {
      needs_less(fewer, problem, later)
    }
  }
}

// Leaves just the work that the kept promises need.
fn without_broken(take draft: Draft, problem: Problem) -> Draft {
  claim every job: Size { (old draft).has_job(job) or not result.has_job(job) }

  kept =
    List.filled_by(problem.jobs.size, job => if draft.keeps(problem, job) { some(0) } else { none })
  needed = Set.of(in_order_of_rank(problem, kept))
  for job in 0..problem.jobs.size {
    if not needed.has(job) { draft.remove(job) }
  }

  draft
}

// Whether the draft keeps some of the promises in `broken`, and all the others.
fn breaks_fewer(draft: Draft, problem: Problem, broken: Set<Size>) -> Bool {
  still_broken = broken_in(draft, problem)
  still_broken.size < broken.size and broken.has_all(still_broken)
}

// After the first pass every job holds hours that would do, so the later ones never break a promise
// or put a broken one off further.
fn place_promised(edit draft: Draft, problem: Problem, promised: [Size]) {
  proved require lists_promises(promised, problem)
  claim adds_only_promises(old draft, draft, problem) and has_each_promise(draft, problem)

  for job in promised { draft.place_early(problem, job) }
  for _ in 0..rounds {
    if broken_in(draft, problem).is_empty() { return }

    // The broken promises take the gaps that the last pass left, and then the others' spare time.
    place_broken_first(edit draft, problem)
    draft.push_late(problem)
    place_broken_first(edit draft, problem)
  }
}

fn place_broken_first(edit draft: Draft, problem: Problem) {
  claim adds_only_promises(old draft, draft, problem)

  ranks = List.filled_by(problem.jobs.size, job => {
    problem.jobs[job].promise.map(day => (draft.keeps(problem, job), day))
  })

  for job in in_order_of_rank(problem, ranks) { draft.place_early(problem, job) }
}

// Whether each job that was placed still is, and each that has come in is needed for a promise.
spec fn adds_only_promises(before: Draft, after: Draft, problem: Problem) -> Bool {
  every job: Size {
    (after.has_placed(job) or not before.has_placed(job))
      and (before.has_job(job) or not after.has_job(job) or problem.needs_for_promise(job))
  }
}

spec fn lists_promises(jobs: [Size], problem: Problem) -> Bool {
  (every job in jobs { problem.needs_for_promise(job) })
    and every at, job in problem.jobs { job.promise is none or jobs.has(at) }
}

fn broken_in(draft: Draft, problem: Problem) -> Set<Size> {
  var broken = Set<Size>()
  for at, job in problem.jobs {
    if job.promise is not none and not draft.keeps(problem, at) { broken.add(at) }
  }

  broken
}

fn in_order_of_promise(problem: Problem) -> List<Size> {
  claim lists_promises(result, problem)

  in_order_of_rank(problem, problem.jobs.map(job => job.promise))
}

// Lists the jobs that have a rank, lowest first, with each one's feeders ahead of it.
fn in_order_of_rank<Rank: Ordered + Copy>(problem: Problem, take ranks: List<Rank?>) -> List<Size> {
  claim every job, rank in old ranks { rank is none or result.has(job) }
  claim if every job, rank in old ranks { rank is none or problem.needs_for_promise(job) } {
    every job in result { problem.needs_for_promise(job) }
  }

  spec given = ranks
  spec is_for_promise = every job, rank in ranks { rank is none or problem.needs_for_promise(job) }
  var listed = List<(Rank, Size)>()
  for job in reverse 0..ranks.size {
    invariant ranks.size == given.size
      and every it, rank in given { rank is none or ranks[it] is not none }
    invariant every it in job..ranks.size {
      given[it] is none or any entry in listed { entry.1 == it }
    }

    invariant if is_for_promise {
      (every it in 0..job { ranks[it] is none or problem.needs_for_promise(it) })
        and every entry in listed { problem.needs_for_promise(entry.1) }
    }

    rank = ranks[job] else continue
    listed.push((rank, job))
    for feeder in problem.jobs[job].after {
      if not (ranks[feeder] is some(own) and own <= rank) { ranks[feeder] = some(rank) }
    }
  }

  listed.sorted().map(((_, job)) => job)
}
