// Which saved plans are remembered, as fallbacks or as recent plans, and when they're forgotten.
part of saved_plans

const max_fallbacks = 8

// How many promised tasks may be placed in trying more than two fallbacks. A plan may place each of
// those again for each date that's at risk.
const fallback_budget = 50_000

// At most two recent plans are ever planned from, so they cost less than fallbacks do. This many
// leaves room for as many changes as there can be fallbacks, with an unrelated one after each.
const recent_per_fallback = 2

// News may be taken back to the latest plan that kept a date which is now lost, and then to each
// one before it that nobody has acted on. An older one may still show how to keep that date.
fn SavedPlans.fallbacks_of(self, current: CurrentPlan) -> List<Int> {
  kept = current.plan.kept_jobs(current.backlog.problem)
  var kept_more = @by_id.get_all(current.fallback_candidates)
    .filter(((_, it)) => not kept.has_all(it.agreed.kept_jobs(current.backlog)))
    .map(((id, _)) => id)
  latest = kept_more.pop() else return []
  limit = fallback_limit(current.backlog, current.plan)
  var earlier =
    current.fallback_candidates.filter(id => @last_acted_on <= id < latest and @by_id.has(id))
  if earlier.size >= limit { earlier.retain(id => kept_more.has(id)) }
  if kept_more.first() is some(first) and not earlier.any(id => kept_more.has(id)) {
    earlier.insert(0, first)
  }

  first_and_last(earlier + [latest], limit)
}

// Each fallback means planning again, so this bounds the work however much news comes.
fn fallback_limit(backlog: Backlog, plan: Plan) -> Int {
  jobs = backlog.problem.jobs
  at_risk = jobs.count(job => job.promise is not none) - plan.kept_jobs(backlog.problem).size
  tasks = jobs.sum(job => if job.promise is none { 0 } else { job.steps.size })
  (fallback_budget / ((1 + at_risk) * (1 + tasks))).clamp(2, max_fallbacks)
}

// Leaves out as many as it must of those just after the first.
fn first_and_last(ids: [Int], limit: Int) -> List<Int> {
  if ids.size <= limit { ids } else { ids[..1] + ids.last_items(limit - 1) }
}

// Makes room in `recent` for `current`, which has those premises and that rota.
fn SavedPlans.prune_recent(edit self, current: CurrentPlan, premises: Premises, rota: Workday) {
  @recent.retain(id => @by_id.get(id) is some(it) and not it.is_replaced_by(premises, rota))
  limit = recent_per_fallback * fallback_limit(current.backlog, current.plan)
  @recent = copy @recent.last_items(limit)
}

// A late report may be of any of a day's rotas, so another rota doesn't replace one.
fn SavedPlan.is_replaced_by(self, premises: Premises, rota: Workday) -> Bool {
  (@date < premises.date or @rota == rota) and @agreed.changes_in(premises)?.size == 0
}

// How many hours each of the `fallbacks`, and each recent plan, now lacks.
fn SavedPlans.hours_short_by_id(self, backlog: Backlog, fallbacks: List<Int>) -> Map<Int, Int> {
  remembered = @by_id.get_all(Set.of(fallbacks + @recent).keys())
  Map.of(remembered, ((id, it)) => (id, it.agreed.hours_short(backlog)))
}

// Keeps just the recent plans, the last one for each of today's rotas, and their fallbacks.
fn SavedPlans.forget_old_plans(edit self, today: Date) {
  var rotas = List<Workday>(), needed = Set<Int>()
  for (id, saved) in @by_id.all().reversed().to_list() {
    is_last_of_rota = saved.date == today and not rotas.has(saved.rota)
    if is_last_of_rota { rotas.push(saved.rota) }
    if is_last_of_rota or @recent.has(id) {
      needed.extend(saved.fallbacks)
    } else if not needed.has(id) {
      @by_id.remove(id)
    }
  }
}
