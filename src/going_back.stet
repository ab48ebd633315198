// Which earlier plans a new one may go back to, when a change is taken back.
part of saved_plans

// A plan from before a change that has just been taken back. It's exact if nothing else has changed
// since. `cost_a_date` is whether the plan after it lost one.
data Undone { id: Int, is_exact: Bool, cost_a_date: Bool }

// Of the plans that agree with all that the latest change did, this finds the one that differs
// least in other ways, and then the latest.
fn SavedPlans.undone_to(self, state: State, backlog: Backlog) -> Undone? {
  plans = @by_id.all().to_list().filter(((id, _)) => id >= @last_acted_on)
  if plans.size < 2 { return none }
  premises = Premises(state, backlog)
  latest = try plans.last()?.1.agreed.changes_in(premises)
  if latest.is_empty() { return none }

  var agreeing = List<(Size, Size)>()
  for at in reverse 0..plans.size - 1 {
    changes = plans[at].1.agreed.changes_in(premises) else continue
    if not changes.has_any(latest) { agreeing.push((at, changes.size)) }
  }

  (at, other_changes) = try agreeing.min_by(it => it.1)

  // If nothing has been entered today, the latest change is just the night, which has to match.
  if other_changes > 0 and plans.last()?.1.date != backlog.today { return none }
  kept_next = plans[at + 1].1.agreed.kept_jobs(backlog)
  Undone {
    id: plans[at].0,
    is_exact: other_changes == 0,
    cost_a_date: not kept_next.has_all(plans[at].1.agreed.kept_jobs(backlog)),
  }
}

// Until someone has acted on a change, it can be undone even if another date gained by it. This is
// why an earlier plan may do that:
// - `as_it_was`: everything is just as it expected.
// - `same_work`: so is all the work, but there's news of data that makes no difference to it.
// - `all_hours_back`, `some_hours_back`: the latest change gave it hours that it had lost.
// - `change_undone`: a change that mattered has been taken back, but others stand.
// - `no_reason`: it's only of use if it shows how to keep more dates.
type Reason = as_it_was | same_work | all_hours_back | some_hours_back | change_undone | no_reason

// An earlier plan to try. `kept` are the jobs whose promises it kept, and `still_late` are those of
// them that are now at risk for data which is still later than it expected.
data WayBack { id: Int, saved: SavedPlan, kept: Set<Size>, still_late: Set<Size>, reason: Reason }

// Lists the plans to try, in turn. `plan` is the one that was made from `start`. Several plans'
// dates may be possible, and the first whose own hours are all there again is the one to go back
// to.
fn SavedPlans.ways_back(
  self,
  state: State,
  backlog: Backlog,
  start: Start,
  plan: Plan,
) -> List<WayBack> {
  kept = Kept { before: start.agreed.kept_jobs(backlog), now: plan.kept_jobs(backlog.problem) }
  ways = @by_id.get_all(@plans_to_try(backlog, start, plan, kept)).map(((id, saved)) => {
    kept_then = saved.agreed.kept_jobs(backlog)
    WayBack {
      id,
      saved,
      kept: kept_then,
      still_late: kept_then.filter(job => is_still_late(state, backlog, start, saved, job)),
      reason: @reason_for(state, backlog, start, kept, id, saved),
    }
  })

  ways.sorted_by(it => (Int(it.reason), it.id != start.undone?.id))
}

// The jobs whose promises are kept by the plan that people followed, and by the one made from it.
data Kept { before: Set<Size>, now: Set<Size> }

fn SavedPlans.plans_to_try(
  self,
  backlog: Backlog,
  start: Start,
  plan: Plan,
  kept: Kept,
) -> List<Int> {
  var ids = first_and_last(start.fallbacks, fallback_limit(backlog, plan))
  if start.undone is some(undone) { ids.push_unique(undone.id) }

  // People may have followed an earlier rota, and the last plan's dates may be possible even so.
  if start.id != @last_id() { ids.push_unique(@last_id()) }

  // Whatever has been taken back, a recent plan may have the hours for one more date.
  better =
    @by_id.get_all(@recent).last_where(((_, it)) => could_keep_more(backlog, it, kept.now))?.0
  if better is some(id) and id != start.id { ids.push_unique(id) }
  ids
}

// Whether it kept all of those jobs and more, and one of the others still has all of its hours.
fn could_keep_more(backlog: Backlog, saved: SavedPlan, kept_now: Set<Size>) -> Bool {
  kept_then = saved.agreed.kept_jobs(backlog)
  kept_then.size > kept_now.size
    and kept_then.has_all(kept_now)
    and not kept_now.has_all(saved.agreed.intact_jobs(backlog))
}

// Whether the job is at risk for data that's still later than `saved` expected.
fn is_still_late(
  state: State,
  backlog: Backlog,
  start: Start,
  saved: SavedPlan,
  job: Size,
) -> Bool {
  start.agreed.slips_of(backlog, job).any(slip => {
    slip.still_stands(state, backlog.today)
      and saved.agreed.expected_sooner(state, backlog.today, slip)
  })
}

fn SavedPlans.reason_for(
  self,
  state: State,
  backlog: Backlog,
  start: Start,
  kept: Kept,
  id: Int,
  saved: SavedPlan,
) -> Reason {
  undone = if start.undone?.id == id { start.undone } else { none }
  if undone?.is_exact == true {
    return if saved.agreed.has_deliveries_of(backlog) { :as_it_was } else { :same_work }
  }

  if @has_hours_back(state, backlog, start, id, saved) {
    is_whole = saved.agreed.hours_short(backlog) == 0
      and not kept.before.has_all(saved.agreed.kept_jobs(backlog))
    return if is_whole { :all_hours_back } else { :some_hours_back }
  }

  // A change mattered if it cost a date, or if taking it back would.
  mattered = undone is some(change) and (change.cost_a_date or not kept.now.has_all(kept.before))
  if mattered { :change_undone } else { :no_reason }
}

// Whether the latest change gave a fallback some of its hours back, before anyone had acted on
// their loss. The planner may happen to meet its dates without that.
fn SavedPlans.has_hours_back(
  self,
  state: State,
  backlog: Backlog,
  start: Start,
  id: Int,
  fallback: SavedPlan,
) -> Bool {
  if id < @last_acted_on { return false }
  short = fallback.agreed.hours_short(backlog)
  slips =
    fallback.agreed.kept_jobs(backlog).keys().flat_map(job => start.agreed.slips_of(backlog, job))

  if start.undone?.id != id {
    // Data that's just less late than was feared doesn't count, even if it gives all the hours
    // back. They count once it's on time.
    if slips.any(it => it.still_stands(state, backlog.today)) { return false }

    // Nor do hours count that it already had before a mistake.
    if start.undone is some(it) and (@was_short(id, as_of: it.id) else 0) <= short { return false }
  }

  was_short =
    @was_short(id, as_of: @last_id()) else return start.undone is none and start.fallbacks.has(id)
  short < was_short or (short == 0 and not slips.is_empty())
}

fn SavedPlans.was_short(self, id: Int, as_of: Int) -> Int? {
  @by_id.get(as_of)?.hours_short.get(id)
}

// Whether there's a point in planning from it, given the jobs that are `kept` already. Going back
// to where things are also goes back to what was blamed then, and to the fallbacks that there were.
fn WayBack.is_worth_trying(self, kept: Set<Size>) -> Bool {
  @reason is :as_it_was | :all_hours_back or not kept.has_all(@kept)
}

// `kept_by_it` are the jobs that planning from it keeps. If other news stands, so that some of its
// dates are still lost, one that has its own hours back may take those of the dates that gained.
fn WayBack.is_taken(self, backlog: Backlog, kept: Set<Size>, kept_by_it: Set<Size>) -> Bool {
  if @reason is :no_reason { return false }
  if @reason is not :change_undone and @still_late.is_empty() and kept_by_it.has_all(@kept) {
    return true
  }

  kept_by_it.has_all(kept.intersection(@kept))
    and kept_by_it
      .difference(kept)
      .difference(@still_late)
      .has_any(@saved.agreed.intact_jobs(backlog))
}
