// Which saved plan a new one starts from, and which earlier ones it may go back to. The top of
// saved_plans.stet explains why. `plan_at` takes these steps, which are in the same order here:
//
// 1. `start_for` finds the plan that people followed, and any change that has just been taken back.
// 2. `ways_back` gathers the plans to try, gives each its `Reason`, and ranks them by that.
// 3. Each is planned from in turn, and its `verdict` says whether to go back to it.
part of saved_plans

// Where a new plan starts. `id` and `agreed` are those of the plan that people followed, and
// `fallbacks` are the ones that the new plan may try.
data Start { id: Int, agreed: Frozen<AgreedPlan>, fallbacks: List<Int>, undone: Undone? }

// Returns none if no plan has been saved.
fn SavedPlans.start_for(self, state: State, backlog: Backlog) -> Start? {
  (id, followed) = try @followed(state, backlog.today)
  undone = @undone_to(state, backlog)

  // Plans that were saved since the last report allow for all the work, so their dates still count,
  // unless they were made for a mistake.
  later = if undone is none { @last_and_its_fallbacks(after: max(id, @last_acted_on)) } else { [] }
  Start { id, agreed: followed.agreed, fallbacks: followed.fallbacks + later, undone }
}

// A day can have several rotas, and people may have read theirs before the latest news. This finds
// the last one that fits their reports, or else the last of all.
fn SavedPlans.followed(self, state: State, today: Date) -> (Int, SavedPlan)? {
  plans = @by_id.all().to_list()
  last = try plans.last()
  date = last.1.date
  given = @given_on(state, date)
  is_over = date < today
  plans.last_where(((_, it)) => it.date == date and given.fit(state, it.rota, is_over)) else last
}

fn SavedPlans.last_and_its_fallbacks(self, after: Int) -> List<Int> {
  last = @last_id()
  ((@by_id.get(last)?.fallbacks else []) + [last]).filter(id => id > after)
}

// A plan from before a change that has just been taken back. It's exact if nothing else has changed
// since. `cost_a_date` is whether the plan after it lost one.
data Undone { id: Int, is_exact: Bool, cost_a_date: Bool }

// Of the plans that agree with all that the latest change did, this finds the one that differs
// least in other ways, and then the latest.
fn SavedPlans.undone_to(self, state: State, backlog: Backlog) -> Undone? {
  plans = @by_id.all().to_list().filter(((id, _)) => id >= @last_acted_on)
  if plans.size < 2 { return none }
  premises = Premises(state, backlog)
  latest = try plans.last()?.1.agreed.changes_in(premises)
  if latest.is_empty() { return none }

  var agreeing = List<(Size, Size)>()
  for at in reverse 0..plans.size - 1 {
    changes = plans[at].1.agreed.changes_in(premises) else continue
    if not changes.has_any(latest) { agreeing.push((at, changes.size)) }
  }

  (at, other_changes) = try agreeing.min_by(it => it.1)

  // If nothing has been entered today, the latest change is just the night, which has to match.
  if other_changes > 0 and plans.last()?.1.date != backlog.today { return none }
  kept_next = plans[at + 1].1.agreed.kept_jobs(backlog)
  Undone {
    id: plans[at].0,
    is_exact: other_changes == 0,
    cost_a_date: not kept_next.has_all(plans[at].1.agreed.kept_jobs(backlog)),
  }
}

// On what terms an earlier plan may take back the hours of a date that has gained since.
type Terms =
  | never_takes      // It's only of use if it shows how to keep more dates, and lose none.
  | for_intact_date  // It keeps a date that has all its own hours, and loses none that it kept.
  | for_all_dates    // That, or it keeps all of its dates, and none is waiting for late data.

// Why an earlier plan may be gone back to, and what that permits. The reasons are:
// - `as_it_was`: everything is just as it expected.
// - `same_work`: so is all the work, but there's news of data that makes no difference to it.
// - `all_hours_back`, `some_hours_back`: the latest change gave it hours that it had lost.
// - `change_undone`: a change that mattered has been taken back, but others stand.
//
// Plans are tried in order of `rank`, lowest first. One that `is_always_tried` is gone back to even
// if its dates are all kept already, since that also goes back to what was blamed then, and to the
// fallbacks that there were. With `restores_rota`, a mistake leaves no mark on the rota either.
table Reason      | rank: Int | terms: Terms     | is_always_tried: Bool | restores_rota: Bool {
  as_it_was       | 1         | :for_all_dates   | true                  | true
  same_work       | 2         | :for_all_dates   | false                 | false
  all_hours_back  | 3         | :for_all_dates   | true                  | false
  some_hours_back | 4         | :for_all_dates   | false                 | false
  change_undone   | 5         | :for_intact_date | false                 | false
  no_reason       | 6         | :never_takes     | false                 | false
}

// An earlier plan to try. `kept` are the jobs whose promises it kept, and `still_late` are those of
// them that are now at risk for data which is still later than it expected.
data WayBack { id: Int, saved: SavedPlan, kept: Set<Size>, still_late: Set<Size>, reason: Reason }

// Lists the plans to try, in turn. `plan` is the one that was made from `start`. Several plans'
// dates may be possible, and the first whose own hours are all there again is the one to go back
// to.
fn SavedPlans.ways_back(
  self,
  state: State,
  backlog: Backlog,
  start: Start,
  plan: Plan,
) -> List<WayBack> {
  kept = Kept { before: start.agreed.kept_jobs(backlog), now: plan.kept_jobs(backlog.problem) }
  ways = @by_id.get_all(@plans_to_try(backlog, start, plan, kept)).map(((id, saved)) => {
    kept_then = saved.agreed.kept_jobs(backlog)
    WayBack {
      id,
      saved,
      kept: kept_then,
      still_late: kept_then.filter(job => is_still_late(state, backlog, start, saved, job)),
      reason: @reason_for(state, backlog, start, kept, id, saved),
    }
  })

  ways.sorted_by(it => (it.reason.rank, it.id != start.undone?.id))
}

// The jobs whose promises are kept by the plan that people followed, and by the one made from it.
data Kept { before: Set<Size>, now: Set<Size> }

fn SavedPlans.plans_to_try(
  self,
  backlog: Backlog,
  start: Start,
  plan: Plan,
  kept: Kept,
) -> List<Int> {
  var ids = first_and_last(start.fallbacks, fallback_limit(backlog, plan))
  if start.undone is some(undone) { ids.push_unique(undone.id) }

  // People may have followed an earlier rota, and the last plan's dates may be possible even so.
  if start.id != @last_id() { ids.push_unique(@last_id()) }

  // Whatever has been taken back, a recent plan may have the hours for one more date.
  better =
    @by_id.get_all(@recent).last_where(((_, it)) => could_keep_more(backlog, it, kept.now))?.0
  if better is some(id) and id != start.id { ids.push_unique(id) }
  ids
}

// Whether it kept all of those jobs and more, and one of the others still has all of its hours.
fn could_keep_more(backlog: Backlog, saved: SavedPlan, kept_now: Set<Size>) -> Bool {
  kept_then = saved.agreed.kept_jobs(backlog)
  kept_then.size > kept_now.size
    and kept_then.has_all(kept_now)
    and not kept_now.has_all(saved.agreed.intact_jobs(backlog))
}

// Whether the job is at risk for data that's still later than `saved` expected.
fn is_still_late(
  state: State,
  backlog: Backlog,
  start: Start,
  saved: SavedPlan,
  job: Size,
) -> Bool {
  start.agreed.slips_of(backlog, job).any(slip => {
    slip.still_stands(state, backlog.today)
      and saved.agreed.expected_sooner(state, backlog.today, slip)
  })
}

fn SavedPlans.reason_for(
  self,
  state: State,
  backlog: Backlog,
  start: Start,
  kept: Kept,
  id: Int,
  saved: SavedPlan,
) -> Reason {
  undone = if start.undone?.id == id { start.undone } else { none }
  if undone?.is_exact == true {
    return if saved.agreed.has_deliveries_of(backlog) { :as_it_was } else { :same_work }
  }

  if @has_hours_back(state, backlog, start, id, saved) {
    is_whole = saved.agreed.hours_short(backlog) == 0
      and not kept.before.has_all(saved.agreed.kept_jobs(backlog))
    return if is_whole { :all_hours_back } else { :some_hours_back }
  }

  // A change mattered if it cost a date, or if taking it back would.
  mattered = undone is some(change) and (change.cost_a_date or not kept.now.has_all(kept.before))
  if mattered { :change_undone } else { :no_reason }
}

// Whether the latest change gave a fallback some of its hours back, before anyone had acted on
// their loss. The planner may happen to meet its dates without that.
fn SavedPlans.has_hours_back(
  self,
  state: State,
  backlog: Backlog,
  start: Start,
  id: Int,
  fallback: SavedPlan,
) -> Bool {
  if id < @last_acted_on { return false }
  short = fallback.agreed.hours_short(backlog)
  slips =
    fallback.agreed.kept_jobs(backlog).keys().flat_map(job => start.agreed.slips_of(backlog, job))

  if start.undone?.id != id {
    // Data that's just less late than was feared doesn't count, even if it gives all the hours
    // back. They count once it's on time.
    if slips.any(it => it.still_stands(state, backlog.today)) { return false }

    // Nor do hours count that it already had before a mistake.
    if start.undone is some(it) and (@was_short(id, as_of: it.id) else 0) <= short { return false }
  }

  was_short =
    @was_short(id, as_of: @last_id()) else return start.undone is none and start.fallbacks.has(id)
  short < was_short or (short == 0 and not slips.is_empty())
}

fn SavedPlans.was_short(self, id: Int, as_of: Int) -> Int? {
  @by_id.get(as_of)?.hours_short.get(id)
}

// Whether there's a point in planning from it, given the jobs that are `kept` already.
fn WayBack.is_worth_trying(self, kept: Set<Size>) -> Bool {
  @reason.is_always_tried or not kept.has_all(@kept)
}

// What came of trying an earlier plan. If it `goes_back`, the new plan takes over from that one,
// and no more are tried. If it `uses_trial`, the plan that was made from it replaces the best so
// far.
data Verdict { goes_back: Bool, uses_trial: Bool }

// `kept` are the jobs that the best plan so far keeps, and `kept_by_trial` those that planning from
// this one keeps.
fn WayBack.verdict(self, backlog: Backlog, kept: Set<Size>, kept_by_trial: Set<Size>) -> Verdict {
  loses_none = kept_by_trial.has_all(kept)
  if not @meets_its_terms(backlog, kept, kept_by_trial) {
    return Verdict { goes_back: false, uses_trial: loses_none and kept_by_trial.size > kept.size }
  }

  // The old rota isn't restored if the mistake showed how to keep more.
  restores_rota = @reason.restores_rota and loses_none
  Verdict { goes_back: true, uses_trial: restores_rota or not kept.has_all(@kept) }
}

fn WayBack.meets_its_terms(
  self,
  backlog: Backlog,
  kept: Set<Size>,
  kept_by_trial: Set<Size>,
) -> Bool {
  match @reason.terms {
    :never_takes => return false
    :for_all_dates => if @still_late.is_empty() and kept_by_trial.has_all(@kept) { return true }
    :for_intact_date => {}
  }

  // Other news stands, so some of its dates are still lost.
  restored = kept_by_trial.difference(kept).difference(@still_late)
  kept_by_trial.has_all(kept.intersection(@kept))
    and restored.has_any(@saved.agreed.intact_jobs(backlog))
}
