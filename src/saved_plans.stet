// Decides when a plan is saved, and which saved plan the next one starts from.
//
// Saving. A read works out the plan and saves nothing. It's saved later, just before something
// changes it or once its day is over, so what's saved is exactly what the office was shown.
//
// Starting. The planner is a heuristic, and keeps dates steady by starting from the hours that an
// earlier plan set aside. That's the saved plan whose rota people followed, usually the last.
//
// Going back. That alone would make a mistake permanent. Say that a survey is marked late, so A
// loses its date and B gets A's hours. Once the survey is marked on time again, the last plan still
// has those hours for B. So the new plan is also made from a few earlier ones, and may take over
// from one of them. It can take hours from B only if nobody has acted on the plan since, by working
// or by announcing a date. going_back.stet chooses those plans, ranks them and judges each try.
//
// Remembering. Earlier plans are kept in two lists, which remembering.stet looks after:
// - A plan's `fallbacks` kept dates that it has lost. They pass from plan to plan for as long as
//   the loss lasts, and each is worth a try, since any good news might bring its hours back.
// - `recent` has the latest plans, whether or not a date was lost. A change can move the work
//   around at no cost, and taking it back may then lose a date, because the planner doesn't find
//   the old plan again. One of these is tried only if the office is again as it expected, or if it
//   has the hours for one more date.
part going_back, old_data, remembering

import time { Date }
import server/http
import server/jobs
import server/saved_state
import server/store
import ./agreed { AgreedPlan, AgreedWork }
import ./backlog { Backlog }
import ./calendar { announced_date }
import ./causes { find_causes }
import ./drafts { is_finished }
import ./given_hours { GivenHours }
import ./office { Office, Today }
import ./planning/plan { Plan, backs_the_same_work }
import ./planning/rota { DayHours }
import ./planning/scheduler { schedule }
import ./premises { Premises }
import ./progress { Assignment, Workday, reported_on }
import ./series { ReleaseId }
import ./state { database, State }

// How many of the day's earlier states of the reports are kept, besides the one just before the
// latest report. A correction that returns to one of them doesn't count as work.
const max_earlier_reports = 8

pub data SavedPlan {
  date: Date,
  rota: Workday,         // All that people will have reported for `date`, if they follow this plan.
  fallbacks: List<Int>,  // These are ids, oldest first.
  agreed: Frozen<AgreedPlan>,

  // By id, how many hours each fallback and recent plan lacked when this one was saved. If one
  // lacks fewer later on, some of its hours have come back.
  hours_short: Map<Int, Int> = Map(),
}

// What a day's reports have been since the last announcement, and what `last_acted_on` then was.
data EarlierReports { date: Date, reported: Workday, last_acted_on: Int }

pub type SavedPlans {
  by_id: store.Table<Int, SavedPlan> = store.Table(),  // The ids count up.

  // When the plan may first differ from those that are saved. It's none until a date is announced.
  unsaved_from: Moment? = none,

  // No work or announcement has followed from any plan that came after this one.
  last_acted_on: Int = 0,

  given: GivenHours? = none,  // These are for the day of the last plan.
  recent: List<Int> = [],     // The ids of the latest plans that differ, oldest first.
  earlier_reports: List<EarlierReports> = [],
}

pub SavedPlans is store.Tables

pub fn SavedPlans.new() -> SavedPlans { SavedPlans {} }

// `earlier` is the saved plan that this one takes over from. `fallback_candidates` has the ids of
// that plan and its fallbacks, in order. If this one is saved, its own fallbacks are chosen from
// them.
pub data CurrentPlan {
  backlog: Backlog,
  plan: Plan,
  fallback_candidates: List<Int>,
  earlier: Frozen<AgreedPlan>,
}

// Whether the plan backs each of its days with all the work that the office has entered for it, and
// gives nobody more than the hours that they have.
pub spec fn CurrentPlan.is_sound(self, state: State, now: Today) -> Bool {
  @backlog.has_true_hours(state, now)
    and @backlog.has_true_work(state)
    and @plan.rota.capacity == @backlog.problem.capacity
    and @plan.backs_its_days(@backlog.problem)
}

// Whether each date that it proposes is on an open weekday, with its margin and its regular day.
pub spec fn CurrentPlan.leaves_margins(self, state: State) -> Bool {
  @backlog.has_true_office_days(state) and @plan.leaves_margins(@backlog.problem)
}

pub spec fn CurrentPlan.releases_on(self, id: ReleaseId, date: Date) -> Bool {
  @backlog.job_of.get(id) is some(job)
    and @plan.outcomes.get(job) is some(:release_on(day))
    and @backlog.today.day_number() + day == date.day_number()
}

pub fn current_plan(state: State, here: Office, now: Moment) -> CurrentPlan {
  claim result.is_sound(state, here.today(now)) and result.backlog.has_true_promises(state)
  claim result.leaves_margins(state)

  var plans = copy state.plans

  // allow(lost-edit): a read saves nothing, but has to agree with what the next change will save.
  plans.catch_up(state, here, now)
  plans.plan_at(state, here.today(now))
}

// Runs at the end of every change, so that no route can alter the plan without saving the old one.
pub fn note_news(before: State, edit after: State, now: Moment) {
  is_same = is_unchanged(before.people, after.people)
    and is_unchanged(before.absences, after.absences)
    and is_unchanged(before.sources, after.sources)
    and is_unchanged(before.deliveries, after.deliveries)
    and is_unchanged(before.series, after.series)

  // An approval hides any task that the series has gained since.
  hides_the_same = after.drafts.all_changes(before.drafts, (id, was, is_now) => {
    is_withdrawn =
      was?.approved_at is not none and is_now is some(draft) and draft.approved_at is none
    not is_withdrawn or is_finished(after, id)
  })

  if not (is_same and hides_the_same) { after.plans.note_change(before, office.current(), now) }
}

fn is_unchanged<K: store.SavedKey, V: Equal + Copy + Owned>(
  before: store.Table<K, V>,
  after: store.Table<K, V>,
) -> Bool {
  after.all_changes(before, (_, was, is_now) => was == is_now)
}

// `before` is the state before the report, which took `progress` hours off its task.
pub fn note_report(
  before: State,
  edit after: State,
  here: Office,
  now: Moment,
  worked: Int,
  progress: Int,
) {
  today = here.date_at(now)
  reported = reported_on(after, today)
  after.plans.note_change(before, here, now)
  if worked != 0 {
    after.plans.note_work(today, reported_on(before, today), reported)
  }

  // If it's just what the rota expected, the promises get no new hours.
  rota = after.plans.by_id.get(after.plans.last_id())?.rota else return
  if worked > 0 and progress == worked and reported.is_part_of(rota) {
    after.plans.limit_new_hours(before, today, max_new_hours: 0)
  }
}

// Work has followed from the last plan, unless the reports are just going back to what they were.
fn SavedPlans.note_work(edit self, today: Date, was: Workday, is_now: Workday) {
  others = @earlier_reports.filter(it => it.date == today and it.reported != was)
  var earlier = copy others.last_items(max_earlier_reports)
  earlier.push(EarlierReports { date: today, reported: was, last_acted_on: @last_acted_on })
  if earlier.first_where(it => it.reported == is_now) is some(found) {
    @last_acted_on = found.last_acted_on
  } else if not is_now.is_part_of(was) {
    @last_acted_on = @last_id()
  }

  @earlier_reports = earlier
}

// `before` is the state before the announcement, and `announced` is the plan that backs it.
pub fn note_announcement(
  before: State,
  edit after: State,
  here: Office,
  now: Moment,
  announced: CurrentPlan,
) {
  after.plans.note_change(before, here, now)
  after.plans.recent.clear()
  after.plans.save(before, announced, is_announced: true)
  after.plans.last_acted_on = after.plans.last_id()
  after.plans.earlier_reports.clear()
  after.plans.set_unsaved_from(before, here, now)
}

// Reads don't wait for this, but until it has run they have to work out the unsaved plan too.
pub fn add_job(edit router: http.Router<Text>) {
  router.background(() => jobs.every(database, "renew the agreed work", 1h, renew))
}

fn renew(edit state: State, edit tx: saved_state.Tx) {
  before = copy state
  state.plans.catch_up(before, office.current(), tx.now)
  forget_layout_1_plan(edit state)
}

// Saves the plan of `before`, to go back to if the change is taken back.
fn SavedPlans.note_change(edit self, before: State, here: Office, now: Moment) {
  @catch_up(before, here, now)
  since = @unsaved_from else return
  @save(before, @plan_at(before, here.today(min(since, now))))
  @set_unsaved_from(before, here, now)
}

// The promises get new hours only in the plan for that moment. It's sure to be saved, so none of
// the hours that a rota has shown for them are forgotten.
fn SavedPlans.set_unsaved_from(edit self, state: State, here: Office, moment: Moment) {
  then = here.today(moment)
  @limit_new_hours(state, then.date, then.until_closing)
  @unsaved_from = moment
}

fn SavedPlans.limit_new_hours(edit self, state: State, today: Date, max_new_hours: DayHours) {
  @given = GivenHours { ..@given_on(state, today), max_new_hours }
}

// Only one day's are stored. Another day has just what its saved rotas show, which is nothing
// unless the date has gone back, with the clock or the time zone.
fn SavedPlans.given_on(self, state: State, date: Date) -> GivenHours {
  if @given is some(given) and given.date == date { return given }
  var given = GivenHours { date }
  for saved in @by_id.all().values() {
    if saved.date == date { given.add_rota(state, saved.rota) }
  }

  given
}

// Saves the last plan of a day that's over.
fn SavedPlans.catch_up(edit self, state: State, here: Office, now: Moment) {
  today = here.date_at(now)
  @adopt_layout_1_plan(state, here, today)
  if @unsaved_from is some(since) and here.date_at(since) < today {
    @save(state, @plan_at(state, here.today(since)))
    @unsaved_from = here.zone.start_of_day(today)
  }
}

fn SavedPlans.last_id(self) -> Int { @by_id.all().keys().last() else 0 }

// Plans from the one that people followed, and then tries each way back.
fn SavedPlans.plan_at(self, state: State, now: Today) -> CurrentPlan {
  claim result.is_sound(state, now) and result.backlog.has_true_promises(state)
  claim result.leaves_margins(state)

  var backlog = Backlog(state, now)
  backlog.problem.closing = @given_on(state, now.date).closing(state, backlog)
  start = @start_for(state, backlog) else {
    plan = schedule(backlog.problem)
    return CurrentPlan { backlog, plan, fallback_candidates: [], earlier: Frozen.of(AgreedPlan {}) }
  }

  start.agreed.set_aside(edit backlog)
  var plan = schedule(backlog.problem)
  for way in @ways_back(state, backlog, start, plan) {
    invariant backlog.has_true_hours(state, now) and backlog.has_true_work(state)
    invariant backlog.has_true_promises(state)
    invariant backlog.has_true_office_days(state) and plan.leaves_margins(backlog.problem)

    kept = plan.kept_jobs(backlog.problem)
    if not way.is_worth_trying(kept) { continue }
    spec planned = backlog.problem
    way.saved.agreed.set_aside(edit backlog)
    proof backs_the_same_work(plan, planned, backlog.problem)
    trial = schedule(backlog.problem)
    verdict = way.verdict(backlog, kept, trial.kept_jobs(backlog.problem))
    if verdict.uses_trial { plan = trial }
    if verdict.goes_back {
      fallback_candidates = way.saved.fallbacks + [way.id]
      return CurrentPlan { backlog, plan, fallback_candidates, earlier: way.saved.agreed }
    }
  }

  fallback_candidates = (start.fallbacks + [start.id]).sorted()
  CurrentPlan { backlog, plan, fallback_candidates, earlier: start.agreed }
}

fn SavedPlans.save(edit self, state: State, current: CurrentPlan, is_announced: Bool = false) {
  CurrentPlan { backlog, plan, earlier, .. } = current
  @record_given_hours(state, current)

  (rota, premises) = (current.whole_day(state), Premises(state, backlog))
  @prune_recent(current, premises, rota)
  fallbacks = @fallbacks_of(current)
  hours_short = @hours_short_by_id(backlog, fallbacks)

  causes = find_causes(state, backlog, plan, earlier)
  var agreed = AgreedPlan { ..AgreedPlan(backlog, plan, causes, earlier), premises }
  if is_announced { agreed.count_on_deliveries() }
  saved = SavedPlan { date: backlog.today, rota, fallbacks, agreed: Frozen.of(agreed), hours_short }
  @by_id.insert(@last_id() + 1, saved)
  @recent.push(@last_id())
  @forget_old_plans(backlog.today)
}

fn SavedPlans.record_given_hours(edit self, state: State, current: CurrentPlan) {
  var given = @given_on(state, current.backlog.today)
  given.record(state, current.backlog, current.plan.rota.closing)
  @given = given
}

// What has been reported today, and what today's rota still has to come.
fn CurrentPlan.whole_day(self, state: State) -> Workday {
  var day = reported_on(state, @backlog.today)
  for worker, person in @backlog.people {
    for share in @plan.rota.shares[worker][0] {
      release = @backlog.releases[share.job]
      work = Assignment { person, release: release.id, task: release.tasks[share.step].name }
      day.hours.get_or_insert(work, 0) += share.hours
    }
  }

  day
}
