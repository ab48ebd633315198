// The chief announces, moves and withdraws dates. Several go in one request, since moving a release
// may mean moving those that depend on it. Either all of them are published, or none is.
import error
import json { Json }
import time { Date }
import server/http { Request, Response, Staff }
import server/verbs { Verbs }
import ./backlog { Backlog }
import ./calendar { Announcement, announced_date, find_disorder, is_in_order }
import ./office { Office }
import ./period { Period }
import ./planning/plan { Plan }
import ./planning/scheduler { schedule }
import ./refusals
import ./saved_plans { CurrentPlan, current_plan }
import ./series { ReleaseId }
import ./state { database, State }
import ./words { Name, NewReason }

pub fn add_routes(edit router: http.Router<Text>) {
  router.with(http.Options { max_body: 16 << 20, cpu: 10s }, group => {
    group.write("POST /announcements", publish_notices)
  })
}

// `date` has to be sent, and null withdraws the date. If `was` is sent, it has to be the date that
// stands, so that a notice which was drafted earlier can't undo a later one.
data Notice is Json { series: Name, period: Period, was: Date?, date: Date??, reason: NewReason? }
data Notices is Json { notices: List<Notice> }
data Announced is Json { announced: Int }

fn publish_notices(caller: Staff<Text>, request: Request, sent: Notices) -> Response {
  // With no drafts to send, the list is empty. That mustn't count as acting on the plan.
  if sent.notices.is_empty() { return http.json_of(201, Announced { announced: 0 }) }

  here = office.current()
  database.write(request, caller, (state, tx) => {
    before = copy state
    backing = announce_with_plan(edit state, here, tx.now, sent.notices) catch Conflict(refusal) {
      return refusals.conflict(refusal.code, refusal.message)
    }

    saved_plans.note_announcement(before, edit state, here, tx.now, backing)
    http.json_of(201, Announced { announced: sent.notices.size })
  })
}

data Conflict { code: Text, message: Text }

// Adds the notices to the calendar, and returns the plan that meets their dates. If it fails, the
// change has to be discarded.
fn announce_with_plan(
  edit state: State,
  here: Office,
  now: Moment,
  notices: [Notice],
) -> CurrentPlan {
  claim calendar.has_only_grown(old state, state)
  claim if succeeds {
    result.is_sound(old state, here.today(now)) and is_in_order(state)
  }

  // The plan meets every date that's new.
  claim if succeeds {
    every id: ReleaseId {
      if announced_date(state, id) is some(date) and announced_date(old state, id) != date {
        result.releases_on(id, date)
      }
    }
  }

  // It also meets every date that still stands, and that the plan was keeping.
  claim if succeeds {
    every id: ReleaseId {
      if announced_date(state, id) is some(date)
          and current_plan(old state, here, now).releases_on(id, date) {
        result.releases_on(id, date)
      }
    }
  }

  var current = current_plan(state, here, now)
  kept = current.plan.kept_jobs(current.backlog.problem)
  jobs = add_notices(edit state, current.backlog, here, now, notices) + kept.keys()
  if find_disorder(state) is some(message) { fail Conflict { code: "out_of_order", message } }

  current.plan = replan(state, edit current.backlog, current.plan)
  for done, job in jobs {
    invariant every it in jobs[..done] { is_met(current.backlog, current.plan, it) }

    if unmet(current.backlog, current.plan, job) is some(message) {
      fail Conflict { code: "no_plan", message }
    }
  }

  current
}

// Returns the job of each notice's release.
fn add_notices(
  edit state: State,
  backlog: Backlog,
  here: Office,
  now: Moment,
  notices: [Notice],
) -> List<Size> {
  claim calendar.has_only_grown(old state, state)
  claim if succeeds { has_each_change(old state, state, backlog, result) }

  var jobs = List<Size>()
  for at, notice in notices {
    invariant has_each_change(old state, state, backlog, jobs)

    id = ReleaseId { series: notice.series, period: notice.period }
    {
      job = backlog.job_of.get(id)
        else fail error.conflict("isn't in the plan", code: "not_planned")
      if jobs.has(job) { fail error.bad_request("repeats a release") }
      jobs.push(job)

      announcement = read_notice(state, backlog, here, now, id, notice)
      title = state.series.get(id.series)?.title else panic("a planned release has a series")
      state.add_to_history(id, title, announcement)
    } catch e {
      fail error.with_field(e, "notices[{at}]")
    }
  }

  jobs
}

spec fn has_each_change(before: State, after: State, backlog: Backlog, jobs: [Size]) -> Bool {
  every id: ReleaseId {
    identical(after.calendar.row(id), before.calendar.row(id))
      or (backlog.job_of.get(id) is some(job) and jobs.has(job))
  }
}

fn read_notice(
  state: State,
  backlog: Backlog,
  here: Office,
  now: Moment,
  id: ReleaseId,
  notice: Notice,
) -> Announcement {
  date = notice.date else fail error.bad_request("needs a date, or null to withdraw one")
  if date is some(day) and not (1 <= backlog.day_of(day) < backlog.problem.days()) {
    fail error.bad_request("needs a date after today, and within three years")
  }

  standing = announced_date(state, id)
  if notice.was is not none and notice.was != standing {
    fail error.conflict("is about a date that has since changed", code: "stale")
  }

  if date == standing { fail error.conflict("changes nothing", code: "unchanged") }
  if state.calendar.has(id) and notice.reason is none {
    fail error.bad_request("needs a reason for the change")
  }

  Announcement { slot: date.map(day => here.slot(day)), reason: notice.reason, at: now }
}

// Plans for the calendar as it now is. Starting from the plan that was on offer means that its
// dates are sure to be met, and that the promises which it kept are still kept.
fn replan(state: State, edit backlog: Backlog, offered: Plan) -> Plan {
  claim backlog.has_work_of(old backlog) and backlog.has_true_promises(state)
  claim result.rota.capacity == backlog.problem.capacity and result.backs_its_days(backlog.problem)

  for job, release in backlog.releases {
    promise = announced_date(state, release.id).map(date => time.days_between(backlog.today, date))
    backlog.problem.jobs[job].promise = promise
    for step, bookings in offered.work[job] {
      backlog.problem.jobs[job].steps[step].agreed = bookings
    }
  }

  backlog.problem.closing = copy offered.rota.closing
  schedule(backlog.problem)
}

spec fn is_met(backlog: Backlog, plan: Plan, job: Size) -> Bool {
  promised = backlog.problem.jobs.get(job)?.promise else return true
  plan.outcomes.get(job) is some(:release_on(day)) and day == promised
}

// Describes a promise that the plan doesn't keep.
fn unmet(backlog: Backlog, plan: Plan, at: Size) -> Text? {
  claim (result is none) == is_met(backlog, plan, at)

  (job, id) = (backlog.problem.jobs[at], backlog.releases[at].id)
  if not job.is_at_risk(plan.outcomes[at]) { return none }
  match plan.without_margins[at] {
    some(day) => "the soonest date that was found for {id} is {backlog.date_of(day)}"
    none => "the plan has no date for {id}"
  }
}
