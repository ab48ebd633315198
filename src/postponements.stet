// Drafts a public notice for each announced date that the plan can't keep. The chief reviews them,
// and sends those that should go out to POST /announcements, which takes the same JSON.
import json { Json }
import time { Date }
import server/http { Request, SignedIn }
import server/verbs { Verbs }
import ./backlog { Backlog }
import ./causes { Cause, find_causes }
import ./office
import ./period { Period }
import ./planning/plan { Plan }
import ./saved_plans { CurrentPlan, current_plan }
import ./state { database, State }

pub fn add_routes(edit router: http.Router<Text>) {
  router.read("GET /plan/notices", draft_notices)
}

// `date` is null if the plan has none to offer, and the notice then withdraws the old one.
data DraftNotice { series: Text, period: Period, was: Date, date: Date?, reason: Text }
DraftNotice is Json { writes_null = true }

data DraftNotices is Json { notices: List<DraftNotice> }

fn draft_notices(_: SignedIn<Text>, request: Request) -> DraftNotices {
  (here, now) = (office.current(), Clock.now())
  database.read(request, state => {
    CurrentPlan { backlog, plan, earlier, .. } = current_plan(state, here, now)
    causes = find_causes(state, backlog, plan, earlier).by_job
    var notices = List<DraftNotice>()
    for at, job in backlog.problem.jobs {
      if not job.is_at_risk(plan.outcomes[at]) { continue }
      promised = job.promise else panic("a job that's at risk has a promise")
      notices.push(DraftNotice {
        series: backlog.releases[at].id.series,
        period: backlog.releases[at].id.period,
        was: backlog.date_of(promised),
        date: plan.outcomes[at].day().map(day => backlog.date_of(day)),
        reason: public_reason(state, backlog, plan, causes[at], was_missed: promised < 0),
      })
    }

    DraftNotices { notices: notices.sorted_by(notice => notice.was) }
  })
}

// It never says who is away, or what anyone is working on.
fn public_reason(
  state: State,
  backlog: Backlog,
  plan: Plan,
  cause: Cause,
  was_missed: Bool,
) -> Text {
  var sentences = List<Text>()
  if cause.late_input() is some(input) {
    source = state.sources.get(input.source) else panic("a source that's in use can't be deleted")
    sentences.push("The data from {source.title} for {input.period} is late.")
  }

  if cause.held_by is some(feeder) and is_behind_schedule(state, backlog, plan, feeder) {
    id = backlog.releases[feeder].id
    series = state.series.get(id.series) else panic("a planned release has a series")
    sentences.push(
      "This release depends on {series.title} for {id.period}, which is behind schedule."
    )
  }

  if not sentences.is_empty() { return sentences.join(" ") }
  if was_missed {
    "It wasn't ready on the announced date."
  } else {
    "More time is needed to prepare it."
  }
}

// Work that has slipped doesn't count, since the public can see only the calendar.
fn is_behind_schedule(state: State, backlog: Backlog, plan: Plan, at: Size) -> Bool {
  entry = state.calendar.get(backlog.releases[at].id) else return false
  entry.was_put_off() or backlog.problem.jobs[at].is_at_risk(plan.outcomes[at])
}
