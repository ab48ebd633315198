// Drafts a notice for each date that the plan proposes. The chief reviews them, and sends those
// that should go out to POST /announcements, which takes the same JSON.
import json { Json }
import time { Date }
import server/http { Request, SignedIn }
import server/verbs { Verbs }
import ./office
import ./period { Period }
import ./saved_plans { CurrentPlan, current_plan }
import ./state { database }

pub fn add_routes(edit router: http.Router<Text>) { router.read("GET /plan/offers", draft_offers) }

data Wanted is http.Query { through: Date }

data Offer is Json { series: Text, period: Period, date: Date, reason: Text? }
data Offers is Json { notices: List<Offer> }

fn draft_offers(_: SignedIn<Text>, request: Request, wanted: Wanted) -> Offers {
  (here, now) = (office.current(), Clock.now())
  database.read(request, state => {
    CurrentPlan { backlog, plan, .. } = current_plan(state, here, now)
    var offers = List<Offer>()
    for at, job in backlog.problem.jobs {
      date = backlog.date_of(plan.outcomes[at].day() else continue)
      if job.promise is not none or date > wanted.through { continue }

      // A release that's in the calendar with no date has had it withdrawn.
      id = backlog.releases[at].id
      reason = if state.calendar.has(id) { some("A new date has been set.") } else { none }
      offers.push(Offer { series: id.series, period: id.period, date, reason })
    }

    Offers { notices: offers.sorted_by(offer => (offer.date, offer.series[..], offer.period)) }
  })
}
