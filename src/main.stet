// A statistics office's release calendar and bulletins. NOTES.md lists the rules that must always
// hold, and README.md says what checks each of them.
import cores
import settings
import system
import server/config
import server/http
import server/saved_state
import ./access
import ./announcing
import ./drafts
import ./offers
import ./office
import ./opening
import ./plan_routes
import ./postponements
import ./progress
import ./public
import ./saved_plans
import ./series_routes
import ./sources
import ./state { database }
import ./team

// Every announcement goes through the function that's proved to find a plan for its dates.
claim never uses state.State.add_to_history except [announcing.announce_with_plan]

fn add_routes(edit router: http.Router<Text>) {
  // Planning takes about a second for the largest office, and these changes may save a plan.
  router.with(http.Options { cpu: 10s }, group => {
    team.add_routes(edit group)
    sources.add_routes(edit group)
    series_routes.add_routes(edit group)
    progress.add_routes(edit group)
  })

  router.with(http.Options { slow: :finish }, group => {
    plan_routes.add_routes(edit group)
    offers.add_routes(edit group)
    postponements.add_routes(edit group)
  })

  announcing.add_routes(edit router)
  drafts.add_routes(edit router)
  public.add_routes(edit router)
  saved_plans.add_job(edit router)
  opening.add_job(edit router)
  router.health("/healthz", () => true)
}

fn main() {
  system.private_file_modes()  // The data has figures that aren't public yet.
  host = settings.host("HOST") else "127.0.0.1"
  port = settings.port("PORT") else 8080
  tokens = access.tokens_from_settings()
  here = office.from_settings()
  http_config = http.Config { max_body: 65_536, staff_role: access.chief_role }

  // Check the settings first, since opening the data may upgrade it, and that can't be undone.
  http_config.validate(host)
  with saved_state.Store = database.open() {
    cores.each(config.core_count(port), _ => {
      with settings.Given = settings.give(here) {
        http.serve(
          host,
          port,
          http_config,
          request => tokens.sign_in(request),
          http.coded_errors,
          add_routes,
          store: database.upkeep(),
        )
      }
    })
  }
}
