// What's only here so that old data still opens. A layout is named by the number of its file in
// saved/, and data that's been opened by later builds can still have rows from any earlier one.
//
// Layout 1 needs the code in this file. The rest is a line or a type elsewhere, each with a comment
// that begins "Old data":
// - Layouts 1 and 2 may have an alarm for a release that isn't ready (opening.stet).
// - Layouts 1 and 2 may have a reason with no letter or digit (words.stet).
// - Layouts 1 to 6 have plans with no premises (agreed.stet).
// - Layouts 1 to 7 may have a title or a headline with no letter or digit (words.stet, state.stet).
// - Layouts 1 to 8 have an `AgreedWorkV1` (agreed.stet).
// - Layouts 2 to 8 have a tuple for an `Assignment` (progress.stet).
//
// Two more differences need no code of their own. Layout 2 has no given hours, so they're read from
// its rotas, as for any day that has none. Layouts 2 and 3 have no `hours_short`, so their
// fallbacks are judged like any other that the last plan didn't measure.
part of saved_plans

// Layout 1 saved just one plan, and didn't record which dates it kept. It becomes today's first
// saved plan. That needs today's date, so it can't be done as the rows are read.
fn SavedPlans.adopt_layout_1_plan(edit self, state: State, here: Office, today: Date) {
  if @unsaved_from is not none or state.layout_1_plan.size() == 0 { return }
  var agreed = AgreedPlan {}
  for (id, work) in state.layout_1_plan.all().to_list() {
    agreed.releases[id] = AgreedWork { ..work, kept: announced_date(state, id) }
  }

  saved = SavedPlan { date: today, rota: Workday {}, fallbacks: [], agreed: Frozen.of(agreed) }
  @by_id.put(0, saved)
  @unsaved_from = here.zone.start_of_day(today)
}

// This has to come after `catch_up`, which adopts it.
fn forget_layout_1_plan(edit state: State) { state.layout_1_plan.clear() }
