// Writing a bulletin, and the chief's approval of it.
import error
import json { Json }
import server/http { Request, Response, SignedIn, Staff }
import server/verbs { Verbs }
import ./period { Period }
import ./progress { hours_left }
import ./series { ReleaseId, series_of }
import ./state { database, State }
import ./words { Name, NewTitle, Title, is_wording }

pub type Prose = Text
  where is_wording(it, 200_000), "must be 1 to 200,000 characters, and not blank"

// A value is text, so that it's published with exactly the digits that were written.
pub data Figure is Json { label: Title, value: Title, unit: Title? = none }
pub type Figures = List<Figure> where it.size <= 5000

pub data Bulletin is Json { headline: Title, text: Prose, figures: Figures = [] }

// Each save has a new revision, so nobody can replace or approve words that they haven't seen.
pub data Draft { bulletin: Bulletin, revision: Text, approved_at: Moment? = none }

pub fn is_approved(state: State, id: ReleaseId) -> Bool {
  state.drafts.read(id, draft => draft.approved_at is not none) else false
}

pub fn is_finished(state: State, id: ReleaseId) -> Bool {
  (series_of(state, id)?.tasks else []).all(task => hours_left(state, id, task) == 0)
}

pub fn add_routes(edit router: http.Router<Text>) {
  router.read("GET /releases/:series/:period/draft", show_draft)
  router.with(http.Options { max_body: 16 << 20, cpu: 2s }, group => {
    group.write("PUT /releases/:series/:period/draft", put_draft)
  })

  router.write("POST /releases/:series/:period/approval", approve)

  // This may save a plan.
  router.with(http.Options { cpu: 10s }, group => {
    group.write("DELETE /releases/:series/:period/approval", withdraw_approval)
  })
}

data DraftView is Json { revision: Text, approved_at: Moment?, bulletin: Bulletin }
data Revision is Json { revision: Text }

fn show_draft(_: SignedIn<Text>, request: Request, series: Name, period: Period) -> DraftView {
  database.read(request, state => {
    draft = error.found(state.drafts.get(ReleaseId { series, period }))
    DraftView { revision: draft.revision, approved_at: draft.approved_at, bulletin: draft.bulletin }
  })
}

// `revision` is that of the draft which it replaces.
data Save is Json { headline: NewTitle, text: Prose, figures: Figures = [], revision: Text? }

fn put_draft(
  caller: SignedIn<Text>,
  request: Request,
  series: Name,
  period: Period,
  sent: Save,
) -> Response {
  id = ReleaseId { series, period }
  database.write(request, caller, (state, tx) => {
    _ = error.found(series_of(state, id))
    refuse_if_approved(state, id)
    revision = tx.new_id()
    replace_draft(edit state, id, sent, revision)
    http.json_of(200, Revision { revision })
  })
}

fn replace_draft(edit state: State, id: ReleaseId, sent: Save, revision: Text) {
  claim succeeds == ((old state).drafts.row(id)?.revision == sent.revision)
  claim if fails { identical(state, old state) }
  claim if succeeds { state.drafts.row(id)?.bulletin.headline == sent.headline }

  if state.drafts.get(id)?.revision != sent.revision {
    fail error.conflict("a save needs the current revision, and the first has none", code: "stale")
  }

  bulletin = Bulletin { headline: sent.headline, text: sent.text, figures: sent.figures }
  state.drafts.put(id, Draft { bulletin, revision })
}

pub fn refuse_if_approved(state: State, id: ReleaseId) {
  if state.published.has(id) { fail error.conflict("it has opened", code: "published") }
  if is_approved(state, id) {
    fail error.conflict("the chief has to withdraw its approval first", code: "approved")
  }
}

fn approve(
  caller: Staff<Text>,
  request: Request,
  series: Name,
  period: Period,
  seen: Revision,
) -> Response {
  id = ReleaseId { series, period }
  database.write(request, caller, (state, tx) => {
    _ = error.found(series_of(state, id))
    draft = error.found(state.drafts.get(id))
    if draft.revision != seen.revision {
      fail error.conflict("the draft has changed since that revision", code: "stale")
    }

    if draft.approved_at is none {
      if not is_finished(state, id) {
        fail error.conflict("some of its tasks aren't finished", code: "unfinished")
      }

      state.drafts.put(id, Draft { ..draft, approved_at: tx.now })
    }

    http.empty(204)
  })
}

fn withdraw_approval(
  caller: Staff<Text>,
  request: Request,
  series: Name,
  period: Period,
) -> Response {
  id = ReleaseId { series, period }
  database.write(request, caller, (state, _) => {
    if not state.drafts.update(id, draft => draft.approved_at = none) { fail error.not_found() }
    http.empty(204)
  })
}
