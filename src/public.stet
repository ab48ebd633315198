// All that anyone may read.
import error
import format
import json { Json }
import time { Date }
import server/http { Anyone, Request }
import server/saved_state
import server/store
import server/verbs { Verbs }
import ./calendar { Entry }
import ./drafts { Bulletin }
import ./period { Period }
import ./public_record { PublicRecord }
import ./series { ReleaseId }
import ./words { Name }

pub fn add_routes(edit router: http.Router<Text>) {
  // No reply, count, order or refusal can depend on anything but the public record.
  claim never uses saved_state.Store except [public_record.read]

  router.read("GET /calendar", list_calendar)
  router.read("GET /calendar/:series/:period", show_entry)
  router.read("GET /notices", list_notices)
  router.read("GET /bulletins", list_bulletins)
  router.read("GET /bulletins/:series/:period", show_bulletin)
}

type Status = scheduled | published | overdue | withdrawn

data EntryView {
  series: Text,
  period: Period,
  title: Text,
  status: Status,
  date: Date?,
  opens_at: Moment?,
  history: List<AnnouncementView>,
}

data AnnouncementView { date: Date?, reason: Text?, announced_at: Moment }

EntryView is Json { writes_null = true }
AnnouncementView is Json { writes_null = true }

fn EntryView.id(self) -> ReleaseId { ReleaseId { series: @series, period: @period } }

fn entry_view(record: PublicRecord, id: ReleaseId, entry: Entry, now: Moment) -> EntryView {
  claim result.id() == id

  // No reader gets a headline for a release that the calendar says is still to come.
  claim if result.status is :scheduled | :overdue { with_headline(record, result).headline is none }

  EntryView {
    series: id.series,
    period: id.period,
    title: entry.title,
    status: match entry.slot() {
      some(_) if record.published.has(id) => :published
      some(slot) => if now <= slot.opens_at { :scheduled } else { :overdue }
      none => :withdrawn
    },
    date: entry.slot()?.date,
    opens_at: entry.slot()?.opens_at,
    history: entry.history.map(announcement => AnnouncementView {
      date: announcement.slot?.date,
      reason: announcement.reason,
      announced_at: announcement.at,
    }),
  }
}

data ReleaseView { entry: format.Flat<EntryView>, headline: Text? }
ReleaseView is Json { writes_null = true }

// A headline gives the figures away, so an approved one stays private until its bulletin opens.
fn with_headline(record: PublicRecord, take entry: EntryView) -> ReleaseView {
  claim result.headline == record.published.row(entry.id())?.bulletin.headline

  headline = record.published.read(entry.id(), publication => publication.bulletin.headline)
  ReleaseView { entry: format.Flat(entry), headline }
}

type PageSize = Int where 1 <= it <= 500
data Paging is http.Query { cursor: Text = "", limit: PageSize = 100 }
data CalendarQuery is http.Query { from: Date? = none, cursor: Text = "", limit: PageSize = 100 }

data EntryPage { releases: List<ReleaseView>, next: Text? }
EntryPage is Json { writes_null = true }

// A page of large rows ends early. Headlines are added afterward, so that they can't shorten it.
fn entry_page(record: PublicRecord, page: store.Page<EntryView>) -> EntryPage {
  EntryPage { releases: page.items.map(entry => with_headline(record, entry)), next: page.next }
}

// A release whose date is withdrawn keeps the place of the last date that it had.
fn list_calendar(_: Anyone, request: Request, query: CalendarQuery) -> EntryPage {
  now = Clock.now()
  public_record.read(request, record => {
    var rows = record.calendar.all_by(it => it.date)
    if query.from is some(date) { rows = rows.from(date) }
    page = rows.page(query.cursor, query.limit, (id, entry) => entry_view(record, id, entry, now))
    entry_page(record, page)
  })
}

fn show_entry(_: Anyone, request: Request, series: Name, period: Period) -> ReleaseView {
  (id, now) = (ReleaseId { series, period }, Clock.now())
  public_record.read(request, record => {
    with_headline(record, entry_view(record, id, error.found(record.calendar.get(id)), now))
  })
}

// The releases whose dates have changed, with the latest change first.
fn list_notices(_: Anyone, request: Request, paging: Paging) -> EntryPage {
  now = Clock.now()
  public_record.read(request, record => {
    rows = record.calendar.all_by(it => it.changed).reversed()
    page = rows.page(paging.cursor, paging.limit, (id, entry) => entry_view(record, id, entry, now))
    entry_page(record, page)
  })
}

data Summary is Json { series: Text, period: Period, headline: Text, opened_at: Moment }

data SummaryPage { bulletins: List<Summary>, next: Text? }
SummaryPage is Json { writes_null = true }

// The newest comes first.
fn list_bulletins(_: Anyone, request: Request, paging: Paging) -> SummaryPage {
  public_record.read(request, record => {
    rows = record.published.all_by(it => it.opened).reversed()
    page = rows.page(paging.cursor, paging.limit, (id, publication) => Summary {
      series: id.series,
      period: id.period,
      headline: publication.bulletin.headline,
      opened_at: publication.opened_at,
    })

    SummaryPage { bulletins: page.items, next: page.next }
  })
}

data BulletinView is Json { series: Text, period: Period, opened_at: Moment, bulletin: Bulletin }

fn show_bulletin(_: Anyone, request: Request, series: Name, period: Period) -> BulletinView {
  public_record.read(request, record => {
    found = error.found(record.published.get(ReleaseId { series, period }))
    BulletinView { series, period, opened_at: found.opened_at, bulletin: found.bulletin }
  })
}
