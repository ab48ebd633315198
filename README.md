# Release calendar

This is an HTTP service for a tiny statistics office, which has to announce the dates of its
bulletins in advance and then keep to them.

The staff enter their recurring tasks, their skills and absences, and when they expect their data.
From those the service builds a private work plan, and proposes a date for each bulletin. The chief
announces the dates in a public calendar, and approves each finished bulletin, which then opens on
schedule. When a survey is late, the service revises the plan to keep as many promises as it can,
and drafts a public notice for each date that it can't keep.

## Running it

Build the service, and start it with a token for each person.

    stet build
    CHIEF_TOKENS=ann:[REDACTED] STAFF_TOKENS=bo:bo-0123456789abcdef tmp/main

| Setting | What it is | Default |
|-|-|-|
| `CHIEF_TOKENS`, `STAFF_TOKENS` | `name:token` pairs, separated by commas. Use long random tokens, and the names that are in `/people` | Required |
| `TIME_ZONE` | The office's zone, such as `Pacific/Apia` | UTC |
| `RELEASE_TIME` | When bulletins open on their day | 09:00 |
| `CLOSING_TIME` | When the working day ends, in the office's zone | 17:00 |
| `HOST`, `PORT`, `DATA` | Where it listens, and the folder for its data | 127.0.0.1, 8080, data |

## A tour

This takes one bulletin from its first date to its approval. Start the service as above, with no
data, and paste the commands into another shell, in an empty folder. They need curl and GNU date.
Each reply is shown in comments, as it was on 9 January 2027, so your dates will differ.

Ann is the chief, and Bo is a statistician. The bulletin is about last month.

    send() { who=$1 route=$2; shift 2; curl -s -w '\n' -H "Authorization: Bearer $who-0123456789abcdef" "127.0.0.1:8080$route" "$@"; }
    in_days() { date -u -d "+$1 days" +%F; }
    month=$(date -u -d "$(date -u +%Y-%m-01) -1 day" +%Y-%m)

Bo enters his skill, a survey that usually comes 45 days after its month, and a series that needs
it. The series has 16 hours of work, and leaves two days in hand.

    send bo /people/bo -X PUT --json '{"skills": ["prices"]}'
    # {"skills":["prices"],"hours":[8,8,8,8,8,0,0]}
    send bo /sources/survey -X PUT --json '{"title": "Price survey", "frequency": "monthly", "usual_delay_days": 45}'
    # {"title":"Price survey","frequency":"monthly","usual_delay_days":45}
    send bo /series/cpi -X PUT -o /dev/null -w '%{http_code}\n' --json '{"title": "Consumer prices",
      "first_period": "'$month'", "last_period": "'$month'", "margin_days": 2, "tasks":
      [{"name": "compile", "skill": "prices", "hours": 16, "inputs": [{"source": "survey"}]}]}'
    # 200

The private plan proposes a date.

    send bo /plan
    # {"today":"2027-01-09","releases":[{"series":"cpi","period":"2026-12","status":"proposed",
    #  "is_approved":false,"date":"2027-02-19","days_in_hand":2,"tasks":[{"name":"compile",
    #  "hours_left":16,"person":"bo","from":"2027-02-15","through":"2027-02-16",
    #  "waits_for":{"source":"survey","period":"2026-12","expected":"2027-02-14",
    #  "is_overdue":false}}]}]}

Ann fetches the dates on offer, and announces them by sending them back.

    send ann "/plan/offers?through=$(in_days 90)" | tee offers.json
    # {"notices":[{"series":"cpi","period":"2026-12","date":"2027-02-19"}]}
    send ann /announcements --json @offers.json
    # {"announced":1}

The survey is put back, so the date is at risk. The service drafts a notice, and Ann sends that too.

    send bo /sources/survey/$month -X PUT --json '{"status": "expected", "date": "'$(in_days 60)'"}'
    # {"status":"expected","date":"2027-03-10"}
    send ann /plan/notices | tee notices.json
    # {"notices":[{"series":"cpi","period":"2026-12","was":"2027-02-19","date":"2027-03-17",
    #  "reason":"The data from Price survey for 2026-12 is late."}]}
    send ann /announcements --json @notices.json
    # {"announced":1}

When the survey comes, Bo marks it as arrived, and reports his work at the end of each day. Here we
skip to his last report. He then writes the bulletin.

    send bo /sources/survey/$month -X PUT --json '{"status": "arrived", "date": "'$(in_days 0)'"}'
    # {"status":"arrived","date":"2027-01-09"}
    send bo /releases/cpi/$month/tasks/compile -X PUT --json '{"hours_left": 0, "hours_today": 8}'
    # {"hours_left":0,"hours_today":8}
    send bo /releases/cpi/$month/draft -X PUT --json '{"headline": "Prices rose 2.4%", "text": "Food rose the most."}' | tee revision.json
    # {"revision":"0664aa3f5bd9d01da63ae16e5aaa7374"}

Ann approves that revision.

    send ann /releases/cpi/$month/approval -w '%{http_code}\n' --json @revision.json
    # 204

Anyone can read the calendar, which has both dates and the reason for the change. The bulletin opens
by itself at `opens_at`. Until then it has no headline, and `/bulletins/cpi/$month` answers 404.

    curl -s -w '\n' 127.0.0.1:8080/calendar/cpi/$month
    # {"series":"cpi","period":"2026-12","title":"Consumer prices","status":"scheduled",
    #  "date":"2027-03-17","opens_at":"2027-03-17T09:00:00.000Z","history":[{"date":"2027-02-19",
    #  "reason":null,"announced_at":"2027-01-09T22:03:50.423Z"},{"date":"2027-03-17",
    #  "reason":"The data from Price survey for 2026-12 is late.",
    #  "announced_at":"2027-01-09T22:03:50.443Z"}],"headline":null}

## Routes

A *series* is a recurring bulletin, with one *release* for each period: `2027-03`, `2027-Q1` or
`2027`. A *source* is a survey or other data, with one *delivery* for each period. The *rota* says
who works on what each day. Bodies are JSON, and `?` marks a field that may be left out. An error
has a code in `error` and a `message`.

| Anyone | |
|-|-|
| `GET /calendar?from=DATE`, `GET /calendar/:series/:period` | Announced releases, each with its history of dates and reasons. The status is `scheduled`, `published`, `overdue` or `withdrawn` |
| `GET /notices` | The releases whose dates have changed, latest change first |
| `GET /bulletins`, `GET /bulletins/:series/:period` | The bulletins that have opened |

Those lists take `limit`, and `cursor` from the last page's `next`.

In the calendar and the notices, a release has a `title` and a `headline`. The title is its series',
as it was at that release's latest announcement. The headline is its bulletin's, exactly as the
chief approved it. It's null until the bulletin opens, even if it's already approved, and with a
token or without.

| The office | |
|-|-|
| `PUT`, `DELETE /people/:name` | `skills`, and `hours?` for Monday to Sunday, by default `[8,8,8,8,8,0,0]` |
| `POST /absences`, `DELETE /absences/:id` | `person?`, `from`, `through`. With no person, the office is closed |
| `PUT`, `DELETE /sources/:name` | `title`, `frequency` (`monthly`, `quarterly` or `yearly`), and `usual_delay_days` after a period's last day |
| `GET`, `PUT /sources/:name/:period` | `status`: `expected` or `arrived` with a `date`, or `unknown` |
| `PUT`, `DELETE /series/:name` | `title`, `first_period`, `last_period?`, `depends_on?` (`series`, `lag_months?`), and `tasks` in order (`name`, `skill`, `hours`, and `inputs?` of `source`, `lag_months?`). It may also have `margin_days`, 0 to 30, and a `regular_day` (`day`, 1 to 31, and `months_after?` the period's last, 1 to 12 and by default 1) |
| `GET /people`, `/absences`, `/sources`, `/series` | What has been entered |
| `GET /plan` | Each unopened release, its date and its tasks. The status is `proposed`, `promised`, `at_risk` (with any `late_input`) or `blocked` (with an `obstacle`). It has `days_in_hand` if it has a date and work left, and a `regular_date` if its series has a regular day |
| `GET /plan/rota` | Who works on what each day, and the `hours_available` to them. Today's are cut short by closing time |
| `GET /plan/offers?through=DATE` | A drafted notice for each proposed date up to that day, as `POST /announcements` takes them |
| `GET /plan/notices` | A drafted notice for each date at risk, as `POST /announcements` takes them |
| `PUT /releases/:series/:period/tasks/:task` | `hours_left`, which is 0 when it's done, and the caller's `hours_today` on it. An earlier day's work comes off `hours_left` alone |
| `GET`, `PUT /releases/:series/:period/draft` | `headline`, `text`, `figures?` (`label`, `value` as text, `unit?`), and the current `revision` unless it's the first save. Returns a new `revision`, or 409 `stale` |

| The chief | |
|-|-|
| `POST /announcements` | `notices`, each with `series`, `period`, `date` (null withdraws it), `reason` (optional the first time) and `was?`, the date that it replaces. All are published, or none |
| `POST`, `DELETE /releases/:series/:period/approval` | The draft's `revision` |

A `reason` has up to 1,000 characters, and a `title` or a `headline` up to 200. At least one of them
has to be a letter or a digit, of any script.

**Which data is blamed.** A date at risk has a `late_input` if data that it waits for, itself or
through the releases that it depends on, is now later than the last plan to keep that date expected,
and later than the announcements counted on. A slip that leaves the data in time for its task
doesn't count. Of several deliveries, it's the first that slipped and is still late. Where late data
and other trouble mix, the order decides. If the data put the date at risk, it's named whatever goes
wrong afterward, unless it turns out to be on time. If something else did, data is named only once
it slips past the day when its task was due to begin.

NOTES.md has the rules that must always hold, and the details of planning, announcing and opening.

## What's proved, and what's only tested

`stet prove` checks the proofs, and `stet test --scripts` runs the tests. Each proof about dates is
about one plan. That the next plan keeps the same dates is only tested. The proofs also take the
server library's word for how it stores rows and signs callers in.

### Proved

- **Nobody is overworked.** The plan books nobody for more hours on a day than they have. Those are
  the person's own day, less what they've reported today, and none when they're away or the office
  is closed. Recording the reports, and working out today's date, is only tested.
- **Every announced date has a plan.** A date is announced only if a plan has the release on that
  very day, and only if all that it depends on have dates that are no later. No other route or job
  can write to the calendar. That a refused announcement is discarded is left to the store, and
  tested.
- **Bulletins open in order.** No bulletin opens before the releases that it depends on at that
  moment.
- **The history is permanent.** No route or job can remove or alter a date or a reason in the
  history, or change a date without a reason.
- **Nothing opens early or unapproved.** A bulletin opens only with the words of an approved draft,
  no sooner than the moment in its latest announcement, and never changes afterward. It's only
  tested that an approval is refused if the draft has changed since the chief read it, and that the
  moment is the office's release time on the announced date.
- **A headline is that of the opened bulletin.** The function that gives a release its `headline`
  gives none until the bulletin has opened, and then gives the bulletin's own. It's only tested that
  the calendar and the notices send what it gives, and that `/bulletins` sends the same.
- **The plan is private.** The public routes can read nothing stored but the calendar and the opened
  bulletins. Apart from `/healthz`, every other route needs a token. This says nothing of how long a
  reply takes, or of what people put in a reason or a title.
- **Only the chief decides.** Only a caller with the chief's role announces a date, approves a draft
  or withdraws an approval. Giving each token its role is only tested.
- **Promises come first.** Within a plan, announced releases get their days first, and work that
  nobody was promised changes none of those days. No margin or regular day changes which promises
  that plan keeps.
- **A stale draft is refused.** The function that saves a draft refuses just when it's given the
  wrong revision, and then changes nothing. It's only tested that every save goes through it, and
  stores the words under a new revision.
- **New wording says something.** Each new reason, title of a series or a source, and headline has a
  letter or a digit. Which characters count as those is only tested.

### Checked at run time

It's proved that these checks are always made, against what the office entered. It isn't proved that
the planner always passes them, and a request fails if it doesn't.

- Each release that has a date in the plan has all its remaining hours booked before that date. Each
  task goes to one person with the skill. It comes after its period, its data, its earlier tasks,
  and the work on the releases that it depends on directly. It isn't proved that every release is in
  the plan.
- An announcement is refused with `no_plan` unless its plan still meets each other date that's
  `promised` at that moment. A date at risk isn't protected, even if all that it lacks is a report
  of an earlier day's work.
- Each proposed date is an open weekday, is no sooner than its regular date, and has its margin in
  hand if it has work left. It's only tested that it's the first such day, and that a release isn't
  blocked needlessly.

### Only tested

Most of these are tried on offices that are drawn at random, as well as on written cases.

- A date that's lost gives way to one that can be kept, and late data breaks no unrelated promise.
- Following the rota loses no date, even if the reports come the next morning or the clocks change.
- Taking back a change restores the dates that it cost.
- The plan and its notices blame the right data, however many deliveries have slipped.
- An announcement, a margin, a regular day or another change to nobody's work costs no date in the
  plans that follow. Margins delay no work.
- New work fits before closing time, and the hours that were given for a promise count until
  midnight.
- The offers and the drafted notices can be sent straight back, and their dates are then promised.
- A date at risk gets its margin again, cut back for the promises that depend on it. Each new date,
  `days_in_hand` and `regular_date` is compared with a slow model.
- No task is planned for today if it follows one that was worked on and finished today.
- The replies of `/plan` and `/plan/rota` show the plan as it is.
- Bulletins do open on time, even after a crash or on a day when the clocks change. One that misses
  its day stays closed.
- The office's work changes nothing in the calendar until the chief announces.
- A drafted reason names no person, and calls a release "behind schedule" only if that's at risk or
  was put off.
- A change to a series can't put the calendar out of order. The check of that order is proved, but
  not that this route makes it.
- Data that earlier builds stored still opens.

## Known limits

### Dates

- The planner is a heuristic, so it may report a risk, or refuse an early date, that a cleverer plan
  would have met. It spends about a second at most on saving dates that are at risk. In tests that's
  enough for three people with a year's dates for 15 monthly series, but an office that has promised
  more may lose a date that could have been kept.
- A drafted notice never gives a weekend or a holiday, even to keep another date. So a finished
  release that has missed its day can put another at risk early. Say that B depends on A, and is
  announced for a Monday that's a holiday. If A still has no new date on the Friday before, its
  notice gives Tuesday, and B is at risk too. The chief gets round that by announcing A for the
  Monday herself, with a reason. Both are then promised for that day.
- A task is known by its name, so a renamed task is a new one with all its hours still to do. That
  can put a date at risk, and stop its bulletin from being approved. Naming it as before restores
  its reports and the date.
- Taking back a change doesn't always restore a date that another has gained from, as when work has
  been reported in between. NOTES.md lists the cases with that rule. Long runs of the drawn tests
  fail for about one office in a thousand. In those that were looked at, a date that had gained gave
  its hours back, data came sooner than was feared after the rota had moved on, or a change could
  have been taking back either of two.
- Hours that a rota gave someone today count until midnight, even if the task has since gone to
  someone else. A date can then look promised for an evening, and be at risk again in the morning.
- Work waits only for the releases that it depends on directly. If C depends on B, which is
  finished, and B depends on A, which isn't, C's work can be planned beside A's. Their dates are
  still in order.
- Each release depends on the one before it in its series, so a period can't be skipped. If
  February's survey never comes, the later months are blocked until a February bulletin is finished.

### Notices

- A notice names the first delivery that slipped and is still late. That may not be the one which
  sets the new date, and may be one that has come but hasn't been marked as arrived.
- If data is put back and then comes sooner than was feared, a date can stay at risk because the
  rota has moved on. Its notice may then name no data.
- Unlike a drafted notice, an offer has no `was`. If the chief sends one that she fetched earlier,
  it can replace a date that she has announced since.

### What anyone in the office can do

- Anyone can remove a series' dependency on another. An approved bulletin that was waiting only for
  that then opens at once, and nothing records why.
- Anyone can change a series' title. The chief's next announcement of a release publishes it, though
  neither the offers nor the notices show it to her.
- Anyone can end a series before a release whose date was withdrawn. That takes the release out of
  the plan, and the calendar goes on saying `withdrawn`.

### Clocks

- The time zones are built in, so a change to the island's clocks needs a new build.
- Changing `TIME_ZONE` or `RELEASE_TIME` doesn't move a moment that's already announced. That
  bulletin still opens at its old `opens_at`, which in the new zone may even be on another day. Its
  day also ends at the old midnight, so one that's approved after that stays closed, even while the
  plan still says `promised`.

### Size, speed and upgrades

- There can be 20 people with 50 skills each, 10,000 absences, 500 sources and 100 series.
- A series has up to 20 dependencies, and 20 tasks of up to 2,000 hours and 10 inputs each. Its
  first period ended at most 36 months ago. A lag is at most 60 months, and a usual delay 730 days.
- A bulletin has up to 200,000 characters and 5,000 figures.
- Once a date has been announced, a report or a change to people, absences, sources or series first
  saves the plan that it replaces. In a small office that takes milliseconds, or up to a second with
  dozens of dates at risk. In the largest that the limits allow, it takes up to two.
- An earlier build can't open data that this one has written, so take a backup before you upgrade.

## Finding your way in the code

src/state.stet has the stored data, and the rules that every change to it has to keep. backlog.stet
turns that data into a problem for the planner in src/planning. saved_plans.stet explains how each
plan starts from an earlier one, and old_data.stet lists what's only there for old data. Tests are
filed by module or by rule, and the helpers that they share are in src/helpers.
