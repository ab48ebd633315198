# Release calendar

An HTTP service that publishes a tiny statistics office's release calendar and bulletins. The office
enters its recurring tasks, skills, absences and expected data, and the service builds a private
work plan with proposed dates, which can keep to a regular day of the month and leave some days in
hand. The chief announces dates and approves bulletins, which open on schedule. When data is late,
the plan is revised to keep what promises it can, and a public notice is drafted for each of the
rest.

## Running it

    stet build
    CHIEF_TOKENS=ann:[REDACTED] STAFF_TOKENS=bo:bo-0123456789abcdef tmp/main

| Setting | What it is | Default |
|-|-|-|
| `CHIEF_TOKENS`, `STAFF_TOKENS` | `name:token` pairs, separated by commas. Use long random tokens, and the names that are in `/people` | Required |
| `TIME_ZONE` | The office's zone, such as `Pacific/Apia` | UTC |
| `RELEASE_TIME` | When bulletins open on their day | 09:00 |
| `CLOSING_TIME` | When the working day ends, in the office's zone | 17:00 |
| `HOST`, `PORT`, `DATA` | Where it listens, and the folder for its data | 127.0.0.1, 8080, data |

Changing `TIME_ZONE` or `RELEASE_TIME` doesn't move a moment that's already announced. That bulletin
still opens at its old `opens_at`, which in the new zone may even be on another day.

## A tour

This uses curl and GNU date. It sets up one monthly bulletin, for the 20th of the next month and
with three days in hand, and looks at the plan.

    ann() { path=$1; shift; curl -s -H 'Authorization: Bearer [REDACTED]' "127.0.0.1:8080$path" "$@"; echo; }
    month=$(date +%Y-%m)
    ann /people/bo -X PUT --json '{"skills": ["prices"]}'
    ann /sources/prices -X PUT --json '{"title": "Price survey", "frequency": "monthly", "usual_delay_days": 5}'
    ann /series/cpi -X PUT --json '{"title": "Consumer prices", "first_period": "'$month'",
      "margin_days": 3, "regular_day": {"day": 20}, "tasks":
      [{"name": "compile", "skill": "prices", "hours": 16, "inputs": [{"source": "prices"}]}]}'
    ann /plan

The chief announces the date that's on offer. Then the survey is late, so she reviews the drafted
notice and sends it.

    ann "/plan/offers?through=$(date -d "$month-01 +2 months" +%F)" | tee offers.json
    ann /announcements --json @offers.json
    ann /sources/prices/$month -X PUT --json '{"status": "expected", "date": "'$(date -d "$month-25 +1 month" +%F)'"}'
    ann /plan/notices | tee notices.json
    ann /announcements --json @notices.json
    curl -s 127.0.0.1:8080/calendar

## Routes

A *series* is a recurring bulletin, with one *release* for each period: `2027-03`, `2027-Q1` or
`2027`. Bodies are JSON, and `?` marks a field that may be left out. An error has a code in `error`
and a `message`.

| Anyone | |
|-|-|
| `GET /calendar?from=DATE`, `GET /calendar/:series/:period` | Announced releases, each with its history of dates and reasons. The status is `scheduled`, `published`, `overdue` or `withdrawn` |
| `GET /notices` | The releases whose dates have changed, latest change first |
| `GET /bulletins`, `GET /bulletins/:series/:period` | The bulletins that have opened |

Those lists take `limit`, and `cursor` from the last page's `next`.

In the calendar and the notices, a release has its series' `title` and a `headline`. That's the
headline of its bulletin, exactly as the chief approved it. It's null until the bulletin opens, even
if it's already approved, and with a token or without.

| The office | |
|-|-|
| `PUT`, `DELETE /people/:name` | `skills`, and `hours?` for Monday to Sunday, by default `[8,8,8,8,8,0,0]` |
| `POST /absences`, `DELETE /absences/:id` | `person?`, `from`, `through`. With no person, the office is closed |
| `PUT`, `DELETE /sources/:name` | `title`, `frequency` (`monthly`, `quarterly` or `yearly`), and `usual_delay_days` after a period's last day |
| `GET`, `PUT /sources/:name/:period` | `status`: `expected` or `arrived` with a `date`, or `unknown` |
| `PUT`, `DELETE /series/:name` | `title`, `first_period`, `last_period?`, `depends_on?` (`series`, `lag_months?`), and `tasks` in order (`name`, `skill`, `hours`, and `inputs?` of `source`, `lag_months?`). It may also have `margin_days`, 0 to 30, and a `regular_day` (`day`, 1 to 31, and `months_after?` the period's last, 1 to 12 and by default 1) |
| `GET /people`, `/absences`, `/sources`, `/series` | What has been entered |
| `GET /plan` | Each unopened release, its date and its tasks. The status is `proposed`, `promised`, `at_risk` (with any `late_input`) or `blocked` (with an `obstacle`). It has `days_in_hand` if it has a date and work left, and a `regular_date` if its series has a regular day |
| `GET /plan/rota` | Who works on what each day, and the `hours_available` to them. Today's are cut short by closing time |
| `GET /plan/offers?through=DATE` | A drafted notice for each proposed date up to that day, as `POST /announcements` takes them |
| `GET /plan/notices` | A drafted notice for each date at risk, as `POST /announcements` takes them |
| `PUT /releases/:series/:period/tasks/:task` | `hours_left`, which is 0 when it's done, and the caller's `hours_today` on it. An earlier day's work comes off `hours_left` alone |
| `GET`, `PUT /releases/:series/:period/draft` | `headline`, `text`, `figures?` (`label`, `value` as text, `unit?`), and the current `revision` unless it's the first save. Returns a new `revision`, or 409 `stale` |

| The chief | |
|-|-|
| `POST /announcements` | `notices`, each with `series`, `period`, `date` (null withdraws it), `reason` (optional the first time) and `was?`, the date that it replaces. All are published, or none |
| `POST`, `DELETE /releases/:series/:period/approval` | The draft's `revision` |

A `reason` has up to 1,000 characters, and a `title` or a `headline` up to 200. At least one of them
has to be a letter or a digit, of any script.

A task is known by its name. So a renamed task is a new one, with no reports, and has all its hours
still to do.

**Which data is blamed.** A date at risk has a `late_input` if data that it waits for, itself or
through the releases that it depends on, is now later than the last plan to keep that date expected,
and later than the announcements counted on. A slip that leaves the data in time for its task
doesn't count. Of several deliveries, it's the first that slipped and is still late. Where late data
and other trouble mix, the order decides. If the data put the date at risk, it's named whatever goes
wrong afterward, unless it turns out to be on time. If something else did, data is named only once
it slips past the day when its task was due to begin.

NOTES.md has the rules for planning, for choosing dates and for opening, and the limits.

## What's proved, and what isn't

The numbers are those of the rules in NOTES.md. The proofs about dates are each about one plan. None
says that the next plan keeps the same dates, and bug 7 in REVIEWS.md is a case in which it doesn't,
against rule 8.

**Proved:**
- (1) The plan books nobody for more hours on a day than they have. Those are the person's own day,
  less what they've reported today, and none when they're away or the office is closed. Recording
  the reports, and working out today's date, is only tested.
- (1) A date is announced only if a plan has the release on that very day, and only if all that it
  depends on have dates that are no later. No other route or job can write to the calendar. That a
  refused announcement is discarded is left to the store, and tested.
- (2) No bulletin opens before the releases that it depends on at that moment. Anyone in the office
  can remove a dependency on another series, and the bulletin then stops waiting for it.
- (3) No route or job can remove or alter a date or a reason in the history, or change a date
  without a reason. Each new reason has a letter or a digit.
- No route or job can give a series or a source a new title, or a draft a new headline, that has no
  letter or digit. Which characters count as those, here and in a reason, is only tested.
- (4) A bulletin opens only with the words of an approved draft, no sooner than the moment in its
  latest announcement, and never changes afterward. Two things are only tested: that an approval is
  refused if the draft has changed since the chief read it, and that the moment is the office's
  release time on the announced date.
- (4) The public routes can read nothing stored but the calendar and the opened bulletins. Apart
  from `/healthz`, every other route needs a token. This says nothing of how long a reply takes, or
  of what people put in a reason or a title. An announcement publishes the series' title, which
  anyone in the office can change.
- (5) Only a caller with the chief's role announces a date, approves a draft or withdraws an
  approval. Giving each token its role is only tested.
- (6) Within a plan, announced releases get their days first, and work that nobody was promised
  changes none of those days.
- (12) The function that saves a draft refuses just when it's given the wrong revision, and then
  changes nothing. That a save goes through it, and stores the words under a new revision, is only
  tested.
- (15) Within a plan, no margin or regular day changes which promises are kept.
- (17, 18) The function that gives a release its `headline` gives that of its opened bulletin, and
  none if it hasn't opened. By (4), those are the approved words, and they never change. That the
  three routes send what it gives, and that `/bulletins` sends the same, is only tested.

**Checked at run time.** It's proved that these checks are always made, against what the office
entered. It isn't proved that the planner always passes them, and a request fails if it doesn't.
- (1) Each release that has a date in the plan has all its remaining hours booked before that date.
  Each task goes to one person with the skill. It comes after its period, its data, its earlier
  tasks, and the work on the releases that it depends on directly. It isn't proved that every
  release is in the plan.
- (11) An announcement is refused with `no_plan` unless its plan still meets each other date that's
  `promised` at that moment. A date at risk isn't protected, even if all that it lacks is a report
  of an earlier day's work.
- (14) Each proposed date is an open weekday, is no sooner than its regular date, and has its margin
  in hand if it has work left. That it's the first such day, and that a release isn't blocked
  needlessly, is only tested.

**Only tested,** and those tests miss that bug:
- (7 to 10) A lost date gives way to one that can be kept. Following the rota, or taking back a
  change, loses no date, even if the reports come the next morning. The right data is blamed in the
  plan and its notices, however many deliveries have slipped. These are tried on drawn offices, and
  some on weeks in which the clocks change too.
- (11, 15) An announcement, a margin, a regular day or another change to nobody's work costs no date
  in the plans that follow.
- (13) New work fits before closing time, and the hours that were given for a promise count until
  midnight. This is tried at each hour of drawn days.
- (16) The offers and the drafted notices can be sent straight back, and their dates are then
  promised. This is tried through the days of drawn offices.
- A date at risk gets its margin again, cut back for the promises that depend on it. On drawn
  offices, each new date, `days_in_hand` and `regular_date` is compared with a slow model.
- Late data breaks no unrelated promise, and margins delay no work.
- No task is planned for today if it follows one that was worked on and finished today.
- The replies of `/plan` and `/plan/rota` show the plan as it is.
- Bulletins do open on time, even after a crash or on a day when the clocks change. One that misses
  its day stays closed.
- The office's work changes nothing in the calendar until the chief announces, and a drafted reason
  names no person. It calls a release "behind schedule" only if that's at risk or was put off.
- A change to a series can't put the calendar out of order. The test of that order is proved, but
  not that this route makes it.

Long runs of the drawn tests fail for about one office in a thousand. In those that were looked at,
a date that had gained gave its hours back, data came sooner than was feared after the rota had
moved on, or a change could have been taking back either of two.

The proofs take the server library's word for how it stores rows and signs callers in.

The planner is a heuristic, so it may report a risk, or refuse an early date, that a cleverer plan
would have met. When several dates are at risk, it first gives up those that couldn't be met even
with the whole office free, and then tries to save each of the rest in turn, earliest first. Those
tries are limited to about a second's work. In tests that's enough for three people with a year's
dates for 15 monthly series, but an office that has promised more may run out, and then lose a date
that rule 7 would have kept. It also remembers fewer plans to go back to when a change is taken back
(NOTES.md).

Once a date has been announced, a report or a change to people, absences, sources or series first
saves the plan that it replaces. In a small office that takes milliseconds, or up to a second with
dozens of dates at risk. In the largest that the limits allow, it's up to two.
