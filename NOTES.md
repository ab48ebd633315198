# Notes

## Rules that must always hold

1. A date is offered or announced only with a plan that gives nobody more than a day's work per day.
   A day's work is at most eight hours.
2. No bulletin opens before the releases it depends on. So a release can have a date only while all
   of those have dates that are no later, and an announcement or a change to a series that would
   break that is refused.
3. Every announced date stays in the public history, with a reason for each change.
4. The public sees a bulletin only as the chief approved it, and never before its announced time.
   That goes for its headline in the calendar too, which is word for word the one in
   `GET /bulletins`. An opened bulletin never changes. The public never sees the work plan.
5. Only the chief announces a date, approves a bulletin or withdraws an approval.
6. A promise is never broken to make room for work that nobody was promised.
7. A date that's lost anyway never takes the hours that would still keep another, unless the other
   depends on it. The tries for saving dates are limited, so a very busy office may run out of them.
8. Following the rota, with no new bad news, never loses a date that the plan was keeping. Its limit
   is that a drafted notice never gives a weekend or a holiday, even to keep another date. So if a
   release has missed its day, and the next open weekday is after the date of one that depends on
   it, that one is at risk too, by rule 2.
9. Any change that's taken back, good news or bad, before any work or announcement has followed from
   it, restores every date, even if another date had gained its hours. A missing report is bad news,
   which the late report takes back. These are the rule's limits:
   - Work has followed once someone reports more `hours_today`, unless that's corrected back the
     same day. A late report, which changes only `hours_left`, doesn't count.
   - A date that gained keeps its hours once work or an announcement has followed. So it does if the
     data is only less late than was feared, or if none of the lost hours have come back.
   - Hours that have passed, and were on none of today's rotas, aren't restored.
   - If other bad news still stands, a date is restored if it has all its own hours back.
   - If other changes stand, and one could be taking back either of two, it takes back the one whose
     plan differs least from the office as it now is. The other's dates may then stay at risk.
   - Up to eight losses in a row can be undone. A change that has cost no date can be undone after
     up to 15 others to the promised work or to today's rota. Beyond that, a date that gained may
     keep its hours.
   - A very large office, with thousands of promised tasks or dozens of dates at risk, can undo just
     two losses, the first and the latest. There a change that cost no date can be undone after 3
     others.
10. Every date that late data alone puts at risk says which data it was, while it's at risk. One
    late delivery can't hide another, since a slip in the releases that such a date depends on is
    judged by when their tasks were due to begin before it was at risk. Margins play no part in
    what's blamed.
11. An announcement never puts at risk another date that the plan was keeping, whether it gives a
    first date, moves one in either direction or withdraws one.
12. No save replaces a draft that its sender hasn't seen.
13. No date counts on newly given work that would run past closing time. Until midnight, a date
    never becomes at risk just because the office has closed or today's rota isn't yet reported.
    - Hours that any of today's rotas has given someone for an announced date count in full until
      midnight, since they may be done already. They belong to that person and that task. Those of
      different rotas don't add up to more than there was time for.
    - Anyone's other hours today fit, as whole hours, between now and closing time. They also leave
      time for hours that were given too recently to be done, so four that are given at 12:10 don't
      become eight in the next plan.
    - The rota at midnight gives announced work a whole day, even if the office closes before 08:00.
      A closing time of 00:00 is the start of the day, and not its end.
14. No date is proposed before its regular date, or with less than its margin in hand. It's the
    first open weekday after the work that meets both, and is no sooner than tomorrow or than the
    plan's dates for the releases that it depends on.
15. No margin or regular day, whenever it's set or changed, puts an announced date at risk, so a
    date stays promised even with nothing in hand. Nor does any other change that affects nobody's
    work put one at risk.
16. The offers, or the drafted notices, sent straight back are accepted, and each date in them is
    then promised.

## Other rules

Dependencies:
- A release needs the periods of a source or a series that end within its own, moved back by
  `lag_months`, or else the last that ended before. So a quarter needs three months, and February
  needs Q4.
- It doesn't wait for a period that the other series doesn't cover.
- Series may depend on each other in a circle only if it has a lag.

Planning:
- The plan has each unopened release whose period ends within 12 months, and looks three years ahead
  for working time.
- Work on a release begins once its period is over, and on a later day than any work on those that
  it depends on.
- One person does all that's left of a task, and the next task begins on a later day, even if this
  one is reported finished early in the day. So enter small steps as one task. The chief's review
  takes no time unless it's entered as a task.
- Work counts as done only when it's reported.
- Data can be used the day after it's expected, or on the day that it's marked as arrived. Overdue
  data is assumed to come today, so its dates slip a day at a time until someone enters a new one.
- Of the releases with no promise, the one that's wanted first gets the first pick of the hours. A
  release is wanted by its regular date, or with none by the last day of the next period.
- No series ranks above another. Of two dates that need the same hours, the one that they were set
  aside for keeps them if it can use them, and the chief can postpone it to free them.
- Each plan starts from the last one. If a day has had several rotas, it starts from the last that
  fits the hours which people reported, so they may go on with the one that they read earlier. The
  latest rota is used if it keeps the same dates and more.

Dates:
- A release's days in hand are the open weekdays after its last planned work and before its date.
  One person's absence doesn't reduce them. A release with no work left needs none.
- Its regular date is the first open weekday on or after its series' regular day, even if that has
  passed. A shorter month uses its last day. If the office never opens again, the plan shows none.
- Margins delay no work, so they don't add up along a chain.
- A date at risk gets a new one in the same way as a proposed date, but ignores its regular date. If
  a release that's still promised depends on it, however indirectly, the new date is cut back as
  needed, to the last open weekday that's no later than that promise.
- A release whose date would be beyond the plan's three years has none, and like any that's blocked
  it takes no hours. If it's at risk, its drafted notice withdraws the old date.

Announcing:
- The chief may announce any day after today that a plan can meet, even a weekend. The soonest date
  that a `no_plan` refusal names leaves no margin.
- Offers are in order of date, series name and period. A first date has no reason, and one that
  follows a withdrawal has "A new date has been set."
- An empty list of notices is accepted, and doesn't count as an announcement.
- A letter that's invisible, such as the Hangul filler, doesn't count as one in a reason, a title
  or a headline.
- A title or a headline that was stored with no letter or digit can still be announced, approved and
  opened. The next save of its series, source or draft has to mend it.
- A drafted reason names the release that's in the way only if it's "behind schedule". That means
  that it's at risk too, or has ever had its date put off or withdrawn.
- Once a series has been in the calendar, it can't be deleted and its first period is fixed.
  `last_period` ends it, but can't leave out a release that has a date. So an announced release
  can't be canceled, though the chief can withdraw its date.

Opening:
- Approval needs every task finished. An approved draft can't change until the chief withdraws that.
- A save is refused as `approved` or `published` before it's refused as `stale`.
- Deleting a series deletes its drafts, and is refused while one of them is approved.
- If the clocks repeat the release time, it's the second one. If they skip it, it's as much later as
  they jump, or as much earlier if later would be on the next day. So it is with closing time.
- A bulletin that becomes ready later on its announced day opens at once. After that day, it needs a
  new date.
- Bulletins that were ready while the server was down open when it's back.
