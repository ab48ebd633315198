# Reviews

Bugs 1 to 6 have since been fixed, and 7 is open. The owner has decided that each behavior under
"For the owner to decide" stays.

## 9 January 2027, at 136257e

I ran the built server with its clock shifted, through about 18,000 drawn offices. They had late
data, absences, false alarms, margins, and reports that were partial, late or missing. By hand I
tried strangers, repeats, eight callers at once, kills, an outage over a release day, paging through
144 ties, odd headlines, dates in the years 1 and 9999, and a year's dates for 15 to 60 series.
Nothing panicked, no data was lost, and no bulletin or headline showed before its time.

There are four bugs, and each also shows in a scene, with the background jobs running. The first
needs only a date with nothing in hand and an evening announcement. The other three are rare.

Each case starts with an empty office, on Monday 1 March 2027 at about 08:00, with the default
settings. Bo is alone unless Cy is named, and has the one skill that every task needs. Series A is
named `a`, and so on. Each has just the period 2027-02, and its tasks' hours are in brackets.
"Reports 16/8" means `hours_left` 16 and `hours_today` 8, on the first task. Nothing is reported but
what's listed.

### 1. After 17:00, the chief can announce a date on hours that another date still needs

- Enter A (24) and B (8), and announce A for 4 March. Bo spends Monday on A, as the rota says.
- At 16:50, announcing B for 3 March is refused with `no_plan`. At 17:05, send that again.
- At 17:10, Bo reports 16/8 on A.

**Right:** it's refused at 17:05 too. Bo has only Tuesday and Wednesday, and A needs both. By rules
8 and 11, neither following the rota nor an announcement costs a date, and NOTES.md says that the
hours given for an announced date "count until midnight, since they may be done and not yet
reported".

**Got:** 201, and B is `promised` and in the public calendar. After Bo's report it's `at_risk`, with
a notice that puts it off to 5 March. There was no bad news at all.

At 17:05, before that announcement, A is shown `at_risk`, and `/plan/notices` has a needless
postponement of it to 5 March. NOTES.md's limit of "no more hours than are left before midnight"
allows that much, so its two lines disagree.

### 2. Setting a margin puts an announced date at risk

- Enter A (15), B (12, 13), C (16, 8), D (25, 4, 12), E (16), and F (16, 4, 12), which depends on E.
- Announce A for 15 March, B for the 17th, C for the 24th, D for the 25th, E for the 8th, and F for
  2 April.
- On 9 March at 12:10, Bo reports 4/3 on A, 8/2 on B and 23/2 on D.
- On 10 March at 15:10, B is `promised`, and E and F are `at_risk`. Set A's `margin_days` to 1.

**Right:** B is still `promised`, by rule 15.

**Got:** B is `at_risk`, with a notice that puts it off from 17 March to 5 April, and F is
`promised`. Adding a person who has no skills, in place of the margin, does the same.

### 3. Following the rota loses a date if the report comes the next morning

- Bo and Cy both work. Enter A (4), B (8), C (16, 8) and D (16), and announce them for 2, 3, 7 and
  4 March. Then enter Bo as away from 3 to 5 March. At 16:30, Bo reports 0/4 on A, and Cy 0/8 on B.
- On 2 March at 08:10, D is `promised`, and C is `at_risk`. The rota has just Cy, on D.
- Cy does those eight hours, and reports 8/0 on D on 3 March at 08:10.

**Right:** D is `promised` once the report is in, by rule 8, as it is if Cy reports at 23:30 on the
2nd. It has eight hours left, Cy has all of the 3rd, and nothing else was entered in between. "Work
counts as done only when it's reported" explains a risk before the report, but not after it.

**Got:** D stays `at_risk`, with 9 March in place of the 4th, and C is `promised`.

### 4. An absence that's entered and deleted at once leaves a date lost

- Enter A (12), B (24, 8) and C (24, 4), and announce them for 8, 15 and 20 March. Enter Bo as away
  on 3 and 4 March. He then reports 20/4 on B.
- On 2 March at 08:10, enter him as away from 6 to 9 March.
- At 17:10, enter him as away on 4 and 5 March, and delete that.
- At 19:10, A is `promised`, and B is `at_risk`. Enter him as away from 4 to 6 March, and delete
  that.

**Right:** A is `promised` again, by rule 9. No time has passed, and nothing was reported or
announced.

**Got:** A is `at_risk`, with 16 March in place of the 8th, and B is `promised`. Longer drawn runs
also broke rule 9 in working hours, with an absence, a changed estimate or a skill that was taken
back.

### For the owner to decide

README.md or NOTES.md allows each of these, but it could hurt someone. I saw them all.

- **Should anyone but the chief be able to drop a dependency?** An approved bulletin was waiting, on
  its day, for one that wasn't ready. Bo removed the dependency, it opened at once, and he put the
  dependency back. Nothing in the calendar or the series shows why it opened first.
- **Should the chief see a title before it's public?** Bo renamed a series "Prices (up 9%)". Her
  next announcement published that, though neither the offers nor the notices show a title.
- **Should hours still count once a task has gone to someone else?** Bo was taken off a 16-hour task
  at 08:10, Cy took it, and the next day was then closed. When Cy reported eight hours at 16:50, the
  date became `promised`, on eight hours of Bo's that evening, and its notice went. The next morning
  it was at risk again.
- **Should offers have a `was`, as notices do?** The chief fetched the offer for a withdrawn
  release, announced 20 March by hand, and then sent the offer. It moved the release to 2 March.
- **Should a period be skippable?** If February's survey never comes, every later month of that
  series is `blocked`. The only way on is to finish a February bulletin, and publish it first.
- **Should work wait for indirect dependencies?** C depends on B, and B on A. With B finished and A
  not, C's work is planned for the first of A's five days. The bulletins' dates are still in order.
- **Should a survey be named if it comes sooner than was feared?** One was put back to 6 March, then
  to the 17th, and came on the 6th. The rota had moved on meanwhile, so a date stayed at risk, but
  its notice said only "More time is needed to prepare it."

## 9 January 2027, second review, at 4c55a3a

The code is the same as above, so I looked elsewhere, in the built server with its clock shifted.

- About 15,000 drawn offices went from offer to opening, with corrected reports, edits to series,
  and restarts. Some 1,900 of them had quarters, years, lags and part-timers, in seven time zones,
  and twelve ran for 800 days. Each morning's plan and openings were checked against a model.
- 400 of those began under one of four earlier versions, and were upgraded partway.
- In 12,000 more, good news was entered and then taken back.
- By hand I tried store files that were cut short, damaged, missing, linked or already in use, a
  clock that was ten years out, a change of zone, 100 bulletins of 5,000 figures that open at once,
  odd cursors and bodies, and README.md's tour.

Nothing panicked, no data was lost, nobody was overbooked, and no bulletin opened before its
`opens_at` or out of order. There are three more bugs, which are numbered on from those above, and
whose cases start and are written in the same way.

### 5. A mistake that's corrected at once costs a date

- Bo and Cy both work. Enter A (24), B (8) and C (8), and send the offers back. That announces B for
  2 March, C for the 3rd and A for the 4th, and all are `promised`.
- Bo reports 0/8 on A by mistake, and corrects it to 24/0 straight away.

**Right:** all three are `promised`. The work, the hours and the dates are just what they were a
moment ago, and the service's own rota met them. Rule 9 speaks only of bad news, and README.md says
that the planner may miss a cleverer plan. But this plan is one that it had, and no date gains by
the loss, so I don't think that an owner could want it.

**Got:** A is `at_risk`, with a notice that puts it off to 5 March: "More time is needed to prepare
it." Today's rota now has Bo on C. If he follows it, A is lost for real.

This happened in 96 of the 12,000 offices, each with all its dates promised. Besides a report, these
do it too:
- **Renaming a task.** In that office, just give A's task another name.
- **Marking data as arrived, and setting it back.** Bo and Cy have A (8), B (24) and C (8), which
  all need a source with a usual delay of 3 days. Send the offers back. Mark 2027-02 as arrived
  today, and then as expected on 3 March again. B goes from 9 March to the 10th.
- **Deleting an absence, and entering it again.** Bo and Cy have A (24), B (24, 24) and C (4), and
  Bo is away on 2 and 3 March. Send the offers back, delete the absence, and enter the same one. B
  goes from 11 March to the 12th.

### 6. A late survey isn't named if eight other deliveries were marked a day late

- Enter the monthly sources X, Y and Z, each with a usual delay of 3 days. Enter A (8) with just the
  period 2026-Q4, and a task that needs all three. Announce it for 3 March.
- On 2 March at 08:10, enter Z's 2026-12 as expected on 19 March.
- Mark the other eight deliveries as having arrived on 1 March, the day that the plan counted on.

**Right:** A's `late_input` is Z for 2026-12, and its notice says "The data from Z for 2026-12 is
late", by rule 10. Nothing else has gone wrong. That's the answer if the task needs only Y and Z.

**Got:** A is `at_risk` until 23 March with no `late_input`, and its public notice says "More time
is needed to prepare it." On 5 March that's "It wasn't ready on the announced date." So the office
takes the blame for a late survey. A yearly series with one monthly source does the same, if eight
of its months were still unmarked when December slipped.

### 7. A finished bulletin is put at risk days early, if its date is on a weekend or a holiday

- Enter A (8), and B (8), which depends on A. Bo reports 0/0 on both. Announce A for 3 March, and B
  for Monday the 8th. Approve B's draft, and then close the office on the 8th.
- A isn't approved, and misses its day. On Thursday 4 March, it's `at_risk`, and B is `promised`.
- Enter nothing more, and look again on Friday the 5th at 08:10.

**Right:** B is still `promised`, by rule 8, whose exception begins only when B is due. No work is
left, and the date can be kept: that Friday, announcing A for the 8th is accepted, B is `promised`
again, and both open on the 8th once A is approved.

**Got:** B is `at_risk`, and the drafted notices put off both to 9 March. The same happens with no
closure if B is announced for Sunday the 7th. It showed in only two drawn offices.

### For the owner to decide

I saw each of these. They look deliberate, but could hurt someone.

- **Should announced dates follow a corrected `TIME_ZONE`?** Two were announced for 3 March under
  the default, UTC, and the zone was then set to Pacific/Pago_Pago. The approved one was open by
  22:10 on 2 March, local time. The other was approved at 14:00 on the 3rd and stayed closed, while
  the plan said `promised` and drafted no notice. Neither README.md nor NOTES.md warns of this.
- **Should a renamed task keep its reports?** A finished release went back to its full 16 hours. Its
  date was then at risk, and approval was refused as `unfinished`.
- **Should a notice name the data that sets the new date?** In bug 6, until the eight are marked,
  it says that X for 2026-10 is late. That had come, and nobody had marked it. The three weeks'
  delay was all Z's. README.md says that the first to slip is named.
- **Should `last_period` be able to leave out a withdrawn release?** NOTES.md says that an announced
  release can't be canceled. But once its date is withdrawn, ending the series before it takes it
  out of the plan, and anyone in the office may do that. The calendar goes on saying `withdrawn`.
