# Reviews

## 9 January 2027, at 136257e

I ran the built server with its clock shifted, through about 18,000 drawn offices. They had late
data, absences, false alarms, margins, and reports that were partial, late or missing. By hand I
tried strangers, repeats, eight callers at once, kills, an outage over a release day, paging through
144 ties, odd headlines, dates in the years 1 and 9999, and a year's dates for 15 to 60 series.
Nothing panicked, no data was lost, and no bulletin or headline showed before its time.

There are four bugs, and each also shows in a scene, with the background jobs running. The first
needs only a date with nothing in hand and an evening announcement. The other three are rare.

Each case starts with an empty office, on Monday 1 March 2027 at about 08:00, with the default
settings. Bo is alone unless Cy is named, and has the one skill that every task needs. Series A is
named `a`, and so on. Each has just the period 2027-02, and its tasks' hours are in brackets.
"Reports 16/8" means `hours_left` 16 and `hours_today` 8, on the first task. Nothing is reported but
what's listed.

### 1. After 17:00, the chief can announce a date on hours that another date still needs

- Enter A (24) and B (8), and announce A for 4 March. Bo spends Monday on A, as the rota says.
- At 16:50, announcing B for 3 March is refused with `no_plan`. At 17:05, send that again.
- At 17:10, Bo reports 16/8 on A.

**Right:** it's refused at 17:05 too. Bo has only Tuesday and Wednesday, and A needs both. By rules
8 and 11, neither following the rota nor an announcement costs a date, and NOTES.md says that the
hours given for an announced date "count until midnight, since they may be done and not yet
reported".

**Got:** 201, and B is `promised` and in the public calendar. After Bo's report it's `at_risk`, with
a notice that puts it off to 5 March. There was no bad news at all.

At 17:05, before that announcement, A is shown `at_risk`, and `/plan/notices` has a needless
postponement of it to 5 March. NOTES.md's limit of "no more hours than are left before midnight"
allows that much, so its two lines disagree.

### 2. Setting a margin puts an announced date at risk

- Enter A (15), B (12, 13), C (16, 8), D (25, 4, 12), E (16), and F (16, 4, 12), which depends on E.
- Announce A for 15 March, B for the 17th, C for the 24th, D for the 25th, E for the 8th, and F for
  2 April.
- On 9 March at 12:10, Bo reports 4/3 on A, 8/2 on B and 23/2 on D.
- On 10 March at 15:10, B is `promised`, and E and F are `at_risk`. Set A's `margin_days` to 1.

**Right:** B is still `promised`, by rule 15.

**Got:** B is `at_risk`, with a notice that puts it off from 17 March to 5 April, and F is
`promised`. Adding a person who has no skills, in place of the margin, does the same.

### 3. Following the rota loses a date if the report comes the next morning

- Bo and Cy both work. Enter A (4), B (8), C (16, 8) and D (16), and announce them for 2, 3, 7 and
  4 March. Then enter Bo as away from 3 to 5 March. At 16:30, Bo reports 0/4 on A, and Cy 0/8 on B.
- On 2 March at 08:10, D is `promised`, and C is `at_risk`. The rota has just Cy, on D.
- Cy does those eight hours, and reports 8/0 on D on 3 March at 08:10.

**Right:** D is `promised` once the report is in, by rule 8, as it is if Cy reports at 23:30 on the
2nd. It has eight hours left, Cy has all of the 3rd, and nothing else was entered in between. "Work
counts as done only when it's reported" explains a risk before the report, but not after it.

**Got:** D stays `at_risk`, with 9 March in place of the 4th, and C is `promised`.

### 4. An absence that's entered and deleted at once leaves a date lost

- Enter A (12), B (24, 8) and C (24, 4), and announce them for 8, 15 and 20 March. Enter Bo as away
  on 3 and 4 March. He then reports 20/4 on B.
- On 2 March at 08:10, enter him as away from 6 to 9 March.
- At 17:10, enter him as away on 4 and 5 March, and delete that.
- At 19:10, A is `promised`, and B is `at_risk`. Enter him as away from 4 to 6 March, and delete
  that.

**Right:** A is `promised` again, by rule 9. No time has passed, and nothing was reported or
announced.

**Got:** A is `at_risk`, with 16 March in place of the 8th, and B is `promised`. Longer drawn runs
also broke rule 9 in working hours, with an absence, a changed estimate or a skill that was taken
back.

### For the owner to decide

README.md or NOTES.md allows each of these, but it could hurt someone. I saw them all.

- **Should anyone but the chief be able to drop a dependency?** An approved bulletin was waiting, on
  its day, for one that wasn't ready. Bo removed the dependency, it opened at once, and he put the
  dependency back. Nothing in the calendar or the series shows why it opened first.
- **Should the chief see a title before it's public?** Bo renamed a series "Prices (up 9%)". Her
  next announcement published that, though neither the offers nor the notices show a title.
- **Should hours still count once a task has gone to someone else?** Bo was taken off a 16-hour task
  at 08:10, Cy took it, and the next day was then closed. When Cy reported eight hours at 16:50, the
  date became `promised`, on eight hours of Bo's that evening, and its notice went. The next morning
  it was at risk again.
- **Should offers have a `was`, as notices do?** The chief fetched the offer for a withdrawn
  release, announced 20 March by hand, and then sent the offer. It moved the release to 2 March.
- **Should a period be skippable?** If February's survey never comes, every later month of that
  series is `blocked`. The only way on is to finish a February bulletin, and publish it first.
- **Should work wait for indirect dependencies?** C depends on B, and B on A. With B finished and A
  not, C's work is planned for the first of A's five days. The bulletins' dates are still in order.
- **Should a survey be named if it comes sooner than was feared?** One was put back to 6 March, then
  to the 17th, and came on the 6th. The rota had moved on meanwhile, so a date stayed at risk, but
  its notice said only "More time is needed to prepare it."
