# Notes

## Open questions

- **Can an open bulletin be corrected, or an announced one canceled?** The spec has neither. An open
  bulletin never changes. The chief can withdraw a date, with a reason, and a period that has no
  figures gets a bulletin that says so.
- **What happens to a bulletin that isn't ready on its day?** It stays closed until the chief
  announces another date. Opening it late would change the date with no reason on record.

## Rules that must always hold

1. A date is offered or announced only with a plan that gives nobody more than a day's work per day.
2. No bulletin opens before the releases it depends on.
3. Every announced date stays in the public history, with a reason for each change.
4. The public sees a bulletin only as the chief approved it, and never before its announced time.
   It never sees the work plan.
5. Only the chief announces a date or approves a bulletin.
6. A promise is never broken to make room for work that nobody was promised.
