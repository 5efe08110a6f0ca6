# Notes

## Rules that must always hold
1. My receipts, with their corrections and with those for batches, moves and withdrawals, add up to
   the cheapest way to pay for my uses under my present tariff, in whatever order they were reported.
   That comes before speed, so a rolling year may be as slow as README.md says.
2. A new use never costs me more than its single rate, even with the correction that it causes.
3. Each of my uses is paid singly, or lies within the period and coverage of an assumed pass. Those
   passes and the single rates add up to exactly what I was charged.
4. Every assumed pass is listed once, and is one that I could really have bought: it was on sale, at
   the price shown, when its window started, or on the calendar's first date if that's later.
5. A late use is charged what it would have cost on time, and its correction is just the change in
   my later uses' charges. My statement's charges add up to my total.
6. A price change never alters what I'm charged for any use before it takes effect, whenever that use
   is reported.
7. My account can always be resumed from its uses, and that changes nothing that I'm charged.
8. Once my account is moved, its total, statement and receipts are those of an account that had the
   new tariff all along.
9. A withdrawal takes away exactly one of my uses, so I can't have a use refunded more often than it
   was recorded. It never costs me anything, even if my later uses' charges go up.
10. A batch bills me just what its uses would have one by one, and leaves me the same statement charges.
11. A record, a batch, a move or a withdrawal that's refused changes nothing.
12. A move or a withdrawal never alters another account, or a receipt that I already have.

## Other rules
**Uses and withdrawals**
- A use is one instant. A hire or a stay that's charged by the hour is one use for each hour.
- Uses at the same moment are kept in the order that they arrived, and none makes another late. To a
  withdrawal, those that arrived after its use are later uses.
- A withdrawal that's delivered twice takes away two uses, if two match. So a batch of withdrawals needs
  a match for each time that it lists a use.
- A withdrawn use leaves no trace on the account. If it's recorded again, it's a new use.

**Passes**
- A window includes its start and not its end, so a 24-hour pass from 08:00 doesn't cover 08:00 the
  next day.
- A rolling month from a day that the last month doesn't have, such as 31 January, includes the whole
  of that last month.
- A pass of rolling days or months is never assumed to start before the tariff's first date. A
  `:rolling` one may start as little as a microsecond before a change.
- A pass may run past the tariff's last date. It's never discounted for that.
- A pass that can never be used is accepted, and never assumed. That includes a `:fixed` period with no
  windows within the tariff's dates, and a pass that's off sale throughout.
- If several covers are equally cheap, any one of them may be assumed. Assumed passes may overlap,
  and free ones may be listed where fewer would do.

**Clocks**
- If the clocks show a day's starting time twice, the day starts at the first. If they skip it, the day
  starts when it would have without the clock change, so a use just after the jump is in the day before.
- If the clocks skip a whole date, so that two changes take effect together, the later date's holds.

**Refusals**
- A batch of records that has a use outside the calendar's dates is refused as `:outside_tariff`, even
  if its single rates would also overflow.
- A withdrawal that matches no use is refused as `:no_such_use`, even if it's outside the calendar's dates.
- Two changes on one date refuse a tariff even if they agree, or the date is outside the calendar's.
- One `:fixed` window that lasts for no time refuses a tariff, whatever the pass's other windows are.
- A `:fixed` or `:rolling` period needs no dates, so it may reach outside the years 0 to 9999.
- A new kind of refusal may have an error of its own, even if a program that lists every error then
  needs one more line.

**Size**
- An account only has to reach the sizes in README.md. Thousands of higher-level uses within one
  lower-level pass may take seconds and hundreds of megabytes.
