# Notes

## Open questions
- **Is it acceptable that a year of hourly hire is still slow under a rolling year?** With calendar years
  it takes 0.2 s and 30 MB, but with `:rolling_months(12)` it takes 45 s and 2.1 GB. Such a pass can start
  anywhere, so the search keeps an answer for every start. The exact total comes first, so that stands.

## Rules that must always hold
1. My receipts, with their corrections and with those for batches, moves and withdrawals, add up to
   the cheapest way to pay for my uses under my present tariff: no mix of passes and single rates
   would have cost less. That comes before speed.
2. The order in which my uses were reported makes no difference to that total.
3. A new use never costs me more than its single rate, even with the correction that it causes.
4. Each of my uses is paid singly, or lies within the period and coverage of an assumed pass.
5. The passes assumed are ones that I could really have bought, none is listed twice, and they and the
   single rates add up to exactly what I was charged.
6. A record, a batch, a move or a withdrawal that's refused changes nothing.
7. A late use is charged what it would have cost on time, and its correction is just the change in
   my later uses' charges. My statement's charges add up to my total.
8. My account can always be resumed from its uses, and that changes nothing that I'm charged.
9. A price change never alters what I'm charged for any use before it takes effect, whenever that use
   is reported.
10. Every assumed pass was on sale, at the price shown, when its window started. A window that starts
    before the calendar's first date goes by that first date.
11. Once my account is moved, its total, statement and receipts are those of an account that had the
    new tariff all along. Other accounts, and the receipts that I already have, stay as they were.
12. A withdrawal takes away exactly one of my uses, so I can't have a use refunded more often than it
    was recorded. Other accounts, and the receipts that I already have, stay as they were.
13. Withdrawing a use never costs me anything, even if my later uses' charges go up.
14. A batch bills me just what its uses would have one by one, and leaves me the same statement charges.

## Other rules
- A late use is *charged* what it would have cost on time, and its *correction* is the change in what
  the uses after it should have cost. That's usually a refund, but it can be a further charge.
- Each use carries its own single rate, which no price change or move alters. A tariff has only passes.
- A use is one instant. A hire or a stay that's charged by the hour is one use for each hour.
- A record that's delivered twice is two uses, until the caller withdraws one. A withdrawal that's
  delivered twice takes away two uses, if two match.
- A withdrawal names a use, however old, by its exact time, level and single rate. Of several that
  match, it takes the one that was recorded last. The others keep their order.
- A withdrawal's receipt has a charge of 0, and its correction is the new total less the old. That
  refunds the use's charge on the statement just beforehand, which it shows as `withdrawn_charge`, and
  bills any change in the charges of the uses after it, including those at the same moment.
- A batch of records that has a use outside the calendar's dates is refused as `:outside_tariff`, even
  if its single rates would also overflow.
- A batch of withdrawals needs a match for each time that it lists a use.
- A withdrawal that matches no use is refused as `:no_such_use`, naming the time that it gave, even if
  that's outside the calendar's dates.
- A withdrawn use leaves no trace on the account. If it's recorded again, it's a new use.
- A new kind of refusal may have an error of its own, even if a program that lists every error then
  needs one more line.
- A change takes effect when its day starts on the tariff's calendar, and holds until the pass's next
  change. If the clocks skip a whole date, so that two take effect together, the later date's holds.
- A pass that has started runs its whole length, and may be assumed to start before its first use. A
  `:rolling` one may start as little as a microsecond before a change.
- A tariff is refused, naming the pass, if that pass has two changes on one date, even if they agree
  or the date is outside the calendar's.
- A move's receipt has a charge of 0, and its correction is the new total less the old. A move is
  refused, naming the earliest, if any of the account's uses is outside the new calendar's dates.
- Resuming gives no receipt, even under another tariff. To bill the difference, resume under the tariff
  that the account was last billed by, and then move it.
- A window includes its start and not its end, so a 24-hour pass from 08:00 doesn't cover 08:00 the
  next day.
- If several covers are equally cheap, any one of them may be assumed. Assumed passes may overlap,
  and free ones may be listed where fewer would do.
- Uses at the same moment are kept in the order that they arrived, and none makes another late.
- A rolling month from a day that the last month doesn't have, such as 31 January, includes the whole
  of that last month.
- If the clocks show a day's starting time twice, the day starts at the first. If they skip it, the day
  starts when it would have without the clock change, so a use just after the jump is in the day before.
- A pass of rolling days or months is never assumed to start before the tariff's first date.
- A pass may run past the tariff's last date. It's never discounted for that.
- A use above the level of every pass is paid singly.
- A pass that can never be used is accepted, and never assumed. That includes a `:fixed` period with no
  windows within the tariff's dates, and a pass that's off sale throughout.
- A tariff is refused if a pass's period, or any one of its `:fixed` windows, lasts for no time.
- A tariff is refused if a period of days, weeks, months or years reaches outside the years 0 to 9999.
  A `:fixed` or `:rolling` period needs no dates, and may.
- An account only has to reach the sizes in README.md. Thousands of higher-level uses within one
  lower-level pass may take seconds and hundreds of megabytes. Under a rolling year, that only holds up to
  about 4,400 uses in the year, and 8,760 take 45 s and 2.1 GB. README.md says why.
- Ten years of commuting, with every price changing yearly, take at most three times as long as with
  no changes.
- A withdrawal takes about as long as reporting that use late would. It also has to price again any
  uses at the same moment that were recorded after it, which a late record doesn't.
- A batch takes about as long as one rebuild of the account, at most.
