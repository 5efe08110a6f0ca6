# Notes

## Open questions
SPEC.md is a brief, so these were decided here. The owner may want another answer.

- **What is a correction?** One more use can never make the cheapest cover cheaper, so a late record
  never leaves the customer with a net refund. Here a late use is *charged* what it would have cost
  had it come on time, and the *correction* is the change in what the uses after it should have cost.
  That is usually a refund, but it can be a further charge. The two together stay within the late
  use's single rate.
- **Where do single rates come from?** Each use carries its own, so that peak fares and metered
  amounts need no table here. The tariff holds only the passes.
- **Does a use have a length?** No, it's one instant. A hire or a stay that's charged by the hour is
  one use for each hour.
- **What if a record is delivered twice?** It's two uses, since two real ones can look the same.
  The caller has to drop repeats.
- **What happens when prices change, or a tariff ends?** Nothing carries over. With a new account for
  the new tariff, a week or a year that spans the change can be charged a pass in each. Resuming the
  old uses under a new tariff reprices them, and no receipt bills or refunds the difference. The
  alternative is a price for each of a pass's dates, within one tariff.
- **When does a day start if the clocks skip its starting time?** When it would have without the
  change. If days start at 01:30 and the clocks jump from 01:00 to 02:00, a use at 02:10 belongs to the
  day before, and may need a second day pass. The alternative is to start the day at the jump.
- **Should a free pass be assumed only where it's needed?** Any cheapest cover will do, so four weeks
  may list 22 overlapping free 7-day passes where 4 would be enough. No amount is affected. The
  alternative is to assume the fewest passes when covers tie.
- **Is a pass that can never be used a mistake?** A `:fixed` period with no windows, or none within the
  tariff's dates, is accepted, and its pass is never assumed. The alternative is to refuse the tariff.
- **How large does an account have to get?** Thousands of higher-level uses within one lower-level pass
  can take seconds and hundreds of megabytes (see README.md). Far more would need another search.

## Rules that must always hold
1. What I've been charged, with its corrections, adds up to the cheapest way to pay for my uses: no
   mix of passes and single rates would have cost less.
2. The order in which my uses were reported makes no difference to that total.
3. A new use never costs me more than its single rate, even with the correction that it causes.
4. Each of my uses is paid singly, or lies within the period and coverage of an assumed pass.
5. The passes assumed are ones that I could really have bought, none is listed twice, and they and the
   single rates add up to exactly what I was charged.
6. A record that's refused changes nothing.
7. A late use is charged what it would have cost on time, and its correction is just the change in
   my later uses' charges. My statement's charges add up to my total.
8. My account can always be resumed from its uses, and that changes nothing that I'm charged.

## Other rules
- A window includes its start and not its end, so a 24-hour pass from 08:00 doesn't cover 08:00 the
  next day.
- If several covers are equally cheap, any one of them may be assumed. Assumed passes may overlap.
- Uses at the same moment are kept in the order that they arrived, and none makes another late.
- A rolling month from a day that the last month doesn't have, such as 31 January, includes the whole
  of that last month.
- If the clocks show a day's starting time twice, the day starts at the first.
- A pass of rolling days or months is never assumed to start before the tariff's first date.
- A pass may run past the tariff's last date. It's never discounted for that.
- A use above the level of every pass is paid singly.
- A tariff is refused if a pass's period, or any one of its `:fixed` windows, lasts for no time.
- A tariff is refused if a period of days, weeks, months or years reaches outside the years 0 to 9999.
  A `:fixed` or `:rolling` period needs no dates, and may.
