# Reviews

## 2027-01-08, at 385b080
No wrong amount, lost use or panic was found. There's one bug, in time and memory.

### Bug: a year of hourly uses takes a minute and 2 GB
**Input.** The calendar is all of 2027, in UTC, and these are the passes:

| Level | Period | Price |
|-|-|-|
| 0 | `:calendar_year` | 130,000 |
| 1 | `:calendar_year` | 170,000 |
| 2 | `:rolling_months(1)` | 20,000 |
| 3 | `:rolling(2h)` | 400 |

One account records a use each hour, in order, as a year's hire would:
```stet
for i in 0..8760 {
  level = [3, 3, 3, 3, 2, 1, 0][i % 7]
  _ = account.record(Use { at: tariff.term.start + 1h * i, level, rate: 140 + 70 * level })
}
```
**Right answer.** Seconds, and hundreds of megabytes. That's what NOTES.md allows for "thousands of
higher-level uses within one lower-level pass", and this has about 7,500. README.md does warn of square
and cube growth, but its figure for a year of this many uses is 7 s and 400 MB. The table that it describes
gave just that.

**What it did.** Built with `stet build`, it took 58 s and 2.0 GB to reach its total of 1,241,550.
Withdrawing the first use took another 57 s.

Two more inputs, on the same calendar:
- Three levels take 2.0 GB too, in 6 s. Drop the monthly pass, put the two-hour one at level 2, and use
  the levels `[2, 2, 2, 2, 2, 1, 0]`.
- README.md's remedy, recording hourly sums, takes 82 s and 1.1 GB for a year at three levels. The passes
  are a `:calendar_year` at level 0 for 130,000 and a `:calendar_month` at level 1 for 20,000. Each hour
  `i` has a use at level 0, 1 and 2, with a rate of `20 * (1 + level) + i % 5`. That's 26,280 uses, which
  is more than the sizes promised, but it's what the advice leads to.

### For the owner to decide
Each of these is documented, and was tried. The first four use a day pass at 700 and uses at 280.
1. **A withdrawal may not pay back the use's charge,** which the ticket asks for. The first of five uses
   in a day is charged 280, and withdrawing it refunds 0. It's the open question in NOTES.md.
2. **A withdrawal that's delivered twice refunds twice.** If a use was recorded twice by mistake, a retried
   withdrawal takes the real one too, and the total is 0. Neither call is refused.
3. **Resuming under another tariff silently puts the receipts out of step.** Five uses billed 700, resumed
   with the pass at 600, and one more use the next day give receipts of 980 and a total of 880. The saved
   uses don't say which tariff billed them, so nothing can notice.
4. **A skipped day start costs an extra fare.** In London, with days from 01:30, four uses from 02:10 on
   28 March 2027 cost 980 and not 700. The owner has accepted this rule.
5. **Withdrawing the first of many uses at one moment is slower than the ticket asks.** With 200,000 of
   them, at various rates and with five passes, it took 0.7 s, against 8 µs to report it.
6. **A move to a later first date can reprice a pass that was already held.** A `:calendar_month` pass
   rises from 2000 to 2400 on 3 March, and there's a use at 600 on each of 10 to 14 March. Moving to the
   same table with a calendar that starts on 5 March is accepted, and bills 400.
7. **A price change can alter the bill for a late use from before it,** through its correction. With 7
   rolling days at 2000 and uses at 700 on 3, 4 and 5 March, a late one on 2 March bills 0. If the pass falls
   to 100 on 3 March, it bills 700. Its `charge` is 700 either way, and rule 9 is only true of that.

### What was tried
- 10,000 random accounts, each with 24 records, withdrawals, moves and resumes, through a program that
  imports the package. Receipts, passes and statements were compared with a new set cover in Python. They
  had every kind of period, dated prices, ties, uses a microsecond from a boundary, and clock changes in 17
  zones. All agreed in 15 zones. The rest were in Havana and Casablanca, where the two sides' zone data
  differ (2026f and 2025b), so those two went unchecked.
- The largest amounts, levels, moments and durations, the years 0 and 9999, uses saved as JSON, eight
  tasks sharing a tariff, and README.md's three examples.
- 1,500,000 passes on one account, free passes, zero rates, nine levels, daily price changes, records
  newest first, and 500 random tables of 4,000 uses, which led to the bug.
- Ten years of commuting on 150 tables. Yearly changes took at most 2.3 times as long as none, within the 3
  that's allowed.

## 2027-01-08, at bba914c
A second review, of what the first didn't try. It found no wrong amount, lost use or panic either. There
are two more bugs, both in time. Calendars are in UTC, and times are from `stet build`.

### Bug 1: a late batch takes minutes, even in the order that README.md advises
**Input.** The calendar is all of 2027. There are three passes, all at level 0: `:rolling(24h)` at 700,
`:calendar_week` at 3000 and `:rolling_months(1)` at 12,000. A customer has two meters. One reports on
time, and the other then uploads the same two weeks, sorted by time:
```stet
for offset in [0m, 1m] {
  for i in 0..10_080 {
    _ = account.record(Use { at: tariff.term.start + 2m * i + offset, rate: 2 })
  }
}
```
**Right answer.** A total of 7900, in seconds. These are 20,160 uses at one level, a tenth of the size that
README.md gives 1.2 s for. It does say what one late record costs, but its remedy is to "sort a batch by
time before you record it", and this batch is sorted. `resume` gets the same total in 45 ms, but gives no
receipt to bill from.

**What it did.** The first meter took 18 ms, and the second 95 s. With the five passes of
test/large_accounts.stet, it took 235 s. The receipts did add up to the total.

The advice to "withdraw a batch newest first" fails in the same way. Under those three passes, an account
has 200,000 uses at a rate of 2, one every two minutes from the calendar's start. Withdrawing the first
day's 720, newest first, took 304 s. Building the whole account took 0.5 s.

### Bug 2: with a five-year pass, yearly changes take more than three times as long
This one is minor, since it only costs a second or two.

**Input.** The calendar is 2027 to 2036. Levels 0, 1 and 2 each have a `:rolling_months(60)` pass, at
580,000, 870,000 and 1,160,000. Each rises by 3% of that price on 3 March of all ten years.
```stet
for i in 0..7300 {
  level = [0, 0, 1, 0, 0, 2, 0][i % 7]
  _ = account.record(Use { at: tariff.term.start + 12h * i, level, rate: 280 + 140 * level })
}
```
**Right answer.** At most three times as long as with no changes. NOTES.md says so of ten years of
commuting, whatever the passes.

**What it did.** It took 1.45 s against 0.39 s, which is 3.7 times, at the best of three runs. Ten-year
passes, with a day pass at each level too, took 4.1 times. Tables whose passes last three years at most
stayed within 2.8.

### For the owner to decide
Each of these follows from what's documented, and was tried. The last three use a calendar of 2027, and a
customer with just five uses, at 600 on five days in a row.
1. **Listing each receipt's passes, as README.md's first example does, can take minutes.** With a
   `:rolling(1h)` pass at 40, 200,000 uses at 2, one every two minutes, take 0.13 s. Calling `passes()` on
   each receipt makes that 152 s, since the list grows to 6,666 passes. README.md's times leave that call
   out, and don't say so.
2. **A one-day offer goes to every customer, for the pass's whole length.** A `:rolling_months(12)` pass at
   130,000 is free on 4 January only. A customer whose first use is on 6 December pays 0, and not 3000.
3. **A move to an earlier first date can sell a pass before its launch.** A `:rolling_months(12)` pass at
   2000 is off sale from 1 January until 1 September, which is how README.md says to launch one. Uses from
   8 March cost 3000. Moving the first date back to 31 December, say to take one late record, refunds 1000
   for a pass bought that day. README.md only says to keep the first date in a yearly rise.
4. **A calendar pass that's launched within its period waits for the next one.** A `:calendar_month` pass
   at 2000 is launched on 2 March. Uses from 8 March cost 3000, though the table has it on sale by then.

### What was tried
- Every clock change from 2005 to 2044, in all 327 zones that have one, with days that start at seven
  different times. All 120,449 calendars had the day windows and totals that NOTES.md's rule gives, worked
  out in Python from Stet's own offsets. That includes Havana and Casablanca, which the first review left.
- A caller built for Python, JavaScript and WebAssembly. All three gave the same totals and passes for 200
  random accounts with late records and withdrawals, some with amounts above 2^53. Each also handled 200,000
  passes on one account, in Python on a thread with a 256 KB stack.
- Accounts and receipts returned from `tasks.isolated`, and an account kept in `shared_state`, as a server
  would. Totals were right and memory stayed small. Each change copies the account there, so ten years of
  commuting took 3 to 9 s, and not 0.5 s.
- What refusals name: times a microsecond off, uses beyond both ends of a calendar, and a bad period after
  a good one. Also a withdrawal from a copy of an account, which left the original alone.
