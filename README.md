# hindsight
Charges a stream of uses as though the cheapest mix of single rates and timed passes had been bought.
It's for transit, parking, equipment hire or metered software that promises "you never pay more than
the best pass would have cost".

Add it to a Stet program with `stet add DIR fares/hindsight`, where DIR is this folder.

```stet
import fares/hindsight { Account, Calendar, Pass, Tariff, Use }
import time { Date }

fn main() {
  calendar = Calendar {
    first: Date { year: 2027, month: 1, day: 1 },
    last: Date { year: 2036, month: 12, day: 31 },
  }

  tariff = Tariff(calendar, [
    Pass { name: "Inner day", price: 700, level: 0, period: :calendar_day },
    Pass { name: "Anywhere 24 hours", price: 1800, level: 1, period: :rolling(24h) },
  ])

  var account = Account(tariff)  // One for each customer.
  midnight = Date { year: 2027, month: 1, day: 4 }.start_of_day()
  for hour in [12h, 18h, 8h] {  // The last record is late.
    receipt = account.record(Use { at: midnight + hour, level: 0, rate: 280 })
    names = receipt.passes().map(pass => pass.name).join(", ")
    Console.print("charge {receipt.charge}, correction {receipt.correction}, passes [{names}]")
  }
}
```
```text
charge 280, correction 0, passes []
charge 280, correction 0, passes []
charge 280, correction -140, passes [Inner day]
```
demo/main.stet is a longer example, with three zones and London's clocks.

## Passes and uses
Amounts are whole numbers of the smallest unit that you charge. A `Use` has a time, a level and its
single rate. A `Pass` covers the uses in its period, at its own level and every lower one.

| Period | The pass lasts for |
|-|-|
| `:calendar_day`, `:calendar_week`, `:calendar_month`, `:calendar_year` | One of those |
| `:fixed(windows)` | Any one of your own windows, such as terms or billing cycles |
| `:rolling(24h)` | That long, from any moment |
| `:rolling_days(7)`, `:rolling_months(1)` | That long, from the start of any day |

The `Calendar` gives the dates on which the tariff is in force, and a use outside them is refused.
Its days start at midnight UTC and its weeks on Monday, unless you set `zone`, `day_starts` or
`week_starts`.

## An account
| Call | What it gives |
|-|-|
| `record(use)` | A receipt. Bill its `charge + correction`. Its `passes()` replace those of earlier receipts. |
| `total()` | The cost of the cheapest cover. `single_total` is the cost with no passes. |
| `passes()` | The passes that are assumed, each with its window. |
| `statement()` | Each use, with its corrected charge and the pass that covers it, if any. |
| `uses()` | The uses in order of time. Save these, and rebuild with `Account.resume(tariff, uses)`. |

A late use is charged what it would have cost on time. Its `correction` is the change in the cost of
the uses after it, and is negative for a refund. A record that's delivered twice counts as two uses.

## Speed and memory
test/large_accounts.stet times these on one core, with five passes at each level, up to a year long.

| Account | Uses | Time for them all |
|-|-|-|
| Ten years of commuting, 3 levels | 7,300 | 0.3 s |
| Six months of that, arriving in random order | 365 | 0.5 s |
| Metered calls, 1 level | 200,000 | 1.2 s |
| Metered calls, 2 levels, all within two weeks | 10,000 | 1.3 s |
| Metered calls, 3 levels, too cheap for any pass | 10,000 | 3 s |

A late record takes as long as recording all the uses after it again, so sort a batch by time before
you record it. Two years of commuting take 25 s if they're recorded newest first.

With several levels, a record takes more time, and can keep more memory, for each higher-level use
that one lower-level pass could span. So an account's time and memory can grow as the square of those
uses, and with three or more levels its time can grow as their cube. With a yearly pass at level 0
and a monthly one at level 1, a year of 4,400 uses at three levels takes 1 s and 75 MB, and twice as
many take 7 s and 400 MB. `resume` takes as long again.

If there would be thousands of those uses, add up each level's calls by the day or the hour, and
record the sums. That gives the same total if every period starts and ends with one of those days or
hours. A `:rolling` period doesn't, since it can start at any moment, so sums can misprice it.

A tariff lists each period's windows for all of its dates, so don't set `last` thousands of years
ahead. Up to the year 9990, each day pass takes about 1 s and 60 MB.

## What's proved
These hold for every calendar, table of passes and stream of uses. proved.stet has the rules that
span several calls, and calendar_rules.stet says what each period means.
- Charges and corrections sum to the cheapest cover: no mix of single rates and your table's passes,
  for their periods on your calendar, costs less. The total is the same whatever order the uses
  arrived in.
- Each assumed pass is in your table, and its window is one of its period's, by your calendar's
  `zone`, `day_starts` and `week_starts`. The passes' prices, and the single rates of the uses that
  they don't cover, come to exactly the total. Each is listed once, in order of their start.
- A use never costs more than its single rate or less than nothing, with or without its correction.
- A use's charge is what it adds to the cheapest cover of the uses up to its own time. Its correction
  is the change in the later uses' charges, and the earlier ones don't change. Only a late record has
  a correction.
- A statement has every use in order of time, with an assumed pass whose period and level cover it, if
  there is one. Each charge is what the use adds to those before it, and they sum to the total.
- A record is refused just when it's outside the calendar's dates, or the account's single rates would
  overflow an Int. The account is then unchanged. `resume` refuses uses for the same two reasons only.
- `resume` always accepts an account's own uses, and gives back the same uses and totals. The next use
  that both accept gets the same charge and correction.
- A tariff is refused just when its calendar has no dates, a period lasts for no time, or it would
  need a date outside the years 0 to 9999.
- Making a tariff or an account, `record`, `resume`, `passes` and `statement` finish without a panic,
  given enough memory.

The proofs take Stet's dates and time zones as right. These are only tested:
- When a day starts if the clocks skip its starting time, or if it's in the year 0 or 9999. Any other
  day is proved to start when the clocks first show that time.
- That a pass of rolling days or months would save nothing by starting before the calendar's first
  date. The proofs count those that start on one of its dates, and the calendar periods that include
  one.
- Which error a refusal gives, and which pass or time it names.
- That a resumed account assumes the same passes, where several covers are equally cheap.
- The defaults: level 0, and midnight UTC with weeks from Monday.

No limit on time or memory is proved. speed.tests limits the work for crowded and for long accounts,
whose uses arrive in order and whose levels all have the same periods. The rest is only measured.

The tests also compare thousands of small cases with a general set cover, and each period's windows
with an almanac, over a leap year and in zones with awkward clock changes. Neither shares any logic
with the package. The top of search.stet explains the method.
