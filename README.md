# hindsight
Charges a stream of uses as though the cheapest mix of single rates and timed passes had been bought.
It's for transit, parking, equipment hire or metered software that promises "you never pay more than
the best pass would have cost".

Add it to a Stet program with `stet add DIR fares/hindsight`, where DIR is this folder.

```stet
import fares/hindsight { Account, Calendar, Pass, Tariff, Use }
import time { Date }

fn main() {
  calendar = Calendar {
    first: Date { year: 2027, month: 1, day: 1 },
    last: Date { year: 2036, month: 12, day: 31 },
  }

  tariff = Tariff(calendar, [
    Pass { name: "Inner day", price: 700, level: 0, period: :calendar_day },
    Pass { name: "Anywhere 24 hours", price: 1800, level: 1, period: :rolling(24h) },
  ])

  var account = Account(tariff)  // One for each customer.
  midnight = Date { year: 2027, month: 1, day: 4 }.start_of_day()
  for hour in [12h, 18h, 8h] {  // The last record is late.
    receipt = account.record(Use { at: midnight + hour, level: 0, rate: 280 })
    names = receipt.passes().map(pass => pass.name).join(", ")
    Console.print("charge {receipt.charge}, correction {receipt.correction}, passes [{names}]")
  }
}
```
```text
charge 280, correction 0, passes []
charge 280, correction 0, passes []
charge 280, correction -140, passes [Inner day]
```
demo/main.stet is a longer example, with three zones and London's clocks.

## Passes and uses
Amounts are whole numbers of the smallest unit that you charge. A `Use` has a time, a level and its
single rate. A `Pass` covers the uses in its period, at its own level and every lower one.

| Period | The pass lasts for |
|-|-|
| `:calendar_day`, `:calendar_week`, `:calendar_month`, `:calendar_year` | One of those |
| `:fixed(windows)` | Any one of your own windows, such as terms or billing cycles |
| `:rolling(24h)` | That long, from any moment |
| `:rolling_days(7)`, `:rolling_months(1)` | That long, from the start of any day |

The `Calendar` gives the dates on which the tariff is in force, and a use outside them is refused.
Its days start at midnight UTC and its weeks on Monday, unless you set `zone`, `day_starts` or
`week_starts`.

## Dated prices
A pass may have `changes`, in any order. `Change { on: date, price: 2400 }` gives it a new price, and
`price: none` takes it off sale. Each holds from the start of that day on your calendar until the
pass's next change. Two on one date are refused, with `:two_changes(name)`.

- A pass costs the price in force when its window starts, and then runs its whole length. An assumed
  pass shows that price.
- A rolling pass may be assumed to start just before it rises or goes off sale, ahead of its first use.
- A window that starts before the calendar's first date goes by that date.
- Prices may fall, and may be 0. Changes may be outside the calendar's dates, so one table can serve
  for years.

To launch a pass, take it off sale from the earliest date that there is. It's then never sold for a
window that starts before its launch, however far back you move the calendar's first date.

```stet
changes = [
  Change { on: Date { year: 0, month: 1, day: 1 }, price: none },
  Change { on: Date { year: 2027, month: 9, day: 1 }, price: 2000 },
]
```

**Moving the first date across a change, either way, can alter the total.** Moving it back puts the pass
on sale at the price from before that change, which may give a refund. So don't launch a pass by taking
it off sale only from the first date. Moving it forward to a change's date or beyond, even a launch's,
gives the new price to windows that had already started, and can bill for a pass that's already held.

## An account
| Call | What it gives |
|-|-|
| `record(use)` | A receipt. Bill its `charge + correction`. Its `passes()` replace those of earlier receipts. |
| `withdraw(use)` | A receipt for taking back a use. Its `charge` is 0, and its `correction` is the refund, as a negative amount or 0. |
| `record_batch(uses)`, `withdraw_batch(uses)` | One receipt for many of either, in any order. |
| `move_to(tariff)` | A receipt for changing tariff. Its `charge` is 0, and its `correction` is the new total less the old. |
| `total()` | The cost of the cheapest cover. `single_total` is the cost with no passes. |
| `passes()` | The passes that are assumed, each with its window. |
| `statement()` | Each use, with its corrected charge and the pass that covers it, if any. |
| `uses()` | The uses in order of time. Save these, and rebuild with `Account.resume(tariff, uses)`. |

A late use is charged what it would have cost on time. Its `correction` is the change in the cost of
the uses after it, and is negative for a refund. A record that's delivered twice counts as two uses.

A moved account keeps its uses and their single rates, and is then just as if it had had the new tariff
all along. If a use is outside the new calendar's dates, the move fails with `:outside_tariff` and the
earliest such time, and the account is unchanged.

## Taking back a use
`withdraw` takes a use with just the time, level and single rate that you recorded, however long ago.
If several match, it takes the one that was recorded last. If none does, it fails with `:no_such_use`
and the time that you gave, and the account is unchanged. Save `uses()` again afterward.

Bill the receipt's `charge + correction`, as always. That refunds the use's charge on the statement,
which the receipt shows as `withdrawn_charge`, along with any change in the later uses' charges. So the
refund is smaller if later uses now have to make up the price of a pass, and larger if the use had made
them dearer. It's always the fall in the total, so a withdrawal never costs the customer anything.

```stet
import fares/hindsight { Account, Calendar, Pass, Tariff, Use }
import time { Date }

fn main() {
  day = Date { year: 2027, month: 1, day: 4 }
  tariff = Tariff(Calendar { first: day, last: day }, [
    Pass { name: "Day", price: 700, period: :calendar_day },
  ])

  var account = Account(tariff)
  for hour in [8h, 12h, 18h, 20h] {  // These are charged 280, 280, 140 and 0.
    _ = account.record(Use { at: day.start_of_day() + hour, rate: 280 })
  }

  for hour in [8h, 20h, 20h] {
    receipt = account.withdraw(Use { at: day.start_of_day() + hour, rate: 280 }) catch error {
      Console.print("Refused: {error}")
      continue
    }

    owed = receipt.charge + receipt.correction
    Console.print("Was charged {receipt.withdrawn_charge}: bill {owed}, total {receipt.total}")
  }
}
```
```text
Was charged 280: bill 0, total 700
Was charged 140: bill -140, total 560
Refused: the account has no use at 2027-01-04T20:00:00.000Z with that level and single rate
```
The first withdrawal refunds nothing, since the other three uses still need the pass. The one at 20:00
is then charged 140, and gets that back.

## Batches
Give a late upload to `record_batch`, and take back many uses with `withdraw_batch`. The account ends
just as if you had made the calls one by one in the order given, but the later uses are only priced
again once. Bill the one receipt's `charge + correction`, which is 0 for an empty batch.

- For records, the `charge` is the sum of the new uses' charges on the statement afterward, and the
  `correction` is the change in the other uses' charges.
- For withdrawals, the `charge` is 0, and the `correction` is the new total less the old. The
  `withdrawn_charge` is the sum of those uses' charges on the statement just beforehand.
- If any of its uses would be refused, the whole batch is, and the account is unchanged. The error
  names the earliest time that's at fault.

```stet
import fares/hindsight { Account, Calendar, Pass, Tariff, Use }
import time { Date }

fn main() {
  day = Date { year: 2027, month: 1, day: 4 }
  tariff = Tariff(Calendar { first: day, last: day }, [
    Pass { name: "Day", price: 700, period: :calendar_day },
  ])

  var account = Account(tariff)
  _ = account.record(Use { at: day.start_of_day() + 18h, rate: 280 })

  upload = [12h, 8h].map(hour => Use { at: day.start_of_day() + hour, rate: 280 })
  late = account.record_batch(upload)
  Console.print("charge {late.charge}, correction {late.correction}, total {late.total}")

  refund = account.withdraw_batch(upload)
  Console.print("charge {refund.charge}, correction {refund.correction}, total {refund.total}")
}
```
```text
charge 560, correction -140, total 700
charge 0, correction -420, total 280
```

## A yearly rise
Add the change to your table, extend the calendar if it needs it, and move each account. Keep the
calendar's first date, and the earlier changes, since the account's old uses are priced again too.

`resume` gives no receipt. So save which tariff an account was last billed under along with its uses,
resume it under that one, and then move it. Resuming straight onto the new one would bill no difference.

```stet
import fares/hindsight { Account, Calendar, Change, Pass, Receipt, Tariff, Use }
import time { Date }

fn fares(last_year: Int, changes: [Change]) -> Tariff {
  calendar = Calendar {
    first: Date { year: 2027, month: 1, day: 1 },
    last: Date { year: last_year, month: 12, day: 31 },
  }

  Tariff(calendar, [Pass { name: "Week", price: 2000, period: :calendar_week, changes }])
}

// Monday to Friday at 600 a day, from this day of March 2027.
fn commute(edit account: Account, monday: Int) {
  for day in monday..monday + 5 {
    morning = Date { year: 2027, month: 3, day }.start_of_day() + 8h
    _ = account.record(Use { at: morning, rate: 600 })
  }
}

fn show(label: Str, receipt: Receipt) {
  prices = receipt.passes().map(pass => pass.price)
  owed = receipt.charge + receipt.correction
  Console.print("{label}: bill {owed}, total {receipt.total}, passes at {prices}")
}

fn main() {
  current = fares(2027, [])
  var running = Account(current), other = Account(current)
  commute(edit running, 1)
  commute(edit other, 1)
  commute(edit other, 8)
  saved_uses = other.uses()

  // The pass rises on Wednesday 3 March, and the calendar gains a year.
  revised = fares(2028, [Change { on: Date { year: 2027, month: 3, day: 3 }, price: 2400 }])

  // This account's week began before the rise, so only its next one costs more.
  show("Running", running.move_to(revised))
  commute(edit running, 8)
  Console.print("A week later: total {running.total()}")

  // This one was saved with its second week billed at the old price.
  var resumed = Account.resume(current, saved_uses)
  show("Saved", resumed.move_to(revised))  // From now on, resume it under `revised`.
}
```
```text
Running: bill 0, total 2000, passes at [2000]
A week later: total 4400
Saved: bill 400, total 4400, passes at [2000, 2400]
```

## Speed and memory
test/large_accounts.stet times these on one core, with five passes at each level, up to a year long.

| Account | Uses | Time for them all |
|-|-|-|
| Ten years of commuting, 3 levels | 7,300 | 0.2 s |
| The same, with every price changing yearly | 7,300 | 0.2 s |
| Six months of commuting, arriving in random order | 365 | 0.3 s |
| Metered calls, 1 level | 200,000 | 0.4 s |
| Metered calls, 2 levels, all within two weeks | 10,000 | 0.6 s |
| Metered calls, 3 levels, too cheap for any pass | 10,000 | 2 s |

A late record takes as long as recording all the uses after it again. So does a withdrawal, including
any uses at the same moment. Many of either can take minutes, in whatever order you make them, so make
them one batch. That takes as long as recording the uses from its earliest on, just once.

With several levels, a record takes more time, and can keep more memory, for each higher-level use at
which a lower-level pass that's still running could have to start paying. An account's time and memory
can grow as the square of those uses, and its time as their cube.
- A calendar pass, or a `:fixed` one whose windows don't overlap, has few of them. They're the first
  use in its window, and any under a higher pass that could run on from before that window.
- For a pass that can start on any day or at any moment, it's all the uses that the pass could span.
  The search has to try them all to be sure of the cheapest total. So **under a rolling year, a year of
  hourly uses can take over a minute, or 2 GB.** So can a calendar year that has a rolling one above it.

This is hourly hire at four levels, with yearly passes at levels 0 and 1, a rolling month at level 2 and
a rolling two hours at level 3.

| The yearly passes | The hire lasts for | Uses | Time | Memory |
|-|-|-|-|-|
| `:calendar_year` | The calendar's first year | 8,760 | 0.2 s | 30 MB |
| `:calendar_year` | Its first two years | 17,520 | 7 s | 440 MB |
| `:rolling_months(12)` | Three months | 2,190 | 2 s | 150 MB |
| `:rolling_months(12)` | Six months | 4,380 | 10 s | 550 MB |
| `:rolling_months(12)` | A year | 8,760 | 45 s | 2.1 GB |

`resume` and `move_to` each take as long again, and a move needs memory for both the old account and
the new.

If every period starts and ends with a day, you can add up each level's uses by the day, record the
sums, and get the same total. A year of those at three levels takes 0.02 s under a rolling year. Hourly
sums are too many for that pass, and take 80 s and 1.2 GB. Don't use sums with a `:rolling` period,
which can start at any moment, since they can misprice it.

A record takes a little time for every change in the table, and more for each price at which a pass
could still be running. Ten years of commuting take up to twice as long with yearly changes as with
none, however long the passes last, and up to ten times with monthly ones.

A tariff lists each period's windows for all of its dates, so don't set `last` thousands of years
ahead. Up to the year 9990, each day pass takes about 1 s and 60 MB.

## What's proved
These hold for every calendar, table of passes and stream of uses. proved.stet has the rules that
span several calls, calendar_rules.stet says what each period means, and prices.stet which price is in
force.

**The total and its passes**
- The receipts, including those for batches, moves and withdrawals, add up to the cheapest cover of the
  account's uses under its present tariff. No mix of single rates and your table's passes costs less.
- The total is the same whatever order the uses arrived in.
- Each assumed pass is in your table, and its window is one of its period's, by your calendar's
  `zone`, `day_starts` and `week_starts`. It was on sale at the price shown when that window started,
  or on the calendar's first date if that's later.
- The assumed passes' prices, and the single rates of the uses that they don't cover, come to exactly the
  total. Each pass is listed once, in order of start.

**Charges**
- A use never costs more than its single rate or less than nothing, with or without its correction.
- A use's charge is what it adds to the cheapest cover of the uses up to its own time. Its correction
  is the change in the later uses' charges, and the earlier ones don't change. A record only has a
  correction if it's late.
- On the same calendar, adding, altering or dropping a price change doesn't alter the charge for any use
  before it takes effect, even one that's reported late. It can alter that late use's correction, and so
  what its receipt bills.
- A statement has every use in order of time, with an assumed pass that covers it, if there is one. Each
  charge is what the use adds to those before it, and they sum to the total.

**Resuming and moving**
- Under the same tariff, `resume` always accepts an account's `uses()`, and gives back the same uses and
  totals. Under another, the total can change with no receipt, and the receipts then no longer add up to it.
- A move keeps the uses and their single rates, charges 0, and corrects by the change in the total. The
  total and the statement's charges are then those of an account that had the new tariff all along.
- Resuming makes no difference to the next use's charge and correction. After a move, they're what they
  would be if the account had had the new tariff all along.

**Withdrawing**
- A withdrawal takes away exactly one use, the last of those that match, and the others keep their
  order. Its rate leaves `single_total`. No use is withdrawn more often than it was recorded.
- A withdrawal never costs anything, and never refunds more than the use's single rate.
- The refund is the fall in the total, which may be more or less than the use's charge on the statement.
  The difference is the change in the later uses' charges. The earlier ones don't change.
- Withdrawing a use straight after recording it refunds just what that billed.

**Batches**
- A batch of records or withdrawals bills just what its uses would have one by one, in the order given.
  It leaves the same uses, totals and statement charges.
- It's refused just when one of its uses would have been, in its turn.

**Refusals**
- A record is refused just when it's outside the calendar's dates, or the account's single rates would
  overflow an Int. `resume` refuses uses for the same two reasons only.
- A move is refused just when a use is outside the new calendar's dates.
- A withdrawal is refused just when no use matches.
- A refused record, batch, move or withdrawal leaves the account unchanged.
- A tariff is refused just when its calendar has no dates, a period lasts for no time, a pass has two
  changes on one date, or it would need a date outside the years 0 to 9999.
- Making a tariff or an account, `record`, `withdraw`, their batches, `move_to`, `resume`, `passes` and
  `statement` finish without a panic, given enough memory.

The proofs take Stet's dates and time zones as right. These are only tested:
- When a day starts if the clocks skip its starting time, or if it's in the year 0 or 9999. Any other
  day is proved to start when the clocks first show that time.
- That a pass of rolling days or months would save nothing by starting before the calendar's first
  date. The proofs only count those that start on one of its dates.
- Which error a refusal gives, and which pass or time it names.
- How a batch of records divides its bill into `charge` and `correction`, and a batch's `withdrawn_charge`.
- That an account assumes the same passes after a batch, a resume or a move, where several covers are
  equally cheap.
- That a pass that's launched as above stays off sale when the first date moves back.
- That a move or a withdrawal leaves other accounts and earlier receipts alone.
- The defaults: level 0, no changes, and midnight UTC with weeks from Monday.

No limit on time or memory is proved. speed.tests and batches.tests check that these stay quick, and
the rest is only measured:
- Crowded and long accounts, whose uses arrive in order and whose levels all have the same periods.
- A year of hourly uses under calendar or fixed years, with passes of up to a month, within 500 MB.
- Ten years of yearly price changes, against three times the work of none, for six tables.
- Withdrawals, against about twice the work of late records, for one table.
- Batches, against less than twice the work of pricing the later uses once, for one table.

The tests also compare thousands of small cases with a general set cover, with and without changes,
batches and withdrawals, and each period's windows with an almanac, over a leap year and in zones with
awkward clock changes. Neither shares any logic with the package. The top of search.stet explains the
method.
