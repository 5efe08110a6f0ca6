# hindsight
This package charges a stream of uses as though the cheapest mix of single rates and timed passes had
been bought. It's for transit, parking, equipment hire or metered software that promises "you never pay
more than the best pass would have cost".

## Billing a customer
Add the package to a Stet program with `stet add DIR fares/hindsight`, where DIR is this folder. Make
one `Tariff` from a calendar and a table of passes, and an `Account` for each customer. Record each use
as it's reported, and bill the receipt's `charge + correction`.

```stet
import fares/hindsight { Account, Calendar, Pass, Tariff, Use }
import time { Date }

fn main() {
  calendar = Calendar {
    first: Date { year: 2027, month: 1, day: 1 },
    last: Date { year: 2036, month: 12, day: 31 },
  }

  tariff = Tariff(calendar, [
    Pass { name: "Inner day", price: 700, level: 0, period: :calendar_day },
    Pass { name: "Anywhere 24 hours", price: 1800, level: 1, period: :rolling(24h) },
  ])

  var account = Account(tariff)
  midnight = Date { year: 2027, month: 1, day: 4 }.start_of_day()
  for hour in [12h, 18h, 8h] {  // The last record is late.
    receipt = account.record(Use { at: midnight + hour, level: 0, rate: 280 })
    names = receipt.passes().map(pass => pass.name).join(", ")
    Console.print("charge {receipt.charge}, correction {receipt.correction}, passes [{names}]")
  }
}
```
```text
charge 280, correction 0, passes []
charge 280, correction 0, passes []
charge 280, correction -140, passes [Inner day]
```
A late use is charged what it would have cost on time. Its `correction` is the change in the later uses'
charges, which is usually a refund, and then negative. Each receipt's `passes()` replace those of earlier
receipts. For a longer example, with three zones and London's clocks, run `stet run demo/main.stet` here.

Amounts are whole numbers of the smallest unit that you charge. A `Use` has a time, a level and its own
single rate, which no tariff alters. A `Pass` covers the uses in its period, at its own level and every
lower one, so a use above every pass is paid singly.

| Period | The pass lasts for |
|-|-|
| `:calendar_day`, `:calendar_week`, `:calendar_month`, `:calendar_year` | One of those |
| `:fixed(windows)` | Any one of your own windows, such as terms or billing cycles |
| `:rolling(24h)` | That long, from any moment |
| `:rolling_days(7)`, `:rolling_months(1)` | That long, from the start of any day |

The `Calendar` gives the dates on which the tariff is in force. Its days start at midnight UTC and its
weeks on Monday, unless you set `zone`, `day_starts` or `week_starts`.

## The other calls
Bill every receipt in the same way. One for a withdrawal or a move has a `charge` of 0, and its
`correction` is the new total less the old.

| Call | What it does |
|-|-|
| `withdraw(use)` | It takes back a use of any age that has just this time, level and single rate. A record that's delivered twice counts as two uses, until you withdraw one. |
| `record_batch(uses)` | It records many uses, in any order, with one receipt. The `charge` is the sum of their charges on the statement afterward, and the `correction` is the change in the other uses' charges. |
| `withdraw_batch(uses)` | It takes back many uses, in any order, with one receipt. |
| `move_to(tariff)` | It moves the account to another tariff, and gives a receipt for the difference. |
| `total()` | It gives the cost of the cheapest cover. The field `single_total` is the cost with no passes. |
| `passes()` | It lists the passes that are assumed, each with its price and window. |
| `statement()` | It lists each use, with its corrected charge and the pass that covers it, if any. |
| `uses()` | It lists the uses in order of time. Save these after each change, and rebuild the account with `Account.resume(tariff, uses)`. |

A withdrawal's receipt also shows the `withdrawn_charge`, which is what its uses were charged on the
statement just beforehand. Don't pay that out. The refund is smaller if later uses now have to make up the
price of a pass, and larger if the withdrawn ones had made them dearer.

An account refuses a call by failing with a `RecordError`, which names the earliest time that's at fault,
if it has one. If any use in a batch would be refused in its turn, the whole batch is.

| Error | When it's given |
|-|-|
| `:outside_tariff(time)` | A record, a resume or a move would leave a use outside the calendar's dates. |
| `:total_too_large` | A record or a resume would make the account's single rates overflow an Int. |
| `:no_such_use(time)` | No use matches a withdrawal. |

A tariff is refused, with a `TariffError`, if its calendar has no dates, a period lasts for no time, a
pass has two changes on one date, or it would need a date outside the years 0 to 9999. The error names
the pass, if one is at fault.

## Changing prices
A pass may have `changes`, in any order. `Change { on: date, price: 2400 }` gives it a new price, and
`price: none` takes it off sale. Each holds from the start of that day on your calendar until the pass's
next change. Prices may fall or be 0, and changes may be outside the calendar's dates.

A pass costs the price in force when its window starts, or on the calendar's first date if that's later,
and then runs its whole length. So a rolling pass may be assumed to start just before it rises or goes
off sale, ahead of its first use.

To launch a pass, take it off sale from 0000-01-01, and give it a price from its launch date. It's then
never sold for a window that starts before its launch, however far back you move the first date.

For a yearly rise, add the change to your table, extend the calendar if it needs it, and move each account.
Keep the first date and the earlier changes, since the account's old uses are priced again too.

**Moving the first date across a change, either way, can alter the total.** Moving it back puts the pass
on sale at the price from before that change, which may give a refund. So don't launch a pass by taking
it off sale only from the first date. Moving it forward to a change's date or beyond, even a launch's,
gives the new price to windows that had already started, and can bill for a pass that's already held.

**Resuming gives no receipt.** Under another tariff the total can change with nothing billed, and the
receipts then no longer add up to it. So save which tariff an account was last billed under along with
its uses, resume it under that one, and then move it.

```stet
import fares/hindsight { Account, Calendar, Change, Pass, Tariff, Use }
import time { Date }

fn march(day: Int) -> Date { Date { year: 2027, month: 3, day } }

fn fares(changes: [Change]) -> Tariff {
  Tariff(Calendar { first: march(1), last: march(31) }, [
    Pass { name: "Week", price: 2000, period: :calendar_week, changes },
  ])
}

fn main() {
  var account = Account(fares([]))
  days = [1, 2, 3, 4, 5, 8, 9, 10, 11, 12]  // These are two weeks, from Monday to Friday.
  _ = account.record_batch(days.map(day => Use { at: march(day).start_of_day() + 8h, rate: 600 }))
  saved_uses = account.uses()

  // The pass rises on the first Wednesday, so only the second week costs more.
  revised = fares([Change { on: march(3), price: 2400 }])
  var resumed = Account.resume(fares([]), saved_uses)
  receipt = resumed.move_to(revised)  // From now on, resume it under `revised`.
  prices = receipt.passes().map(pass => pass.price)
  Console.print("bill {receipt.correction}, total {receipt.total}, passes at {prices}")
}
```
```text
bill 400, total 4400, passes at [2000, 2400]
```

## Speed and memory
test/large_accounts.stet times these on one core, with five passes at each level, up to a year long.

| Account | Uses | Time for them all |
|-|-|-|
| Ten years of commuting, 3 levels | 7,300 | 0.2 s |
| The same, with every price changing yearly | 7,300 | 0.2 s |
| Six months of commuting, arriving in random order | 365 | 0.3 s |
| Metered calls, 1 level | 200,000 | 0.4 s |
| Metered calls, 2 levels, all within two weeks | 10,000 | 0.6 s |
| Metered calls, 3 levels, too cheap for any pass | 10,000 | 2 s |

**The times here leave out calling `passes()` on each receipt,** which the first example does. It lists
all of the account's passes every time, so on a long account it can take far longer than the billing.
With 200,000 uses and 6,666 passes, billing took 0.1 s without those calls and over a minute with them.

A late record takes as long as recording all the uses after it again. So does a withdrawal, including
any uses at the same moment. Many of either can take minutes, in whatever order you make them, so make
them one batch. That takes as long as recording the uses from its earliest on, just once. `resume` and
`move_to` each take as long as recording them all, and a move needs memory for both the old account and
the new.

With several levels, a record takes more time, and can keep more memory, for each higher-level use at
which a lower-level pass that's still running could have to start paying. An account's time and memory
can grow as the square of those uses, and its time as their cube. A calendar pass, or a `:fixed` one whose
windows don't overlap, has few of them. A rolling pass has all the uses that it could span. So **under a
rolling year, a year of hourly uses can take over a minute, or 2 GB.** So can a calendar year that has a
rolling one above it.

This table is for hourly hire at four levels, with yearly passes at levels 0 and 1, a rolling month at
level 2 and a rolling two hours at level 3.

| The yearly passes | The hire lasts for | Uses | Time | Memory |
|-|-|-|-|-|
| `:calendar_year` | The calendar's first year | 8,760 | 0.2 s | 30 MB |
| `:calendar_year` | Its first two years | 17,520 | 7 s | 440 MB |
| `:rolling_months(12)` | Three months | 2,190 | 2 s | 150 MB |
| `:rolling_months(12)` | Six months | 4,380 | 10 s | 550 MB |
| `:rolling_months(12)` | A year | 8,760 | 45 s | 2.1 GB |

If every period starts and ends with a day, you can add up each level's uses by the day, record the
sums, and get the same total. A year of those at three levels takes 0.02 s under a rolling year. Hourly
sums are too many for that pass, and take 80 s and 1.2 GB. Don't use sums with a `:rolling` period,
which can start at any moment, since they can misprice it.

A record takes a little time for every change in the table, and more for each price at which a pass
could still be running. Ten years of commuting take up to twice as long with yearly changes as with
none, however long the passes last, and up to ten times with monthly ones.

A tariff lists each period's windows for all of its dates, so don't set `last` thousands of years
ahead. Up to the year 9990, each day pass takes about 1 s and 60 MB.

## What's proved
These hold for every calendar, table of passes and stream of uses, if Stet's dates and time zones are
right. proved.stet has the rules that span several calls, under the same headings, and the rest are claims
in account.stet and tariff.stet. calendar_rules.stet says what each period means, and prices.stet says
which price is in force.

**The total and its passes**
- The receipts, including those for batches, moves and withdrawals, add up to the cheapest cover of the
  account's uses under its present tariff. No mix of single rates and your table's passes costs less.
- A withdrawal's or a move's receipt bills only through its correction.
- The total is the same whatever order the uses arrived in.
- Each assumed pass is one that your table sells at the price shown, for a window of its period by your
  calendar's `zone`, `day_starts` and `week_starts`.
- The assumed passes' prices, and the single rates of the uses that they don't cover, come to exactly the
  total. Each pass is listed once, in order of start.

**Charges**
- A use never costs more than its single rate or less than nothing, with or without its correction.
- A record's receipt accounts for all that it changes in the statement's charges. The earlier ones don't
  change, and there's only a correction if the record is late.
- On the same calendar, adding, altering or dropping a price change doesn't alter the charge for any use
  before it takes effect, even one that's reported late. It can alter that late use's correction.
- A statement has every use in order of time, with an assumed pass that covers it, if there is one. Each
  charge is what the use adds to the cheapest cover of those before it, and they sum to the total.

**Resuming and moving**
- Under the same tariff, `resume` always accepts an account's `uses()`, and gives back the same uses,
  totals and statement charges.
- A moved account has the uses, totals and statement charges of one that had the new tariff all along.
- The next use's charge and correction are what they would have been without the resume, or if the account
  had had the new tariff all along.

**Withdrawing**
- A withdrawal takes away exactly one use, the last recorded of those that match, and the others keep their
  order. Its rate leaves `single_total`. No use is withdrawn more often than it was recorded.
- A withdrawal never costs anything, and never refunds more than the use's single rate.
- The refund differs from the `withdrawn_charge` by just the change in the later uses' charges. The earlier
  ones don't change.
- Withdrawing a use straight after recording it refunds just what that billed.

**Batches**
- A batch of records or withdrawals bills just what its uses would have one by one, in the order given.
  It leaves the same uses, totals and statement charges.

**Refusals**
- A call or a tariff is refused in just the cases that are listed under "The other calls".
- A refused record, batch, move or withdrawal leaves the account unchanged.
- Making a tariff or an account, `record`, `withdraw`, their batches, `move_to`, `resume`, `passes` and
  `statement` finish without a panic, given enough memory.

## What's only tested
- The tests check which error a refusal gives, and which pass or time it names.
- They check how a batch of records divides its bill into `charge` and `correction`, and a batch's
  `withdrawn_charge`.
- They check that an account assumes the same passes after a batch, a resume or a move, where several
  covers are equally cheap, and that a move or a withdrawal leaves other accounts and earlier receipts alone.
- They check when a day starts if the clocks skip its starting time, or if it's in the year 0 or 9999. Any
  other day is proved to start when the clocks first show that time.
- They check that a pass of rolling days or months would save nothing by starting before the calendar's
  first date, since the proofs only count those that start on one of its dates.
- They check that a launched pass stays off sale when the first date moves back, and one case of daily sums.
- They check the defaults, which are level 0, no changes, and midnight UTC with weeks from Monday.

No limit on time or memory is proved. speed.tests holds these to a limit, and the rest is only measured.
- Crowded and long accounts stay quick, if their uses arrive in order and all levels have the same periods.
- A year of hourly uses under calendar or fixed years, with passes of up to a month, stays within 500 MB.
- Ten years of yearly price changes take at most three times the work of none, for six tables.
- Withdrawals take at most about twice the work of late records, for one table.
- Batches take less than twice the work of pricing the later uses once, for one table.

The tests also compare thousands of small cases with a general set cover, with and without changes,
batches and withdrawals. They compare each period's windows with an almanac, over a leap year and in zones
with awkward clock changes. Neither of those shares any logic with the package.

## Working on the package
The top of search.stet explains the method, and NOTES.md has the rules for the rarer cases. To check a
change, run `stet prove --thorough` and then `stet test --thorough --scripts`.
