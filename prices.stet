// Works out when each of a pass's dated prices is in force.

part proofs/prices

import time { Date }
import ./calendar { Calendar }
import ./cover { Amount }
import ./schedule { Season }

// From the start of this day until its next change, a pass has this price. With none, it's off
// sale.
pub data Change { on: Date, price: Amount? }

// What a pass costs for the windows that start in this season, or none if it's off sale then.
pub data Price { amount: Amount?, season: Season }

// Whether a pass with this plain price and these changes costs `amount`, for a window with this
// start.
pub spec fn is_price_at(
  calendar: Calendar,
  plain: Amount,
  changes: [Change],
  start: Moment,
  amount: Amount,
) -> Bool {
  moment = max(start, calendar.start_of(calendar.first))
  (amount == plain and every change in changes { moment < calendar.start_of(change.on) })
    or any change in changes {
      change.price == amount and calendar.start_of(change.on) <= moment and every later in changes {
        later.on <= change.on or moment < calendar.start_of(later.on)
      }
    }
}

pub fn has_two_on_one_date(changes: [Change]) -> Bool {
  claim result == not changes.all_distinct(change => change.on)

  var dates = Set<Date>()
  for i, change in changes {
    invariant every date: Date {
      dates.has(date) == any j in 0..i { changes[j].on == date }
    }

    if dates.has(change.on) { return true }
    dates.add(change.on)
  }

  false
}

// The latest price comes first. The one that's in force on the calendar's first date has a season
// with no start, since it's also the price of any window that starts earlier.
pub fn by_season(calendar: Calendar, plain: Amount, changes: [Change]) -> List<Price> {
  proved require changes.all_distinct(change => change.on)
  claim every start: Moment {
    every amount: Amount {
      has_price(result, start, amount) == is_price_at(calendar, plain, changes, start, amount)
    }
  }

  opening = calendar.start_of(calendar.first)
  by_date = changes.sorted_by(change => change.on)
  var prices = List<Price>(), end: Moment? = none
  for i, change in reverse by_date {
    // The prices from `end` on are done. That's when the first of the later changes takes effect.
    invariant is_first_start(calendar, by_date, i, end) and Season { end }.has(opening)
    invariant are_prices_from(prices, calendar, plain, changes, end)

    start = calendar.start_of(change.on)
    proof change_holds(calendar, plain, changes, by_date, i, end)
    if start <= opening {
      return prices + [Price { amount: change.price, season: Season { end } }]
    }

    prices.push(Price { amount: change.price, season: Season { start, end } })

    // Where the clocks jump by more than a day, a date can start after the next one does.
    end = min(start, end else start)
  }

  prices + [Price { amount: plain, season: Season { end } }]
}

pub spec fn has_price(prices: [Price], start: Moment, amount: Amount) -> Bool {
  any price in prices { price.amount == amount and price.season.has(start) }
}
