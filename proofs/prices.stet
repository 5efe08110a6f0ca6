// Why going back through the changes by date gives each moment its price.

part of prices

spec fn is_by_date(by_date: [Change], changes: [Change]) -> Bool {
  (every change in changes { by_date.has(change) })
    and (every change in by_date { changes.has(change) })
    and every j in 0..by_date.size {
      every i in 0..j { by_date[i].on < by_date[j].on }
    }
}

// `end` is when the first of the changes at the positions `from..` takes effect, if there are any.
spec fn is_first_start(calendar: Calendar, by_date: [Change], from: Int, end: Moment?) -> Bool {
  require 0 <= from <= by_date.size

  first = end else return from == by_date.size
  (every j in from..by_date.size { first <= calendar.start_of(by_date[j].on) })
    and any j in from..by_date.size { first == calendar.start_of(by_date[j].on) }
}

// These are the prices of the windows that start at `from` or later, and of no others.
spec fn are_prices_from(
  prices: [Price],
  calendar: Calendar,
  plain: Amount,
  changes: [Change],
  from: Moment?,
) -> Bool {
  every start: Moment {
    every amount: Amount {
      has_price(prices, start, amount)
        == (not Season { end: from }.has(start)
          and is_price_at(calendar, plain, changes, start, amount))
    }
  }
}

// A change gives the price from the start of its day, until one with a later date takes effect.
proof fn change_holds(
  calendar: Calendar,
  plain: Amount,
  changes: [Change],
  by_date: [Change],
  i: Int,
  end: Moment?,
) {
  spec opening = calendar.start_of(calendar.first)

  require 0 <= i < by_date.size, is_by_date(by_date, changes)
  require is_first_start(calendar, by_date, i + 1, end), Season { end }.has(opening)

  claim every start: Moment {
    every amount: Amount {
      if calendar.start_of(by_date[i].on) <= max(start, opening) and Season { end }.has(start) {
        is_price_at(calendar, plain, changes, start, amount) == (by_date[i].price == amount)
      }
    }
  }
}
