// The table of passes.

import ./calendar { Calendar, Period, last_date }
import ./cover { Amount, AssumedPass, Level, Mix, Use, bill }
import ./prices { Change, is_price_at }
import ./schedule { Layout, Schedule, Window }

pub data Pass {
  name: Text,
  // What it costs until its first change.
  price: Amount,
  level: Level = 0,
  period: Period,
  // These may be in any order, and outside the calendar's dates.
  changes: List<Change> = [],
}

// Whether this row of the table sells that pass, for a window of its period, at the price in force
// when that window starts.
pub spec fn Pass.sells(self, calendar: Calendar, pass: AssumedPass) -> Bool {
  pass.name == @name
    and is_price_at(calendar, @price, @changes, pass.window.start, pass.price)
    and pass.level == @level
    and calendar.sells(@period, pass.window)
}

// The cases that hold a text name the pass that's at fault.
pub type TariffError =
  | no_dates
  | dates_out_of_range
  | empty_period(Text)
  | period_out_of_range(Text)
  | two_changes(Text)

TariffError is Shown {
  fn text(self) -> Text {
    match self {
      :no_dates => "the calendar's last date is before its first"
      :dates_out_of_range => "the calendar has to end before 9999-12-31"
      :empty_period(name) => "the pass \"{name}\" has a period that lasts for no time"
      :period_out_of_range(name) => "the pass \"{name}\" reaches outside the years 0 to 9999"
      :two_changes(name) => "the pass \"{name}\" has two changes on one date"
    }
  }
}

// A pass at one of its prices, with the windows for which it's sold at that price.
pub data Offer { name: Text, price: Amount, level: Level, schedule: Schedule }

pub fn Offer.bought_for(self, window: Window) -> AssumedPass {
  AssumedPass { name: @name, price: @price, level: @level, window }
}

pub spec fn Offer.sells(self, pass: AssumedPass) -> Bool {
  pass.name == @name
    and pass.price == @price
    and pass.level == @level
    and @schedule.sells(pass.window)
}

// Whether it sells this pass, or else the same one for a wider window.
pub spec fn Offer.matches(self, pass: AssumedPass) -> Bool {
  @sells(AssumedPass { ..pass, window: @schedule.around(pass.window) })
}

// The offers sell only what the table does, and leave a pass out only for a wider one at its price.
pub spec fn are_made_of(offers: [Offer], calendar: Calendar, table: [Pass]) -> Bool {
  (every offer in offers {
    every pass: AssumedPass {
      if offer.sells(pass) {
        any row in table { row.sells(calendar, pass) }
      }
    }
  })
    and every row in table {
      every pass: AssumedPass {
        if row.sells(calendar, pass) {
          any offer in offers { offer.matches(pass) }
        }
      }
    }
}

// Copying a tariff is cheap, so any number of accounts can share one.
pub type Tariff {
  // The time for which the tariff is in force.
  pub readonly term: Window,
  internal readonly offers: Frozen<List<Offer>>,
  // The levels that have a pass, each listed once.
  internal readonly levels: List<Level>,
}
  claim every offer in @offers.value { @levels.has(offer.level) }

pub fn Tariff.new(calendar: Calendar, passes: [Pass]) -> Tariff fails TariffError {
  claim never panics
  claim terminates

  // It's refused just when something is wrong with the dates, a period or a pass's changes.
  claim fails
    == (calendar.last < calendar.first or calendar.last == last_date or any pass in passes {
      not (pass.period.lasts() and calendar.has_room_for(pass.period))
        or not pass.changes.all_distinct(change => change.on)
    })

  claim if succeeds { calendar.is_in_force_for(result.term) }

  // It offers just what the table sells, by this calendar.
  claim if succeeds { are_made_of(result.offers.value, calendar, passes) }

  if calendar.last < calendar.first { fail :no_dates }
  term = calendar.term() else fail :dates_out_of_range

  var offers = List<Offer>(), levels = List<Level>()
  for pass in passes {
    if pass.period.is_empty() { fail :empty_period(pass.name) }
    layout = calendar.layout(pass.period) else fail :period_out_of_range(pass.name)
    if prices.has_two_on_one_date(pass.changes) { fail :two_changes(pass.name) }
    offers.append(pass.offers(calendar, layout))
    levels.push_unique(pass.level)
  }

  Tariff { term, offers: Frozen.of(offers), levels }
}

fn Pass.offers(self, calendar: Calendar, layout: Layout) -> List<Offer> {
  proved require calendar.is_laid_out(@period, layout)
    and @changes.all_distinct(change => change.on)
  claim are_made_of(result, calendar, [self])
  claim every offer in result { offer.level == @level }

  var offers = List<Offer>()
  seasons = prices.by_season(calendar, @price, @changes)
  for i, price in seasons {
    invariant every offer in offers {
      offer.level == @level and every pass: AssumedPass {
        if offer.sells(pass) { @sells(calendar, pass) }
      }
    }

    invariant every pass: AssumedPass {
      every j in 0..i {
        if @sells(calendar, pass)
            and seasons[j].amount == pass.price
            and seasons[j].season.has(pass.window.start) {
          any offer in offers { offer.matches(pass) }
        }
      }
    }

    amount = price.amount else continue
    offers.push(Offer {
      name: @name,
      price: amount,
      level: @level,
      schedule: layout.schedule(price.season),
    })
  }

  // The search does less work for a price if it has just tried a lower one.
  offers.sorted_by(offer => offer.price)
}

// Whether every one of these passes could really have been bought.
pub spec fn Tariff.sells(self, passes: [AssumedPass]) -> Bool {
  every pass in passes {
    any offer in @offers.value { offer.sells(pass) }
  }
}

// Whether these passes are on sale and bring the uses to `total`, and no others bring them to less.
pub spec fn Tariff.is_cheapest(self, passes: [AssumedPass], uses: [Use], total: Int) -> Bool {
  @sells(passes) and bill(passes, uses) == total and every mix: Mix {
    if @sells(mix.passes) { total <= bill(mix.passes, uses) }
  }
}

// Whether the cheapest cover of the `earlier` uses and this one is `charge` more than theirs alone.
pub spec fn Tariff.adds(self, earlier: [Use], use: Use, charge: Int) -> Bool {
  any before: Mix {
    any after: Mix {
      total = bill(before.passes, earlier)
      @is_cheapest(before.passes, earlier, total)
        and @is_cheapest(after.passes, earlier + [use], total + charge)
    }
  }
}

// Whether one account can hold all of these uses.
pub spec fn Tariff.accepts(self, uses: [Use]) -> Bool {
  uses.sum(use => use.rate) <= Int.max_value() and every use in uses { @term.has(use.at) }
}
