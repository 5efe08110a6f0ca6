// Why the cheapest cover by a tariff's offers is also the cheapest by the caller's table.

part of proved

spec fn is_made_of(tariff: Tariff, calendar: Calendar, table: [Pass]) -> Bool {
  tariff.offers.size == table.size and every i, row in table {
    offer = tariff.offers[i]
    offer.name == row.name
      and offer.price == row.price
      and offer.level == row.level
      and calendar.is_laid_out(row.period, offer.schedule)
  }
}

proof fn is_cheapest_by_table(
  calendar: Calendar,
  table: [Pass],
  tariff: Tariff,
  passes: [AssumedPass],
  uses: [Use],
  total: Int,
) {
  require is_made_of(tariff, calendar, table), tariff.is_cheapest(passes, uses, total)
  claim are_on_sale(calendar, table, passes)
  claim every mix: Mix {
    if are_on_sale(calendar, table, mix.passes) { total <= bill(mix.passes, uses) }
  } by {
    wider = Mix { passes: mix.passes.map(pass => widened(tariff, pass)) }

    // The tariff may have left a pass's window out, but only for a wider one at the same price.
    prove every pass in mix.passes { tariff.sells([widened(tariff, pass)]) } by {
      widened_is_sold(calendar, table, tariff, pass)
    }

    prove tariff.sells(wider.passes)
    wider_is_no_dearer(wider.passes, mix.passes, uses)
  }
}

// A window that the offer sells around this one, or else this one.
spec fn window_around(offer: Offer, window: Window) -> Window {
  claim result.contains(window)

  :listed(timetable) = offer.schedule else return window
  timetable.windows.first_where(wider => wider.contains(window)) else window
}

// The same pass, for a window that the tariff has kept.
spec fn widened(tariff: Tariff, pass: AssumedPass) -> AssumedPass {
  claim is_as_good(result, pass)

  offer = tariff.offers.value.first_where(each => each.sells(AssumedPass {
    ..pass,
    window: window_around(each, pass.window),
  })) else return pass

  AssumedPass { ..pass, window: window_around(offer, pass.window) }
}

spec fn is_as_good(wider: AssumedPass, pass: AssumedPass) -> Bool {
  wider.price == pass.price and wider.level == pass.level and wider.window.contains(pass.window)
}

proof fn widened_is_sold(calendar: Calendar, table: [Pass], tariff: Tariff, pass: AssumedPass) {
  require is_made_of(tariff, calendar, table), any row in table { row_sells(calendar, row, pass) }
  claim tariff.sells([widened(tariff, pass)])

  i = table.find_where(row => row_sells(calendar, row, pass)) else return
  prove tariff.offers[i].sells(AssumedPass {
    ..pass,
    window: window_around(tariff.offers[i], pass.window),
  })
}

proof fn wider_is_no_dearer(wider: [AssumedPass], passes: [AssumedPass], uses: [Use]) {
  require wider.size == passes.size, every i, pass in passes { is_as_good(wider[i], pass) }
  claim bill(wider, uses) <= bill(passes, uses)
}
