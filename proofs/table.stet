// Why the cheapest cover by a tariff's offers is also the cheapest by the caller's table.

part of proved

proof fn is_cheapest_by_table(
  calendar: Calendar,
  table: [Pass],
  tariff: Tariff,
  passes: [AssumedPass],
  uses: [Use],
  total: Int,
) {
  require are_made_of(tariff.offers.value, calendar, table), tariff.is_cheapest(passes, uses, total)
  claim are_on_sale(calendar, table, passes)
  claim every mix: Mix {
    if are_on_sale(calendar, table, mix.passes) { total <= bill(mix.passes, uses) }
  } by {
    wider = Mix { passes: mix.passes.map(pass => widened(tariff, pass)) }

    // The tariff may have left a pass's window out, but only for a wider one at the same price.
    prove every pass in mix.passes { tariff.sells([widened(tariff, pass)]) }

    prove tariff.sells(wider.passes)
    wider_is_no_dearer(wider.passes, mix.passes, uses)
  }
}

// The same pass, for a window that the tariff has kept.
spec fn widened(tariff: Tariff, pass: AssumedPass) -> AssumedPass {
  claim is_as_good(result, pass)

  offer = tariff.offers.value.first_where(each => each.matches(pass)) else return pass
  AssumedPass { ..pass, window: offer.schedule.around(pass.window) }
}

spec fn is_as_good(wider: AssumedPass, pass: AssumedPass) -> Bool {
  wider.price == pass.price and wider.level == pass.level and wider.window.contains(pass.window)
}

proof fn wider_is_no_dearer(wider: [AssumedPass], passes: [AssumedPass], uses: [Use]) {
  require wider.size == passes.size, every i, pass in passes { is_as_good(wider[i], pass) }
  claim bill(wider, uses) <= bill(passes, uses)
}
