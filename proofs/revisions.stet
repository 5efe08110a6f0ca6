// Why two tables that agree before some moment give the same charges until then.

part of proved

// Both tariffs are on this calendar, and their tables agree until a moment after it has begun.
spec fn are_alike(
  calendar: Calendar,
  table: [Pass],
  revised: [Pass],
  was: Tariff,
  now: Tariff,
  moment: Moment,
) -> Bool {
  are_made_of(was.offers.value, calendar, table)
    and are_made_of(now.offers.value, calendar, revised)
    and agree_before(moment, calendar, table, revised)
    and calendar.start_of(calendar.first) < moment
}

proof fn adds_the_same(
  calendar: Calendar,
  table: [Pass],
  revised: [Pass],
  was: Tariff,
  now: Tariff,
  moment: Moment,
  earlier: [Use],
  use: Use,
  a: Int,
  b: Int,
) {
  require are_alike(calendar, table, revised, was, now, moment)
  require use.at < moment, every other in earlier { other.at < moment }
  require was.adds(earlier, use, a), now.adds(earlier, use, b)
  claim a == b

  is_no_dearer(calendar, table, revised, was, now, moment, earlier)
  is_no_dearer(calendar, revised, table, now, was, moment, earlier)
  is_no_dearer(calendar, table, revised, was, now, moment, earlier + [use])
  is_no_dearer(calendar, revised, table, now, was, moment, earlier + [use])
}

// A pass that starts after these uses is no help with them, and the rest are still on sale.
proof fn is_no_dearer(
  calendar: Calendar,
  table: [Pass],
  revised: [Pass],
  was: Tariff,
  now: Tariff,
  moment: Moment,
  uses: [Use],
) {
  require are_alike(calendar, table, revised, was, now, moment),
    every use in uses { use.at < moment }

  claim every mix: Mix {
    every best: Mix {
      if was.sells(mix.passes) and now.is_cheapest(best.passes, uses, bill(best.passes, uses)) {
        bill(best.passes, uses) <= bill(mix.passes, uses)
      }
    }
  } by {
    started = Mix { passes: mix.passes.filter(pass => pass.window.start < moment) }
    prove every pass in started.passes {
      any row in revised { row.sells(calendar, pass) }
    } by {
      is_still_sold(calendar, table, revised, moment, pass)
    }

    is_cheapest_by_table(calendar, revised, now, best.passes, uses, bill(best.passes, uses))
    later_passes_save_nothing(mix.passes, moment, uses)
    prove are_on_sale(calendar, revised, started.passes)
  }
}

proof fn is_still_sold(
  calendar: Calendar,
  table: [Pass],
  revised: [Pass],
  moment: Moment,
  pass: AssumedPass,
) {
  require agree_before(moment, calendar, table, revised),
    any row in table { row.sells(calendar, pass) }
  require calendar.start_of(calendar.first) < moment, pass.window.start < moment
  claim any row in revised { row.sells(calendar, pass) }

  i = table.find_where(row => row.sells(calendar, pass)) else return
  prove revised[i].sells(calendar, pass)
}

proof fn later_passes_save_nothing(passes: [AssumedPass], moment: Moment, uses: [Use]) {
  require every use in uses { use.at < moment }
  claim bill(passes.filter(pass => pass.window.start < moment), uses) <= bill(passes, uses)
}
