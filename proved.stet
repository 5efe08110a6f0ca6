// The rules that are about several calls. This file is only here for its proofs.

part proofs/table

import ./account { Account }
import ./calendar { Calendar }
import ./cover { AssumedPass, Mix, Use, bill, left_to_pay }
import ./proofs/totals
import ./schedule { Window }
import ./tariff { Offer, Pass, Tariff }

// Whether the caller's table has each of these passes, for a window of its period.
pub spec fn are_on_sale(calendar: Calendar, table: [Pass], passes: [AssumedPass]) -> Bool {
  every pass in passes {
    any row in table { row_sells(calendar, row, pass) }
  }
}

pub spec fn row_sells(calendar: Calendar, row: Pass, pass: AssumedPass) -> Bool {
  pass.name == row.name
    and pass.price == row.price
    and pass.level == row.level
    and calendar.sells(row.period, pass.window)
}

// The whole promise, in terms of what the caller gave and not of anything worked out from it.
pub fn bill_from_table(calendar: Calendar, table: [Pass], uses: [Use]) -> (Int, List<AssumedPass>) {
  claim if succeeds {
    are_on_sale(calendar, table, result.1) and bill(result.1, uses) == result.0
  }

  claim if succeeds {
    every mix: Mix {
      if are_on_sale(calendar, table, mix.passes) { result.0 <= bill(mix.passes, uses) }
    }
  }

  tariff = Tariff(calendar, table)
  (billed, passes) = bill_all(tariff, uses)
  proof is_cheapest_by_table(calendar, table, tariff, passes, uses, billed)
  (billed, passes)
}

// Records the uses in the order given, as a caller would. It returns the sum of what the receipts
// said to bill, and the passes on the last of them.
pub fn bill_all(tariff: Tariff, uses: [Use]) -> (Int, List<AssumedPass>) {
  // Charges and corrections sum to the cheapest cover.
  claim if succeeds { tariff.is_cheapest(result.1, uses, result.0) }

  var account = Account(tariff), billed = 0, passes = account.passes()
  for i, use in uses {
    invariant identical(account.tariff(), tariff) and is_permutation(account.uses(), uses[..i])
    invariant billed == account.total() and tariff.is_cheapest(passes, account.uses(), billed)

    receipt = account.record(use)
    billed += receipt.charge + receipt.correction
    passes = receipt.passes()
  }

  (billed, passes)
}

pub fn order_makes_no_difference(tariff: Tariff, uses: [Use], shuffled: [Use]) -> Bool {
  claim if succeeds and is_permutation(uses, shuffled) { result }

  (a, a_passes) = bill_all(tariff, uses)
  (b, b_passes) = bill_all(tariff, shuffled)
  proof if is_permutation(uses, shuffled) {
    totals.same_uses(tariff, a_passes, uses, a, b_passes, shuffled, b)
  }

  a == b
}
