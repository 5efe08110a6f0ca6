// The rules that are about several calls. This file is only here for its proofs.

import ./account { Account }
import ./cover { AssumedPass, Use }
import ./proofs/totals
import ./tariff { Tariff }

// Records the uses in the order given, as a caller would. It returns the sum of what the receipts
// said to bill, and the passes on the last of them.
pub fn bill_all(tariff: Tariff, uses: [Use]) -> (Int, List<AssumedPass>) {
  // Charges and corrections sum to the cheapest cover.
  claim if succeeds { tariff.is_cheapest(result.1, uses, result.0) }

  var account = Account(tariff), billed = 0, passes = account.passes()
  for i, use in uses {
    invariant identical(account.tariff(), tariff) and is_permutation(account.uses(), uses[..i])
    invariant billed == account.total() and tariff.is_cheapest(passes, account.uses(), billed)

    receipt = account.record(use)
    billed += receipt.charge + receipt.correction
    passes = receipt.passes()
  }

  (billed, passes)
}

pub fn order_makes_no_difference(tariff: Tariff, uses: [Use], shuffled: [Use]) -> Bool {
  claim if succeeds and is_permutation(uses, shuffled) { result }

  (a, a_passes) = bill_all(tariff, uses)
  (b, b_passes) = bill_all(tariff, shuffled)
  proof if is_permutation(uses, shuffled) {
    totals.same_uses(tariff, a_passes, uses, a, b_passes, shuffled, b)
  }

  a == b
}
