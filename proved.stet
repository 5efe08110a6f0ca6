// The rules that are about several calls, under the headings of README.md's list of what's proved.
// The rules about one call, including every refusal, are claims on that call in account.stet and
// tariff.stet. This file is only here for its proofs.

part proofs/revisions, proofs/table

import ./account { Account, Line, same_total }
import ./batch { with_each, without_each }
import ./calendar { Calendar }
import ./cover { AssumedPass, Mix, Use, bill, left_to_pay }
import ./proofs/totals
import ./tariff { Pass, Tariff, are_made_of }

// ---- The total and its passes ----

pub type Event =
  | record(Use)
  | record_batch(List<Use>)
  | move_to(Tariff)
  | withdraw(Use)
  | withdraw_batch(List<Use>)

// Makes the calls in the order given, and carries on past any that's refused. It returns the sum of
// what the receipts said to bill, and the account as it ends up.
pub fn bill_events(first: Tariff, events: [Event]) -> (Int, Account) {
  // The receipts add up to the cheapest cover under the present tariff.
  claim result.1.tariff().is_cheapest(result.1.passes(), result.1.uses(), result.0)

  var account = Account(first), billed = 0
  for event in events {
    invariant billed == account.total()

    receipt = match event {
      :record(use) => account.record(use) catch _ { continue }
      :record_batch(uses) => account.record_batch(uses) catch _ { continue }
      :move_to(tariff) => account.move_to(tariff) catch _ { continue }
      :withdraw(use) => account.withdraw(use) catch _ { continue }
      :withdraw_batch(uses) => account.withdraw_batch(uses) catch _ { continue }
    }

    billed += receipt.charge + receipt.correction
  }

  (billed, account)
}

// Records the uses in the order given, as a caller would. It returns the sum of what the receipts
// said to bill, and the passes on the last of them.
pub fn bill_all(tariff: Tariff, uses: [Use]) -> (Int, List<AssumedPass>) {
  claim succeeds == tariff.accepts(uses)

  // Charges and corrections sum to the cheapest cover.
  claim if succeeds { tariff.is_cheapest(result.1, uses, result.0) }

  var account = Account(tariff), billed = 0, passes = account.passes()
  for i, use in uses {
    invariant identical(account.tariff(), tariff) and is_permutation(account.uses(), uses[..i])
    invariant billed == account.total() and tariff.is_cheapest(passes, account.uses(), billed)

    receipt = account.record(use)
    billed += receipt.charge + receipt.correction
    passes = receipt.passes()
  }

  (billed, passes)
}

pub fn order_makes_no_difference(tariff: Tariff, uses: [Use], shuffled: [Use]) -> Bool {
  claim if is_permutation(uses, shuffled) { succeeds == tariff.accepts(uses) }
  claim if succeeds and is_permutation(uses, shuffled) { result }

  (a, a_passes) = bill_all(tariff, uses)
  (b, b_passes) = bill_all(tariff, shuffled)
  proof if is_permutation(uses, shuffled) {
    totals.same_uses(tariff, a_passes, uses, a, b_passes, shuffled, b)
  }

  a == b
}

// Whether the caller's table has each of these passes, for a window of its period.
pub spec fn are_on_sale(calendar: Calendar, table: [Pass], passes: [AssumedPass]) -> Bool {
  every pass in passes {
    any row in table { row.sells(calendar, pass) }
  }
}

// The whole promise, in terms of what the caller gave and not of anything worked out from it.
pub fn bill_from_table(calendar: Calendar, table: [Pass], uses: [Use]) -> (Int, List<AssumedPass>) {
  claim if succeeds {
    are_on_sale(calendar, table, result.1) and bill(result.1, uses) == result.0
  }

  claim if succeeds {
    every mix: Mix {
      if are_on_sale(calendar, table, mix.passes) { result.0 <= bill(mix.passes, uses) }
    }
  }

  tariff = Tariff(calendar, table)
  (billed, passes) = bill_all(tariff, uses)
  proof is_cheapest_by_table(calendar, table, tariff, passes, uses, billed)
  (billed, passes)
}

// A move keeps the whole promise too, in terms of the revised table.
pub fn move_to_table(
  take account: Account,
  calendar: Calendar,
  table: [Pass],
) -> (Int, List<AssumedPass>) {
  spec uses = (old account).uses()
  claim if succeeds {
    are_on_sale(calendar, table, result.1) and bill(result.1, uses) == result.0
  }

  claim if succeeds {
    every mix: Mix {
      if are_on_sale(calendar, table, mix.passes) { result.0 <= bill(mix.passes, uses) }
    }
  }

  billed = account.total()
  receipt = account.move_to(Tariff(calendar, table))
  (total, passes) = (billed + receipt.charge + receipt.correction, receipt.passes())
  proof is_cheapest_by_table(calendar, table, account.tariff(), passes, account.uses(), total)
  (total, passes)
}

// ---- Charges ----

// A receipt accounts for all that its use changes in the statement. The lines before it keep their
// charges, its own line has the receipt's charge, and those after it change by the correction.
pub fn receipt_explains_statement(take account: Account, use: Use) -> ProofOnly<Bool> {
  claim if succeeds { result }

  before = account.statement()
  position = account.uses().filter(other => other.at <= use.at).size
  spec earlier = account.uses()[..position]
  receipt = account.record(use)
  after = account.statement()

  prove account.uses()[..position] == earlier
  prove every i in 0..position { after[i].charge == before[i].charge } by {
    prove account.uses()[..i] == earlier[..i]
    totals.adds_one_amount(
      account.tariff(),
      earlier[..i],
      earlier[i],
      after[i].charge,
      before[i].charge,
    )
  }

  proof totals.adds_one_amount(
    account.tariff(),
    earlier,
    use,
    after[position].charge,
    receipt.charge,
  )
  prove charges(after[..position]) == charges(before[..position])
  prove charges(after)
    == charges(after[..position]) + receipt.charge + charges(after[position + 1..])

  proof_only(
    (every i in 0..position { after[i].charge == before[i].charge })
      and after[position].use == use
      and after[position].charge == receipt.charge
      and charges(after[position + 1..]) - charges(before[position..]) == receipt.correction
  )
}

spec fn charges(lines: [Line]) -> Int { lines.sum(line => line.charge) }

// Whether these tables differ only in changes that take effect at this moment or later.
pub spec fn agree_before(moment: Moment, calendar: Calendar, a: [Pass], b: [Pass]) -> Bool {
  a.size == b.size and every i, row in a {
    (row.name, row.price, row.level, row.period) == (b[i].name, b[i].price, b[i].level, b[i].period)
      and (every change in row.changes {
        b[i].changes.has(change) or moment <= calendar.start_of(change.on)
      })
      and every change in b[i].changes {
        row.changes.has(change) or moment <= calendar.start_of(change.on)
      }
  }
}

// Adding, altering or dropping changes makes no difference to the charge for a use before they take
// effect, whether it's on the statement already or is reported afterward.
pub fn changes_alter_no_earlier_charge(
  calendar: Calendar,
  table: [Pass],
  revised: [Pass],
  moment: Moment,
  uses: [Use],
  late: Use,
) -> ProofOnly<Bool> {
  proved require agree_before(moment, calendar, table, revised)
  claim if succeeds { result }

  var kept = Account.resume(Tariff(calendar, table), uses)
  var moved = copy kept
  _ = moved.move_to(Tariff(calendar, revised))
  spec (was, now, known) = (kept.tariff(), moved.tariff(), kept.uses())
  (before, after) = (kept.statement(), moved.statement())
  prove every i, line in before {
    if line.use.at < moment { after[i].charge == line.charge }
  } by {
    adds_the_same(
      calendar,
      table,
      revised,
      was,
      now,
      moment,
      known[..i],
      known[i],
      line.charge,
      after[i].charge,
    )
  }

  (a, b) = (kept.record(late), moved.record(late))
  proof if late.at < moment {
    earlier = known.filter(other => other.at <= late.at)
    adds_the_same(calendar, table, revised, was, now, moment, earlier, late, a.charge, b.charge)
  }

  proof_only(
    (every i, line in before { line.use.at >= moment or after[i].charge == line.charge })
      and (late.at >= moment or a.charge == b.charge)
  )
}

// ---- Resuming and moving ----

// Whether two accounts have the same uses and totals, and the same charges on their statements.
fn are_billed_alike(a: Account, b: Account) -> ProofOnly<Bool> {
  claim if identical(a.tariff(), b.tariff()) and a.uses() == b.uses() { result }

  (ours, theirs) = (a.statement(), b.statement())

  proof_only(
    a.uses() == b.uses()
      and a.total() == b.total()
      and a.single_total == b.single_total
      and every i, line in ours { line.charge == theirs[i].charge },
  )
}

// Whether two accounts give the next use the same charge and correction, however late it is, and
// are then billed alike.
fn charge_next_alike(take a: Account, take b: Account, use: Use) -> ProofOnly<Bool> {
  proved require identical(a.tariff(), b.tariff()) and a.uses() == b.uses()
  claim if succeeds { result }

  proof same_total(a, b)
  (ours, theirs) = (a.record(use), b.record(use))
  proof same_total(a, b)
  are_alike = are_billed_alike(a, b)
  proof_only(ours.charge == theirs.charge and ours.correction == theirs.correction and are_alike)
}

// An account can always be resumed from its own uses, and is then billed just as it was.
pub fn resuming_loses_nothing(saved: Account) -> ProofOnly<Bool> {
  claim succeeds and result

  are_billed_alike(Account.resume(saved.tariff(), saved.uses()), saved)
}

// The next use is billed the same, whether or not the account was saved and resumed before it.
pub fn resuming_changes_no_receipt(take saved: Account, use: Use) -> ProofOnly<Bool> {
  claim if succeeds { result }

  resumed = Account.resume(saved.tariff(), saved.uses())
  charge_next_alike(saved, resumed, use)
}

// A moved account is billed like any other with the same uses and its new tariff.
pub fn moving_is_as_if_all_along(take moved: Account, other: Account) -> ProofOnly<Bool> {
  require moved.uses() == other.uses()
  claim succeeds and result

  _ = moved.move_to(other.tariff())
  are_billed_alike(moved, other)
}

// They're billed the same for the next use too.
pub fn moving_changes_no_later_receipt(
  take moved: Account,
  take other: Account,
  use: Use,
) -> ProofOnly<Bool> {
  require moved.uses() == other.uses()
  claim if succeeds { result }

  _ = moved.move_to(other.tariff())
  charge_next_alike(moved, other, use)
}

// ---- Withdrawing ----

// Makes the calls like `bill_events`, and returns how often this use was recorded and withdrawn.
pub fn count_refunds(first: Tariff, events: [Event], use: Use) -> (Int, Int) {
  // No use is refunded more often than it was recorded.
  claim result.1 <= result.0

  var account = Account(first), recorded = 0, withdrawn = 0
  for event in events {
    invariant recorded - withdrawn == account.uses().count_of(use)

    match event {
      :record(other) => {
        _ = account.record(other) catch _ { continue }
        if other == use { recorded += 1 }
      }
      :record_batch(uses) => {
        _ = account.record_batch(uses) catch _ { continue }
        recorded += uses.count(other => other == use)
      }
      :move_to(tariff) => _ = account.move_to(tariff) catch _ { continue }
      :withdraw(other) => {
        _ = account.withdraw(other) catch _ { continue }
        if other == use { withdrawn += 1 }
      }
      :withdraw_batch(uses) => {
        _ = account.withdraw_batch(uses) catch _ { continue }
        withdrawn += uses.count(other => other == use)
      }
    }
  }

  (recorded, withdrawn)
}

// A withdrawal refunds the charge on the use's line in the statement. The lines before it keep
// their charges, and the rest of what it bills is the change in those after it.
pub fn withdrawal_explains_statement(take account: Account, use: Use) -> ProofOnly<Bool> {
  claim if succeeds { result }

  before = account.statement()
  spec uses = account.uses()
  spec position = uses.find_last_where(other => other == use) else 0
  receipt = account.withdraw(use)
  after = account.statement()

  prove every i in 0..position { after[i].charge == before[i].charge } by {
    prove account.uses()[..i] == uses[..i]
  }

  proof totals.adds_one_amount(
    account.tariff(),
    uses[..position],
    use,
    before[position].charge,
    receipt.withdrawn_charge,
  )
  prove charges(after[..position]) == charges(before[..position])

  spec later_change = charges(after[position..]) - charges(before[position + 1..])
  proof_only(
    (every i in 0..position { after[i].charge == before[i].charge })
      and before[position].use == use
      and before[position].charge == receipt.withdrawn_charge
      and receipt.charge + receipt.correction == later_change - receipt.withdrawn_charge
  )
}

// A use that has just been recorded can always be withdrawn. That pays back just what its receipt
// billed, and leaves the uses as they were.
pub fn withdrawing_undoes_recording(take account: Account, use: Use) -> Bool {
  claim result

  before = copy account
  billed = account.record(use) catch _ { return true }
  spec position = before.uses().filter(other => other.at <= use.at).size
  prove every i in position + 1..account.uses().size { use.at < account.uses()[i].at }
  refund = account.withdraw(use) catch _ { return false }
  prove account.uses() == before.uses()
  account.uses() == before.uses() and refund.correction == -(billed.charge + billed.correction)
}

// ---- Batches ----

// A batch is refused just if one of its uses would be, in its turn. Otherwise it bills what they
// would one by one, and leaves the same statement charges.
pub fn batch_records_one_by_one(start: Account, batch: [Use]) -> ProofOnly<Bool> {
  claim result

  var singly = copy start, together = copy start, billed = 0
  for i, use in batch {
    invariant identical(singly.tariff(), start.tariff())
      and billed == singly.total() - start.total()
    invariant singly.uses() == with_each(start.uses(), batch[..i])
    invariant singly.single_total == start.single_total + batch[..i].sum(each => each.rate)
    invariant every each in batch[..i] { start.tariff().term.has(each.at) }

    receipt = singly.record(use) catch _ {
      _ = together.record_batch(batch) catch _ { return proof_only(true) }
      return proof_only(false)
    }

    billed += receipt.charge + receipt.correction
  }

  receipt = together.record_batch(batch) catch _ { return proof_only(false) }
  are_alike = are_billed_alike(together, singly)
  proof_only(receipt.charge + receipt.correction == billed and are_alike)
}

// So does a batch of withdrawals.
pub fn batch_withdraws_one_by_one(start: Account, batch: [Use]) -> ProofOnly<Bool> {
  claim result

  var singly = copy start, together = copy start, billed = 0
  for i, use in batch {
    invariant identical(singly.tariff(), start.tariff())
      and billed == singly.total() - start.total()
    invariant singly.uses() == without_each(start.uses(), batch[..i])
    invariant is_permutation(singly.uses() + batch[..i], start.uses())

    prove batch[..i + 1][..i] == batch[..i]
    prove batch[..i].count_of(use) < batch.count_of(use)
    receipt = singly.withdraw(use) catch _ {
      _ = together.withdraw_batch(batch) catch _ { return proof_only(true) }
      return proof_only(false)
    }

    billed += receipt.charge + receipt.correction
  }

  receipt = together.withdraw_batch(batch) catch _ { return proof_only(false) }
  are_alike = are_billed_alike(together, singly)
  proof_only(receipt.charge + receipt.correction == billed and are_alike)
}
