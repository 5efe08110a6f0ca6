// Charges one customer's uses as they're reported.

part proofs/account

import ./batch {
  Placement, earliest, lacks_match, minus_rates, plus_rates, with_each, without_each,
}
import ./cover { Amount, AssumedPass, Mix, Use, are_same_passes }
import ./plan { Plan, contents }
import ./proofs/covers { in_time_order }
import ./proofs/totals
import ./search { Search }
import ./tariff { Tariff }

pub type Account {
  search: Search,
  // What the uses would have cost with no passes.
  pub readonly single_total: Amount,
}
  claim @single_total == @search.uses.sum(use => use.rate)
  claim every use in @search.uses { @search.tariff.term.has(use.at) }

// What to bill for one use, batch, move or withdrawal, which is `charge + correction`.
pub type Receipt {
  // What the use adds to the cheapest cover of the uses up to its own time, or the sum of that for
  // a batch's uses. It's 0 for a move or a withdrawal.
  pub readonly charge: Amount,
  // How a late record changes the cost of the uses after it, or how a move or a withdrawal changes
  // the total. A negative one is a refund.
  pub readonly correction: Int,
  // What the withdrawn uses were charged on the statement, and 0 on any other receipt. Don't pay it
  // separately: the correction includes it, along with any change in the later uses' charges.
  pub readonly withdrawn_charge: Amount = 0,
  // The account's total, with this receipt.
  pub readonly total: Amount,
  plan: Plan,
}

// Whether the receipt brings what's been billed to the account's cheapest cover, and has that
// cover's passes. Every call that gives a receipt claims this.
pub spec fn Receipt.settles(self, billed: Int, account: Account) -> Bool {
  billed + @charge + @correction == account.total()
    and @total == account.total()
    and account.tariff().is_cheapest(@passes(), account.uses(), account.total())
}

// One use in a statement.
pub data Line {
  use: Use,
  // What the use adds to the cheapest cover of those before it, after all corrections.
  charge: Amount,
  // An assumed pass that covers the use, or none if it's paid singly.
  pass: AssumedPass?,
}

// Why an account refused a call. Despite its name, it serves batches, resumes, moves and
// withdrawals as well as records.
pub type RecordError =
  // A use at this time is outside the calendar's dates. A record, a resume or a move can give this.
  | outside_tariff(Moment)
  // The single rates would overflow an Int. A record or a resume can give this.
  | total_too_large
  // No use matches the one with this time. Only a withdrawal gives this.
  | no_such_use(Moment)

RecordError is Shown {
  fn text(self) -> Text {
    match self {
      :outside_tariff(moment) => "the tariff isn't in force at {moment}"
      :total_too_large => "the account's single rates add up to more than 2^63 - 1"
      :no_such_use(moment) => "the account has no use at {moment} with that level and single rate"
    }
  }
}

pub fn Account.new(take tariff: Tariff) -> Account {
  claim never panics
  claim terminates
  claim identical(result.tariff(), old tariff) and result.uses().is_empty()
  claim result.total() == 0 and result.single_total == 0

  Account { search: Search(tariff), single_total: 0 }
}

// Rebuilds an account from uses that have already been billed, in any order.
pub fn Account.resume(take tariff: Tariff, uses: [Use]) -> Account fails RecordError {
  claim never panics
  claim terminates
  claim succeeds == (old tariff).accepts(uses)
  claim if succeeds {
    identical(result.tariff(), old tariff) and is_permutation(result.uses(), uses)
  }

  // Saved uses come back just as they were, even those at the same moment.
  claim if succeeds and in_time_order(uses) { result.uses() == uses }

  var account = Account(tariff)
  in_order = uses.sorted_by(use => use.at)
  for i, use in in_order {
    invariant identical(account.tariff(), old tariff) and account.uses() == in_order[..i]

    proof earlier_uses_come_first(account.uses(), use, i)
    prove in_order[..i + 1].sum(each => each.rate) <= uses.sum(each => each.rate)
    _ = account.record(use)
  }

  account
}

// Records a use, which may be earlier than some that are already recorded.
pub fn Account.record(edit self, use: Use) -> Receipt fails RecordError {
  claim never panics
  claim terminates
  claim fails
    == (not (old self).tariff().term.has(use.at) or old @single_total + use.rate > Int.max_value())
  claim if fails { identical(self, old self) }
  claim identical(@tariff(), (old self).tariff())
  claim if succeeds { is_permutation(@uses(), (old self).uses() + [use]) }
  claim if succeeds { @single_total == old @single_total + use.rate }
  claim if succeeds { result.settles((old self).total(), self) }

  // A use never costs more than its single rate, and nobody is paid for making one.
  claim if succeeds {
    result.charge <= use.rate and 0 <= result.charge + result.correction <= use.rate
  }

  // A use takes its place after those that are no later, and is charged what it adds to them.
  spec earlier = (old self).uses().filter(other => other.at <= use.at)
  claim if succeeds {
    @uses() == earlier + [use] + (old self).uses()[earlier.size..]
  }

  claim if succeeds { @tariff().adds(earlier, use, result.charge) }

  // Only a late record causes a correction.
  claim if succeeds and (every other in (old self).uses() { other.at <= use.at }) {
    result.correction == 0
  }

  // The tariff has no windows for other dates, so such a use might be overcharged.
  if not @search.tariff.term.has(use.at) { fail :outside_tariff(use.at) }
  single_total = @single_total.checked_add(use.rate) else fail :total_too_large

  total_before = @total()
  spec before = @search
  position = @search.insert(use)
  @single_total = single_total
  proof more_uses(before, @search, [use])
  proof earlier_uses_come_first(before.uses, use, position)

  @receipt(total_before, @charge_at(position))
}

// Records the uses as `record` would one by one, but prices the later uses again only once. The
// receipt's charge is the sum of the new uses' charges on the statement afterward.
pub fn Account.record_batch(edit self, batch: [Use]) -> Receipt fails RecordError {
  claim never panics
  claim terminates
  claim succeeds == (old self).tariff().accepts((old self).uses() + batch)
  claim if fails { identical(self, old self) }
  claim identical(@tariff(), (old self).tariff())
  claim if succeeds { @uses() == with_each((old self).uses(), batch) }
  claim if succeeds { is_permutation(@uses(), (old self).uses() + batch) }
  claim if succeeds {
    @single_total == old @single_total + batch.sum(use => use.rate)
  }

  claim if succeeds { result.settles((old self).total(), self) }

  // A batch never costs more than its single rates, and nobody is paid for sending one.
  claim if succeeds {
    0 <= result.charge + result.correction <= batch.sum(use => use.rate)
  }

  outside = batch.filter(use => not @search.tariff.term.has(use.at))
  if earliest(outside) is some(moment) { fail :outside_tariff(moment) }
  single_total = plus_rates(@single_total, batch) else fail :total_too_large

  total_before = @total()
  spec before = @search
  placement = @search.insert_batch(batch)
  @single_total = single_total
  proof more_uses(before, @search, batch)

  @receipt(total_before, @batch_charge(placement))
}

// Takes back the use with this time, level and rate. If there are several, it's the one that was
// recorded last. The refund is the fall in the total, which may be more or less than its charge.
pub fn Account.withdraw(edit self, use: Use) -> Receipt fails RecordError {
  claim never panics
  claim terminates
  claim fails == not (old self).uses().has(use)
  claim if fails { identical(self, old self) }
  claim identical(@tariff(), (old self).tariff())
  claim if succeeds { is_permutation(@uses() + [use], (old self).uses()) }
  claim if succeeds { @single_total == old @single_total - use.rate }
  claim if succeeds {
    result.settles((old self).total(), self) and result.charge == 0
  }

  // A withdrawal never costs anything, and never pays out more than the use's single rate.
  claim if succeeds { -use.rate <= result.charge + result.correction <= 0 }

  // The last match goes and the others keep their order. The receipt shows what it added to those
  // before it.
  spec last_match = (old self).uses().find_last_where(other => other == use)
  claim if succeeds {
    last_match is some(at)
      and @uses() == (old self).uses().without(at)
      and @tariff().adds((old self).uses()[..at], use, result.withdrawn_charge)
  }

  position = @search.find_last(use) else fail :no_such_use(use.at)

  total_before = @total()
  withdrawn_charge = @charge_at(position)
  spec before = @search
  @search.remove(position)
  @single_total -= use.rate
  proof more_uses(@search, before, [use])

  // Refunding just the use's charge could leave the receipts out of step with the total, since the
  // later uses may now have to make up the price of a pass.
  @receipt(total_before, withdrawn_charge: withdrawn_charge)
}

// Takes back the uses as `withdraw` would one by one, but prices the later uses again only once.
// The receipt's withdrawn charge is the sum of their charges on the statement just beforehand.
pub fn Account.withdraw_batch(edit self, batch: [Use]) -> Receipt fails RecordError {
  claim never panics
  claim terminates
  claim fails == lacks_match((old self).uses(), batch)
  claim if fails { identical(self, old self) }
  claim identical(@tariff(), (old self).tariff())
  claim if succeeds { @uses() == without_each((old self).uses(), batch) }
  claim if succeeds { is_permutation(@uses() + batch, (old self).uses()) }
  claim if succeeds {
    @single_total == old @single_total - batch.sum(use => use.rate)
  }

  claim if succeeds {
    result.settles((old self).total(), self) and result.charge == 0
  }

  // It never costs anything, and never pays out more than the uses' single rates.
  claim if succeeds {
    -batch.sum(use => use.rate) <= result.charge + result.correction <= 0
  }

  (placement, unmatched) = @search.find_batch(batch)
  if earliest(unmatched) is some(moment) { fail :no_such_use(moment) }

  total_before = @total()
  withdrawn_charge = @batch_charge(placement)
  spec before = @search
  @search.remove_batch(batch, placement)
  @single_total = minus_rates(@single_total, batch)
  proof more_uses(@search, before, batch)

  @receipt(total_before, withdrawn_charge: withdrawn_charge)
}

// Moves the account to another tariff, as though it had had that one all along.
pub fn Account.move_to(edit self, take tariff: Tariff) -> Receipt fails RecordError {
  claim never panics
  claim terminates
  claim fails == any use in (old self).uses() { not (old tariff).term.has(use.at) }
  claim if fails { identical(self, old self) }
  claim if succeeds { identical(@tariff(), old tariff) }
  claim @uses() == (old self).uses() and @single_total == old @single_total
  claim if succeeds {
    result.settles((old self).total(), self) and result.charge == 0
  }

  total_before = @total()
  self = Account.resume(tariff, @uses())
  @receipt(total_before)
}

// The cost of the cheapest cover, which is the sum of all the charges and corrections.
pub fn Account.total(self) -> Amount { @search.cheapest(@search.uses.size).cost }

pub fn Account.tariff(self) -> read Tariff { @search.tariff }

// The uses in order of time. Those at the same moment are in the order that they were recorded.
pub fn Account.uses(self) -> [Use] {
  claim in_time_order(result) and @tariff().accepts(result)

  @search.uses
}

// The passes of the cheapest cover, in order of their start.
pub fn Account.passes(self) -> List<AssumedPass> {
  claim never panics
  claim terminates
  claim @tariff().is_cheapest(result, @uses(), @total())
  claim in_start_order(result) and result.all_distinct(pass => pass)

  cheapest = @search.cheapest(@search.uses.size)
  passes = by_start(cheapest.plan)
  proof totals.listed_once(@tariff(), contents(cheapest.plan), passes, @uses(), cheapest.cost)
  passes
}

// Each use in order of time, with its charge and how it's paid for.
pub fn Account.statement(self) -> List<Line> {
  claim never panics
  claim terminates
  claim result.size == @uses().size
  claim every i, line in result {
    line.use == @uses()[i]
      and if line.pass is some(pass) {
        @passes().has(pass) and pass.covers(line.use)
      } else {
        every pass in @passes() { not pass.covers(line.use) }
      }
  }

  // Each charge is what the use adds to those before it, and together they make the total.
  claim every i, line in result {
    @tariff().adds(@uses()[..i], line.use, line.charge) and line.charge <= line.use.rate
  }

  claim result.sum(line => line.charge) == @total()

  uses = @uses()
  var lines =
    List.filled_by(uses.size, i => Line { use: uses[i], charge: @charge_at(i), pass: none })
  for pass in @passes() {
    first = uses.partition_point(use => use.at < pass.window.start)
    end = uses.partition_point(use => use.at < pass.window.end)
    for i in first..end {
      if lines[i].pass is none and pass.covers(uses[i]) { lines[i].pass = pass }
    }
  }

  proof charges_add_up(@search, lines, lines.size)
  lines
}

// The account's passes when this receipt was issued. They replace those of any earlier receipt.
pub fn Receipt.passes(self) -> List<AssumedPass> {
  claim never panics
  claim terminates
  claim are_same_passes(result, contents(@plan))
  claim in_start_order(result) and result.all_distinct(pass => pass)

  by_start(@plan)
}

// Whatever the charge leaves of the change in the total is the correction.
fn Account.receipt(
  self,
  total_before: Amount,
  charge: Amount = 0,
  withdrawn_charge: Amount = 0,
) -> Receipt {
  proved require charge == 0 or total_before <= @total()
  claim result.charge == charge and result.withdrawn_charge == withdrawn_charge
  claim result.settles(total_before, self)

  cheapest = @search.cheapest(@search.uses.size)
  receipt = Receipt {
    charge,
    correction: cheapest.cost - total_before - charge,
    withdrawn_charge,
    total: cheapest.cost,
    plan: cheapest.plan,
  }

  proof if receipt.passes() returns passes {
    totals.listed_once(@tariff(), contents(receipt.plan), passes, @uses(), receipt.total)
  }

  receipt
}

// The sum of a batch's charges on the statement.
fn Account.batch_charge(self, placement: Placement) -> Amount {
  proved require placement.first + placement.entries.size == @uses().size

  var sum = 0
  for i, entry in placement.entries {
    invariant 0 <= sum <= @search.cost_of(placement.first + i)

    if entry.is_in_batch { sum += @charge_at(placement.first + i) }
  }

  sum
}

fn Account.charge_at(self, position: Size) -> Amount {
  proved require position < @uses().size
  spec use = @uses()[position]
  claim @tariff().adds(@uses()[..position], use, result) and result <= use.rate
  claim result == @search.cost_of(position + 1) - @search.cost_of(position)

  proof next_use_adds(@search, position)
  @search.cheapest(position + 1).cost - @search.cheapest(position).cost
}

// A plan can have a free pass many times over, since that costs no more than having it once.
fn by_start(passes: Plan) -> List<AssumedPass> {
  claim are_same_passes(result, contents(passes))
  claim in_start_order(result) and result.all_distinct(pass => pass)

  Set.of(plan.passes(passes)).keys().sorted_by(pass => pass.window.start)
}

spec fn in_start_order(passes: [AssumedPass]) -> Bool {
  every i in 1..passes.size { passes[i - 1].window.start <= passes[i].window.start }
}
