// Charges one customer's uses as they're reported.

import ./cover { Amount, AssumedPass, Use }
import ./plan { Plan }
import ./search { Search }
import ./tariff { Tariff }

pub type Account {
  search: Search,
  // What the uses would have cost with no passes.
  pub readonly single_total: Amount,
}

// What to bill for one use, which is `charge + correction`.
pub type Receipt {
  // What the use adds to the cheapest cover of the uses up to its own time.
  pub readonly charge: Amount,
  // How a late record changes the cost of the uses after it. A negative one is a refund.
  pub readonly correction: Int,
  // The account's total, with this receipt.
  pub readonly total: Amount,
  plan: Plan,
}

// One use in a statement.
pub data Line {
  use: Use,
  // What the use adds to the cheapest cover of those before it, after all corrections.
  charge: Amount,
  // An assumed pass that covers the use, or none if it's paid singly.
  pass: AssumedPass?,
}

pub type RecordError = outside_tariff(Moment) | total_too_large

RecordError is Shown {
  fn text(self) -> Text {
    match self {
      :outside_tariff(moment) => "the tariff isn't in force at {moment}"
      :total_too_large => "the account's single rates add up to more than 2^63 - 1"
    }
  }
}

pub fn Account.new(take tariff: Tariff) -> Account {
  Account { search: Search(tariff), single_total: 0 }
}

// Rebuilds an account from uses that have already been billed, in any order.
pub fn Account.resume(take tariff: Tariff, uses: [Use]) -> Account fails RecordError {
  var account = Account(tariff)
  for use in uses.sorted_by(use => use.at) { _ = account.record(use) }
  account
}

// Records a use, which may be earlier than some that are already recorded.
pub fn Account.record(edit self, use: Use) -> Receipt fails RecordError {
  // The tariff has no windows for other dates, so such a use might be overcharged.
  if not @search.tariff.term.has(use.at) { fail :outside_tariff(use.at) }
  @single_total = @single_total.checked_add(use.rate) else fail :total_too_large

  total_before = @total()
  position = @search.insert(use)
  charge = @charge_at(position)
  cheapest = @search.cheapest(@search.uses.size)
  Receipt {
    charge,
    correction: cheapest.cost - total_before - charge,
    total: cheapest.cost,
    plan: cheapest.plan,
  }
}

// The cost of the cheapest cover, which is the sum of all the charges and corrections.
pub fn Account.total(self) -> Amount { @search.cheapest(@search.uses.size).cost }

// The uses in order of time. Those at the same moment are in the order that they were recorded.
pub fn Account.uses(self) -> [Use] { @search.uses }

// The passes of the cheapest cover, in order of their start.
pub fn Account.passes(self) -> List<AssumedPass> {
  by_start(@search.cheapest(@search.uses.size).plan)
}

// Each use in order of time, with its charge and how it's paid for.
pub fn Account.statement(self) -> List<Line> {
  uses = @uses()
  var lines =
    List.filled_by(uses.size, i => Line { use: uses[i], charge: @charge_at(i), pass: none })
  for pass in @passes() {
    first = uses.partition_point(use => use.at < pass.window.start)
    end = uses.partition_point(use => use.at < pass.window.end)
    for i in first..end {
      if lines[i].pass is none and pass.covers(uses[i]) { lines[i].pass = pass }
    }
  }

  lines
}

// The account's passes when this receipt was issued. They replace those of any earlier receipt.
pub fn Receipt.passes(self) -> List<AssumedPass> { by_start(@plan) }

fn Account.charge_at(self, position: Size) -> Amount {
  @search.cheapest(position + 1).cost - @search.cheapest(position).cost
}

fn by_start(passes: Plan) -> List<AssumedPass> {
  plan.passes(passes).sorted_by(pass => pass.window.start)
}
