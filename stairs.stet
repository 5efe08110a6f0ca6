// The best ways to pay for the last few uses before some point. Reaching further back costs more,
// so the ways that are worth keeping form a staircase.

import ./cover { Amount }
import ./plan { Plan }

// Some passes, and what they cost together with the single rates that they leave to pay.
pub data Payment { cost: Amount, plan: Plan }

// A payment for the uses from the position `from` on.
pub data Step { from: Size, payment: Payment }

// Each step costs more than the one before it, and reaches further back.
pub type Stairs = List<Step>

pub fn Payment.without_passes(cost: Amount) -> Payment { Payment { cost, plan: plan.empty() } }

pub fn Payment.plus(self, other: Payment) -> Payment {
  Payment { cost: @cost + other.cost, plan: plan.join(@plan, other.plan) }
}

// Whether this step reaches back as far as `from`, for no more than `cost`.
pub fn Step.beats(self, from: Size, cost: Amount) -> Bool {
  @from <= from and @payment.cost <= cost
}

// Merges the `steps` into the `stairs`, with the `extra` payment added to each. Reaching back past
// the `horizon` is worth nothing, so a step that does is cut short there.
pub fn merged(stairs: [Step], steps: [Step], extra: Payment, horizon: Size) -> Stairs {
  var kept = Stairs(), next: Size = 0
  for step in steps {
    // An account's total fits in an Int, so a step that doesn't can't be part of its cheapest
    // cover.
    cost = step.payment.cost.checked_add(extra.cost) else continue
    from = max(step.from, horizon)
    while next < stairs.size and (stairs[next].payment.cost, stairs[next].from) <= (cost, from) {
      keep(edit kept, stairs[next])
      next += 1
    }

    if not is_beaten(kept, from, cost) {
      kept.push(Step { from, payment: step.payment.plus(extra) })
    }
  }

  for step in stairs[next..] { keep(edit kept, step) }
  kept
}

fn keep(edit kept: Stairs, step: Step) {
  if not is_beaten(kept, step.from, step.payment.cost) { kept.push(step) }
}

fn is_beaten(kept: [Step], from: Size, cost: Amount) -> Bool {
  kept.last() is some(last) and last.beats(from, cost)
}
