// The best ways to pay for the last few uses before some point. Reaching further back costs more,
// so the ways that are worth keeping form a staircase.

import ./cover { Amount }
import ./plan { Plan, contents }

// Some passes, and what they cost together with the single rates that they leave to pay.
pub data Payment { cost: Amount, plan: Plan }

// A payment for the uses from the position `from` on.
pub data Step { from: Size, payment: Payment }

// Each step costs more than the one before it, and reaches further back.
pub type Stairs = List<Step>

pub fn Payment.without_passes(cost: Amount) -> Payment { Payment { cost, plan: plan.empty() } }

pub fn Payment.plus(self, other: Payment) -> Payment {
  Payment { cost: @cost + other.cost, plan: plan.join(@plan, other.plan) }
}

// Whether this step reaches back as far as `from`, for no more than `cost`.
pub fn Step.beats(self, from: Size, cost: Amount) -> Bool {
  @from <= from and @payment.cost <= cost
}

// Merges the `steps` into the `stairs`, with the `extra` payment added to each. Reaching back past
// the `horizon` is worth nothing, so a step that does is cut short there.
pub fn merged(take stairs: Stairs, steps: [Step], extra: Payment, horizon: Size) -> Stairs {
  // Nothing is made up.
  claim every step in result { is_from(step, old stairs, steps, extra, horizon) }

  // A step is only left out if another is as good, or its cost overflows.
  claim every step in old stairs { reaches(result, step.from, step.payment.cost) }
  claim every step in steps { is_merged(result, step, extra, horizon) }

  spec are_in_order = in_cost_order(old stairs) and in_cost_order(steps)
  claim if are_in_order { in_cost_order(result) }

  // The stairs that are cheaper than all the new steps stay in place, since copying them is slow.
  first = steps.first() else return stairs
  rest = stairs.split_off(
    stairs.partition_point(step => step.payment.cost - extra.cost < first.payment.cost)
  )
  var kept = stairs, next: Size = 0
  for i, step in steps {
    invariant if are_in_order {
      in_cost_order(kept) and every each in kept {
        (next >= rest.size or each.payment.cost <= rest[next].payment.cost)
          and (i >= steps.size or each.payment.cost <= steps[i].payment.cost + extra.cost)
      }
    }

    // An account's total fits in an Int, so a step that doesn't can't be part of its cheapest
    // cover.
    cost = step.payment.cost.checked_add(extra.cost) else continue
    from = max(step.from, horizon)
    while next < rest.size and (rest[next].payment.cost, rest[next].from) <= (cost, from) {
      keep(edit kept, rest[next])
      next += 1
    }

    if not is_beaten(kept, from, cost) {
      kept.push(Step { from, payment: step.payment.plus(extra) })
    }
  }

  for step in rest[next..] { keep(edit kept, step) }
  kept
}

fn keep(edit kept: Stairs, step: Step) {
  if not is_beaten(kept, step.from, step.payment.cost) { kept.push(step) }
}

fn is_beaten(kept: [Step], from: Size, cost: Amount) -> Bool {
  kept.last() is some(last) and last.beats(from, cost)
}

pub spec fn in_cost_order(steps: [Step]) -> Bool {
  every j in 0..steps.size {
    every i in 0..j { steps[i].payment.cost <= steps[j].payment.cost }
  }
}

pub spec fn in_reach_order(steps: [Step]) -> Bool {
  every j in 0..steps.size {
    every i in 0..j { steps[j].from <= steps[i].from }
  }
}

pub spec fn reaches(stairs: [Step], from: Int, cost: Int) -> Bool {
  any step in stairs { step.from <= from and step.payment.cost <= cost }
}

pub spec fn is_merged(stairs: [Step], step: Step, extra: Payment, horizon: Int) -> Bool {
  cost = step.payment.cost + extra.cost
  cost > Int.max_value() or reaches(stairs, max(step.from, horizon), cost)
}

pub spec fn is_from(
  new: Step,
  stairs: [Step],
  steps: [Step],
  extra: Payment,
  horizon: Int,
) -> Bool {
  stairs.has(new) or any step in steps {
    new.from == max(step.from, horizon) and is_sum(new.payment, step.payment, extra)
  }
}

pub spec fn is_sum(sum: Payment, a: Payment, b: Payment) -> Bool {
  sum.cost == a.cost + b.cost and contents(sum.plan) == contents(a.plan) + contents(b.plan)
}
