// A list of passes that can be joined to another in constant time. The search keeps a great many
// plans that differ in only a pass or two, and they share the rest.

import ./cover { AssumedPass }

pub type Plan = Frozen<Tree>

pub type Tree = nothing | one(AssumedPass) | both(Plan, Plan)

pub fn empty() -> Plan { Frozen.of(Tree.nothing) }

pub fn of(take pass: AssumedPass) -> Plan { Frozen.of(Tree.one(pass)) }

pub fn join(first: Plan, second: Plan) -> Plan {
  claim contents(result) == contents(first) + contents(second)

  if first is :nothing { return second }
  if second is :nothing { return first }
  Frozen.of(Tree.both(first, second))
}

// The last pass of a plan that was made by joining that one pass on.
pub fn newest(plan: Plan) -> read AssumedPass? {
  claim if result is some(pass) { contents(plan).last() == pass }

  match plan {
    :nothing => none
    :one(pass) => pass
    :both(_, second) => if second is :one(pass) { pass } else { none }
  }
}

// A plan can be as deep as it has passes, so this doesn't recurse.
pub fn passes(plan: Plan) -> List<AssumedPass> {
  claim result == contents(plan)

  var found = List<AssumedPass>(), waiting: List<Plan> = [plan]
  while waiting.pop() is some(next) {
    invariant found + pending(waiting) == contents(plan)
    decreases waiting.sum(each => node_count(each))

    match next {
      :nothing => {}
      :one(pass) => found.push(pass)
      :both(first, second) => {
        waiting.push(second)
        waiting.push(first)
      }
    }
  }

  found
}

pub spec fn contents(plan: Plan) -> [AssumedPass] {
  match plan {
    :nothing => []
    :one(pass) => [pass]
    :both(first, second) => contents(first) + contents(second)
  }
}

spec fn pending(waiting: [Plan]) -> [AssumedPass] {
  next = waiting.last() else return []
  contents(next) + pending(waiting[..waiting.size - 1])
}

spec fn node_count(plan: Plan) -> Int {
  claim result >= 1

  if plan is :both(first, second) { 1 + node_count(first) + node_count(second) } else { 1 }
}
