// The edits that may end a stall, and how each changes a script.
pub module

import ./script { Plan, Script, Side, Step }

pub type Remedy = join | nodelay | quickack

// A comparison lists them, and breaks its last ties, in this order.
pub table Fix     | label: Str        | side: Side | remedy: Remedy {
  client_join     | "client-join"     | :client    | :join
  server_join     | "server-join"     | :server    | :join
  client_nodelay  | "client-nodelay"  | :client    | :nodelay
  server_nodelay  | "server-nodelay"  | :server    | :nodelay
  client_quickack | "client-quickack" | :client    | :quickack
  server_quickack | "server-quickack" | :server    | :quickack
}

// The writes from that line on add up to more than fits in an Int.
pub data JoinTooLarge { line: Int }

// The order of the fixes doesn't matter, and nor does a repeat.
pub fn apply(take script: Script, fixes: [Fix]) -> Script fails JoinTooLarge {
  for side in Side.all {
    edit plan = script.plan(side)
    if asks_for(fixes, side, :join) { plan.steps = join_writes(plan.steps) }
    if asks_for(fixes, side, :nodelay) { plan.nagle = false }
    if asks_for(fixes, side, :quickack) { plan.ack_delay = 0 }
  }

  script
}

pub fn Fix.changes(self, script: Script) -> Bool {
  plan = script.plan(@side)
  match @remedy {
    :join => has_adjacent_writes(plan.steps)
    :nodelay => plan.nagle
    :quickack => plan.ack_delay > 0
  }
}

fn has_adjacent_writes(steps: [Step]) -> Bool {
  any at in 1..steps.size {
    steps[at - 1].action is :write(_) and steps[at].action is :write(_)
  }
}

fn asks_for(fixes: [Fix], side: Side, remedy: Remedy) -> Bool {
  fixes.any(fix => fix.side == side and fix.remedy == remedy)
}

fn join_writes(steps: [Step]) -> List<Step> fails JoinTooLarge {
  var joined = List<Step>()
  for step in steps {
    if step.action is :write(more) and joined.last() is some(Step { line, action: :write(bytes) }) {
      total = bytes.checked_add(more) else fail JoinTooLarge { line }
      joined[joined.size - 1] = Step { line, action: :write(total) }
    } else {
      joined.push(step)
    }
  }

  joined
}
