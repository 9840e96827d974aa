// The edits that may end a stall, and how each changes a script.
pub module

import ./script { Plan, Script, Side, Step, bytes_to_write }

pub type Remedy = join | nodelay | quickack

// A comparison lists them, and breaks its last ties, in this order.
pub table Fix     | label: Str        | side: Side | remedy: Remedy {
  client_join     | "client-join"     | :client    | :join
  server_join     | "server-join"     | :server    | :join
  client_nodelay  | "client-nodelay"  | :client    | :nodelay
  server_nodelay  | "server-nodelay"  | :server    | :nodelay
  client_quickack | "client-quickack" | :client    | :quickack
  server_quickack | "server-quickack" | :server    | :quickack
}

// The writes from that line on add up to more than fits in an Int.
pub data JoinTooLarge { line: Int }

// Each read and wait, with how many bytes were written before it.
spec fn pauses(steps: [Step]) -> [(Step, Int)] {
  last = steps.last() else return []
  before = steps[..steps.size - 1]
  if last.action is :write(_) {
    pauses(before)
  } else {
    pauses(before) + [(last, bytes_to_write(before))]
  }
}

// Both have the same reads and waits, and write as many bytes before, between and after them.
spec fn writes_the_same(first: [Step], second: [Step]) -> Bool {
  pauses(first) == pauses(second) and bytes_to_write(first) == bytes_to_write(second)
}

spec fn continues_a_write(steps: [Step], at: Int) -> Bool {
  1 <= at < steps.size and steps[at - 1].action is :write(_) and steps[at].action is :write(_)
}

// The line of each read and wait, and of the first write in each run of writes.
spec fn first_lines(steps: [Step]) -> [Int] {
  last = steps.last() else return []
  before = first_lines(steps[..steps.size - 1])
  if continues_a_write(steps, steps.size - 1) { before } else { before + [last.line] }
}

spec fn is_joined(steps: [Step]) -> Bool {
  every at in 1..steps.size { not continues_a_write(steps, at) }
}

spec fn is_join_of(joined: [Step], steps: [Step]) -> Bool {
  writes_the_same(joined, steps)
    and is_joined(joined)
    and joined.map(step => step.line) == first_lines(steps)
    and if is_joined(steps) { joined == steps }
}

spec fn is_edited(before: Plan, after: Plan, join: Bool, nodelay: Bool, quickack: Bool) -> Bool {
  (if join { is_join_of(after.steps, before.steps) } else { after.steps == before.steps })
    and after.nagle == (before.nagle and not nodelay)
    and after.tail == before.tail
    and after.ack_delay == if quickack { 0 } else { before.ack_delay }
}

// The order of the fixes doesn't matter, and nor does a repeat.
pub fn apply(take script: Script, fixes: [Fix]) -> Script fails JoinTooLarge {
  // Each fix makes its own edit, and nothing else changes.
  claim if succeeds {
    result.segment_size == (old script).segment_size
      and result.latency == (old script).latency
      and is_edited(
        (old script).client,
        result.client,
        fixes.has(:client_join),
        fixes.has(:client_nodelay),
        fixes.has(:client_quickack),
      )
      and is_edited(
        (old script).server,
        result.server,
        fixes.has(:server_join),
        fixes.has(:server_nodelay),
        fixes.has(:server_quickack),
      )
  }

  // No fix loses or adds a byte, or moves one past a read or a wait.
  claim if succeeds {
    writes_the_same(result.client.steps, (old script).client.steps)
      and writes_the_same(result.server.steps, (old script).server.steps)
  }

  claim if fails {
    max(bytes_to_write((old script).client.steps), bytes_to_write((old script).server.steps))
      > Int.max_value()
  }

  for side in Side.all {
    edit plan = script.plan(side)
    if asks_for(fixes, side, :join) { plan.steps = join_writes(plan.steps) }
    if asks_for(fixes, side, :nodelay) { plan.nagle = false }
    if asks_for(fixes, side, :quickack) { plan.ack_delay = 0 }
  }

  script
}

pub fn Fix.changes(self, script: Script) -> Bool {
  claim if apply(script, [self]) returns fixed { result == (fixed != script) }

  plan = script.plan(@side)
  match @remedy {
    :join => has_adjacent_writes(plan.steps)
    :nodelay => plan.nagle
    :quickack => plan.ack_delay > 0
  }
}

fn has_adjacent_writes(steps: [Step]) -> Bool {
  any at in 1..steps.size {
    steps[at - 1].action is :write(_) and steps[at].action is :write(_)
  }
}

fn asks_for(fixes: [Fix], side: Side, remedy: Remedy) -> Bool {
  fixes.any(fix => fix.side == side and fix.remedy == remedy)
}

fn join_writes(steps: [Step]) -> List<Step> fails JoinTooLarge {
  claim if succeeds { is_join_of(result, steps) } else { bytes_to_write(steps) > Int.max_value() }

  var joined = List<Step>()
  for at, step in steps {
    invariant is_join_of(joined, steps[..at])
    invariant (joined.last()?.action is some(:write(_)))
      == (steps[..at].last()?.action is some(:write(_)))

    if step.action is :write(more) and joined.last() is some(Step { line, action: :write(bytes) }) {
      total = bytes.checked_add(more) else fail JoinTooLarge { line }
      joined[joined.size - 1] = Step { line, action: :write(total) }
    } else {
      joined.push(step)
    }
  }

  joined
}
