// One end of the connection: a program that takes its script's steps, and the socket below it.
pub module

import script { NonNegative, Step, bytes_to_read, bytes_to_write, planned_writes }
import ./event {
  AckReason, Event, arrivals_in, explains_receiver, explains_sender, has_send, sends_in, writes_in,
}
import ./flow { Flow, Rules, TooLarge, sooner }
import ./write { Write, are_end_to_end, end_of_writes, is_large_write_spec, lines_and_sizes }

// `end` is that of the last large write, or 0 if there's none.
spec fn ends_last_large_write(end: Int, writes: [Write], rules: Rules) -> Bool {
  (every write in writes {
    if is_large_write_spec(write, rules) { write.end <= end }
  })
    and (end == 0 or any write in writes { is_large_write_spec(write, rules) and write.end == end })
}

// Every large write has all gone, unless a short segment is unacknowledged.
spec fn has_sent_large_writes(flow: Flow, writes: [Write]) -> Bool {
  (every write in writes {
    if is_large_write_spec(write, flow.rules) { write.end <= flow.progress.sent }
  })
    or any burst in flow.bursts {
      burst.segment_size < flow.rules.segment_size and burst.end > flow.progress.acked
    }
}

// How far a program got through its steps.
pub type Outcome = finished(at: NonNegative) | still_reading(line: Int, missing_bytes: Int)

// The program took all its steps, or else those before the first read that needs more than the
// `available` bytes which its peer wrote.
internal spec fn is_right_outcome(
  outcome: Outcome,
  steps: [Step],
  done: Int,
  available: Int,
) -> Bool {
  opaque
  0 <= done <= steps.size and bytes_to_read(steps[..done]) <= available and match outcome {
    :finished(_) => done == steps.size
    :still_reading(line, missing) => done < steps.size
      and steps[done].line == line
      and steps[done].action is :read(bytes)
      and missing == bytes_to_read(steps[..done]) + bytes - available
      and missing > 0
  }
}

internal type Endpoint {
  internal outgoing: Flow,
  internal readonly writes: List<Write> = [],
  internal readonly steps: List<Step>,
  internal readonly steps_done: Size = 0,
  last_step_done_at: NonNegative = 0,
  bytes_read: NonNegative = 0,
}
  claim @steps_done <= @steps.size
  claim lines_and_sizes(@writes) == planned_writes(@steps[..@steps_done])
  claim @bytes_read == bytes_to_read(@steps[..@steps_done])

// The socket was given just the program's writes, and the program has read only what has arrived.
internal spec fn Endpoint.agrees_with_flows(self, incoming: Flow) -> Bool {
  are_end_to_end(@writes)
    and end_of_writes(@writes, @writes.size) == @outgoing.progress.written
    and @outgoing.progress.written == bytes_to_write(@steps[..@steps_done])
    and ends_last_large_write(@outgoing.large_write_end, @writes, @outgoing.rules)
    and @bytes_read <= incoming.progress.delivered
}

// If the next step is a read, its bytes haven't all arrived.
internal spec fn Endpoint.cannot_read(self, incoming: Flow) -> Bool {
  step = @steps.get(@steps_done) else return true
  if step.action is :read(bytes) { @bytes_read + bytes > incoming.progress.delivered } else { true }
}

internal fn Endpoint.new(rules: Rules, steps: [Step]) -> Endpoint {
  Endpoint { outgoing: Flow(rules), steps: copy steps }
}

// The flow went from `before` to `after` by its sender's events, and nothing else.
spec fn is_senders_change(events: [Event], before: Flow, after: Flow) -> Bool {
  after.rules == before.rules
    and explains_sender(events, before.progress, after.progress)
    and after.bursts == before.bursts + sends_in(events)
    and after.bursts_arrived == before.bursts_arrived
    and after.progress.delivered == before.progress.delivered
    and after.progress.ack_sent == before.progress.ack_sent
    and after.progress.ack_held_since == before.progress.ack_held_since
}

// The same for its receiver's events in the millisecond `now`.
spec fn is_receivers_change(events: [Event], before: Flow, after: Flow, now: Int) -> Bool {
  after.rules == before.rules
    and explains_receiver(events, before.progress, after.progress, now)
    and after.bursts == before.bursts
    and after.large_write_end == before.large_write_end
    and after.arrived() == before.arrived() + arrivals_in(events)
    and after.progress.written == before.progress.written
    and after.progress.sent == before.progress.sent
    and after.progress.acked == before.progress.acked
}

// A helper added just the events for what it did to the flow, wherever the list began.
spec fn keeps_senders_change(had: [Event], has: [Event], before: Flow, after: Flow) -> Bool {
  every first: Flow {
    if is_senders_change(had, first, before) { is_senders_change(has, first, after) }
  }
}

spec fn keeps_receivers_change(
  had: [Event],
  has: [Event],
  before: Flow,
  after: Flow,
  now: Int,
) -> Bool {
  every first: Flow {
    if is_receivers_change(had, first, before, now) { is_receivers_change(has, first, after, now) }
  }
}

// If the end sent data in the millisecond `now`, that's on the wire and it holds no acknowledgment.
spec fn has_acked_with_data(events: [Event], outgoing: Flow, incoming: Flow, now: Int) -> Bool {
  if has_send(events) {
    outgoing.has_just_sent(now) and not incoming.progress.holds_ack()
  }
}

// Does all that this end can do in the millisecond `now`. The timer comes last, so that data which
// is sent in the same millisecond carries the acknowledgment.
internal fn Endpoint.act(edit self, edit incoming: Flow, now: NonNegative) -> List<Event>
    fails TooLarge {
  claim if succeeds { is_senders_change(result, old @outgoing, @outgoing) }
  claim if succeeds { is_receivers_change(result, old incoming, incoming, now) }
  claim if succeeds { @outgoing.sendable_bytes() == 0 }
  claim if succeeds { has_acked_with_data(result, @outgoing, incoming, now) }
  claim if succeeds and (old incoming).has_just_sent(now) { incoming.has_just_sent(now) }
  claim if succeeds { identical(@steps, old @steps) and @cannot_read(incoming) }
  claim if succeeds {
    lines_and_sizes(@writes) == lines_and_sizes(old @writes) + writes_in(result)
  }

  claim if succeeds and (old self).agrees_with_flows(old incoming) { @agrees_with_flows(incoming) }
  claim if succeeds
      and (old self).agrees_with_flows(old incoming)
      and @outgoing.rules.tail is :send {
    has_sent_large_writes(@outgoing, @writes)
  }

  var events = List<Event>()
  while @outgoing.take_ack(now) {
    invariant is_senders_change(events, old @outgoing, @outgoing)
    invariant is_receivers_change(events, old incoming, incoming, now)
    invariant writes_in(events) == [] and not has_send(events)

    events.push_unique(:received_ack)
  }

  receive(edit incoming, now, edit events)

  // The socket sends after each step, since it can't know that another write is about to follow.
  loop {
    decreases @steps.size - @steps_done
    invariant is_senders_change(events, old @outgoing, @outgoing)
    invariant is_receivers_change(events, old incoming, incoming, now)
    invariant lines_and_sizes(@writes) == lines_and_sizes(old @writes) + writes_in(events)
    invariant if (old self).agrees_with_flows(old incoming) { @agrees_with_flows(incoming) }
    invariant has_acked_with_data(events, @outgoing, incoming, now)
    invariant if (old incoming).has_just_sent(now) { incoming.has_just_sent(now) }

    @transmit(edit incoming, now, edit events)
    if not @take_step(incoming, now, edit events) { break }
  }

  prove @outgoing.sendable_bytes() == 0
  if incoming.rules.lets_ack_go(incoming.progress, now) {
    acknowledge(edit incoming, :timer, now, edit events)
  }

  events
}

// Sends the acknowledgment that's held, if there is one.
fn acknowledge(edit incoming: Flow, reason: AckReason, now: NonNegative, edit events: List<Event>) {
  claim keeps_receivers_change(old events, events, old incoming, incoming, now)
  claim every outgoing: Flow { keeps_senders_change(old events, events, outgoing, outgoing) }
  claim writes_in(events) == writes_in(old events)

  if not incoming.progress.holds_ack() { return }
  incoming.acknowledge(now)
  events.push(:sent_ack(reason))
}

fn receive(edit incoming: Flow, now: NonNegative, edit events: List<Event>) {
  claim keeps_receivers_change(old events, events, old incoming, incoming, now)
  claim every outgoing: Flow { keeps_senders_change(old events, events, outgoing, outgoing) }
  claim writes_in(events) == writes_in(old events)
  claim has_send(events) == has_send(old events)
  claim if (old incoming).has_just_sent(now) { incoming.has_just_sent(now) }

  loop {
    ack_sent = incoming.progress.ack_sent
    burst = incoming.deliver(now) else return
    events.push(:received(burst))
    if incoming.progress.ack_sent > ack_sent { events.push(:sent_ack(:second_segment)) }
  }
}

fn Endpoint.transmit(edit self, edit incoming: Flow, now: NonNegative, edit events: List<Event>) {
  claim keeps_receivers_change(old events, events, old incoming, incoming, now)
  claim keeps_senders_change(old events, events, old @outgoing, @outgoing)
  claim writes_in(events) == writes_in(old events)
  claim @outgoing.sendable_bytes() == 0
  claim if has_acked_with_data(old events, old @outgoing, old incoming, now) {
    has_acked_with_data(events, @outgoing, incoming, now)
  }

  while @outgoing.send(now) is some(burst) {
    decreases @outgoing.progress.held_bytes()

    events.push(:sent(burst))
    acknowledge(edit incoming, :with_data, now, edit events)
  }
}

// Returns false if the program has finished, or can't take its next step yet.
fn Endpoint.take_step(
  edit self,
  incoming: Flow,
  now: NonNegative,
  edit events: List<Event>,
) -> Bool {
  claim keeps_receivers_change(old events, events, incoming, incoming, now)
  claim has_send(events) == has_send(old events)
  claim if succeeds {
    keeps_senders_change(old events, events, old @outgoing, @outgoing)
  }

  claim if succeeds and not result { identical(self, old self) and @cannot_read(incoming) }
  claim if succeeds and (old self).agrees_with_flows(incoming) { @agrees_with_flows(incoming) }
  claim if succeeds {
    added = writes_in(events[min((old events).size, events.size)..])
    writes_in(events) == writes_in(old events) + added
      and lines_and_sizes(@writes) == lines_and_sizes(old @writes) + added
  }

  step = @steps.get(@steps_done) else return false
  match step.action {
    :write(bytes) => {
      start = @outgoing.progress.written
      @outgoing.write(bytes)
      @writes.push(Write { line: step.line, start, end: @outgoing.progress.written })
      events.push(:wrote(step.line, bytes))
    }
    :read(bytes) => {
      if @unread_bytes(incoming) < bytes { return false }
      @bytes_read += bytes
      events.push(:read(step.line, bytes))
    }
    :wait(ms) => if now - @last_step_done_at < ms { return false }
  }

  @steps_done += 1
  @last_step_done_at = now
  true
}

fn Endpoint.unread_bytes(self, incoming: Flow) -> Int { incoming.progress.delivered - @bytes_read }

// Returns how long it is from `now` until the program wakes or something happens to what it sent.
internal fn Endpoint.time_to_next_event(self, now: NonNegative) -> Int? {
  sooner(@outgoing.time_to_next_event(now), @time_to_wake(now))
}

fn Endpoint.time_to_wake(self, now: NonNegative) -> Int? {
  step = try @steps.get(@steps_done)
  if step.action is :wait(ms) { ms - (now - @last_step_done_at) } else { none }
}

// Call this once nothing more can happen.
internal fn Endpoint.outcome(self, incoming: Flow) -> Outcome {
  proved require @agrees_with_flows(incoming) and @cannot_read(incoming)
  claim is_right_outcome(result, @steps, @steps_done, incoming.progress.delivered)

  step = @steps.get(@steps_done) else return :finished(@last_step_done_at)
  :read(bytes) = step.action else panic("only a read can block forever")
  :still_reading(step.line, bytes - @unread_bytes(incoming))
}
