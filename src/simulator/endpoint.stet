// One end of the connection: a program that takes its script's steps, and the socket below it.
// The terms that its claims use are in proofs/acting.stet.
pub module

part proofs/acting

import script { NonNegative, Step, bytes_to_read, bytes_to_write, planned_writes }
import ./event {
  AckReason, Event, arrivals_in, explains_receiver, explains_sender, has_send, sends_in, writes_in,
}
import ./flow { Flow, Rules, TooLarge, sooner }
import ./write { Write, are_end_to_end, end_of_writes, is_large_write_spec, lines_and_sizes }

// How far a program got through its steps.
pub type Outcome = finished(at: NonNegative) | still_reading(line: Int, missing_bytes: Int)

internal type Endpoint {
  internal outgoing: Flow,
  internal readonly writes: List<Write> = [],
  internal readonly steps: List<Step>,
  internal readonly steps_done: Size = 0,
  last_step_done_at: NonNegative = 0,
  bytes_read: NonNegative = 0,
}
  claim @steps_done <= @steps.size
  claim lines_and_sizes(@writes) == planned_writes(@steps[..@steps_done])
  claim @bytes_read == bytes_to_read(@steps[..@steps_done])

internal fn Endpoint.new(rules: Rules, steps: [Step]) -> Endpoint {
  Endpoint { outgoing: Flow(rules), steps: copy steps }
}

// Does all that this end can do in the millisecond `now`. The timer comes last, so that data which
// is sent in the same millisecond carries the acknowledgment.
internal fn Endpoint.act(edit self, edit incoming: Flow, now: NonNegative) -> List<Event>
    fails TooLarge {
  // The events that it returns are all that it did to the two flows, and all that it wrote.
  claim if succeeds { is_senders_change(result, old @outgoing, @outgoing) }
  claim if succeeds { is_receivers_change(result, old incoming, incoming, now) }
  claim if succeeds {
    lines_and_sizes(@writes) == lines_and_sizes(old @writes) + writes_in(result)
  }

  // It goes on until nothing more may be sent or read.
  claim if succeeds { @outgoing.sendable_bytes() == 0 }
  claim if succeeds { identical(@steps, old @steps) and @cannot_read(incoming) }
  claim if succeeds and (old self).agrees_with_flows(old incoming) { @agrees_with_flows(incoming) }
  claim if succeeds
      and (old self).agrees_with_flows(old incoming)
      and @outgoing.rules.tail is :send {
    has_sent_large_writes(@outgoing, @writes)
  }

  // Its data carries any held acknowledgment, and no data arrives as soon as it's sent.
  claim if succeeds { has_acked_with_data(result, @outgoing, incoming, now) }
  claim if succeeds and (old incoming).has_just_sent(now) { incoming.has_just_sent(now) }

  var events = List<Event>()
  while @outgoing.take_ack(now) {
    invariant has_acted_so_far(events, old self, self, old incoming, incoming, now)

    events.push_unique(:received_ack)
  }

  receive(edit incoming, now, edit events)

  // The socket sends after each step, since it can't know that another write is about to follow.
  loop {
    decreases @steps.size - @steps_done
    invariant has_acted_so_far(events, old self, self, old incoming, incoming, now)

    @transmit(edit incoming, now, edit events)
    if not @take_step(incoming, now, edit events) { break }
  }

  prove @outgoing.sendable_bytes() == 0
  if incoming.rules.lets_ack_go(incoming.progress, now) {
    acknowledge(edit incoming, :timer, now, edit events)
  }

  events
}

// Sends the acknowledgment that's held, if there is one.
fn acknowledge(edit incoming: Flow, reason: AckReason, now: NonNegative, edit events: List<Event>) {
  claim keeps_receivers_change(old events, events, old incoming, incoming, now)
  claim adds_no_senders_event(old events, events)
  claim writes_in(events) == writes_in(old events)

  if not incoming.progress.holds_ack() { return }
  incoming.acknowledge(now)
  events.push(:sent_ack(reason))
}

fn receive(edit incoming: Flow, now: NonNegative, edit events: List<Event>) {
  claim keeps_receivers_change(old events, events, old incoming, incoming, now)
  claim adds_no_senders_event(old events, events)
  claim writes_in(events) == writes_in(old events)
  claim has_send(events) == has_send(old events)
  claim if (old incoming).has_just_sent(now) { incoming.has_just_sent(now) }

  loop {
    ack_sent = incoming.progress.ack_sent
    burst = incoming.deliver(now) else return
    events.push(:received(burst))
    if incoming.progress.ack_sent > ack_sent { events.push(:sent_ack(:second_segment)) }
  }
}

fn Endpoint.transmit(edit self, edit incoming: Flow, now: NonNegative, edit events: List<Event>) {
  claim keeps_receivers_change(old events, events, old incoming, incoming, now)
  claim keeps_senders_change(old events, events, old @outgoing, @outgoing)
  claim writes_in(events) == writes_in(old events)
  claim @outgoing.sendable_bytes() == 0
  claim if has_acked_with_data(old events, old @outgoing, old incoming, now) {
    has_acked_with_data(events, @outgoing, incoming, now)
  }

  while @outgoing.send(now) is some(burst) {
    decreases @outgoing.progress.held_bytes()

    events.push(:sent(burst))
    acknowledge(edit incoming, :with_data, now, edit events)
  }
}

// Returns false if the program has finished, or can't take its next step yet.
fn Endpoint.take_step(
  edit self,
  incoming: Flow,
  now: NonNegative,
  edit events: List<Event>,
) -> Bool {
  claim keeps_receivers_change(old events, events, incoming, incoming, now)
  claim has_send(events) == has_send(old events)
  claim if succeeds {
    keeps_senders_change(old events, events, old @outgoing, @outgoing)
  }

  claim if succeeds and not result { identical(self, old self) and @cannot_read(incoming) }
  claim if succeeds and (old self).agrees_with_flows(incoming) { @agrees_with_flows(incoming) }

  // The writes that it adds to the events are those that it adds to its own list.
  claim if succeeds {
    added = writes_in(events_added(old events, events))
    writes_in(events) == writes_in(old events) + added
      and lines_and_sizes(@writes) == lines_and_sizes(old @writes) + added
  }

  step = @steps.get(@steps_done) else return false
  match step.action {
    :write(bytes) => {
      start = @outgoing.progress.written
      @outgoing.write(bytes)
      @writes.push(Write { line: step.line, start, end: @outgoing.progress.written })
      events.push(:wrote(step.line, bytes))
    }
    :read(bytes) => {
      if @unread_bytes(incoming) < bytes { return false }
      @bytes_read += bytes
      events.push(:read(step.line, bytes))
    }
    :wait(ms) => if now - @last_step_done_at < ms { return false }
  }

  @steps_done += 1
  @last_step_done_at = now
  true
}

fn Endpoint.unread_bytes(self, incoming: Flow) -> Int { incoming.progress.delivered - @bytes_read }

// Returns how long it is from `now` until the program wakes or something happens to what it sent.
internal fn Endpoint.time_to_next_event(self, now: NonNegative) -> Int? {
  sooner(@outgoing.time_to_next_event(now), @time_to_wake(now))
}

fn Endpoint.time_to_wake(self, now: NonNegative) -> Int? {
  step = try @steps.get(@steps_done)
  if step.action is :wait(ms) { ms - (now - @last_step_done_at) } else { none }
}

// Call this once nothing more can happen.
internal fn Endpoint.outcome(self, incoming: Flow) -> Outcome {
  proved require @agrees_with_flows(incoming) and @cannot_read(incoming)
  claim is_right_outcome(result, @steps, @steps_done, incoming.progress.delivered)

  step = @steps.get(@steps_done) else return :finished(@last_step_done_at)
  :read(bytes) = step.action else panic("only a read can block forever")
  :still_reading(step.line, bytes - @unread_bytes(incoming))
}
