// One end of the connection: a program that takes its script's steps, and the socket below it.
pub module

import script { NonNegative, Positive, Step }
import ./flow { Burst, Flow, Rules, TooLarge, sooner }

pub type Event =
  | wrote(line: Int, bytes: Positive)
  | read(line: Int, bytes: Positive)
  | sent(Burst)
  | received(Burst)
  | sent_ack(AckReason)
  | received_ack

pub type AckReason = second_segment | with_data | timer

// A write that the program made, which holds the bytes `start..end` of its stream.
pub data Write { line: Int, start: NonNegative, end: NonNegative }

// How far a program got through its steps.
pub type Outcome = finished(at: NonNegative) | still_reading(line: Int, missing_bytes: Int)

internal type Endpoint {
  internal outgoing: Flow,
  internal readonly writes: List<Write> = [],
  steps: List<Step>,
  steps_done: Size = 0,
  last_step_done_at: NonNegative = 0,
  bytes_read: NonNegative = 0,
}

internal fn Endpoint.new(rules: Rules, steps: [Step]) -> Endpoint {
  Endpoint { outgoing: Flow(rules), steps: copy steps }
}

// Only the receiver has acted on the flow, so what its sender may send hasn't changed.
spec fn is_same_to_sender(flow: Flow, before: Flow) -> Bool {
  flow.rules == before.rules
    and flow.progress.written == before.progress.written
    and flow.progress.sent == before.progress.sent
    and flow.progress.acked == before.progress.acked
}

// Does all that this end can do in the millisecond `now`. The timer comes last, so that data which
// is sent in the same millisecond carries the acknowledgment.
internal fn Endpoint.act(edit self, edit incoming: Flow, now: NonNegative) -> List<Event>
    fails TooLarge {
  claim @outgoing.rules == old @outgoing.rules and is_same_to_sender(incoming, old incoming)
  claim if succeeds { not @outgoing.rules.lets_data_go(@outgoing.progress) }

  var events = List<Event>()
  while @outgoing.take_ack(now) { events.push_unique(:received_ack) }
  receive(edit incoming, now, edit events)

  // The socket sends after each step, since it can't know that another write is about to follow.
  loop {
    @transmit(edit incoming, now, edit events)
    if not @take_step(incoming, now, edit events) { break }
  }

  if incoming.rules.lets_ack_go(incoming.progress, now) {
    incoming.acknowledge(now)
    events.push(:sent_ack(:timer))
  }

  events
}

fn receive(edit incoming: Flow, now: NonNegative, edit events: List<Event>) {
  loop {
    ack_sent = incoming.progress.ack_sent
    burst = incoming.deliver(now) else return
    events.push(:received(burst))
    if incoming.progress.ack_sent > ack_sent { events.push(:sent_ack(:second_segment)) }
  }
}

fn Endpoint.transmit(edit self, edit incoming: Flow, now: NonNegative, edit events: List<Event>) {
  while @outgoing.send(now) is some(burst) {
    events.push(:sent(burst))
    if incoming.progress.holds_ack() {
      incoming.acknowledge(now)
      events.push(:sent_ack(:with_data))
    }
  }
}

// Returns false if the program has finished, or can't take its next step yet.
fn Endpoint.take_step(
  edit self,
  incoming: Flow,
  now: NonNegative,
  edit events: List<Event>,
) -> Bool {
  step = @steps.get(@steps_done) else return false
  match step.action {
    :write(bytes) => {
      start = @outgoing.progress.written
      @outgoing.write(bytes)
      @writes.push(Write { line: step.line, start, end: @outgoing.progress.written })
      events.push(:wrote(step.line, bytes))
    }
    :read(bytes) => {
      if @unread_bytes(incoming) < bytes { return false }
      @bytes_read += bytes
      events.push(:read(step.line, bytes))
    }
    :wait(ms) => if now - @last_step_done_at < ms { return false }
  }

  @steps_done += 1
  @last_step_done_at = now
  true
}

fn Endpoint.unread_bytes(self, incoming: Flow) -> Int { incoming.progress.delivered - @bytes_read }

// Returns how long it is from `now` until the program wakes or something happens to what it sent.
internal fn Endpoint.time_to_next_event(self, now: NonNegative) -> Int? {
  sooner(@outgoing.time_to_next_event(now), @time_to_wake(now))
}

fn Endpoint.time_to_wake(self, now: NonNegative) -> Int? {
  step = try @steps.get(@steps_done)
  if step.action is :wait(ms) { ms - (now - @last_step_done_at) } else { none }
}

// Call this once nothing more can happen.
internal fn Endpoint.outcome(self, incoming: Flow) -> Outcome {
  step = @steps.get(@steps_done) else return :finished(@last_step_done_at)
  :read(bytes) = step.action else panic("only a read can block forever")
  :still_reading(step.line, bytes - @unread_bytes(incoming))
}
