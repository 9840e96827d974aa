// What an end can do, as a run records it, and the terms in which claims read that record.
pub module

import script { Positive }
import ./flow { Burst, Progress }

pub type Event =
  | wrote(line: Int, bytes: Positive)
  | read(line: Int, bytes: Positive)
  | sent(Burst)
  | received(Burst)
  | sent_ack(AckReason)
  | received_ack

pub type AckReason = second_segment | with_data | timer

// The line and the size of each write.
pub spec fn writes_in(events: [Event]) -> [(Int, Int)] {
  events.flat_map(event => if event is :wrote(line, bytes) { [(line, Int(bytes))] } else { [] })
}

pub spec fn sends_in(events: [Event]) -> [Burst] {
  events.flat_map(event => if event is :sent(burst) { [burst] } else { [] })
}

pub spec fn has_send(events: [Event]) -> Bool {
  any event in events { event is :sent(_) }
}

pub spec fn arrivals_in(events: [Event]) -> [Burst] {
  events.flat_map(event => if event is :received(burst) { [burst] } else { [] })
}

pub spec fn bytes_written(events: [Event]) -> Int {
  events.sum(event => if event is :wrote(_, bytes) { bytes } else { 0 })
}

spec fn bytes_sent(events: [Event]) -> Int {
  events.sum(event => if event is :sent(burst) { burst.end - burst.start } else { 0 })
}

spec fn bytes_received(events: [Event]) -> Int {
  events.sum(event => if event is :received(burst) { burst.end - burst.start } else { 0 })
}

// The sender's counters moved by just what its events say.
pub spec fn explains_sender(events: [Event], before: Progress, after: Progress) -> Bool {
  after.written == before.written + bytes_written(events)
    and after.sent == before.sent + bytes_sent(events)
    and after.acked >= before.acked
    and (after.acked > before.acked) == events.has(:received_ack)
}

// So did the receiver's in the millisecond `now`, and its timer runs from the latest arrival.
pub spec fn explains_receiver(
  events: [Event],
  before: Progress,
  after: Progress,
  now: Int,
) -> Bool {
  has_arrival = after.delivered > before.delivered
  after.delivered == before.delivered + bytes_received(events)
    and after.delivered >= before.delivered
    and after.ack_sent >= before.ack_sent
    and (after.ack_sent > before.ack_sent) == events.any(event => event is :sent_ack(_))
    and after.ack_held_since == if has_arrival { now } else { before.ack_held_since }
}
