// The terms in which an end's claims say what it did, and how it stands with its two flows.
part of endpoint

// The socket was given just the program's writes, and the program has read only what has arrived.
internal spec fn Endpoint.agrees_with_flows(self, incoming: Flow) -> Bool {
  are_end_to_end(@writes)
    and end_of_writes(@writes, @writes.size) == @outgoing.progress.written
    and @outgoing.progress.written == bytes_to_write(@steps[..@steps_done])
    and ends_last_large_write(@outgoing.large_write_end, @writes, @outgoing.rules)
    and @bytes_read <= incoming.progress.delivered
}

// If the next step is a read, its bytes haven't all arrived.
internal spec fn Endpoint.cannot_read(self, incoming: Flow) -> Bool {
  step = @steps.get(@steps_done) else return true
  if step.action is :read(bytes) { @bytes_read + bytes > incoming.progress.delivered } else { true }
}

// `end` is that of the last large write, or 0 if there's none.
spec fn ends_last_large_write(end: Int, writes: [Write], rules: Rules) -> Bool {
  (every write in writes {
    if is_large_write_spec(write, rules) { write.end <= end }
  })
    and (end == 0 or any write in writes { is_large_write_spec(write, rules) and write.end == end })
}

// Every large write has all gone, unless a short segment is unacknowledged.
spec fn has_sent_large_writes(flow: Flow, writes: [Write]) -> Bool {
  (every write in writes {
    if is_large_write_spec(write, flow.rules) { write.end <= flow.progress.sent }
  })
    or any burst in flow.bursts {
      burst.segment_size < flow.rules.segment_size and burst.end > flow.progress.acked
    }
}

// The program took all its steps, or else those before the first read that needs more than the
// `available` bytes which its peer wrote.
internal spec fn is_right_outcome(
  outcome: Outcome,
  steps: [Step],
  done: Int,
  available: Int,
) -> Bool {
  opaque
  0 <= done <= steps.size and bytes_to_read(steps[..done]) <= available and match outcome {
    :finished(_) => done == steps.size
    :still_reading(line, missing) => done < steps.size
      and steps[done].line == line
      and steps[done].action is :read(bytes)
      and missing == bytes_to_read(steps[..done]) + bytes - available
      and missing > 0
  }
}

// The flow went from `before` to `after` by its sender's events, and nothing else.
spec fn is_senders_change(events: [Event], before: Flow, after: Flow) -> Bool {
  after.rules == before.rules
    and explains_sender(events, before.progress, after.progress)
    and after.bursts == before.bursts + sends_in(events)
    and after.bursts_arrived == before.bursts_arrived
    and after.progress.delivered == before.progress.delivered
    and after.progress.ack_sent == before.progress.ack_sent
    and after.progress.ack_held_since == before.progress.ack_held_since
}

// The same for its receiver's events in the millisecond `now`.
spec fn is_receivers_change(events: [Event], before: Flow, after: Flow, now: Int) -> Bool {
  after.rules == before.rules
    and explains_receiver(events, before.progress, after.progress, now)
    and after.bursts == before.bursts
    and after.large_write_end == before.large_write_end
    and after.arrived() == before.arrived() + arrivals_in(events)
    and after.progress.written == before.progress.written
    and after.progress.sent == before.progress.sent
    and after.progress.acked == before.progress.acked
}

// A helper added just the events for what it did to the flow, wherever the list began.
spec fn keeps_senders_change(had: [Event], has: [Event], before: Flow, after: Flow) -> Bool {
  every first: Flow {
    if is_senders_change(had, first, before) { is_senders_change(has, first, after) }
  }
}

// The same for the receiver's events.
spec fn keeps_receivers_change(
  had: [Event],
  has: [Event],
  before: Flow,
  after: Flow,
  now: Int,
) -> Bool {
  every first: Flow {
    if is_receivers_change(had, first, before, now) { is_receivers_change(has, first, after, now) }
  }
}

// The events that a helper added are only a receiver's. Such a helper isn't given the flow that its
// end sends on, so this says that whichever flow that is, the events still explain it.
spec fn adds_no_senders_event(had: [Event], has: [Event]) -> Bool {
  every outgoing: Flow { keeps_senders_change(had, has, outgoing, outgoing) }
}

// The events that follow those that the list had. The list only grows, so `min` never changes the
// answer, but a spec function has to have a value for any two lists.
spec fn events_added(had: [Event], has: [Event]) -> [Event] { has[min(had.size, has.size)..] }

// If the end sent data in the millisecond `now`, that's on the wire and it holds no acknowledgment.
spec fn has_acked_with_data(events: [Event], outgoing: Flow, incoming: Flow, now: Int) -> Bool {
  if has_send(events) {
    outgoing.has_just_sent(now) and not incoming.progress.holds_ack()
  }
}

// What holds after each thing that `act` does, given the end and its incoming flow before and
// after.
spec fn has_acted_so_far(
  events: [Event],
  end_before: Endpoint,
  end: Endpoint,
  incoming_before: Flow,
  incoming: Flow,
  now: Int,
) -> Bool {
  is_senders_change(events, end_before.outgoing, end.outgoing)
    and is_receivers_change(events, incoming_before, incoming, now)
    and lines_and_sizes(end.writes) == lines_and_sizes(end_before.writes) + writes_in(events)
    and has_acked_with_data(events, end.outgoing, incoming, now)
    and (if end_before.agrees_with_flows(incoming_before) { end.agrees_with_flows(incoming) })
    and (if incoming_before.has_just_sent(now) { incoming.has_just_sent(now) })
}
