// One direction of a connection: the sender's buffer, the data on the wire, the receiver's delayed
// acknowledgment, and the acknowledgments on their way back. A byte is known by its offset in the
// stream, and a time is in milliseconds from the start of the run.
pub module

import script { NonNegative, Positive, Tail }

pub data Rules {
  segment_size: Positive,
  latency: Positive,
  nagle: Bool,             // the sender's
  tail: Tail,              // the sender's
  ack_delay: NonNegative,  // the receiver's
}

// How many bytes of the stream have reached each stage.
pub data Progress {
  written: NonNegative = 0,
  sent: NonNegative = 0,
  delivered: NonNegative = 0,
  ack_sent: NonNegative = 0,
  acked: NonNegative = 0,
  ack_held_since: NonNegative = 0,  // means nothing unless an acknowledgment is held
} where acked <= ack_sent <= delivered <= sent <= written

pub fn Progress.held_bytes(self) -> Int { @written - @sent }
pub fn Progress.holds_ack(self) -> Bool { @ack_sent < @delivered }
pub fn Progress.has_data_in_flight(self) -> Bool { @delivered < @sent }
pub fn Progress.has_ack_in_flight(self) -> Bool { @acked < @ack_sent }

// A large write is one of a segment or more. What's left after its full segments is its tail.
pub fn Rules.is_large_write(self, bytes: Int) -> Bool { bytes >= @segment_size }

pub fn Rules.lets_ack_go(self, progress: Progress, now: NonNegative) -> Bool {
  progress.holds_ack() and now - progress.ack_held_since >= @ack_delay
}

// Segments of one size that were sent together, with the bytes `start..end`. Keeping them as one
// value makes a write of any size cost the same.
pub data Burst {
  sent_at: NonNegative,
  start: NonNegative,
  end: NonNegative,
  segment_size: Positive,
} where segment_size <= end - start

pub fn Burst.segments(self) -> Int { (@end - @start) / @segment_size }

data Ack { sent_at: NonNegative, through: NonNegative }

// The run's bytes or milliseconds don't fit in an Int.
pub data TooLarge {}

// The offset that follows the first `count` bursts.
pub spec fn end_of(bursts: [Burst], count: Int) -> Int {
  if 1 <= count <= bursts.size { bursts[count - 1].end } else { 0 }
}

// The burst is a whole number of full segments, or else a single short one.
pub spec fn is_full_or_one_short(burst: Burst, rules: Rules) -> Bool {
  bytes = burst.end - burst.start
  if burst.segment_size == rules.segment_size {
    bytes % burst.segment_size == 0
  } else {
    bytes == burst.segment_size < rules.segment_size
  }
}

pub type Flow {
  pub readonly rules: Rules,
  pub readonly progress: Progress = Progress {},
  internal readonly bursts: List<Burst> = [],  // all that were ever sent
  internal readonly bursts_arrived: Size = 0,
  internal readonly large_write_end: NonNegative = 0,    // of the latest that was written
  internal readonly short_segment_end: NonNegative = 0,  // of the latest that was sent
  acks: Deque<Ack> = Deque(),                            // those in flight
}
  // No byte is forgotten once it's written, and none can be delivered again.
  claim every method {
    @progress.written >= old @progress.written and @progress.delivered >= old @progress.delivered
  }

  // What was sent covers the stream with no gap and no repeat, and is delivered from the front.
  claim every i, burst in @bursts {
    burst.start == end_of(@bursts, i) and burst.end <= @progress.sent
  }
  claim @progress.sent == end_of(@bursts, @bursts.size)
  claim @bursts_arrived <= @bursts.size and @progress.delivered == end_of(@bursts, @bursts_arrived)

  // The sender is never told of bytes that the receiver didn't acknowledge, and is told of all that
  // it did.
  claim every i in 0..@acks.size {
    @progress.acked < @acks[i].through <= @progress.ack_sent
      and every j in i + 1..@acks.size { @acks[i].through < @acks[j].through }
  }
  claim @progress.ack_sent
    == if @acks.size == 0 { @progress.acked } else { @acks[@acks.size - 1].through }

  // While small writes are held back, at most one short segment is unacknowledged.
  claim every burst in @bursts { is_full_or_one_short(burst, @rules) }
  claim if @rules.nagle {
    @bursts.count(burst => burst.segment_size < @rules.segment_size and burst.end > @progress.acked)
      <= 1
  }

  // The end of the latest short segment tells whether any is unacknowledged.
  claim every burst in @bursts {
    if burst.segment_size < @rules.segment_size { burst.end <= @short_segment_end }
  }
  claim @short_segment_end == 0 or any burst in @bursts {
    burst.segment_size < @rules.segment_size and burst.end == @short_segment_end
  }
  claim @large_write_end <= @progress.written

internal spec fn Flow.arrived(self) -> [Burst] { @bursts[..@bursts_arrived] }

// The latest burst left in the millisecond `now`, and is still on the wire.
internal spec fn Flow.has_just_sent(self, now: Int) -> Bool {
  @bursts_arrived < @bursts.size and @bursts[@bursts.size - 1].sent_at == now
}

pub fn Flow.new(rules: Rules) -> Flow { Flow { rules } }

pub fn Flow.write(edit self, bytes: Positive) fails TooLarge {
  claim if succeeds { @progress.written == old @progress.written + bytes }

  @progress.written = @progress.written.checked_add(bytes) else fail TooLarge {}
  if @rules.is_large_write(bytes) { @large_write_end = @progress.written }
}

// How many of the held bytes may go in the next burst.
internal fn Flow.sendable_bytes(self) -> Int {
  held = @progress.held_bytes()
  if held >= @rules.segment_size { return held - held % @rules.segment_size }

  // By Nagle's rule, a short segment waits until all that was sent before it is acknowledged.
  if not @rules.nagle or @progress.acked == @progress.sent { return held }
  if @rules.tail is :hold { return 0 }

  // With `tail send`, a large write's tail waits only for an earlier short segment, so that there
  // are never two in flight. Small writes behind it stay held.
  if @progress.acked < @short_segment_end { 0 } else { max(@large_write_end - @progress.sent, 0) }
}

// Sends all the full segments that are held, or else a short one if it may go.
pub fn Flow.send(edit self, now: NonNegative) -> Burst? {
  // Small writes are still held back. The only short segment that may leave while earlier data is
  // unacknowledged is one that ends a large write, under `tail send`.
  claim if result is some(burst) and @rules.nagle and burst.segment_size < @rules.segment_size {
    burst.start == @progress.acked or (@rules.tail is :send and burst.end == @large_write_end)
  }

  bytes = @sendable_bytes()
  if bytes == 0 { return none }
  segment_size = min(bytes, @rules.segment_size)
  burst = Burst { sent_at: now, start: @progress.sent, end: @progress.sent + bytes, segment_size }
  @bursts.push(burst)
  @progress.sent = burst.end
  if segment_size < @rules.segment_size { @short_segment_end = burst.end }
  burst
}

// Hands the receiver the next burst, if it has arrived. Every second segment is acknowledged at
// once, and the acknowledgment of an odd one at the end is held.
pub fn Flow.deliver(edit self, now: NonNegative) -> Burst? {
  // The receiver gets just the bytes that follow those it has.
  claim if result is some(burst) {
    burst.start == old @progress.delivered and @progress.delivered == burst.end
  } else {
    @progress == old @progress
  }

  burst = try @bursts.get(@bursts_arrived)
  if now - burst.sent_at < @rules.latency { return none }
  is_paired = (burst.segments() % 2 == 1) == @progress.holds_ack()
  @bursts_arrived += 1
  @progress.delivered = burst.end
  @progress.ack_held_since = now
  @acknowledge_through(if is_paired { burst.end } else { burst.end - burst.segment_size }, now)
  burst
}

// Sends the acknowledgment that the receiver holds, if there is one.
pub fn Flow.acknowledge(edit self, now: NonNegative) {
  @acknowledge_through(@progress.delivered, now)
}

fn Flow.acknowledge_through(edit self, through: NonNegative, now: NonNegative) {
  require through <= @progress.delivered

  if through <= @progress.ack_sent { return }
  @acks.push_back(Ack { sent_at: now, through })
  @progress.ack_sent = through
}

// Hands the sender the next acknowledgment, or returns false if none has arrived.
pub fn Flow.take_ack(edit self, now: NonNegative) -> Bool {
  ack = @acks.first() else return false
  if now - ack.sent_at < @rules.latency { return false }
  @progress.acked = ack.through
  @acks.pop_front()
  true
}

// Returns how long it is from `now` until something arrives or the held acknowledgment is due, or
// none if nothing is on its way.
pub fn Flow.time_to_next_event(self, now: NonNegative) -> Int? {
  claim (result is none) == (@progress.acked == @progress.sent)

  data = @bursts.get(@bursts_arrived).map(burst => @rules.latency - (now - burst.sent_at))
  ack = @acks.first().map(first => @rules.latency - (now - first.sent_at))
  timer: Int? = if @progress.holds_ack() {
    @rules.ack_delay - (now - @progress.ack_held_since)
  } else {
    none
  }

  sooner(sooner(data, ack), timer)
}

internal fn sooner(first: Int?, second: Int?) -> Int? {
  if first is some(a) and second is some(b) { min(a, b) } else { first else second }
}
