// A finished run as the other layers read it, and what's proved of every one.
part of simulator

// What one end did in a frame, and how that left the stream that it sends.
pub data Activity { events: List<Event> = [], progress: Progress }

// The milliseconds `start..end`: either a single one, or a stretch in which nothing happens.
pub data Frame { start: NonNegative, end: NonNegative, client: Activity, server: Activity }
  where start < end

pub fn Frame.activity(self, side: Side) -> read Activity {
  match side {
    :client => @client
    :server => @server
  }
}

pub spec fn is_single_or_quiet(frame: Frame) -> Bool {
  frame.end == frame.start + 1 or frame.client.events.size + frame.server.events.size == 0
}

// What's known of one end for the run as a whole.
pub data Account { rules: Rules, writes: List<Write>, steps_done: Size, outcome: Outcome }

// Whatever the sender holds at the end of the frame is a short segment that has to wait for an
// acknowledgment, and the timer of any acknowledgment that the receiver holds is still running.
pub spec fn nothing_may_go(rules: Rules, progress: Progress, frame_end: Int) -> Bool {
  held = progress.written - progress.sent
  data_waits =
    held == 0 or (rules.nagle and 0 < held < rules.segment_size and progress.acked < progress.sent)
  ack_waits = progress.ack_sent == progress.delivered
    or frame_end <= progress.ack_held_since + rules.ack_delay
  data_waits and ack_waits
}

// Data that the side sends in the frame hasn't arrived by its end, and leaves the side with no
// acknowledgment held.
pub spec fn acks_with_data(frame: Frame, side: Side) -> Bool {
  if has_send(frame.activity(side).events) {
    frame.activity(side).progress.has_data_in_flight()
      and not frame.activity(side.peer()).progress.holds_ack()
  }
}

// All that one side did, in order.
pub spec fn events_of(frames: [Frame], side: Side) -> [Event] {
  frames.flat_map(frame => frame.activity(side).events)
}

// How the sender's stream stood after the first `count` frames.
pub spec fn progress_after(frames: [Frame], count: Int, sender: Side) -> Progress {
  if 1 <= count <= frames.size { frames[count - 1].activity(sender).progress } else { Progress {} }
}

// The frame's events are all that happened to the sender's stream since it stood at `before`.
pub spec fn follows(before: Progress, frame: Frame, sender: Side) -> Bool {
  after = frame.activity(sender).progress
  explains_sender(frame.activity(sender).events, before, after)
    and explains_receiver(frame.activity(sender.peer()).events, before, after, frame.start)
}

pub spec fn counts_its_events(frames: [Frame], sender: Side) -> Bool {
  every at, frame in frames { follows(progress_after(frames, at, sender), frame, sender) }
}

// The sends cover the written bytes with no gap and no repeat, and the peer gets just those sends.
pub spec fn delivers_once(frames: [Frame], sender: Side) -> Bool {
  sends = sends_in(events_of(frames, sender))
  (every i, burst in sends { burst.start == end_of(sends, i) })
    and end_of(sends, sends.size) == bytes_written(events_of(frames, sender))
    and arrivals_in(events_of(frames, sender.peer())) == sends
}

// How many of the short segments that the frames show are unacknowledged at the end of them.
pub spec fn unacked_short_segments(frames: [Frame], sender: Side, rules: Rules) -> Int {
  acked = progress_after(frames, frames.size, sender).acked
  sends_in(events_of(frames, sender))
    .count(burst => burst.segment_size < rules.segment_size and burst.end > acked)
}

pub spec fn limits_short_segments(frames: [Frame], sender: Side, rules: Rules) -> Bool {
  (every burst in sends_in(events_of(frames, sender)) { is_full_or_one_short(burst, rules) })
    and every count in 0..=frames.size {
      if rules.nagle { unacked_short_segments(frames[..count], sender, rules) <= 1 }
    }
}

pub type Run {
  pub readonly client: Account,
  pub readonly server: Account,
  pub readonly frames: List<Frame>,
}
  // Each millisecond from 0 on is in exactly one frame.
  claim @frames.size > 0 and @frames[0].start == 0
  claim every i in 1..@frames.size { @frames[i].start == @frames[i - 1].end }
  claim every i in 0..@frames.size {
    every j in i + 1..@frames.size { @frames[i].end <= @frames[j].start }
  }

  // An event belongs to one millisecond, so the timeline shows it on one row.
  claim every frame in @frames { is_single_or_quiet(frame) }

  // Neither end ever holds on to something that it's allowed to send.
  claim every frame in @frames {
    nothing_may_go(@client.rules, frame.client.progress, frame.end)
      and nothing_may_go(@server.rules, frame.server.progress, frame.end)
  }

  // Data never arrives in the millisecond that it's sent in, and carries any held acknowledgment.
  claim every frame in @frames {
    acks_with_data(frame, :client) and acks_with_data(frame, :server)
  }

  // The counters, which the columns and the detector read, agree with the events in every frame.
  claim counts_its_events(@frames, :client) and counts_its_events(@frames, :server)

  // Every byte that's written is sent and arrives exactly once, in order.
  claim delivers_once(@frames, :client) and delivers_once(@frames, :server)

  // While small writes are held back, no frame ends with two unacknowledged short segments.
  claim limits_short_segments(@frames, :client, @client.rules)
  claim limits_short_segments(@frames, :server, @server.rules)

  // An account lists the writes that the frames show, each with its place in the stream.
  claim lines_and_sizes(@client.writes) == writes_in(events_of(@frames, :client))
  claim lines_and_sizes(@server.writes) == writes_in(events_of(@frames, :server))
  claim are_end_to_end(@client.writes) and are_end_to_end(@server.writes)
  claim every frame in @frames {
    frame.client.progress.written <= end_of_writes(@client.writes, @client.writes.size)
      and frame.server.progress.written <= end_of_writes(@server.writes, @server.writes.size)
  }

pub fn Run.account(self, side: Side) -> read Account {
  match side {
    :client => @client
    :server => @server
  }
}

pub fn Run.last_frame(self) -> read Frame { @frames[@frames.size - 1] }

// In milliseconds.
pub fn Run.length(self) -> NonNegative { @last_frame().end }

// The side is left waiting at the read on that line.
pub data EndlessRead { side: Side, line: Int }

pub type Ending =
  | finished(at: NonNegative)  // when the later side took its last step
  | endless_read(EndlessRead)  // the client's, if both sides have one

pub fn Run.ending(self) -> Ending {
  match (@client.outcome, @server.outcome) {
    (:finished(client_at), :finished(server_at)) => :finished(max(client_at, server_at))
    (:still_reading(line, _), _) => :endless_read(EndlessRead { side: :client, line })
    (_, :still_reading(line, _)) => :endless_read(EndlessRead { side: :server, line })
  }
}
