// Runs both ends of a script, and records what each does and holds in every millisecond.
pub module

part proofs/record

import script { NonNegative, Plan, Script, Side, Step, bytes_to_write, planned_writes }
import ./endpoint { Endpoint, Outcome, is_right_outcome }
import ./event {
  Event, arrivals_in, bytes_written, explains_receiver, explains_sender, has_send, sends_in,
  writes_in,
}
import ./flow { Flow, Progress, Rules, TooLarge, end_of, is_full_or_one_short, sooner }
import ./write { Write, are_end_to_end, end_of_writes, lines_and_sizes }

// What one end did in a frame, and how that left the stream that it sends.
pub data Activity { events: List<Event> = [], progress: Progress }

// The milliseconds `start..end`: either a single one, or a stretch in which nothing happens.
pub data Frame { start: NonNegative, end: NonNegative, client: Activity, server: Activity }
  where start < end

pub fn Frame.activity(self, side: Side) -> read Activity {
  match side {
    :client => @client
    :server => @server
  }
}

pub spec fn is_single_or_quiet(frame: Frame) -> Bool {
  frame.end == frame.start + 1 or frame.client.events.size + frame.server.events.size == 0
}

// What's known of one end for the run as a whole.
pub data Account { rules: Rules, writes: List<Write>, steps_done: Size, outcome: Outcome }

// Whatever the sender holds at the end of the frame is a short segment that has to wait for an
// acknowledgment, and the timer of any acknowledgment that the receiver holds is still running.
pub spec fn nothing_may_go(rules: Rules, progress: Progress, frame_end: Int) -> Bool {
  held = progress.written - progress.sent
  data_waits =
    held == 0 or (rules.nagle and 0 < held < rules.segment_size and progress.acked < progress.sent)
  ack_waits = progress.ack_sent == progress.delivered
    or frame_end <= progress.ack_held_since + rules.ack_delay
  data_waits and ack_waits
}

// Data that the side sends in the frame hasn't arrived by its end, and leaves the side with no
// acknowledgment held.
pub spec fn acks_with_data(frame: Frame, side: Side) -> Bool {
  if has_send(frame.activity(side).events) {
    frame.activity(side).progress.has_data_in_flight()
      and not frame.activity(side.peer()).progress.holds_ack()
  }
}

// All that one side did, in order.
pub spec fn events_of(frames: [Frame], side: Side) -> [Event] {
  frames.flat_map(frame => frame.activity(side).events)
}

// How the sender's stream stood after the first `count` frames.
pub spec fn progress_after(frames: [Frame], count: Int, sender: Side) -> Progress {
  if 1 <= count <= frames.size { frames[count - 1].activity(sender).progress } else { Progress {} }
}

// The frame's events are all that happened to the sender's stream since it stood at `before`.
pub spec fn follows(before: Progress, frame: Frame, sender: Side) -> Bool {
  after = frame.activity(sender).progress
  explains_sender(frame.activity(sender).events, before, after)
    and explains_receiver(frame.activity(sender.peer()).events, before, after, frame.start)
}

pub spec fn counts_its_events(frames: [Frame], sender: Side) -> Bool {
  every at, frame in frames { follows(progress_after(frames, at, sender), frame, sender) }
}

// The sends cover the written bytes with no gap and no repeat, and the peer gets just those sends.
pub spec fn delivers_once(frames: [Frame], sender: Side) -> Bool {
  sends = sends_in(events_of(frames, sender))
  (every i, burst in sends { burst.start == end_of(sends, i) })
    and end_of(sends, sends.size) == bytes_written(events_of(frames, sender))
    and arrivals_in(events_of(frames, sender.peer())) == sends
}

// How many of the short segments that the frames show are unacknowledged at the end of them.
pub spec fn unacked_short_segments(frames: [Frame], sender: Side, rules: Rules) -> Int {
  acked = progress_after(frames, frames.size, sender).acked
  sends_in(events_of(frames, sender))
    .count(burst => burst.segment_size < rules.segment_size and burst.end > acked)
}

pub spec fn limits_short_segments(frames: [Frame], sender: Side, rules: Rules) -> Bool {
  (every burst in sends_in(events_of(frames, sender)) { is_full_or_one_short(burst, rules) })
    and every count in 0..=frames.size {
      if rules.nagle { unacked_short_segments(frames[..count], sender, rules) <= 1 }
    }
}

pub type Run {
  pub readonly client: Account,
  pub readonly server: Account,
  pub readonly frames: List<Frame>,
}
  // Each millisecond from 0 on is in exactly one frame.
  claim @frames.size > 0 and @frames[0].start == 0
  claim every i in 1..@frames.size { @frames[i].start == @frames[i - 1].end }
  claim every i in 0..@frames.size {
    every j in i + 1..@frames.size { @frames[i].end <= @frames[j].start }
  }

  // An event belongs to one millisecond, so the timeline shows it on one row.
  claim every frame in @frames { is_single_or_quiet(frame) }

  // Neither end ever holds on to something that it's allowed to send.
  claim every frame in @frames {
    nothing_may_go(@client.rules, frame.client.progress, frame.end)
      and nothing_may_go(@server.rules, frame.server.progress, frame.end)
  }

  // Data never arrives in the millisecond that it's sent in, and carries any held acknowledgment.
  claim every frame in @frames {
    acks_with_data(frame, :client) and acks_with_data(frame, :server)
  }

  // The counters, which the columns and the detector read, agree with the events in every frame.
  claim counts_its_events(@frames, :client) and counts_its_events(@frames, :server)

  // Every byte that's written is sent and arrives exactly once, in order.
  claim delivers_once(@frames, :client) and delivers_once(@frames, :server)

  // While small writes are held back, no frame ends with two unacknowledged short segments.
  claim limits_short_segments(@frames, :client, @client.rules)
  claim limits_short_segments(@frames, :server, @server.rules)

  // An account lists the writes that the frames show, each with its place in the stream.
  claim lines_and_sizes(@client.writes) == writes_in(events_of(@frames, :client))
  claim lines_and_sizes(@server.writes) == writes_in(events_of(@frames, :server))
  claim are_end_to_end(@client.writes) and are_end_to_end(@server.writes)
  claim every frame in @frames {
    frame.client.progress.written <= end_of_writes(@client.writes, @client.writes.size)
      and frame.server.progress.written <= end_of_writes(@server.writes, @server.writes.size)
  }

pub fn Run.account(self, side: Side) -> read Account {
  match side {
    :client => @client
    :server => @server
  }
}

pub fn Run.last_frame(self) -> read Frame { @frames[@frames.size - 1] }

// In milliseconds.
pub fn Run.length(self) -> NonNegative { @last_frame().end }

// The side is left waiting at the read on that line.
pub data EndlessRead { side: Side, line: Int }

// When the later side took its last step. If neither ever does, the failure names the client.
pub fn Run.finished_at(self) -> NonNegative fails EndlessRead {
  max(@side_finished_at(:client), @side_finished_at(:server))
}

fn Run.side_finished_at(self, side: Side) -> NonNegative fails EndlessRead {
  match @account(side).outcome {
    :finished(at) => at
    :still_reading(line, _) => fail EndlessRead { side, line }
  }
}

fn rules_for(script: Script, sender: Side) -> Rules {
  Rules {
    segment_size: script.segment_size,
    latency: script.latency,
    nagle: script.plan(sender).nagle,
    tail: script.plan(sender).tail,
    ack_delay: script.plan(sender.peer()).ack_delay,
  }
}

spec fn has_settings(rules: Rules, script: Script, sender: Plan, receiver: Plan) -> Bool {
  rules.segment_size == script.segment_size
    and rules.latency == script.latency
    and rules.nagle == sender.nagle
    and rules.tail == sender.tail
    and rules.ack_delay == receiver.ack_delay
}

// The run shows just the writes among the steps that the side took, and their total is delivered.
spec fn delivers_writes(run: Run, side: Side, steps: [Step]) -> Bool {
  opaque
  done = run.account(side).steps_done
  done <= steps.size
    and writes_in(events_of(run.frames, side)) == planned_writes(steps[..done])
    and run.last_frame().activity(side).progress.delivered == bytes_to_write(steps[..done])
}

spec fn goes_as_far_as_it_can(run: Run, side: Side, steps: [Step]) -> Bool {
  opaque
  available = bytes_written(events_of(run.frames, side.peer()))
  is_right_outcome(run.account(side).outcome, steps, run.account(side).steps_done, available)
}

// Runs until nothing more can happen. A millisecond in which nothing arrives, wakes or is due is
// the same as the one before it, so those are recorded together.
pub fn run(script: Script) -> Run fails TooLarge {
  claim terminates

  // Each direction has its sender's `nagle` and `tail`, and its receiver's delay.
  claim if succeeds {
    has_settings(result.client.rules, script, script.client, script.server)
      and has_settings(result.server.rules, script, script.server, script.client)
  }

  // Each side makes its script's writes, and stops early only at a read that can never end.
  claim if succeeds {
    delivers_writes(result, :client, script.client.steps)
      and delivers_writes(result, :server, script.server.steps)
  }

  claim if succeeds {
    goes_as_far_as_it_can(result, :client, script.client.steps)
      and goes_as_far_as_it_can(result, :server, script.server.steps)
  }

  // The run doesn't end until every byte that was written has been delivered.
  claim if succeeds {
    last = result.last_frame()
    last.client.progress.delivered == last.client.progress.written
      and last.server.progress.delivered == last.server.progress.written
  }

  var client = Endpoint(rules_for(script, :client), script.client.steps)
  var server = Endpoint(rules_for(script, :server), script.server.steps)
  var frames = List<Frame>(), now: NonNegative = 0
  loop {
    decreases Int.max_value() - now
    invariant client.outgoing.rules == rules_for(script, :client)
    invariant server.outgoing.rules == rules_for(script, :server)
    invariant if frames.size == 0 {
      now == 0
    } else {
      frames[0].start == 0 and frames[frames.size - 1].end == now
    }

    invariant every i in 1..frames.size { frames[i].start == frames[i - 1].end }
    invariant every i in 0..frames.size {
      frames[i].end <= now and every j in i + 1..frames.size { frames[i].end <= frames[j].start }
    }

    invariant every frame in frames {
      nothing_may_go(client.outgoing.rules, frame.client.progress, frame.end)
        and nothing_may_go(server.outgoing.rules, frame.server.progress, frame.end)
    }

    invariant every frame in frames {
      frame.client.progress.written <= client.outgoing.progress.written
        and frame.server.progress.written <= server.outgoing.progress.written
    }

    invariant every frame in frames { is_single_or_quiet(frame) }
    invariant every frame in frames {
      acks_with_data(frame, :client) and acks_with_data(frame, :server)
    }

    invariant is_record_of(frames, :client, client.outgoing)
    invariant is_record_of(frames, :server, server.outgoing)
    invariant identical(client.steps, script.client.steps)
    invariant identical(server.steps, script.server.steps)
    invariant client.agrees_with_flows(server.outgoing)
      and server.agrees_with_flows(client.outgoing)
    invariant lines_and_sizes(client.writes) == writes_in(events_of(frames, :client))
    invariant lines_and_sizes(server.writes) == writes_in(events_of(frames, :server))

    spec upstream = client.outgoing
    spec downstream = server.outgoing

    // The latency is at least a millisecond, so it doesn't matter which end goes first.
    client_events = client.act(edit server.outgoing, now)
    server_events = server.act(edit client.outgoing, now)
    quiet_from = later(now, 1)
    busy = Frame {
      start: now,
      end: quiet_from,
      client: Activity { events: client_events, progress: client.outgoing.progress },
      server: Activity { events: server_events, progress: server.outgoing.progress },
    }

    proof record_grows(frames, busy, :client, upstream, client.outgoing)
    proof record_grows(frames, busy, :server, downstream, server.outgoing)
    frames.push(busy)

    gap = sooner(client.time_to_next_event(now), server.time_to_next_event(now)) else break
    if gap < 1 { panic("an end left something undone that was due") }
    now = later(now, gap)
    if quiet_from < now {
      quiet = Frame {
        start: quiet_from,
        end: now,
        client: Activity { progress: client.outgoing.progress },
        server: Activity { progress: server.outgoing.progress },
      }

      proof record_grows(frames, quiet, :client, client.outgoing, client.outgoing)
      proof record_grows(frames, quiet, :server, server.outgoing, server.outgoing)
      frames.push(quiet)
    }
  }

  // With nothing left to acknowledge, anything that was still held would be allowed to go.
  prove client.outgoing.progress.acked == client.outgoing.progress.sent
  prove server.outgoing.progress.acked == server.outgoing.progress.sent
  proof record_ends(frames, :client, client.outgoing)
  proof record_ends(frames, :server, server.outgoing)
  finished = Run { client: account(client, server), server: account(server, client), frames }
  proof end_keeps_to_steps(finished, :client, client, server, script.client.steps)
  proof end_keeps_to_steps(finished, :server, server, client, script.server.steps)
  finished
}

fn later(now: NonNegative, ms: NonNegative) -> NonNegative {
  now.checked_add(ms) else fail TooLarge {}
}

fn account(end: Endpoint, peer: Endpoint) -> Account {
  proved require end.agrees_with_flows(peer.outgoing) and end.cannot_read(peer.outgoing)

  Account {
    rules: end.outgoing.rules,
    writes: end.writes,
    steps_done: end.steps_done,
    outcome: end.outcome(peer.outgoing),
  }
}
