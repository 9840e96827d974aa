// Runs both ends of a script, and records what each does and holds in every millisecond.
pub module

part run, proofs/record

import script { NonNegative, Plan, Script, Side, Step, bytes_to_write, planned_writes }
import ./endpoint { Endpoint, Outcome, is_right_outcome }
import ./event {
  Event, arrivals_in, bytes_written, explains_receiver, explains_sender, has_send, sends_in,
  writes_in,
}
import ./flow { Flow, Progress, Rules, TooLarge, end_of, is_full_or_one_short, sooner }
import ./write { Write, are_end_to_end, end_of_writes, lines_and_sizes }

// Runs until nothing more can happen. A millisecond in which nothing arrives, wakes or is due is
// the same as the one before it, so those are recorded together.
pub fn run(script: Script) -> Run fails TooLarge {
  claim terminates

  // Each direction has its sender's `nagle` and `tail`, and its receiver's delay.
  claim if succeeds {
    has_settings(result.client.rules, script, script.client, script.server)
      and has_settings(result.server.rules, script, script.server, script.client)
  }

  // Each side makes its script's writes, and stops early only at a read that can never end.
  claim if succeeds {
    delivers_writes(result, :client, script.client.steps)
      and delivers_writes(result, :server, script.server.steps)
  }

  claim if succeeds {
    goes_as_far_as_it_can(result, :client, script.client.steps)
      and goes_as_far_as_it_can(result, :server, script.server.steps)
  }

  // The run doesn't end until every byte that was written has been delivered.
  claim if succeeds {
    last = result.last_frame()
    last.client.progress.delivered == last.client.progress.written
      and last.server.progress.delivered == last.server.progress.written
  }

  var client = Endpoint(rules_for(script, :client), script.client.steps)
  var server = Endpoint(rules_for(script, :server), script.server.steps)
  var frames = List<Frame>(), now: NonNegative = 0
  loop {
    decreases Int.max_value() - now

    // The frames so far are a true record of both ends, as proofs/record.stet spells out.
    invariant are_frames_until(frames, now)
    invariant is_on_course(script, frames, :client, client, server)
    invariant is_on_course(script, frames, :server, server, client)

    spec client_before = client
    spec server_before = server
    busy = play_millisecond(edit client, edit server, now)
    quiet_from = busy.end
    proof record_grows(frames, busy, :client, client_before.outgoing, client.outgoing)
    proof record_grows(frames, busy, :server, server_before.outgoing, server.outgoing)
    frames.push(busy)

    // Skip to the next millisecond in which something happens, if there is one.
    gap = sooner(client.time_to_next_event(now), server.time_to_next_event(now)) else break
    if gap < 1 { panic("an end left something undone that was due") }
    now = later(now, gap)
    if quiet_from < now {
      quiet = quiet_frame(client, server, quiet_from, now)
      proof record_grows(frames, quiet, :client, client.outgoing, client.outgoing)
      proof record_grows(frames, quiet, :server, server.outgoing, server.outgoing)
      frames.push(quiet)
    }
  }

  // With nothing left to acknowledge, anything that was still held would be allowed to go.
  prove client.outgoing.progress.acked == client.outgoing.progress.sent
  prove server.outgoing.progress.acked == server.outgoing.progress.sent
  prove every frame in frames {
    frame.client.progress.written <= client.outgoing.progress.written
      and frame.server.progress.written <= server.outgoing.progress.written
  }

  proof record_ends(frames, :client, client.outgoing)
  proof record_ends(frames, :server, server.outgoing)
  finished = Run { client: account(client, server), server: account(server, client), frames }
  proof end_keeps_to_steps(finished, :client, client, server, script.client.steps)
  proof end_keeps_to_steps(finished, :server, server, client, script.server.steps)
  finished
}

// The latency is at least a millisecond, so it doesn't matter which end goes first.
fn play_millisecond(edit client: Endpoint, edit server: Endpoint, now: NonNegative) -> Frame {
  client_events = client.act(edit server.outgoing, now)
  server_events = server.act(edit client.outgoing, now)
  Frame {
    start: now,
    end: later(now, 1),
    client: Activity { events: client_events, progress: client.outgoing.progress },
    server: Activity { events: server_events, progress: server.outgoing.progress },
  }
}

fn quiet_frame(client: Endpoint, server: Endpoint, start: NonNegative, end: NonNegative) -> Frame {
  require start < end

  Frame {
    start,
    end,
    client: Activity { progress: client.outgoing.progress },
    server: Activity { progress: server.outgoing.progress },
  }
}

fn rules_for(script: Script, sender: Side) -> Rules {
  Rules {
    segment_size: script.segment_size,
    latency: script.latency,
    nagle: script.plan(sender).nagle,
    tail: script.plan(sender).tail,
    ack_delay: script.plan(sender.peer()).ack_delay,
  }
}

fn later(now: NonNegative, ms: NonNegative) -> NonNegative {
  now.checked_add(ms) else fail TooLarge {}
}

fn account(end: Endpoint, peer: Endpoint) -> Account {
  proved require end.agrees_with_flows(peer.outgoing) and end.cannot_read(peer.outgoing)

  Account {
    rules: end.outgoing.rules,
    writes: end.writes,
    steps_done: end.steps_done,
    outcome: end.outcome(peer.outgoing),
  }
}

spec fn has_settings(rules: Rules, script: Script, sender: Plan, receiver: Plan) -> Bool {
  rules.segment_size == script.segment_size
    and rules.latency == script.latency
    and rules.nagle == sender.nagle
    and rules.tail == sender.tail
    and rules.ack_delay == receiver.ack_delay
}

// The run shows just the writes among the steps that the side took, and their total is delivered.
spec fn delivers_writes(run: Run, side: Side, steps: [Step]) -> Bool {
  opaque
  done = run.account(side).steps_done
  done <= steps.size
    and writes_in(events_of(run.frames, side)) == planned_writes(steps[..done])
    and run.last_frame().activity(side).progress.delivered == bytes_to_write(steps[..done])
}

spec fn goes_as_far_as_it_can(run: Run, side: Side, steps: [Step]) -> Bool {
  opaque
  available = bytes_written(events_of(run.frames, side.peer()))
  is_right_outcome(run.account(side).outcome, steps, run.account(side).steps_done, available)
}
