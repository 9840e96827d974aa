// Why the frames that `run` records say what its flows did.
part of simulator

// Each millisecond before `now` is in exactly one frame, and each event in one millisecond.
spec fn are_frames_until(frames: [Frame], now: Int) -> Bool {
  (if frames.size == 0 {
    now == 0
  } else {
    frames[0].start == 0 and frames[frames.size - 1].end == now
  })
    and (every i in 1..frames.size { frames[i].start == frames[i - 1].end })
    and (every i in 0..frames.size {
      frames[i].end <= now and every j in i + 1..frames.size { frames[i].end <= frames[j].start }
    })
    and every frame in frames { is_single_or_quiet(frame) }
}

// The side's end has the script's settings and steps, the frames record all that it has done, and
// it has kept the rules in each of them.
spec fn is_on_course(
  script: Script,
  frames: [Frame],
  side: Side,
  end: Endpoint,
  peer: Endpoint,
) -> Bool {
  end.outgoing.rules == rules_for(script, side)
    and identical(end.steps, script.plan(side).steps)
    and end.agrees_with_flows(peer.outgoing)
    and is_record_of(frames, side, end.outgoing)
    and lines_and_sizes(end.writes) == writes_in(events_of(frames, side))
    and (every frame in frames {
      nothing_may_go(end.outgoing.rules, frame.activity(side).progress, frame.end)
    })
    and (every frame in frames {
      frame.activity(side).progress.written <= end.outgoing.progress.written
    })
    and every frame in frames { acks_with_data(frame, side) }
}

// The frames have all that has happened to the sender's flow so far.
spec fn is_record_of(frames: [Frame], sender: Side, flow: Flow) -> Bool {
  opaque
  progress_after(frames, frames.size, sender) == flow.progress
    and counts_its_events(frames, sender)
    and bytes_written(events_of(frames, sender)) == flow.progress.written
    and sends_in(events_of(frames, sender)) == flow.bursts
    and arrivals_in(events_of(frames, sender.peer())) == flow.arrived()
    and limits_short_segments(frames, sender, flow.rules)
}

proof fn record_grows(frames: [Frame], frame: Frame, sender: Side, before: Flow, after: Flow) {
  require is_record_of(frames, sender, before)
  require after.rules == before.rules
  require frame.activity(sender).progress == after.progress
  require follows(before.progress, frame, sender)
  require after.bursts == before.bursts + sends_in(frame.activity(sender).events)
  require after.arrived() == before.arrived() + arrivals_in(frame.activity(sender.peer()).events)
  claim is_record_of(frames + [frame], sender, after)
  claim writes_in(events_of(frames + [frame], sender))
    == writes_in(events_of(frames, sender)) + writes_in(frame.activity(sender).events)

  prove events_of(frames + [frame], sender)
    == events_of(frames, sender) + frame.activity(sender).events
  prove events_of(frames + [frame], sender.peer())
    == events_of(frames, sender.peer()) + frame.activity(sender.peer()).events
}

proof fn record_ends(frames: [Frame], sender: Side, flow: Flow) {
  require is_record_of(frames, sender, flow)
  require flow.progress.delivered == flow.progress.written
  claim counts_its_events(frames, sender) and delivers_once(frames, sender)
  claim bytes_written(events_of(frames, sender)) == flow.progress.written
  claim progress_after(frames, frames.size, sender) == flow.progress
  claim limits_short_segments(frames, sender, flow.rules)
}

proof fn end_keeps_to_steps(run: Run, side: Side, end: Endpoint, peer: Endpoint, steps: [Step]) {
  require identical(end.steps, steps) and end.agrees_with_flows(peer.outgoing)
  require run.account(side).writes == end.writes and run.account(side).steps_done == end.steps_done
  require is_right_outcome(
    run.account(side).outcome,
    end.steps,
    end.steps_done,
    peer.outgoing.progress.delivered,
  )
  require run.last_frame().activity(side).progress.delivered == end.outgoing.progress.written
  require bytes_written(events_of(run.frames, side.peer())) == peer.outgoing.progress.delivered
  claim delivers_writes(run, side, steps) and goes_as_far_as_it_can(run, side, steps)
}
