// Why the frames that `run` records say what its flows did.
part of simulator

// The frames have all that has happened to the sender's flow so far.
spec fn is_record_of(frames: [Frame], sender: Side, flow: Flow) -> Bool {
  opaque
  progress_after(frames, frames.size, sender) == flow.progress
    and counts_its_events(frames, sender)
    and bytes_written(events_of(frames, sender)) == flow.progress.written
    and sends_in(events_of(frames, sender)) == flow.bursts
    and arrivals_in(events_of(frames, sender.peer())) == flow.arrived()
    and limits_short_segments(frames, sender, flow.rules)
}

proof fn record_grows(frames: [Frame], frame: Frame, sender: Side, before: Flow, after: Flow) {
  require is_record_of(frames, sender, before)
  require after.rules == before.rules
  require frame.activity(sender).progress == after.progress
  require follows(before.progress, frame, sender)
  require after.bursts == before.bursts + sends_in(frame.activity(sender).events)
  require after.arrived() == before.arrived() + arrivals_in(frame.activity(sender.peer()).events)
  claim is_record_of(frames + [frame], sender, after)
  claim writes_in(events_of(frames + [frame], sender))
    == writes_in(events_of(frames, sender)) + writes_in(frame.activity(sender).events)

  prove events_of(frames + [frame], sender)
    == events_of(frames, sender) + frame.activity(sender).events
  prove events_of(frames + [frame], sender.peer())
    == events_of(frames, sender.peer()) + frame.activity(sender.peer()).events
}

proof fn record_ends(frames: [Frame], sender: Side, flow: Flow) {
  require is_record_of(frames, sender, flow)
  require flow.progress.delivered == flow.progress.written
  claim counts_its_events(frames, sender) and delivers_once(frames, sender)
  claim bytes_written(events_of(frames, sender)) == flow.progress.written
  claim progress_after(frames, frames.size, sender) == flow.progress
  claim limits_short_segments(frames, sender, flow.rules)
}

proof fn end_keeps_to_steps(run: Run, side: Side, end: Endpoint, peer: Endpoint, steps: [Step]) {
  require identical(end.steps, steps) and end.agrees_with_flows(peer.outgoing)
  require run.account(side).writes == end.writes and run.account(side).steps_done == end.steps_done
  require is_right_outcome(
    run.account(side).outcome,
    end.steps,
    end.steps_done,
    peer.outgoing.progress.delivered,
  )
  require run.last_frame().activity(side).progress.delivered == end.outgoing.progress.written
  require bytes_written(events_of(run.frames, side.peer())) == peer.outgoing.progress.delivered
  claim delivers_writes(run, side, steps) and goes_as_far_as_it_can(run, side, steps)
}
