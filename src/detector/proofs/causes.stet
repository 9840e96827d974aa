// Why the causes that `find_stalls` carries from frame to frame are right. A side is stuck for one
// unbroken stretch of a stall, since it would have to send data to get stuck again.
part of detector

spec fn cause_for(causes: [Cause], sender: Side) -> Cause? {
  causes.first_where(cause => cause.sender == sender)
}

// What one more frame of a stall does to the sender's cause.
spec fn carries_on(run: Run, frame: Frame, sender: Side, before: Cause?, after: Cause?) -> Bool {
  progress = frame.activity(sender).progress
  if is_stuck_spec(run, frame, sender) {
    after is some(cause)
      and cause.sender == sender
      and is_true_of(run, frame, cause)
      and cause.held_bytes == progress.written - progress.sent
      and cause.start == (before?.start else frame.start)
      and cause.end == frame.end
  } else {
    after == before
  }
}

spec fn are_next_causes(run: Run, frame: Frame, before: [Cause], after: [Cause]) -> Bool {
  is_client_first(after)
    and carries_on(run, frame, :client, cause_for(before, :client), cause_for(after, :client))
    and carries_on(run, frame, :server, cause_for(before, :server), cause_for(after, :server))
}

// `found` is right for the sender in a stall of `start..end`. If it's a cause that ended early, the
// receiver has acknowledged all that was sent.
spec fn is_senders_cause(run: Run, start: Int, end: Int, sender: Side, found: Cause?) -> Bool {
  opaque
  if found is some(cause) {
    cause.sender == sender
      and has_right_time(run, start, end, cause)
      and has_right_amount(run, cause)
      and every frame in run.frames {
        progress = frame.activity(sender).progress
        if frame.end == end and cause.end < end { progress.ack_sent == progress.sent }
      }
  } else {
    every frame in run.frames {
      if frame.start < end and start < frame.end { not is_stuck_spec(run, frame, sender) }
    }
  }
}

spec fn has_right_causes(run: Run, stall: Stall) -> Bool {
  opaque
  stall.causes.size > 0
    and is_client_first(stall.causes)
    and is_senders_cause(run, stall.start, stall.end, :client, cause_for(stall.causes, :client))
    and is_senders_cause(run, stall.start, stall.end, :server, cause_for(stall.causes, :server))
}

proof fn sends_nothing(run: Run, at: Int, sender: Side) {
  require 1 <= at < run.frames.size and is_stalled_spec(run, run.frames[at])
  claim run.frames[at].activity(sender).progress.sent
    == run.frames[at - 1].activity(sender).progress.sent

  prove not sends_data(run.frames[at])
  prove follows(run.frames[at - 1].activity(sender).progress, run.frames[at], sender)
}

proof fn cause_grows(run: Run, at: Int, sender: Side, before: Stall, after: Cause?) {
  require 1 <= at < run.frames.size and is_stalled_spec(run, run.frames[at])
  require has_right_causes(run, before) and before.end == run.frames[at].start
  require carries_on(run, run.frames[at], sender, cause_for(before.causes, sender), after)
  claim is_senders_cause(run, before.start, run.frames[at].end, sender, after)

  previous = run.frames[at - 1]
  frame = run.frames[at]
  prove is_senders_cause(run, before.start, before.end, sender, cause_for(before.causes, sender))
  sends_nothing(run, at, sender)
  prove previous.end == frame.start
  prove follows(previous.activity(sender).progress, frame, sender)
  prove every other in run.frames {
    other == frame or other.end <= frame.start or frame.end <= other.start
  }

  if cause_for(before.causes, sender) is some(was) and after is some(cause) {
    if is_stuck_spec(run, frame, sender) {
      prove was.end == frame.start
      prove is_true_of(run, previous, was)
      writes_are_apart(run.account(sender).writes, run.account(sender).writes.size)
      prove cause.line == was.line and cause.pattern == was.pattern
    } else {
      prove frame.activity(sender).progress.ack_sent == frame.activity(sender).progress.sent
    }
  }
}

proof fn stall_starts(run: Run, at: Int, stall: Stall) {
  require 0 <= at < run.frames.size and is_stalled_spec(run, run.frames[at])
  require stall.start == run.frames[at].start and stall.end == run.frames[at].end
  require are_next_causes(run, run.frames[at], [], stall.causes)
  claim has_right_causes(run, stall)
}

proof fn stall_grows(run: Run, at: Int, before: Stall, after: Stall) {
  require 1 <= at < run.frames.size and is_stalled_spec(run, run.frames[at])
  require has_right_causes(run, before) and before.end == run.frames[at].start
  require after.start == before.start and after.end == run.frames[at].end
  require are_next_causes(run, run.frames[at], before.causes, after.causes)
  claim has_right_causes(run, after)

  cause_grows(run, at, :client, before, cause_for(after.causes, :client))
  cause_grows(run, at, :server, before, cause_for(after.causes, :server))
}

// All that `find_stalls` claims of one stall's causes.
spec fn meets_cause_claims(run: Run, stall: Stall) -> Bool {
  stall.causes.size > 0
    and is_client_first(stall.causes)
    and (every cause in stall.causes {
      rules = run.account(cause.sender).rules
      has_right_time(run, stall.start, stall.end, cause)
        and has_right_amount(run, cause)
        and rules.nagle
        and if cause.pattern is :large_write { rules.tail is :hold }
    })
    and every frame in run.frames {
      if frame.start < stall.end and stall.start < frame.end {
        blames_all_who_are_stuck(run, frame, stall.causes)
      }
    }
}

proof fn causes_are_right(run: Run, stall: Stall) {
  require has_right_causes(run, stall)
  claim meets_cause_claims(run, stall)

  prove stall.causes.size <= 2
  prove every cause in stall.causes { cause_for(stall.causes, cause.sender) == cause }
}
