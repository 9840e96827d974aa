// Finds the stalls in a run, and the write that's stuck in each. `is_stuck` is about one side, and
// `is_stalled` about either. Each is proved to agree with the spec function that has its name.
pub module

part proofs/causes

import script { NonNegative, Side }
import simulator { Account, Frame, Run, follows, nothing_may_go }
import simulator/event { has_send }
import simulator/write { is_large_write_spec, write_with, writes_are_apart }

pub type Pattern =
  | small_write  // it's shorter than a segment, though its start may have filled an earlier one
  | large_write  // it's a segment or more, and its tail is held

// The sender is stuck for the milliseconds `start..end`, which may be only part of its stall.
pub data Cause {
  sender: Side,
  pattern: Pattern,
  line: Int,        // that of the write with the first held byte
  held_bytes: Int,  // in the last of those milliseconds, with any later writes that queued
  start: NonNegative,
  end: NonNegative,
} where start < end

pub fn Cause.length(self) -> Int { @end - @start }

// The milliseconds `start..end`. Each side that's stuck in any of them has a cause.
pub data Stall { start: NonNegative, end: NonNegative, causes: List<Cause> } where start < end

pub fn Stall.length(self) -> Int { @end - @start }

// Each stall ends before the next begins, with a gap between them.
pub spec fn are_in_order(stalls: [Stall]) -> Bool {
  every i in 0..stalls.size {
    every j in i + 1..stalls.size { stalls[i].end < stalls[j].start }
  }
}

// The first held byte, which is at the offset `sent`, is from a large write.
spec fn holds_large_write(account: Account, sent: Int) -> Bool {
  any write in account.writes {
    write.start <= sent < write.end and is_large_write_spec(write, account.rules)
  }
}

// The sender has bytes that it may not send until its last segment is acknowledged. The receiver
// has that segment, and may not send the acknowledgment yet. With `tail send`, a large write's tail
// doesn't wait for that one.
spec fn is_stuck_spec(run: Run, frame: Frame, sender: Side) -> Bool {
  account = run.account(sender)
  progress = frame.activity(sender).progress
  progress.written > progress.sent
    and progress.delivered == progress.sent
    and progress.ack_sent < progress.delivered
    and nothing_may_go(account.rules, progress, frame.end)
    and not (account.rules.tail is :send and holds_large_write(account, progress.sent))
}

// Either side is stuck, whatever other acknowledgments are sent.
pub spec fn is_stalled_spec(run: Run, frame: Frame) -> Bool {
  is_stuck_spec(run, frame, :client) or is_stuck_spec(run, frame, :server)
}

spec fn sends_data(frame: Frame) -> Bool {
  has_send(frame.client.events) or has_send(frame.server.events)
}

// In this frame the cause's sender is stuck, and the first byte that it holds is from the write on
// that line, which is large or small as the cause says.
spec fn is_true_of(run: Run, frame: Frame, cause: Cause) -> Bool {
  progress = frame.activity(cause.sender).progress
  is_stuck_spec(run, frame, cause.sender) and any write in run.account(cause.sender).writes {
    write.line == cause.line
      and write.start <= progress.sent < write.end
      and (cause.pattern is :large_write)
        == is_large_write_spec(write, run.account(cause.sender).rules)
  }
}

// The cause is true throughout its own time, and its sender isn't stuck in the rest of its stall,
// which is `start..end`.
spec fn has_right_time(run: Run, start: Int, end: Int, cause: Cause) -> Bool {
  start <= cause.start and cause.end <= end and every frame in run.frames {
    if frame.start < cause.end and cause.start < frame.end {
      cause.start <= frame.start and frame.end <= cause.end and is_true_of(run, frame, cause)
    } else if frame.start < end and start < frame.end {
      not is_stuck_spec(run, frame, cause.sender)
    }
  }
}

spec fn has_right_amount(run: Run, cause: Cause) -> Bool {
  any frame in run.frames {
    progress = frame.activity(cause.sender).progress
    frame.end == cause.end and cause.held_bytes == progress.written - progress.sent
  }
}

spec fn is_client_first(causes: [Cause]) -> Bool {
  every i in 1..causes.size {
    causes[i - 1].sender is :client and causes[i].sender is :server
  }
}

spec fn blames_once(causes: [Cause], sender: Side) -> Bool {
  causes.count(cause => cause.sender == sender) == 1
}

spec fn blames_all_who_are_stuck(run: Run, frame: Frame, causes: [Cause]) -> Bool {
  (if is_stuck_spec(run, frame, :client) { blames_once(causes, :client) })
    and (if is_stuck_spec(run, frame, :server) { blames_once(causes, :server) })
}

pub fn find_stalls(run: Run) -> List<Stall> {
  claim never panics

  // A side is stuck in every millisecond of a stall, and no data is sent in it.
  claim every stall in result {
    every frame in run.frames {
      if frame.start < stall.end and stall.start < frame.end {
        is_stalled_spec(run, frame) and not sends_data(frame)
      }
    }
  }

  // Every millisecond in which a side is stuck is in a stall.
  claim every frame in run.frames {
    if is_stalled_spec(run, frame) {
      any stall in result { stall.start <= frame.start and frame.end <= stall.end }
    }
  }

  // The stalls are in order, don't overlap or touch, and fit in the run.
  claim are_in_order(result)
  claim every stall in result { stall.end <= run.length() }
  claim result.sum(stall => stall.end - stall.start) <= run.length()

  // Each stall has a cause, and nobody is sent to turn off an option that's already off.
  claim every stall in result {
    stall.causes.size > 0 and every cause in stall.causes { run.account(cause.sender).rules.nagle }
  }

  // Nobody who has `tail send` is told of a stall on a tail.
  claim every stall in result {
    every cause in stall.causes {
      if cause.pattern is :large_write { run.account(cause.sender).rules.tail is :hold }
    }
  }

  // Each cause is true for exactly its own time, and has what's held at the end of that.
  claim every stall in result {
    every cause in stall.causes {
      has_right_time(run, stall.start, stall.end, cause) and has_right_amount(run, cause)
    }
  }

  // The client's cause comes first.
  claim every stall in result { is_client_first(stall.causes) }

  // A sender that's stuck at any time during a stall has one of its causes.
  claim every stall in result {
    every frame in run.frames {
      if frame.start < stall.end and stall.start < frame.end {
        blames_all_who_are_stuck(run, frame, stall.causes)
      }
    }
  }

  var stalls = List<Stall>()
  for at, frame in run.frames {
    invariant every stall in stalls { at > 0 and stall.end <= run.frames[at - 1].end }
    invariant are_in_order(stalls)
    invariant every stall in stalls { has_right_causes(run, stall) }
    invariant every stall in stalls {
      every cause in stall.causes { cause.end <= stall.end }
    }

    if not is_stalled(run, frame) { continue }

    if stalls.last() is some(last) and last.end == frame.start {
      longer = Stall {
        ..last,
        end: frame.end,
        causes: carry_causes_forward(run, frame, last.causes),
      }

      proof stall_grows(run, at, last, longer)
      stalls.pop()
      stalls.push(longer)
    } else {
      stall = Stall {
        start: frame.start,
        end: frame.end,
        causes: carry_causes_forward(run, frame, []),
      }

      proof stall_starts(run, at, stall)
      stalls.push(stall)
    }
  }

  prove every frame in run.frames {
    if is_stalled_spec(run, frame) { not sends_data(frame) }
  }

  prove every stall in stalls { meets_cause_claims(run, stall) } by { causes_are_right(run, stall) }
  stalls
}

fn is_stalled(run: Run, frame: Frame) -> Bool {
  proved require run.frames.has(frame)
  claim result == is_stalled_spec(run, frame)

  is_stuck(run, frame, :client) or is_stuck(run, frame, :server)
}

// An end never holds what it may send, so it's enough to look at what's held.
fn is_stuck(run: Run, frame: Frame, sender: Side) -> Bool {
  proved require run.frames.has(frame)
  claim result == is_stuck_spec(run, frame, sender)

  progress = frame.activity(sender).progress
  if progress.held_bytes() == 0 or progress.has_data_in_flight() or not progress.holds_ack() {
    return false
  }

  // With `tail send`, a large write's tail waits only for an earlier short segment. A full one has
  // followed that, so its acknowledgment is on the wire, and isn't the one that the receiver holds.
  account = run.account(sender)
  if account.rules.tail is :hold { return true }
  write = write_with(account.writes, progress.sent)
  not account.rules.is_large_write(write.size())
}

// A stall's causes as of this frame, given those of its earlier frames.
fn carry_causes_forward(run: Run, frame: Frame, earlier: [Cause]) -> List<Cause> {
  proved require run.frames.has(frame) and every cause in earlier { cause.end <= frame.start }
  claim are_next_causes(run, frame, earlier, result)
  claim every cause in result { cause.end <= frame.end }

  var causes = List<Cause>()
  if carry_cause_forward(run, frame, :client, earlier) is some(cause) { causes.push(cause) }
  if carry_cause_forward(run, frame, :server, earlier) is some(cause) { causes.push(cause) }
  causes
}

// Starts or lengthens the sender's cause if it's stuck in this frame. Otherwise it keeps any cause
// that it had, since the other side may carry the stall on.
fn carry_cause_forward(run: Run, frame: Frame, sender: Side, earlier: [Cause]) -> Cause? {
  proved require run.frames.has(frame) and every cause in earlier { cause.end <= frame.start }
  claim carries_on(run, frame, sender, cause_for(earlier, sender), result)

  so_far = earlier.first_where(cause => cause.sender == sender)
  if not is_stuck(run, frame, sender) { return so_far }
  account = run.account(sender)
  progress = frame.activity(sender).progress
  write = write_with(account.writes, progress.sent)
  Cause {
    sender,
    pattern: if account.rules.is_large_write(write.size()) { :large_write } else { :small_write },
    line: write.line,
    held_bytes: progress.held_bytes(),
    start: so_far?.start else frame.start,
    end: frame.end,
  }
}
