// Runs a script with some fixes, and keeps just the figures that a comparison shows.
pub module

import detector { find_stalls }
import script { NonNegative, Script, Side }
import simulator { EndlessRead, Frame, Run, events_of }
import script/fix { Fix, JoinTooLarge }
import simulator/event { Event, sends_in }
import simulator/flow { TooLarge }

pub data Figures {
  stalls: Size,
  stalled: Int,       // in milliseconds
  done: NonNegative,  // the last millisecond in which a side finishes or data arrives
  segments: Int,      // those with data, from both sides
}

pub data Trial { fixes: List<Fix>, figures: Figures }

pub data TooManySegments {}

spec fn has_arrival(frame: Frame) -> Bool {
  any event in frame.client.events + frame.server.events { event is :received(_) }
}

// Both sides have finished and all data has arrived by `done`, and one of those happens then.
spec fn is_done_at(run: Run, done: Int) -> Bool {
  run.client.outcome is :finished(client_at)
    and run.server.outcome is :finished(server_at)
    and client_at <= done
    and server_at <= done
    and (every frame in run.frames {
      if has_arrival(frame) { frame.start <= done }
    })
    and (done == client_at
      or done == server_at
      or any frame in run.frames { has_arrival(frame) and frame.start == done })
}

spec fn segment_count(events: [Event]) -> Int {
  sends_in(events).sum(burst => (burst.end - burst.start) / burst.segment_size)
}

pub fn try_fixes(script: Script, fixes: [Fix]) -> Trial
    fails EndlessRead | JoinTooLarge | TooLarge | TooManySegments {
  // The figures are those of the run and the stalls that the timeline would draw.
  claim if succeeds {
    run = simulator.run(fix.apply(script, fixes))
    identical(result.fixes, fixes)
      and result.figures.stalls == find_stalls(run).size
      and result.figures.stalled == find_stalls(run).sum(stall => stall.end - stall.start)
      and is_done_at(run, result.figures.done)
      and result.figures.segments
        == segment_count(events_of(run.frames, :client))
          + segment_count(events_of(run.frames, :server))
  }

  Trial { fixes, figures: figures_of(simulator.run(fix.apply(script, fixes))) }
}

fn figures_of(run: Run) -> Figures {
  claim if succeeds { is_done_at(run, result.done) }
  claim if succeeds {
    result.segments
      == segment_count(events_of(run.frames, :client))
        + segment_count(events_of(run.frames, :server))
  }

  done = match run.ending() {
    :finished(at) => max(at, last_arrival(run))
    :endless_read(read) => fail read
  }

  stalls = find_stalls(run)
  Figures {
    stalls: stalls.size,
    stalled: stalls.sum(stall => stall.length()),
    done,
    segments: segments_sent(run, :client).checked_add(segments_sent(run, :server))
      else fail TooManySegments {},
  }
}

// This is 0 if no data arrives.
fn last_arrival(run: Run) -> NonNegative {
  claim every frame in run.frames {
    if has_arrival(frame) { frame.start <= result }
  }

  claim result == 0 or any frame in run.frames { has_arrival(frame) and frame.start == result }

  frame = run.frames.last_where(frame => {
    Side.all.any(side => frame.activity(side).events.any(event => event is :received(_)))
  })

  frame?.start else 0
}

// A side has no more segments than bytes, so the count fits.
fn segments_sent(run: Run, side: Side) -> Int {
  claim result == segment_count(events_of(run.frames, side))

  var total = 0
  for at, frame in run.frames {
    invariant total == segment_count(events_of(run.frames[..at], side))

    total += segments_in(frame.activity(side).events)
  }

  total
}

fn segments_in(events: [Event]) -> Int {
  claim result == segment_count(events)

  events.sum(event => if event is :sent(burst) { burst.segments() } else { 0 })
}
