// Runs a script with some fixes, and keeps just the figures that a comparison shows.
pub module

import detector { find_stalls }
import script { NonNegative, Script, Side }
import simulator { EndlessRead, Run }
import script/fix { Fix, JoinTooLarge }
import simulator/flow { TooLarge }

pub data Figures {
  stalls: Size,
  stalled: Int,       // in milliseconds
  done: NonNegative,  // the last millisecond in which a side finishes or data arrives
  segments: Int,      // those with data, from both sides
}

pub data Trial { fixes: List<Fix>, figures: Figures }

pub data TooManySegments {}

pub fn try_fixes(script: Script, fixes: [Fix]) -> Trial
    fails EndlessRead | JoinTooLarge | TooLarge | TooManySegments {
  Trial { fixes, figures: figures_of(simulator.run(fix.apply(script, fixes))) }
}

fn figures_of(run: Run) -> Figures {
  done = max(run.finished_at(), last_arrival(run))
  stalls = find_stalls(run)
  Figures {
    stalls: stalls.size,
    stalled: stalls.sum(stall => stall.length()),
    done,
    segments: segments_sent(run, :client).checked_add(segments_sent(run, :server))
      else fail TooManySegments {},
  }
}

// This is 0 if no data arrives.
fn last_arrival(run: Run) -> NonNegative {
  frame = run.frames.last_where(frame => {
    Side.all.any(side => frame.activity(side).events.any(event => event is :received(_)))
  })

  frame?.start else 0
}

// A side has no more segments than bytes, so the count fits.
fn segments_sent(run: Run, side: Side) -> Int {
  run.frames.sum(frame => {
    frame.activity(side).events
      .sum(event => if event is :sent(burst) { burst.segments() } else { 0 })
  })
}
