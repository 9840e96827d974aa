// Draws a run as text, with one row for each millisecond and a summary at the end.
pub module

import detector { Stall, are_in_order }
import script { Side }
import simulator { Frame, Run }
import ./summary { summary }
import ./wording { causes_text, event_text }

const legend = """
  A row shows what each end holds, and what's on the wire, after one millisecond.
  => is data, and -> is an acknowledgment (ack). Search for STALL to find stalls.
  """

// The widths of the columns that depend on the run.
data Layout { time: Int, holds: Int }

// The stall that a row is in. They're numbered from 1.
data Mark { number: Int, stall: read Stall }

// Passes each line to `add_line` as it's made, since a long run's rows needn't fit in memory.
pub fn draw<E>(run: Run, stalls: [Stall], add_line: fn(Str) fails E) fails E {
  proved require are_in_order(stalls)

  for line in legend.lines() { add_line(line) }
  add_line("")
  draw_rows(run, stalls, add_line)
  add_line("")
  for line in summary(run, stalls).lines() { add_line(line) }
}

fn draw_rows<E>(run: Run, stalls: [Stall], add_line: fn(Str) fails E) fails E {
  proved require are_in_order(stalls)

  // The rows are those of 0 ms, 1 ms and so on, to the end of the run.
  claim before draw_row(now: now) { now == draw_row.calls.size }
  claim if succeeds { draw_row.calls.size == run.length() }

  // A row is marked with the stall that it's in, and otherwise isn't marked.
  claim before draw_row(now: now, mark: mark) {
    if mark is some(found) {
      found.stall.start <= now < found.stall.end and stalls.get(found.number - 1) == found.stall
    } else {
      every stall in stalls { not (stall.start <= now < stall.end) }
    }
  }

  layout = Layout(run)
  add_line(layout.row("ms", layout.columns("client", "wire", "server"), "what happens"))

  var stalls_ended = 0
  for at, frame in run.frames {
    invariant draw_row.calls.size == if at == 0 { 0 } else { run.frames[at - 1].end }
    invariant is_next_stall(stalls, stalls_ended, draw_row.calls.size)

    columns = layout.columns(holdings(frame, :client), wire(frame), holdings(frame, :server))
    events = events_text(frame)
    for now in frame.start..frame.end {
      invariant draw_row.calls.size == now and is_next_stall(stalls, stalls_ended, now)

      var mark: Mark? = none
      if stalls.get(stalls_ended) is some(stall) and stall.start <= now {
        mark = Mark { number: stalls_ended + 1, stall }
        if now + 1 == stall.end { stalls_ended += 1 }
      }

      draw_row(layout, now, columns, mark, events, add_line)
    }
  }
}

// The stalls before `index` have ended by `now`, and no others have.
spec fn is_next_stall(stalls: [Stall], index: Int, now: Int) -> Bool {
  0 <= index <= stalls.size and every i, stall in stalls { (stall.end <= now) == (i < index) }
}

// This runs for every millisecond, so a row with no mark builds no notes.
inline fn draw_row<E>(
  layout: Layout,
  now: Int,
  columns: Str,
  mark: Mark?,
  events: Str,
  add_line: fn(Str) fails E,
) fails E {
  found = mark else return add_line(layout.row("{now}", columns, events))
  var notes = found.text(now)
  if not events.is_empty() { notes.add("; {events}") }
  add_line(layout.row("{now}", columns, notes))
}

fn Layout.new(run: Run) -> Layout {
  var holds = "client".size
  for frame in run.frames {
    for side in Side.all { holds = max(holds, holdings(frame, side).size) }
  }

  Layout { time: max("ms".size, "{run.length() - 1}".size), holds }
}

fn Layout.columns(self, client: Str, between: Str, server: Str) -> Text {
  "{client.pad_start(@holds)} |{between.pad_end(5)}| {server.pad_end(@holds)}"
}

fn Layout.row(self, time: Str, columns: Str, notes: Str) -> Text {
  "{time.pad_start(@time)}  {columns}  {notes}".trim_end()
}

fn holdings(frame: Frame, side: Side) -> Text {
  bytes = frame.activity(side).progress.held_bytes()
  holds_ack = frame.activity(side.peer()).progress.holds_ack()
  match (bytes, holds_ack) {
    (0, false) => ""
    (0, true) => "ack"
    (_, false) => "{bytes} B"
    (_, true) => "{bytes} B + ack"
  }
}

fn wire(frame: Frame) -> Text {
  upstream = frame.client.progress
  downstream = frame.server.progress
  to_client = if downstream.has_data_in_flight() {
    "<="
  } else if upstream.has_ack_in_flight() {
    "<-"
  } else {
    "  "
  }

  to_server = if upstream.has_data_in_flight() {
    "=>"
  } else if downstream.has_ack_in_flight() {
    "->"
  } else {
    "  "
  }

  "{to_client} {to_server}"
}

fn events_text(frame: Frame) -> Text {
  busy_sides = Side.all.filter(side => not frame.activity(side).events.is_empty())
  busy_sides
    .map(side => "{side} {frame.activity(side).events.map(event_text).join(", ")}")
    .join("; ")
}

// Only a stall's first row has the word in capitals, so that a search steps from stall to stall.
fn Mark.text(self, now: Int) -> Text {
  if now == @stall.start {
    return "# STALL {@number}, {@stall.length()} ms: {causes_text(@stall)}"
  }

  "# stall {@number}, {now - @stall.start + 1} of {@stall.length()} ms"
}
