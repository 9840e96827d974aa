// The end of the timeline: how each side fared, the stalls, and what would avoid them.
import detector { Pattern, Stall }
import script { Side }
import simulator { Run }
import unicode
import ./wording { causes_text }

internal fn summary(run: Run, stalls: [Stall]) -> Text {
  var text = "SUMMARY\n"
  for side in Side.all { text.add("{side_line(run, side)}\n") }
  text.add("{total_line(run, stalls)}\n")
  if stalls.is_empty() {
    text.add(held_lines(run))
  } else {
    text.add("\n{stall_table(stalls)}\n{advice_lines(stalls)}")
  }

  text
}

fn side_line(run: Run, side: Side) -> Text {
  progress = run.last_frame().activity(side).progress
  outcome = match run.account(side).outcome {
    :finished(at) => "finished at {at} ms"
    :still_reading(line, missing) => "never finished: its read (line {line}) is {missing} B short"
  }

  "The {side} wrote {progress.written} B ({progress.delivered} B delivered), and {outcome}."
}

fn total_line(run: Run, stalls: [Stall]) -> Text {
  if stalls.is_empty() { return "No stalls in a run of {run.length()} ms." }
  stalled = stalls.sum(stall => stall.length())
  percent = (100.0 * F64(stalled) / F64(run.length())).to_fixed(1)
  "{stalls.size.with_noun("stall")} took {stalled} ms of the run's {run.length()} ms ({percent}%)."
}

// A pause that's no stall can still be long, so each side that held bytes gets a line.
fn held_lines(run: Run) -> Text {
  var text = ""
  for side in Side.all {
    ms = time_holding(run, side)
    if ms > 0 {
      text.add("The {side} held bytes for {ms} ms, waiting on the wire. Try nagle off.\n")
    }
  }

  text
}

// How many milliseconds end with the side holding bytes.
fn time_holding(run: Run, side: Side) -> Int {
  run.frames.sum(frame => {
    if frame.activity(side).progress.held_bytes() > 0 { frame.end - frame.start } else { 0 }
  })
}

fn stall_table(stalls: [Stall]) -> Text {
  var rows: List<List<Text>> = [["stall", "from ms", "length", "held", "cause"]]
  for index, stall in stalls {
    held = stall.causes.map(cause => "{cause.held_bytes} B").join(", ")
    rows.push(["{index + 1}", "{stall.start}", "{stall.length()} ms", held, causes_text(stall)])
  }

  unicode.format_table(rows, [:right, :right, :right, :right, :left])
}

// The advice for each pattern that caused a stall.
fn advice_lines(stalls: [Stall]) -> Text {
  var text = ""
  for pattern in Pattern.all {
    is_found = stalls.any(stall => stall.causes.any(cause => cause.pattern == pattern))
    if is_found { text.add("{advice(pattern)}\n") }
  }

  text
}

fn advice(pattern: Pattern) -> Str {
  match pattern {
    :small_write => """
      A small write is held until the data before it is acknowledged. Send each
      message in one write, or turn nagle off for the sender (TCP_NODELAY).
      """
    :large_write => """
      A tail is what's left of a write after its full segments, and is held until
      they're acknowledged. Turn nagle off for the sender (TCP_NODELAY).
      """
  }
}
