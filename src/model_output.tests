// What the program should print, worked out from the plain model's history. Like the model, it
// shares no code with the program.
import ./model { Host, Scenario, is_stalled, names }

// The milliseconds `start..end`.
data Stall { start: Int, end: Int }

fn stalls_in(history: [[Host; 2]]) -> List<Stall> {
  var stalls = List<Stall>(), now = 0
  for stretch in history.chunks_by(hosts => is_stalled(hosts)) {
    if is_stalled(stretch[0]) { stalls.push(Stall { start: now, end: now + stretch.size }) }
    now += stretch.size
  }

  stalls
}

// The milliseconds of the stall in which that host was stuck.
fn stuck_times(history: [[Host; 2]], stall: Stall, index: Int) -> List<Int> {
  var times = List<Int>()
  for now in stall.start..stall.end {
    if history[now][index].is_stuck_on(history[now][1 - index]) { times.push(now) }
  }

  times
}

fn causes(history: [[Host; 2]], stall: Stall) -> Text {
  [0, 1]
    .filter_map(index => {
      times = stuck_times(history, stall, index)
      host = history[try times.last()][index]
      line = host.line_of_byte[host.buffer[0]]
      held = if host.small_lines.has(line) { "a small write" } else { "the tail of a write" }
      is_throughout = times.size == stall.end - stall.start
      ending = if is_throughout { "" } else { " for {times.size} ms from {times[0]} ms" }
      "{names[index]} holds {held} (line {line}){ending}"
    })
    .join(", and ")
}

fn holdings(host: Host) -> Text {
  var parts = List<Text>()
  if host.buffer.size > 0 { parts.push("{host.buffer.size} B") }
  if host.ack_due is not none { parts.push("ack") }
  parts.join(" + ")
}

// Shows what's on its way from the host. Data hides an acknowledgment.
fn arrow(host: Host, for_data: Str, for_ack: Str) -> Text {
  if host.wire.any(packet => packet.payload.size > 0) { return for_data }
  if host.wire.is_empty() { "  " } else { for_ack }
}

fn notes(history: [[Host; 2]], stalls: [Stall], now: Int) -> Text {
  var parts = List<Text>()
  for index, stall in stalls {
    length = stall.end - stall.start
    if now == stall.start {
      parts.push("# STALL {index + 1}, {length} ms: {causes(history, stall)}")
    } else if stall.start < now < stall.end {
      parts.push("# stall {index + 1}, {now - stall.start + 1} of {length} ms")
    }
  }

  for index, host in history[now] {
    if host.events.size > 0 { parts.push("{names[index]} {host.events.join(", ")}") }
  }

  parts.join("; ")
}

fn widest(rows: [[Text; 5]], column: Int) -> Int { rows.map(row => row[column].size).max() else 0 }

// The headings, and then a row for each millisecond.
pub fn rows(history: [[Host; 2]]) -> List<Text> {
  stalls = stalls_in(history)
  var cells: List<[Text; 5]> = [["ms", "client", "wire ", "server", "what happens"]]
  for now, [client, server] in history {
    wire = "{arrow(server, "<=", "<-")} {arrow(client, "=>", "->")}"
    cells.push(["{now}", holdings(client), wire, holdings(server), notes(history, stalls, now)])
  }

  time_width = widest(cells, 0)
  width = max(widest(cells, 1), widest(cells, 3))
  cells.map(row => {
    [time, client, wire, server, note] = row
    columns = "{client.pad_start(width)} |{wire}| {server.pad_end(width)}"
    "{time.pad_start(time_width)}  {columns}  {note}".trim_end()
  })
}

// If the host's program never finishes, returns the line of its read and how many bytes that lacks.
pub fn unmet_read(scenario: Scenario, hosts: [Host; 2], index: Int) -> (Int, Int)? {
  host = hosts[index]
  step = try scenario.parties[index].steps.get(host.steps_done)
  :read(bytes) = step else panic("the model stopped at a step that can't block")
  (host.first_line + host.steps_done, host.bytes_read + bytes - hosts[1 - index].written)
}

fn side_line(scenario: Scenario, hosts: [Host; 2], index: Int) -> Text {
  ending = if unmet_read(scenario, hosts, index) is some((line, missing)) {
    "never finished: its read (line {line}) is {missing} B short"
  } else {
    "finished at {hosts[index].last_step_at} ms"
  }

  delivered = hosts[1 - index].received.size
  "The {names[index]} wrote {hosts[index].written} B ({delivered} B delivered), and {ending}."
}

fn total_line(history: [[Host; 2]]) -> Text {
  count = stalls_in(history).size
  if count == 0 { return "No stalls in a run of {history.size} ms." }
  stalled = history.count(is_stalled)
  percent = (F64(100 * stalled) / F64(history.size)).to_fixed(1)
  noun = if count == 1 { "stall" } else { "stalls" }
  "{count} {noun} took {stalled} ms of the run's {history.size} ms ({percent}%)."
}

// The summary as far as its advice, with no blank lines and single spaces between the columns.
pub fn summary(scenario: Scenario, history: [[Host; 2]]) -> List<Text> {
  last = history[history.size - 1]
  var lines: List<Text> = ["SUMMARY", side_line(scenario, last, 0), side_line(scenario, last, 1)]
  lines.push(total_line(history))
  for index, name in names {
    held_ms = history.count(hosts => hosts[index].buffer.size > 0)
    if held_ms > 0 and not history.any(is_stalled) {
      lines.push("The {name} held bytes for {held_ms} ms, waiting on the wire. Try nagle off.")
    }
  }

  for index, stall in stalls_in(history) {
    if index == 0 { lines.push("stall from ms length held cause") }
    held = [0, 1]
      .filter_map(sender => {
        last_stuck = try stuck_times(history, stall, sender).last()
        "{history[last_stuck][sender].buffer.size} B"
      })
      .join(", ")
    length = stall.end - stall.start
    lines.push("{index + 1} {stall.start} {length} ms {held} {causes(history, stall)}")
  }

  lines
}
