// What the program should print, worked out from the plain model's history. Like the model, it
// shares no code with the program.
import ./model { Host, is_stalled, names }

// The milliseconds `start..end`.
data Stall { start: Int, end: Int }

fn stalls_in(history: [[Host; 2]]) -> List<Stall> {
  var stalls = List<Stall>(), now = 0
  for stretch in history.chunks_by(hosts => is_stalled(hosts)) {
    if is_stalled(stretch[0]) { stalls.push(Stall { start: now, end: now + stretch.size }) }
    now += stretch.size
  }

  stalls
}

// The positions of the hosts that were stuck at any time during the stall.
fn stuck_senders(history: [[Host; 2]], stall: Stall) -> List<Int> {
  [0, 1].filter(index => {
    history[stall.start..stall.end].any(hosts => hosts[index].is_stuck_on(hosts[1 - index]))
  })
}

fn causes(history: [[Host; 2]], stall: Stall) -> Text {
  stuck_senders(history, stall)
    .map(index => {
      host = history[stall.end - 1][index]
      line = host.line_of_byte[host.buffer[0]]
      is_whole = host.line_of_byte.find(line) == host.buffer[0]
      held = if is_whole { "a small write" } else { "the tail of a write" }
      "{names[index]} holds {held} (line {line})"
    })
    .join(", and ")
}

fn holdings(host: Host) -> Text {
  var parts = List<Text>()
  if host.buffer.size > 0 { parts.push("{host.buffer.size} B") }
  if host.ack_due is not none { parts.push("ack") }
  parts.join(" + ")
}

// Shows what's on its way from the host. Data hides an acknowledgment.
fn arrow(host: Host, for_data: Str, for_ack: Str) -> Text {
  if host.wire.any(packet => packet.payload.size > 0) { return for_data }
  if host.wire.is_empty() { "  " } else { for_ack }
}

fn notes(history: [[Host; 2]], stalls: [Stall], now: Int) -> Text {
  var parts = List<Text>()
  for index, stall in stalls {
    length = stall.end - stall.start
    if now == stall.start {
      parts.push("# STALL {index + 1}, {length} ms: {causes(history, stall)}")
    } else if stall.start < now < stall.end {
      parts.push("# stall {index + 1}, {now - stall.start + 1} of {length} ms")
    }
  }

  for index, host in history[now] {
    if host.events.size > 0 { parts.push("{names[index]} {host.events.join(", ")}") }
  }

  parts.join("; ")
}

fn widest(rows: [[Text; 5]], column: Int) -> Int { rows.map(row => row[column].size).max() else 0 }

// The headings, and then a row for each millisecond.
pub fn rows(history: [[Host; 2]]) -> List<Text> {
  stalls = stalls_in(history)
  var cells: List<[Text; 5]> = [["ms", "client", "wire ", "server", "what happens"]]
  for now, [client, server] in history {
    wire = "{arrow(server, "<=", "<-")} {arrow(client, "=>", "->")}"
    cells.push(["{now}", holdings(client), wire, holdings(server), notes(history, stalls, now)])
  }

  time_width = widest(cells, 0)
  width = max(widest(cells, 1), widest(cells, 3))
  cells.map(row => {
    [time, client, wire, server, note] = row
    columns = "{client.pad_start(width)} |{wire}| {server.pad_end(width)}"
    "{time.pad_start(time_width)}  {columns}  {note}".trim_end()
  })
}
