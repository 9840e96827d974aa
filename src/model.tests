// A slow, plain version of the connection, to test the real one against. It visits every
// millisecond and moves numbered bytes one segment at a time, and shares no code with the program.

type Bytes = Int where 1 <= it <= 14
type Millis = Int where 0 <= it <= 12
type SegmentSize = Int where 1 <= it <= 5
type Latency = Int where 1 <= it <= 4

pub type Step = write(Bytes) | read(Bytes) | wait(Millis)
pub type Tail = hold | send

// A party with no `tail` has a blank line in its place.
pub data Party { nagle: Bool, tail: Tail?, ack_delay: Millis, steps: List<Step> }
pub data Scenario { segment_size: SegmentSize, latency: Latency, parties: [Party; 2] }

pub const names = ["client", "server"]

pub const fix_names = [
  "client-join", "server-join", "client-nodelay", "server-nodelay", "client-quickack",
  "server-quickack",
]

// The fixes whose positions in `fix_names` are marked.
pub fn chosen_fixes(is_chosen: [Bool; 6]) -> List<Text> {
  var fixes = List<Text>()
  for index, name in fix_names {
    if is_chosen[index] { fixes.push(name) }
  }

  fixes
}

pub fn Scenario.script_text(self) -> Text {
  var settings = "segment {@segment_size}\nlatency {@latency}\n", steps = ""
  for index, party in @parties {
    name = names[index]
    settings.add("{name} nagle {if party.nagle { "on" } else { "off" }}\n")
    settings.add(if party.tail is some(tail) { "{name} tail {tail.name}\n" } else { "\n" })
    settings.add("{name} ack-delay {party.ack_delay}\n")
    for step in party.steps {
      steps.add(match step {
        :write(bytes) => "{name} write {bytes}\n"
        :read(bytes) => "{name} read {bytes}\n"
        :wait(ms) => "{name} wait {ms}\n"
      })
    }
  }

  settings + steps
}

// The line of `script_text` that has a party's first step.
fn Scenario.first_line(self, index: Int) -> Int {
  9 + @parties[..index].sum(party => party.steps.size)
}

// `written` is the sender's total so far, which tells the segments of one write from the next's.
pub data Packet { arrives: Int, payload: List<Int>, ack: Int, written: Int }

pub data Host {
  first_line: Int,
  joins: Bool,  // whether it takes a run of writes as one
  steps_done: Int = 0,
  last_step_at: Int = 0,
  wakes: Int? = none,
  written: Int = 0,
  line_of_byte: List<Int> = [],  // the line that wrote each
  small_lines: List<Int> = [],   // those that wrote less than a segment
  buffer: List<Int> = [],
  unacked: List<List<Int>> = [],
  wire: List<Packet> = [],  // from this host to the other
  received: List<Int> = [],
  bytes_read: Int = 0,
  ack_due: Int? = none,
  ack_sent: Int = 0,
  ack_awaited: Int = 0,      // the acknowledgment that would release the first held byte
  sent_now: List<Int> = [],  // each segment's size in this millisecond, with 0 for a bare ack
  events: List<Text> = [],   // what it did in this millisecond, in the timeline's words
}

fn segments_text(count: Int, size: Int) -> Text {
  if count == 1 { "{size} B" } else { "{count} x {size} B" }
}

fn Host.send(edit self, payload: [Int], arrives: Int) {
  @wire.push(Packet { arrives, payload: copy payload, ack: @received.size, written: @written })
  @sent_now.push(payload.size)
  @ack_due = none
  @ack_sent = @received.size
  if payload.size > 0 { @unacked.push(copy payload) }
}

// With `tail send`, how many of the held bytes it takes to finish every large write.
fn Host.bytes_to_finish(self, party: Party) -> Int {
  if party.tail != :send { return 0 }
  last = @buffer.find_last_where(byte => not @small_lines.has(@line_of_byte[byte])) else return 0
  last + 1
}

// The segments that have to be acknowledged before the host may send a short one.
fn Host.awaited(self, scenario: Scenario, party: Party) -> List<List<Int>> {
  if not party.nagle { return [] }
  if @bytes_to_finish(party) == 0 { return @unacked }
  @unacked.filter(segment => segment.size < scenario.segment_size)
}

fn Host.flush(edit self, scenario: Scenario, party: Party, now: Int) {
  var sizes = List<Int>(), carries_ack = @ack_due is not none
  while @buffer.size > 0 {
    var size = min(@buffer.size, scenario.segment_size)
    if size < scenario.segment_size and party.nagle and @unacked.size > 0 {
      if @awaited(scenario, party).size > 0 { break }
      size = @bytes_to_finish(party)
    }

    @send(copy @buffer[..size], now + scenario.latency)
    @buffer.remove_range(0, size)
    sizes.push(size)
  }

  for alike in sizes.chunks_by(size => size) {
    @events.push("sends {segments_text(alike.size, alike[0])}")
    if carries_ack { @events.push("acks (with the data)") }
    carries_ack = false
  }
}

fn Host.receive(edit self, packets: [Packet], scenario: Scenario, party: Party, now: Int) {
  unacked_before = @unacked.size
  for packet in packets { @unacked.retain(segment => segment[0] >= packet.ack) }
  if @unacked.size < unacked_before { @events.push("gets ack") }

  segments = packets.filter(packet => packet.payload.size > 0)
  for alike in segments.chunks_by(packet => (packet.written, packet.payload.size)) {
    sent_before = @sent_now.size
    for packet in alike {
      @received.extend(packet.payload)
      if @ack_due is none {
        @ack_due = now + party.ack_delay
      } else {
        @send([], now + scenario.latency)
      }
    }

    @events.push("gets {segments_text(alike.size, alike[0].payload.size)}")
    if @sent_now.size > sent_before { @events.push("acks (2nd segment)") }
  }
}

fn Host.tick(edit self, edit peer: Host, scenario: Scenario, party: Party, now: Int) {
  @sent_now.clear()
  @events.clear()
  @receive(peer.wire.filter(packet => packet.arrives == now), scenario, party, now)
  peer.wire.retain(packet => packet.arrives > now)
  @flush(scenario, party, now)
  while party.steps.get(@steps_done) is some(step) {
    line = @first_line + @steps_done
    match step {
      :write(first_bytes) => {
        var bytes: Int = first_bytes
        while @joins and party.steps.get(@steps_done + 1) is some(:write(more)) {
          bytes += more
          @steps_done += 1
        }

        @events.push("writes {bytes} B (line {line})")
        for number in @written..@written + bytes { @buffer.push(number) }
        @line_of_byte.grow_by(bytes, line)
        if bytes < scenario.segment_size { @small_lines.push(line) }
        @written += bytes
        @flush(scenario, party, now)
      }
      :read(bytes) => {
        if @received.size < @bytes_read + bytes { break }
        @bytes_read += bytes
        @events.push("reads {bytes} B (line {line})")
      }
      :wait(ms) => {
        if @wakes is none { @wakes = now + ms }
        if @wakes != now { break }
        @wakes = none
      }
    }

    @steps_done += 1
    @last_step_at = now
  }

  if @ack_due == now {
    @send([], now + scenario.latency)
    @events.push("acks (timer)")
  }

  @ack_awaited = @awaited(scenario, party).last().map(segment => segment[0] + segment.size) else 0
}

// Returns the client and the server as they are at the end of each millisecond.
pub fn Scenario.play(self, fixes: [Text] = []) -> List<[Host; 2]> {
  var parties = copy @parties
  for index, name in names {
    if fixes.has("{name}-nodelay") { parties[index].nagle = false }
    if fixes.has("{name}-quickack") { parties[index].ack_delay = 0 }
  }

  var client = Host { first_line: @first_line(0), joins: fixes.has("client-join") }
  var server = Host { first_line: @first_line(1), joins: fixes.has("server-join") }
  var history = List<[Host; 2]>()
  loop {
    // The program lets the client go first, so this also shows that the order doesn't matter.
    server.tick(edit client, self, parties[1], history.size)
    client.tick(edit server, self, parties[0], history.size)
    history.push([client, server])
    if [client, server].all(
      host => host.wire.is_empty() and host.wakes is none and host.ack_due is none
    ) {
      return history
    }
  }
}

// The sender holds bytes, and the receiver has all that was sent and holds the acknowledgment that
// they wait for.
pub fn Host.is_stuck_on(self, receiver: Host) -> Bool {
  @buffer.size > 0
    and receiver.ack_due is not none
    and receiver.received.size == @buffer[0]
    and receiver.ack_sent < @ack_awaited
}

pub fn is_stalled(hosts: [Host; 2]) -> Bool {
  [client, server] = hosts
  client.is_stuck_on(server) or server.is_stuck_on(client)
}
