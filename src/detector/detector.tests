import script { parse }

fn stalls_of(lines: [Str]) -> List<Stall> { find_stalls(simulator.run(parse(lines.join("\n")))) }

fn small_write(sender: Side, line: Int, held_bytes: Int, start: Int, end: Int) -> Cause {
  Cause { sender, pattern: :small_write, line, held_bytes, start, end }
}

test "a second small write stalls from the first one's arrival until the timer" {
  expect stalls_of(["latency 5", "client write 100", "client write 50"])
    == [Stall { start: 5, end: 205, causes: [small_write(:client, 3, 50, 5, 205)] }]
}

test "a large write's tail stalls after an odd number of segments" {
  cause = Cause {
    sender: :server,
    pattern: :large_write,
    line: 2,
    held_bytes: 20,
    start: 1,
    end: 201,
  }

  expect stalls_of(["segment 100", "server write {each(120, 320)}"])
    == [Stall { start: 1, end: 201, causes: [cause] }]
  expect stalls_of(["segment 100", "server write {each(100, 220, 300, 420)}"]) == []
}

test "one end waiting by itself isn't a stall" {
  expect stalls_of(["client write 1"]) == []
  expect stalls_of(["client nagle off", "client write 1", "client write 1"]) == []
  expect stalls_of(["latency 500", "ack-delay 0", "client write 1", "client write 1"]) == []
}

test "a late write stalls only for what's left of the timer" {
  expect stalls_of(["client write 1", "client wait 200", "client write 1"])
    == [Stall { start: 200, end: 201, causes: [small_write(:client, 3, 1, 200, 201)] }]
  expect stalls_of(["client write 1", "client wait 201", "client write 1"]) == []
}

test "a write that queues behind a stuck one is part of the same stall" {
  expect stalls_of(["client write 1", "client write 2", "client wait 50", "client write 4"])
    == [Stall { start: 1, end: 201, causes: [small_write(:client, 2, 6, 1, 201)] }]
}

test "both directions stuck at once are one stall" {
  lines = ["client write 1", "client write 2", "server write 3", "server wait 50", "server write 4"]
  causes: List<Cause> = [small_write(:client, 2, 2, 1, 201), small_write(:server, 5, 4, 50, 201)]
  expect stalls_of(lines) == [Stall { start: 1, end: 201, causes }]
}

test "a millisecond in which the stuck sender sends an acknowledgment is still stalled" {
  lines = ["client ack-delay 40", "client write 1", "client write 2", "server write 3"]
  expect stalls_of(lines).map(stall => (stall.start, stall.end)) == [(1, 201)]
}

test "a side that's freed first keeps its cause, with what it held then" {
  lines = [
    "client ack-delay 40",
    "client write 1",
    "client write 2",
    "server write 3",
    "server write 4",
    "server wait 41",
    "server write 5",
  ]
  causes: List<Cause> = [small_write(:client, 3, 2, 1, 42), small_write(:server, 5, 4, 1, 41)]
  expect stalls_of(lines) == [Stall { start: 1, end: 42, causes }]
}

test "with tail send, a tail that waits for an acknowledgment on the wire isn't a stall" {
  // From 5 ms to 10 ms the client holds 540 B, and the server holds a later acknowledgment.
  lines: List<Text> = ["latency 5", "tail send", "client write 2000", "client write 2000"]
  expect stalls_of(lines) == []
  expect stalls_of(lines + ["client write 1"]) == []

  // Nor is it a second cause of the other direction's stall.
  expect stalls_of(lines + ["server write 1", "server wait 6", "server write 2"])
    == [Stall { start: 6, end: 10, causes: [small_write(:server, 7, 2, 6, 10)] }]
}
