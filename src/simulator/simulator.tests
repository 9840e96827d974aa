import script { parse }

const write_write_read = """
  latency 5
  client write 100
  client write 50
  server read 150
  server write 400
  client read 400
  """

// When the side sent data, and how many bytes.
fn sends(text: Str, side: Side) -> List<(Int, Int)> {
  var found = List<(Int, Int)>()
  for frame in run(parse(text)).frames {
    for event in frame.activity(side).events {
      if event is :sent(burst) { found.push((frame.start, burst.end - burst.start)) }
    }
  }

  found
}

test "a second small write waits out the peer's acknowledgment delay" {
  expect sends(write_write_read, :client) == [(0, 100), (210, 50)]
  expect sends(write_write_read, :server) == [(215, 400)]

  finished = run(parse(write_write_read))
  expect finished.client.outcome == :finished(220) and finished.server.outcome == :finished(215)

  // The run goes on until the client's own delayed acknowledgment arrives, at 425.
  expect finished.length() == 426
}

test "each side's options govern its own socket" {
  (setting, second_send) = each(
    ("client nagle off", 0),
    ("server nagle off", 210),
    ("server ack-delay 40", 50),
    ("server ack-delay 0", 10),
    ("client ack-delay 40", 210),
  )
  expect sends("{setting}\n{write_write_read}", :client) == [(0, 100), (second_send, 50)]
}

test "a reply carries the held acknowledgment" {
  text = "client write 1\nclient write 2\nserver read 1\nserver wait 30\nserver write 1"
  expect sends(text, :client) == [(0, 1), (32, 2)]
}

test "writes that fill a segment release it" {
  text = "segment 10\nclient write 1\nclient write 4\nclient wait 20\nclient write 6"
  expect sends(text, :client) == [(0, 1), (20, 10)]
}

// When the client sends, and how much, if it makes these writes at once under `tail send`.
fn sends_under_tail_send(sizes: [Int]) -> List<(Int, Int)> {
  writes = sizes.map(size => "client write {size}").join("\n")
  sends("segment 10\nlatency 5\ntail send\n{writes}", :client)
}

test "with tail send, a tail follows its full segments at once" {
  expect sends_under_tail_send([35]) == [(0, 30), (0, 5)]
  expect sends_under_tail_send([10, 11]) == [(0, 10), (0, 10), (0, 1)]

  // The held bytes go first, so even a write of just one segment has a tail.
  expect sends_under_tail_send([10, 3, 10]) == [(0, 10), (0, 10), (0, 3)]
}

test "with tail send, a small write is still held, even if part of it fills a segment" {
  expect sends_under_tail_send([10, 9]) == [(0, 10), (210, 9)]
  expect sends_under_tail_send([20, 7, 7]) == [(0, 20), (0, 10), (210, 4)]
}

test "with tail send, a tail waits for an earlier short segment, and for nothing else" {
  expect sends_under_tail_send([15, 16]) == [(0, 10), (0, 5), (0, 10), (10, 6)]

  // The acknowledgment at 10 ms leaves out the last full segment.
  expect sends_under_tail_send([3, 25]) == [(0, 3), (0, 20), (10, 5)]
}

test "a small write behind a waiting tail goes with it only if all is acknowledged" {
  expect sends_under_tail_send([3, 15, 2]) == [(0, 3), (0, 10), (10, 7)]
  expect sends_under_tail_send([3, 25, 2]) == [(0, 3), (0, 20), (10, 5), (20, 2)]

  // Here it fills the tail's segment, and the rest of it is no tail.
  expect sends_under_tail_send([3, 15, 7]) == [(0, 3), (0, 10), (0, 10), (210, 2)]
}

test "a read that nothing will satisfy ends the run" {
  stuck = run(parse("client write 30\nclient read 5\nserver read 10\nserver read 25"))
  expect stuck.client.outcome == :still_reading(2, 5)
  expect stuck.server.outcome == :still_reading(4, 5)
}

test "a script with no steps lasts one millisecond" { expect run(parse("")).length() == 1 }

test "huge writes and waits cost no more than small ones" {
  huge = run(parse("segment 1\nclient write 9223372036854775807\nserver wait 9223372036854775806"))
  expect huge.length() == Int.max_value()
  expect huge.last_frame().client.progress.acked == Int.max_value()
}

test "a run that's too large to count is refused" {
  most = Int.max_value()
  script = parse(
    each(
      "client write {most}\nclient write 1",
      "client wait {most}",
      "client wait 2\nclient wait {most}",
      "latency {most}\nclient wait 2\nclient write 1",
      "ack-delay {most}\nclient write 1",
    )
  )
  expect run(script) fails TooLarge {}
}
