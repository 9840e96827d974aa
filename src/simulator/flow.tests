const usual = Rules { segment_size: 100, latency: 5, nagle: true, tail: :hold, ack_delay: 200 }

test "a short write goes at once if nothing is unacknowledged, and the next waits for that" {
  var flow = Flow(usual)
  flow.write(30)
  expect flow.send(0) == Burst { sent_at: 0, start: 0, end: 30, segment_size: 30 }
  flow.write(20)
  flow.write(10)
  expect flow.send(0) is none

  expect flow.deliver(4) is none and flow.deliver(5) is not none
  expect flow.time_to_next_event(5) == 200
  expect not usual.lets_ack_go(flow.progress, 204) and usual.lets_ack_go(flow.progress, 205)
  flow.acknowledge(205)
  expect not flow.take_ack(209) and flow.send(209) is none
  expect flow.take_ack(210)
  expect flow.send(210) == Burst { sent_at: 210, start: 30, end: 60, segment_size: 30 }
}

test "full segments are never held, and a tail only under Nagle's rule" (nagle: Bool) {
  var flow = Flow(Rules { ..usual, nagle })
  flow.write(350)
  expect flow.send(0) == Burst { sent_at: 0, start: 0, end: 300, segment_size: 100 }
  expect (flow.send(0) is none) == nagle
}

test "every second segment is acknowledged at once" {
  (first, second, acknowledged) =
    each((1, 1, 200), (1, 2, 200), (2, 1, 200), (2, 2, 400), (3, 1, 400), (3, 2, 400))
  var flow = Flow(usual)
  for segments in [first, second] {
    flow.write(segments * 100)
    expect flow.send(0) is not none and flow.deliver(5) is not none
  }

  expect flow.progress.ack_sent == acknowledged
}

test "a stream that's too long to count is refused" {
  var flow = Flow(usual)
  flow.write(Int.max_value())
  expect flow.write(1) fails TooLarge {}
}
