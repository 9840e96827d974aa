import script { parse }

fn best_for(lines: [Str]) -> List<Fix> { compare(parse(lines.join("\n"))).best.fixes }

test "a script with no stall needs no fix, even if one would make it quicker" {
  lines = ["latency 50", "ack-delay 0", "client write 1", "client write 1"]
  rows = compare(parse(lines.join("\n"))).rows
  expect rows.map(row => row.figures.done) == [150, 50, 50, 150]
  expect best_for(lines) == []
}

test "ties go to the earliest, then to the fewest segments, and then to the first fix" {
  // The wait hides any difference in time. Only quickack lets the two held writes go as one.
  writes: List<Text> = ["client write 1", "client wait 0", "client write 1", "client write 1"]
  expect best_for(writes) == [:client_nodelay]
  expect best_for(writes + ["server wait 900"]) == [:server_quickack]
  expect best_for(writes[..3] + ["server wait 900"]) == [:client_nodelay]
}

test "pairs that tie go by the order of fixes" {
  lines = ["client write 1461", "client wait 900", "server read 1461", "server write 1461"]
  expect best_for(lines) == [:client_nodelay, :server_nodelay]
}

test "a fix whose run is too long to count is refused, though the script's own run fits" {
  // As written, the second segment draws the acknowledgment. Joined, it waits for the timer.
  script = parse("nagle off\nack-delay {Int.max_value()}\nclient write 1\nclient write 1")
  expect try_fixes(script, []) succeeds
  expect compare(script) fails TooLarge {}
}

test "pairs are ordered by their first fix, and then by their second" {
  positions = pairs_of(Fix.all[..4]).map(pair => (Int(pair[0]), Int(pair[1])))
  expect positions == [(0, 1), (0, 2), (0, 3), (1, 2), (1, 3), (2, 3)]
}
