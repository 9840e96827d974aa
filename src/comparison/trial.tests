import script { parse }

fn figures_for(lines: [Str]) -> Figures { try_fixes(parse(lines.join("\n")), []).figures }

expect figures_for([]) == Figures { stalls: 0, stalled: 0, done: 0, segments: 0 }

test "a run is done at its last step or arrival, and not at its last acknowledgment" {
  expect figures_for(["latency 5", "client write 1"]).done == 5
  expect figures_for(["latency 5", "server write 1", "server wait 3"]).done == 5
  expect figures_for(["latency 5", "client write 1", "{each("client", "server")} wait 9"]).done == 9
}

test "a stall that nobody waits for still counts" {
  expect figures_for(["client write 1", "client write 1", "server wait 500"])
    == Figures { stalls: 1, stalled: 200, done: 500, segments: 2 }
}

test "both sides' segments together have to fit in 63 bits" {
  most = Int.max_value()
  expect figures_for(["segment 1", "client write {most - 1}", "server write 1"]).segments == most
  expect figures_for([
    "segment 1",
    "client write {most}",
    "server write 1",
  ]) fails TooManySegments {}
}

test "a run with a read that never ends has no figures, however many its segments" {
  most = Int.max_value()
  expect figures_for([
    "segment 1",
    "client write {most}",
    "server write 1",
    "client read 2",
  ]) fails EndlessRead { side: :client, line: 4 }
}
