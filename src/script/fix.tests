import ./script { Script, parse }

fn script_of(lines: [Str]) -> Script { parse(lines.join("\n")) }

test "a join makes one write on the first one's line, whatever the other side does" {
  script = script_of(["client write 1", "server read 9", "client write 2", "client write 4"])
  expect apply(script, [:client_join]) == script_of(["client write 7", "server read 9"])
  expect apply(script, [:server_join]) == script
}

test "a side's own read or wait ends a run of writes" {
  pause = each("server read 1", "server wait 5", "server wait 0")
  script =
    script_of(["server write 1", "server write 2", pause, "server write 4", "server write 8"])
  expect apply(script, [:server_join])
    == script_of(["server write 3", "", pause, "server write 12"])
}

test "a fix overrides just one setting of one side" {
  (fix, setting) = each(
    (Fix.client_nodelay, "client nagle off"),
    (Fix.server_nodelay, "server nagle off"),
    (Fix.client_quickack, "client ack-delay 0"),
    (Fix.server_quickack, "server ack-delay 0"),
  )
  expect apply(script_of(["nagle on", "tail send", "ack-delay 40"]), [fix])
    == script_of(["nagle on", "tail send", "ack-delay 40", setting])
}

test "a joined write has to fit in 63 bits" {
  most = Int.max_value()
  expect apply(script_of(["client write {most - 1}", "client write 1"]), [:client_join])
    == script_of(["client write {most}"])
  expect apply(script_of(["", "client write {most}", "client write 1"]), [
    :client_join,
  ]) fails JoinTooLarge { line: 2 }
}
