// These tests run the real main on a simulated machine.
import server/scenarios { CommandResult, run_command, start_command }
import ./model { Host, Scenario }
import ./model_comparison
import ./model_output

// Runs a test's commands on a machine whose file "script" has this text.
fn with_script(text: Str, scene: fn()) {
  scenarios.run(main, autostart: false, files: [("script", text)], scene)
}

test "a script that can't be read or has a mistake exits with 2" with scenarios {
  with_script("latency 5\nclient write 0\n", () => {
    mistake = CommandResult {
      exit_code: 2,
      stderr: "stalls: line 2: the number has to be at least 1\n",
    }

    expect run_command("script") == mistake
    expect run_command("-", input: "\nsegment 0") == mistake
    expect run_command("x")
      == CommandResult { exit_code: 2, stderr: "stalls: \"x\": no such file or folder\n" }
    expect run_command("").exit_code == 2
  })
}

test "a script whose lines end in CR alone isn't taken for one long comment" with scenarios {
  with_script("# two writes\rclient write 100\rclient write 50\r", () => {
    expect run_command("script") == CommandResult {
      exit_code: 2,
      stderr: "stalls: line 1: a line has to end with LF or CR LF, and not another line break\n",
    }
  })
}

test "a misspelled side is told how a line begins" with scenarios {
  with_script("clinet write 100\n", () => {
    expect run_command("script").stderr
      == "stalls: line 1: a line has to begin with client, server, segment, latency, nagle, tail or ack-delay\n"
  })
}

test "a wrong value for tail is told its line and both values" with scenarios {
  with_script("latency 5\nserver tail on\nserver write 5000\n", () => {
    expect run_command("script")
      == CommandResult { exit_code: 2, stderr: "stalls: line 2: expected hold or send\n" }
  })
}

test "a run that's too long to count exits with 2" with scenarios {
  with_script("client wait 9223372036854775807", () => {
    expect run_command("script") == CommandResult {
      exit_code: 2,
      stderr: "stalls: the run's bytes or milliseconds don't fit in 63 bits\n",
    }
  })
}

test "a script's timeline is printed" with scenarios {
  with_script("client write 100\nclient write 50\n", () => {
    result = run_command("script")
    expect result.exit_code == 0 and result.stderr == ""
    expect result.stdout.contains("# STALL 1, 200 ms: client holds a small write (line 2)")
    expect result.stdout.contains("\n1 stall took 200 ms of the run's 405 ms (49.4%).\n")
  })
}

test "a script that can't finish gets its timeline, and exits with 1" with scenarios {
  with_script("client write 30\nserver read 50\n", () => {
    result = run_command("script")
    expect result.exit_code == 1 and result.stdout.contains("SUMMARY")
    expect result.stderr == "stalls: line 2: the server waits for bytes that are never written\n"
  })
}

// What the command prints on standard error after this history.
fn expected_error(scenario: Scenario, history: [[Host; 2]]) -> Text {
  errors = [0, 1].filter_map(index => {
    (line, _) = try model_output.unmet_read(scenario, history[history.size - 1], index)
    "stalls: line {line}: the {model.names[index]} waits for bytes that are never written\n"
  })

  errors.first() else ""
}

fn expect_models_ending(scenario: Scenario, fixes: [Text]) {
  history = scenario.play(fixes)
  error = expected_error(scenario, history)
  with_script(scenario.script_text(), () => {
    result = run_command(if fixes.is_empty() { "script" } else { "--fix {fixes.join(",")} script" })
    expect result.stdout.contains(model_output.rows(history).join("\n"))
    expect result.stdout.words()
      .list()
      .join(" ")
      .contains(model_output.summary(scenario, history).join(" "))
    expect result.exit_code == if error.is_empty() { 0 } else { 1 }
    expect result.stderr == error
  })
}

test "the command ends as the model does" (scenario: Scenario) with scenarios {
  expect_models_ending(scenario, [])
}

test "a fixed run is as in the model" (scenario: Scenario, is_chosen: [Bool; 6]) with scenarios {
  expect_models_ending(scenario, model.chosen_fixes(is_chosen).reversed())
}

test "a reader that goes away ends the tool with 141" with scenarios {
  with_script("client write 1", () => {
    process = start_command("script")
    process.close_output()
    expect process.wait_for_exit(1m) == 141
  })
}

test "fixes give the edited script's timeline, with the user's line numbers" with scenarios {
  text = """
    # both ends write in pieces
    ack-delay 4
    client write 10
    server read 35
    client write 20
    client wait 1
    client write 5
    server write 7
    server write 8
    client read 15
    """
  stdout = """
    A row shows what each end holds, and what's on the wire, after one millisecond.
    => is data, and -> is an acknowledgment (ack). Search for STALL to find stalls.

    ms  client |wire | server  what happens
     0         |   =>|         client writes 30 B (line 3), sends 30 B
     1     5 B |     | ack     # STALL 1, 4 ms: client holds a small write (line 7); client writes 5 B (line 7); server gets 30 B
     2     5 B |     | ack     # stall 1, 2 of 4 ms
     3     5 B |     | ack     # stall 1, 3 of 4 ms
     4     5 B |     | ack     # stall 1, 4 of 4 ms
     5     5 B |<-   |         server acks (timer)
     6         |   =>|         client gets ack, sends 5 B
     7         |<=   |         server gets 5 B, reads 35 B (line 4), writes 7 B (line 8), sends 7 B, acks (with the data), writes 8 B (line 9), sends 8 B
     8         |   ->|         client gets ack, gets 7 B, gets 8 B, acks (2nd segment), reads 15 B (line 10)
     9         |     |         server gets ack

    SUMMARY
    The client wrote 35 B (35 B delivered), and finished at 8 ms.
    The server wrote 15 B (15 B delivered), and finished at 7 ms.
    1 stall took 4 ms of the run's 10 ms (40.0%).

    stall  from ms  length  held  cause
        1        1    4 ms   5 B  client holds a small write (line 7)

    A small write is held until the data before it is acknowledged. Send each
    message in one write, or turn nagle off for the sender (TCP_NODELAY).

    """
  options = each(
    "--fix server-nodelay,client-join",
    "--fix client-join,server-nodelay,client-join",
    "--fix client-join --fix server-nodelay",
    "--fix client-join,none,server-nodelay",
    "--fix server-nodelay,client-join --fix none",
  )
  with_script(text, () => {
    expect run_command("{options} script") == CommandResult { exit_code: 0, stdout }
  })
}

test "the fix none changes nothing" with scenarios {
  text = "segment 10\nack-delay 2\nclient write 15\nserver read 15\n"
  stdout = """
    A row shows what each end holds, and what's on the wire, after one millisecond.
    => is data, and -> is an acknowledgment (ack). Search for STALL to find stalls.

    ms  client |wire | server  what happens
     0     5 B |   =>|         client writes 15 B (line 3), sends 10 B
     1     5 B |     | ack     # STALL 1, 2 ms: client holds the tail of a write (line 3); server gets 10 B
     2     5 B |     | ack     # stall 1, 2 of 2 ms
     3     5 B |<-   |         server acks (timer)
     4         |   =>|         client gets ack, sends 5 B
     5         |     | ack     server gets 5 B, reads 15 B (line 4)
     6         |     | ack
     7         |<-   |         server acks (timer)
     8         |     |         client gets ack

    SUMMARY
    The client wrote 15 B (15 B delivered), and finished at 0 ms.
    The server wrote 0 B (0 B delivered), and finished at 5 ms.
    1 stall took 2 ms of the run's 9 ms (22.2%).

    stall  from ms  length  held  cause
        1        1    2 ms   5 B  client holds the tail of a write (line 3)

    A tail is what's left of a write after its full segments, and is held until
    they're acknowledged. Turn nagle off for the sender (TCP_NODELAY).

    """
  expect_output(each("", "--fix none", "--fix none,none"), text, stdout)
}

test "a mistake in the options exits with 2, and prints only an error" with scenarios {
  known = "client-join, server-join, client-nodelay, server-nodelay, client-quickack, server-quickack, none"
  (options, message) = each(
    ("--fix client-join,client-cork", "unknown fix \"client-cork\": expected one of {known}"),
    ("--fix client_join", "unknown fix \"client_join\": expected one of {known}"),
    ("--fix None", "unknown fix \"None\": expected one of {known}"),
    ("--compare --side proxy", "unknown side \"proxy\": expected client or server"),
    ("--fix=", "--fix has an empty name in its list"),
    ("--fix client-join,", "--fix has an empty name in its list"),
    ("--fix none,", "--fix has an empty name in its list"),
    ("--fix client-join,,server-join", "--fix has an empty name in its list"),
  )
  with_script("client write 1", () => {
    expect run_command("{options} script")
      == CommandResult { exit_code: 2, stderr: "stalls: {message}\n" }
  })
}

test "a joined write that's too large exits with 2, even if it's never reached" with scenarios {
  with_script("client read 1\nclient write 9223372036854775807\nclient write 1", () => {
    expect run_command("--fix client-join script") == CommandResult {
      exit_code: 2,
      stderr: "stalls: line 2: the joined write doesn't fit in 63 bits\n",
    }
  })
}

test "options that don't go together exit with 2" with scenarios {
  (options, message) = each(
    ("--compare --fix client-join", "--fix can't be used with --compare"),
    ("--compare --fix none", "--fix can't be used with --compare"),
    ("--side client", "--side needs --compare"),
    ("--side client --fix client-join", "--side needs --compare"),
  )
  with_script("client write 1", () => {
    result = run_command("{options} script")
    expect result.exit_code == 2 and result.stdout == ""
    expect result.stderr.contains(message)
  })
}

const header_then_body = """
  latency 5
  client write 100
  client write 50
  server read 150
  server write 400
  client read 400
  """

const stalls_both_ways = """
  latency 5
  client write 100
  client write 50
  server read 150
  server write 4400
  client read 4400
  """

fn expect_output(options: Str, text: Str, stdout: Str) {
  with_script(text, () => {
    expect run_command("{options} script") == CommandResult { exit_code: 0, stdout }
  })
}

test "a comparison lists each fix that changes the script, and names the best" with scenarios {
  stdout = """
    fix              stalls  stalled    done   saves  segments
    none                  1   200 ms  220 ms    0 ms         3
    client-join           0     0 ms   10 ms  210 ms         2
    client-nodelay        0     0 ms   10 ms  210 ms         3
    server-nodelay        1   200 ms  220 ms    0 ms         3
    client-quickack       1   200 ms  220 ms    0 ms         3
    server-quickack       0     0 ms   20 ms  200 ms         3

    Best: client-join

    """
  expect_output("--compare", header_then_body, stdout)
}

test "a pair that's best gets a last row" with scenarios {
  stdout = """
    fix                         stalls  stalled    done   saves  segments
    none                             2   400 ms  430 ms    0 ms         6
    client-join                      1   200 ms  220 ms  210 ms         5
    client-nodelay                   1   200 ms  220 ms  210 ms         6
    server-nodelay                   1   200 ms  220 ms  210 ms         6
    client-quickack                  1   200 ms  230 ms  200 ms         6
    server-quickack                  1   200 ms  230 ms  200 ms         6
    client-join,server-nodelay       0     0 ms   10 ms  420 ms         5

    Best: client-join,server-nodelay

    """
  expect_output("--compare", stalls_both_ways, stdout)
}

test "one side's fixes can end both sides' stalls" with scenarios {
  stdout = """
    fix                          stalls  stalled    done   saves  segments
    none                              2   400 ms  430 ms    0 ms         6
    client-join                       1   200 ms  220 ms  210 ms         5
    client-nodelay                    1   200 ms  220 ms  210 ms         6
    client-quickack                   1   200 ms  230 ms  200 ms         6
    client-join,client-quickack       0     0 ms   20 ms  410 ms         5

    Best: client-join,client-quickack

    """
  expect_output("--compare --side client", stalls_both_ways, stdout)
}

test "a stall may cost nothing, and a long wait doesn't slow a comparison" with scenarios {
  text = "client write 10\nclient write 10\nserver wait 1000000000000\nserver read 20\n"
  stdout = """
    fix              stalls  stalled              done  saves  segments
    none                  1   200 ms  1000000000000 ms   0 ms         2
    client-join           0     0 ms  1000000000000 ms   0 ms         1
    client-nodelay        0     0 ms  1000000000000 ms   0 ms         2
    server-nodelay        1   200 ms  1000000000000 ms   0 ms         2
    client-quickack       1   200 ms  1000000000000 ms   0 ms         2
    server-quickack       0     0 ms  1000000000000 ms   0 ms         2

    Best: client-join

    """
  expect_output("--compare", text, stdout)
}

test "a fix may make things worse" with scenarios {
  text = "server nagle off\nclient ack-delay 0\nclient write 100\nclient write 1460\n"
  stdout = """
    fix              stalls  stalled    done    saves  segments
    none                  0     0 ms    1 ms     0 ms         2
    client-join           1   200 ms  203 ms  -202 ms         2
    client-nodelay        0     0 ms    1 ms     0 ms         2
    server-quickack       0     0 ms    1 ms     0 ms         2

    Best: none

    """
  expect_output("--compare", text, stdout)
}

test "a comparison that can't be made prints only an error" with scenarios {
  most = Int.max_value()
  (text, exit_code, message) = each(
    (
      "client write 10\nclient write 10\nserver read 21",
      u8(1),
      "line 3: the server waits for bytes that are never written",
    ),
    (
      "client read 1\nclient write {most}\nclient write 1",
      u8(1),
      "line 1: the client waits for bytes that are never written",
    ),
    (
      "client write {most}\nclient write 1",
      u8(2),
      "the run's bytes or milliseconds don't fit in 63 bits",
    ),
    (
      "segment 1\nclient write {most}\nserver write 1",
      u8(2),
      "the run's count of segments doesn't fit in 63 bits",
    ),
  )
  with_script(text, () => {
    expect run_command("--compare script")
      == CommandResult { exit_code, stderr: "stalls: {message}\n" }
  })
}

test "a comparison is printed as in the model" (generated: Scenario) with scenarios {
  scenario = model_comparison.finishing(generated)
  side = each("", "client", "server")
  options = if side.is_empty() { "--compare" } else { "--compare --side {side}" }
  expect_output(options, scenario.script_text(), model_comparison.text(scenario, side))
}

test "any best can be passed to --fix, and then shows no stall" (generated: Scenario)
    with scenarios {
  with_script(model_comparison.finishing(generated).script_text(), () => {
    best = run_command("--compare script").stdout.words().last() else panic("there's no table")
    result = run_command("--fix {best} script")
    expect result.exit_code == 0 and result.stdout.contains("\nNo stalls in a run")
  })
}

test "a comparison ends as the timeline does" (scenario: Scenario) with scenarios {
  error = expected_error(scenario, scenario.play())
  with_script(scenario.script_text(), () => {
    result = run_command("--compare script")
    expect result.exit_code == if error.is_empty() { 0 } else { 1 }
    expect result.stderr == error and result.stdout.is_empty() != error.is_empty()
  })
}

test "a table that can't be written exits with 3" with scenarios {
  with_script("client write 1", () => {
    process = start_command("--compare script")
    process.close_output()
    expect process.wait_for_exit(1m) == 3
  })
}

test "with tail send, a large reply goes out whole" with scenarios {
  text = """
    segment 10
    latency 2
    ack-delay 4
    server tail send
    client write 4
    server read 4
    server write 35
    client read 35
    """
  stdout = """
    A row shows what each end holds, and what's on the wire, after one millisecond.
    => is data, and -> is an acknowledgment (ack). Search for STALL to find stalls.

    ms  client |wire | server  what happens
     0         |   =>|         client writes 4 B (line 5), sends 4 B
     1         |   =>|
     2         |<=   |         server gets 4 B, reads 4 B (line 6), writes 35 B (line 7), sends 3 x 10 B, acks (with the data), sends 5 B
     3         |<=   |
     4         |   ->|         client gets ack, gets 3 x 10 B, acks (2nd segment), gets 5 B, acks (2nd segment), reads 35 B (line 8)
     5         |   ->|
     6         |     |         server gets ack

    SUMMARY
    The client wrote 4 B (4 B delivered), and finished at 4 ms.
    The server wrote 35 B (35 B delivered), and finished at 2 ms.
    No stalls in a run of 7 ms.

    """
  expect_output("", text, stdout)
}

test "with tail send, a small write still stalls" with scenarios {
  text = "segment 10\nack-delay 3\ntail send\nclient write 25\nclient write 3\nserver read 28\n"
  stdout = """
    A row shows what each end holds, and what's on the wire, after one millisecond.
    => is data, and -> is an acknowledgment (ack). Search for STALL to find stalls.

    ms  client |wire | server  what happens
     0     3 B |   =>|         client writes 25 B (line 4), sends 2 x 10 B, sends 5 B, writes 3 B (line 5)
     1     3 B |<-   | ack     # STALL 1, 3 ms: client holds a small write (line 5); server gets 2 x 10 B, acks (2nd segment), gets 5 B
     2     3 B |     | ack     # stall 1, 2 of 3 ms; client gets ack
     3     3 B |     | ack     # stall 1, 3 of 3 ms
     4     3 B |<-   |         server acks (timer)
     5         |   =>|         client gets ack, sends 3 B
     6         |     | ack     server gets 3 B, reads 28 B (line 6)
     7         |     | ack
     8         |     | ack
     9         |<-   |         server acks (timer)
    10         |     |         client gets ack

    SUMMARY
    The client wrote 28 B (28 B delivered), and finished at 0 ms.
    The server wrote 0 B (0 B delivered), and finished at 6 ms.
    1 stall took 3 ms of the run's 11 ms (27.3%).

    stall  from ms  length  held  cause
        1        1    3 ms   3 B  client holds a small write (line 5)

    A small write is held until the data before it is acknowledged. Send each
    message in one write, or turn nagle off for the sender (TCP_NODELAY).

    """
  expect_output("", text, stdout)
}

test "a comparison keeps tail send, and a joined write goes out whole" with scenarios {
  text = """
    latency 5
    tail send
    client write 1000
    client write 1000
    server read 2000
    server write 5000
    client read 5000
    """
  stdout = """
    fix              stalls  stalled    done   saves  segments
    none                  1   200 ms  220 ms    0 ms         6
    client-join           0     0 ms   10 ms  210 ms         6
    client-nodelay        0     0 ms   10 ms  210 ms         6
    server-nodelay        1   200 ms  220 ms    0 ms         6
    client-quickack       1   200 ms  220 ms    0 ms         6
    server-quickack       0     0 ms   20 ms  200 ms         6

    Best: client-join

    """
  expect_output("--compare", text, stdout)
}

test "a comparison keeps each side's own tail setting" with scenarios {
  text = """
    latency 5
    tail send
    server tail hold
    client write 2000
    server read 2000
    server write 5000
    client read 5000
    """
  stdout = """
    fix              stalls  stalled    done   saves  segments
    none                  1   200 ms  220 ms    0 ms         6
    client-nodelay        1   200 ms  220 ms    0 ms         6
    server-nodelay        0     0 ms   10 ms  210 ms         6
    client-quickack       0     0 ms   20 ms  200 ms         6
    server-quickack       1   200 ms  220 ms    0 ms         6

    Best: server-nodelay

    """
  expect_output("--compare", text, stdout)
}

test "held bytes that a large write pushes out don't stall" with scenarios {
  text = """
    latency 5
    client tail send
    client write 1460
    client write 100
    client write 1460
    server read 3020
    server write 20
    client read 20
    """
  stdout = """
    fix              stalls  stalled   done  saves  segments
    none                  0     0 ms  10 ms   0 ms         4
    client-join           0     0 ms  10 ms   0 ms         4
    client-nodelay        0     0 ms  10 ms   0 ms         4
    server-nodelay        0     0 ms  10 ms   0 ms         4
    client-quickack       0     0 ms  10 ms   0 ms         4
    server-quickack       0     0 ms  10 ms   0 ms         4

    Best: none

    """
  expect_output("--compare", text, stdout)
}

test "a small write that fills a segment stalls until it's joined" with scenarios {
  text = """
    latency 5
    client tail send
    client write 2920
    client write 1000
    client write 1000
    server read 4920
    """
  stdout = """
    fix              stalls  stalled    done   saves  segments
    none                  1   200 ms  215 ms    0 ms         4
    client-join           0     0 ms    5 ms  210 ms         4
    client-nodelay        0     0 ms    5 ms  210 ms         4
    server-nodelay        1   200 ms  215 ms    0 ms         4
    client-quickack       1   200 ms  215 ms    0 ms         4
    server-quickack       0     0 ms   15 ms  200 ms         4

    Best: client-join

    """
  expect_output("--compare", text, stdout)
}

test "the stuck side's own acknowledgment doesn't split its stall" with scenarios {
  text = """
    client ack-delay 40
    client write 100
    client write 50
    server write 10
    server read 150
    """
  stdout = """
    fix              stalls  stalled    done   saves  segments
    none                  1   200 ms  203 ms    0 ms         3
    client-join           0     0 ms    1 ms  202 ms         2
    client-nodelay        0     0 ms    1 ms  202 ms         3
    server-nodelay        1   200 ms  203 ms    0 ms         3
    client-quickack       1   200 ms  203 ms    0 ms         3
    server-quickack       0     0 ms    3 ms  200 ms         3

    Best: client-join

    """
  expect_output("--compare", text, stdout)
}

test "acknowledging the other side's stream doesn't hide a stall" with scenarios {
  text = """
    segment 10
    latency 3
    ack-delay 2
    server write 20
    server wait 1
    server write 20
    client write 4
    client write 4
    server read 8
    """
  stdout = """
    A row shows what each end holds, and what's on the wire, after one millisecond.
    => is data, and -> is an acknowledgment (ack). Search for STALL to find stalls.

    ms  client |wire | server  what happens
     0     4 B |<= =>|         client writes 4 B (line 7), sends 4 B, writes 4 B (line 8); server writes 20 B (line 4), sends 2 x 10 B
     1     4 B |<= =>|         server writes 20 B (line 6), sends 2 x 10 B
     2     4 B |<= =>|
     3     4 B |<= ->| ack     # STALL 1, 2 ms: client holds a small write (line 8); client gets 2 x 10 B, acks (2nd segment); server gets 4 B
     4     4 B |   ->| ack     # stall 1, 2 of 2 ms; client gets 2 x 10 B, acks (2nd segment)
     5     4 B |<- ->|         server acks (timer)
     6     4 B |<- ->|         server gets ack
     7     4 B |<-   |         server gets ack
     8         |   =>|         client gets ack, sends 4 B
     9         |   =>|
    10         |   =>|
    11         |     | ack     server gets 4 B, reads 8 B (line 9)
    12         |     | ack
    13         |<-   |         server acks (timer)
    14         |<-   |
    15         |<-   |
    16         |     |         client gets ack

    SUMMARY
    The client wrote 8 B (8 B delivered), and finished at 0 ms.
    The server wrote 40 B (40 B delivered), and finished at 11 ms.
    1 stall took 2 ms of the run's 17 ms (11.8%).

    stall  from ms  length  held  cause
        1        3    2 ms   4 B  client holds a small write (line 8)

    A small write is held until the data before it is acknowledged. Send each
    message in one write, or turn nagle off for the sender (TCP_NODELAY).

    """
  expect_output("", text, stdout)
}

test "the best isn't a fix that only hides a stall" with scenarios {
  stream = "server write 1460\nserver wait 1\n".repeat(50)
  exchange = """
    client write 100
    client write 50
    server read 150
    server wait 100
    server write 100
    server write 50
    """
  text = "latency 50\nack-delay 40\n{stream}{exchange}"
  stdout = """
    fix                      stalls  stalled    done   saves  segments
    none                          2    80 ms  480 ms    0 ms        54
    client-join                   1    40 ms  340 ms  140 ms        53
    server-join                   1    40 ms  340 ms  140 ms        53
    client-nodelay                1    40 ms  340 ms  140 ms        54
    server-nodelay                1    40 ms  340 ms  140 ms        54
    client-quickack               1    40 ms  440 ms   40 ms        54
    server-quickack               1    40 ms  440 ms   40 ms        54
    client-join,server-join       0     0 ms  200 ms  280 ms        52

    Best: client-join,server-join

    """
  expect_output("--compare", text, stdout)
}

test "a cause that starts after its stall says when" with scenarios {
  text = """
    ack-delay 5
    client write 100
    client write 50
    server write 10
    server wait 3
    server write 20
    server read 150
    """
  stdout = """
    A row shows what each end holds, and what's on the wire, after one millisecond.
    => is data, and -> is an acknowledgment (ack). Search for STALL to find stalls.

    ms      client |wire | server      what happens
     0        50 B |<= =>|             client writes 100 B (line 2), sends 100 B, writes 50 B (line 3); server writes 10 B (line 4), sends 10 B
     1  50 B + ack |     | ack         # STALL 1, 5 ms: client holds a small write (line 3), and server holds a small write (line 6) for 3 ms from 3 ms; client gets 10 B; server gets 100 B
     2  50 B + ack |     | ack         # stall 1, 2 of 5 ms
     3  50 B + ack |     | 20 B + ack  # stall 1, 3 of 5 ms; server writes 20 B (line 6)
     4  50 B + ack |     | 20 B + ack  # stall 1, 4 of 5 ms
     5  50 B + ack |     | 20 B + ack  # stall 1, 5 of 5 ms
     6        50 B |<- ->| 20 B        client acks (timer); server acks (timer)
     7             |<= =>|             client gets ack, sends 50 B; server gets ack, sends 20 B
     8         ack |     | ack         client gets 20 B; server gets 50 B, reads 150 B (line 7)
     9         ack |     | ack
    10         ack |     | ack
    11         ack |     | ack
    12         ack |     | ack
    13             |<- ->|             client acks (timer); server acks (timer)
    14             |     |             client gets ack; server gets ack

    SUMMARY
    The client wrote 150 B (150 B delivered), and finished at 0 ms.
    The server wrote 30 B (30 B delivered), and finished at 8 ms.
    1 stall took 5 ms of the run's 15 ms (33.3%).

    stall  from ms  length        held  cause
        1        1    5 ms  50 B, 20 B  client holds a small write (line 3), and server holds a small write (line 6) for 3 ms from 3 ms

    A small write is held until the data before it is acknowledged. Send each
    message in one write, or turn nagle off for the sender (TCP_NODELAY).

    """
  expect_output("", text, stdout)
}

test "a cause that ends before its stall says when" with scenarios {
  text = """
    latency 3
    client ack-delay 4
    server ack-delay 2
    client write 100
    client write 50
    server wait 2
    server write 10
    server write 20
    """
  stdout = """
    A row shows what each end holds, and what's on the wire, after one millisecond.
    => is data, and -> is an acknowledgment (ack). Search for STALL to find stalls.

    ms      client |wire | server      what happens
     0        50 B |   =>|             client writes 100 B (line 4), sends 100 B, writes 50 B (line 5)
     1        50 B |   =>|
     2        50 B |<= =>| 20 B        server writes 10 B (line 7), sends 10 B, writes 20 B (line 8)
     3        50 B |<=   | 20 B + ack  # STALL 1, 5 ms: client holds a small write (line 5) for 2 ms from 3 ms, and server holds a small write (line 8) for 3 ms from 5 ms; server gets 100 B
     4        50 B |<=   | 20 B + ack  # stall 1, 2 of 5 ms
     5  50 B + ack |<-   | 20 B        # stall 1, 3 of 5 ms; client gets 10 B; server acks (timer)
     6  50 B + ack |<-   | 20 B        # stall 1, 4 of 5 ms
     7  50 B + ack |<-   | 20 B        # stall 1, 5 of 5 ms
     8             |   =>| 20 B        client gets ack, sends 50 B, acks (with the data)
     9             |   =>| 20 B
    10             |   =>| 20 B
    11             |<=   |             server gets ack, gets 50 B, sends 20 B, acks (with the data)
    12             |<=   |
    13             |<=   |
    14         ack |     |             client gets ack, gets 20 B
    15         ack |     |
    16         ack |     |
    17         ack |     |
    18             |   ->|             client acks (timer)
    19             |   ->|
    20             |   ->|
    21             |     |             server gets ack

    SUMMARY
    The client wrote 150 B (150 B delivered), and finished at 0 ms.
    The server wrote 30 B (30 B delivered), and finished at 2 ms.
    1 stall took 5 ms of the run's 22 ms (22.7%).

    stall  from ms  length        held  cause
        1        3    5 ms  50 B, 20 B  client holds a small write (line 5) for 2 ms from 3 ms, and server holds a small write (line 8) for 3 ms from 5 ms

    A small write is held until the data before it is acknowledged. Send each
    message in one write, or turn nagle off for the sender (TCP_NODELAY).

    """
  expect_output("", text, stdout)
}

test "a run with no stall says how long each side held bytes" with scenarios {
  text = """
    segment 10
    latency 2
    ack-delay 2
    client tail send
    client write 15
    client write 15
    server read 30
    server write 25
    client read 25
    """
  stdout = """
    A row shows what each end holds, and what's on the wire, after one millisecond.
    => is data, and -> is an acknowledgment (ack). Search for STALL to find stalls.

    ms  client |wire | server  what happens
     0     5 B |   =>|         client writes 15 B (line 5), sends 10 B, sends 5 B, writes 15 B (line 6), sends 10 B
     1     5 B |   =>|
     2     5 B |<-   | ack     server gets 10 B, gets 5 B, acks (2nd segment), gets 10 B
     3     5 B |<-   | ack
     4         |<- =>|         client gets ack, sends 5 B; server acks (timer)
     5         |<- =>|
     6         |<=   | 5 B     client gets ack; server gets 5 B, reads 30 B (line 7), writes 25 B (line 8), sends 2 x 10 B, acks (with the data)
     7         |<=   | 5 B
     8         |   ->| 5 B     client gets ack, gets 2 x 10 B, acks (2nd segment)
     9         |   ->| 5 B
    10         |<=   |         server gets ack, sends 5 B
    11         |<=   |
    12     ack |     |         client gets 5 B, reads 25 B (line 9)
    13     ack |     |
    14         |   ->|         client acks (timer)
    15         |   ->|
    16         |     |         server gets ack

    SUMMARY
    The client wrote 30 B (30 B delivered), and finished at 12 ms.
    The server wrote 25 B (25 B delivered), and finished at 6 ms.
    No stalls in a run of 17 ms.
    The client held bytes for 4 ms, waiting on the wire. Try nagle off.
    The server held bytes for 4 ms, waiting on the wire. Try nagle off.

    """
  expect_output("", text, stdout)
}

test "a row that's quicker than the best is named" with scenarios {
  text = """
    latency 100
    client write 3000
    server read 3000
    """
  stdout = """
    fix              stalls  stalled    done   saves  segments
    none                  0     0 ms  300 ms    0 ms         3
    client-nodelay        0     0 ms  100 ms  200 ms         3
    server-nodelay        0     0 ms  300 ms    0 ms         3
    client-quickack       0     0 ms  300 ms    0 ms         3
    server-quickack       0     0 ms  300 ms    0 ms         3

    Quickest: client-nodelay, 200 ms sooner than the best
    Best: none

    """
  expect_output("--compare", text, stdout)
}

test "the quickest may have stalls, and a tie goes to the first row" with scenarios {
  text = """
    latency 300
    ack-delay 500
    tail send
    server write 1364
    server write 318
    server wait 1000
    server write 1460
    server write 6905
    """
  stdout = """
    fix              stalls  stalled     done    saves  segments
    none                  1   500 ms  1400 ms     0 ms         7
    client-nodelay        1   500 ms  1400 ms     0 ms         7
    client-quickack       0     0 ms  1500 ms  -100 ms         8

    Quickest: none, 100 ms sooner than the best
    Best: client-quickack

    """
  expect_output("--compare --side client", text, stdout)
}
