// Reading --fix, --compare and --side, and the timeline that --fix gives.
import server/scenarios { CommandResult, run_command }
import /src/main { expect_output, legend, small_write_advice, tail_advice, with_script }

test "fixes give the edited script's timeline, with the user's line numbers" with scenarios {
  text = """
    # both ends write in pieces
    ack-delay 4
    client write 10
    server read 35
    client write 20
    client wait 1
    client write 5
    server write 7
    server write 8
    client read 15
    """
  stdout = """
    {legend}

    ms  client |wire | server  what happens
     0         |   =>|         client writes 30 B (line 3), sends 30 B
     1     5 B |     | ack     # STALL 1, 4 ms: client holds a small write (line 7); client writes 5 B (line 7); server gets 30 B
     2     5 B |     | ack     # stall 1, 2 of 4 ms
     3     5 B |     | ack     # stall 1, 3 of 4 ms
     4     5 B |     | ack     # stall 1, 4 of 4 ms
     5     5 B |<-   |         server acks (timer)
     6         |   =>|         client gets ack, sends 5 B
     7         |<=   |         server gets 5 B, reads 35 B (line 4), writes 7 B (line 8), sends 7 B, acks (with the data), writes 8 B (line 9), sends 8 B
     8         |   ->|         client gets ack, gets 7 B, gets 8 B, acks (2nd segment), reads 15 B (line 10)
     9         |     |         server gets ack

    SUMMARY
    The client wrote 35 B (35 B delivered), and finished at 8 ms.
    The server wrote 15 B (15 B delivered), and finished at 7 ms.
    1 stall took 4 ms of the run's 10 ms (40.0%).

    stall  from ms  length  held  cause
        1        1    4 ms   5 B  client holds a small write (line 7)

    {small_write_advice}

    """
  options = each(
    "--fix server-nodelay,client-join",
    "--fix client-join,server-nodelay,client-join",
    "--fix client-join --fix server-nodelay",
    "--fix client-join,none,server-nodelay",
    "--fix server-nodelay,client-join --fix none",
  )
  with_script(text, () => {
    expect run_command("{options} script") == CommandResult { exit_code: 0, stdout }
  })
}

test "the fix none changes nothing" with scenarios {
  text = "segment 10\nack-delay 2\nclient write 15\nserver read 15\n"
  stdout = """
    {legend}

    ms  client |wire | server  what happens
     0     5 B |   =>|         client writes 15 B (line 3), sends 10 B
     1     5 B |     | ack     # STALL 1, 2 ms: client holds the tail of a write (line 3); server gets 10 B
     2     5 B |     | ack     # stall 1, 2 of 2 ms
     3     5 B |<-   |         server acks (timer)
     4         |   =>|         client gets ack, sends 5 B
     5         |     | ack     server gets 5 B, reads 15 B (line 4)
     6         |     | ack
     7         |<-   |         server acks (timer)
     8         |     |         client gets ack

    SUMMARY
    The client wrote 15 B (15 B delivered), and finished at 0 ms.
    The server wrote 0 B (0 B delivered), and finished at 5 ms.
    1 stall took 2 ms of the run's 9 ms (22.2%).

    stall  from ms  length  held  cause
        1        1    2 ms   5 B  client holds the tail of a write (line 3)

    {tail_advice}

    """
  expect_output(each("", "--fix none", "--fix none,none"), text, stdout)
}

test "if --fix is given twice, both lists count" with scenarios {
  text = """
    client write 100
    client write 50
    server read 150
    server write 400
    client read 400
    """
  stdout = """
    {legend}

    ms  client |wire | server  what happens
     0    50 B |   =>|         client writes 100 B (line 1), sends 100 B, writes 50 B (line 2)
     1    50 B |<-   |         server gets 100 B, acks (timer)
     2         |   =>|         client gets ack, sends 50 B
     3         |<=   |         server gets 50 B, reads 150 B (line 3), writes 400 B (line 4), sends 400 B, acks (with the data)
     4         |   ->|         client gets ack, gets 400 B, reads 400 B (line 5), acks (timer)
     5         |     |         server gets ack

    SUMMARY
    The client wrote 150 B (150 B delivered), and finished at 4 ms.
    The server wrote 400 B (400 B delivered), and finished at 3 ms.
    No stalls in a run of 6 ms.
    The client held bytes for 2 ms, waiting on the wire. Try nagle off.

    """
  expect_output("--fix server-quickack --fix client-quickack", text, stdout)
}

test "if --side is given twice, the later one wins" with scenarios {
  text = """
    latency 20
    ack-delay 40
    client write 120
    client write 800
    server read 920
    server wait 3
    server write 200
    server write 9000
    client read 9200
    """
  stdout = """
    fix                             stalls  stalled    done   saves  segments
    none                                 2    80 ms  203 ms    0 ms        10
    server-join                          1    40 ms  163 ms   40 ms         9
    server-nodelay                       1    40 ms  123 ms   80 ms        10
    server-quickack                      1    40 ms  163 ms   40 ms        10
    server-nodelay,server-quickack       0     0 ms   83 ms  120 ms        10

    Best: server-nodelay,server-quickack

    """
  expect_output("--compare --side client --side server", text, stdout)
}

test "a mistake in the options exits with 2, and prints only an error" with scenarios {
  known = "client-join, server-join, client-nodelay, server-nodelay, client-quickack, server-quickack, none"
  (options, message) = each(
    ("--fix client-join,client-cork", "unknown fix \"client-cork\": expected one of {known}"),
    ("--fix client_join", "unknown fix \"client_join\": expected one of {known}"),
    ("--fix None", "unknown fix \"None\": expected one of {known}"),
    ("--compare --side proxy", "unknown side \"proxy\": expected client or server"),
    ("--fix=", "--fix has an empty name in its list"),
    ("--fix client-join,", "--fix has an empty name in its list"),
    ("--fix none,", "--fix has an empty name in its list"),
    ("--fix client-join,,server-join", "--fix has an empty name in its list"),
  )
  with_script("client write 1", () => {
    expect run_command("{options} script")
      == CommandResult { exit_code: 2, stderr: "stalls: {message}\n" }
  })
}

test "options that don't go together exit with 2" with scenarios {
  (options, message) = each(
    ("--compare --fix client-join", "--fix can't be used with --compare"),
    ("--compare --fix none", "--fix can't be used with --compare"),
    ("--side client", "--side needs --compare"),
    ("--side client --fix client-join", "--side needs --compare"),
  )
  with_script("client write 1", () => {
    result = run_command("{options} script")
    expect result.exit_code == 2 and result.stdout == ""
    expect result.stderr.contains(message)
  })
}
