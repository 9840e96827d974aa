// The timeline and its summary: where the stalls are, their causes, and a run that has none.
import server/scenarios { run_command }
import /src/main { expect_output, legend, small_write_advice, tail_advice, with_script }

test "a script's timeline is printed" with scenarios {
  with_script("client write 100\nclient write 50\n", () => {
    result = run_command("script")
    expect result.exit_code == 0 and result.stderr == ""
    expect result.stdout.contains("# STALL 1, 200 ms: client holds a small write (line 2)")
    expect result.stdout.contains("\n1 stall took 200 ms of the run's 405 ms (49.4%).\n")
  })
}

test "stalls of both kinds get both kinds of advice" with scenarios {
  text = """
    segment 10
    ack-delay 2
    client write 4
    client write 3
    server read 7
    server write 32
    client read 32
    """
  stdout = """
    {legend}

    ms  client |wire | server  what happens
     0     3 B |   =>|         client writes 4 B (line 3), sends 4 B, writes 3 B (line 4)
     1     3 B |     | ack     # STALL 1, 2 ms: client holds a small write (line 4); server gets 4 B
     2     3 B |     | ack     # stall 1, 2 of 2 ms
     3     3 B |<-   |         server acks (timer)
     4         |   =>|         client gets ack, sends 3 B
     5         |<=   | 2 B     server gets 3 B, reads 7 B (line 5), writes 32 B (line 6), sends 3 x 10 B, acks (with the data)
     6     ack |   ->| 2 B     # STALL 2, 2 ms: server holds the tail of a write (line 6); client gets ack, gets 3 x 10 B, acks (2nd segment)
     7     ack |     | 2 B     # stall 2, 2 of 2 ms; server gets ack
     8         |   ->| 2 B     client acks (timer)
     9         |<=   |         server gets ack, sends 2 B
    10     ack |     |         client gets 2 B, reads 32 B (line 7)
    11     ack |     |
    12         |   ->|         client acks (timer)
    13         |     |         server gets ack

    SUMMARY
    The client wrote 7 B (7 B delivered), and finished at 10 ms.
    The server wrote 32 B (32 B delivered), and finished at 5 ms.
    2 stalls took 4 ms of the run's 14 ms (28.6%).

    stall  from ms  length  held  cause
        1        1    2 ms   3 B  client holds a small write (line 4)
        2        6    2 ms   2 B  server holds the tail of a write (line 6)

    {small_write_advice}
    {tail_advice}

    """
  expect_output("", text, stdout)
}

test "acknowledging the other side's stream doesn't hide a stall" with scenarios {
  text = """
    segment 10
    latency 3
    ack-delay 2
    server write 20
    server wait 1
    server write 20
    client write 4
    client write 4
    server read 8
    """
  stdout = """
    {legend}

    ms  client |wire | server  what happens
     0     4 B |<= =>|         client writes 4 B (line 7), sends 4 B, writes 4 B (line 8); server writes 20 B (line 4), sends 2 x 10 B
     1     4 B |<= =>|         server writes 20 B (line 6), sends 2 x 10 B
     2     4 B |<= =>|
     3     4 B |<= ->| ack     # STALL 1, 2 ms: client holds a small write (line 8); client gets 2 x 10 B, acks (2nd segment); server gets 4 B
     4     4 B |   ->| ack     # stall 1, 2 of 2 ms; client gets 2 x 10 B, acks (2nd segment)
     5     4 B |<- ->|         server acks (timer)
     6     4 B |<- ->|         server gets ack
     7     4 B |<-   |         server gets ack
     8         |   =>|         client gets ack, sends 4 B
     9         |   =>|
    10         |   =>|
    11         |     | ack     server gets 4 B, reads 8 B (line 9)
    12         |     | ack
    13         |<-   |         server acks (timer)
    14         |<-   |
    15         |<-   |
    16         |     |         client gets ack

    SUMMARY
    The client wrote 8 B (8 B delivered), and finished at 0 ms.
    The server wrote 40 B (40 B delivered), and finished at 11 ms.
    1 stall took 2 ms of the run's 17 ms (11.8%).

    stall  from ms  length  held  cause
        1        3    2 ms   4 B  client holds a small write (line 8)

    {small_write_advice}

    """
  expect_output("", text, stdout)
}

test "a cause that starts after its stall says when" with scenarios {
  text = """
    ack-delay 5
    client write 100
    client write 50
    server write 10
    server wait 3
    server write 20
    server read 150
    """
  stdout = """
    {legend}

    ms      client |wire | server      what happens
     0        50 B |<= =>|             client writes 100 B (line 2), sends 100 B, writes 50 B (line 3); server writes 10 B (line 4), sends 10 B
     1  50 B + ack |     | ack         # STALL 1, 5 ms: client holds a small write (line 3), and server holds a small write (line 6) for 3 ms from 3 ms; client gets 10 B; server gets 100 B
     2  50 B + ack |     | ack         # stall 1, 2 of 5 ms
     3  50 B + ack |     | 20 B + ack  # stall 1, 3 of 5 ms; server writes 20 B (line 6)
     4  50 B + ack |     | 20 B + ack  # stall 1, 4 of 5 ms
     5  50 B + ack |     | 20 B + ack  # stall 1, 5 of 5 ms
     6        50 B |<- ->| 20 B        client acks (timer); server acks (timer)
     7             |<= =>|             client gets ack, sends 50 B; server gets ack, sends 20 B
     8         ack |     | ack         client gets 20 B; server gets 50 B, reads 150 B (line 7)
     9         ack |     | ack
    10         ack |     | ack
    11         ack |     | ack
    12         ack |     | ack
    13             |<- ->|             client acks (timer); server acks (timer)
    14             |     |             client gets ack; server gets ack

    SUMMARY
    The client wrote 150 B (150 B delivered), and finished at 0 ms.
    The server wrote 30 B (30 B delivered), and finished at 8 ms.
    1 stall took 5 ms of the run's 15 ms (33.3%).

    stall  from ms  length        held  cause
        1        1    5 ms  50 B, 20 B  client holds a small write (line 3), and server holds a small write (line 6) for 3 ms from 3 ms

    {small_write_advice}

    """
  expect_output("", text, stdout)
}

test "a cause that ends before its stall says when" with scenarios {
  text = """
    latency 3
    client ack-delay 4
    server ack-delay 2
    client write 100
    client write 50
    server wait 2
    server write 10
    server write 20
    """
  stdout = """
    {legend}

    ms      client |wire | server      what happens
     0        50 B |   =>|             client writes 100 B (line 4), sends 100 B, writes 50 B (line 5)
     1        50 B |   =>|
     2        50 B |<= =>| 20 B        server writes 10 B (line 7), sends 10 B, writes 20 B (line 8)
     3        50 B |<=   | 20 B + ack  # STALL 1, 5 ms: client holds a small write (line 5) for 2 ms from 3 ms, and server holds a small write (line 8) for 3 ms from 5 ms; server gets 100 B
     4        50 B |<=   | 20 B + ack  # stall 1, 2 of 5 ms
     5  50 B + ack |<-   | 20 B        # stall 1, 3 of 5 ms; client gets 10 B; server acks (timer)
     6  50 B + ack |<-   | 20 B        # stall 1, 4 of 5 ms
     7  50 B + ack |<-   | 20 B        # stall 1, 5 of 5 ms
     8             |   =>| 20 B        client gets ack, sends 50 B, acks (with the data)
     9             |   =>| 20 B
    10             |   =>| 20 B
    11             |<=   |             server gets ack, gets 50 B, sends 20 B, acks (with the data)
    12             |<=   |
    13             |<=   |
    14         ack |     |             client gets ack, gets 20 B
    15         ack |     |
    16         ack |     |
    17         ack |     |
    18             |   ->|             client acks (timer)
    19             |   ->|
    20             |   ->|
    21             |     |             server gets ack

    SUMMARY
    The client wrote 150 B (150 B delivered), and finished at 0 ms.
    The server wrote 30 B (30 B delivered), and finished at 2 ms.
    1 stall took 5 ms of the run's 22 ms (22.7%).

    stall  from ms  length        held  cause
        1        3    5 ms  50 B, 20 B  client holds a small write (line 5) for 2 ms from 3 ms, and server holds a small write (line 8) for 3 ms from 5 ms

    {small_write_advice}

    """
  expect_output("", text, stdout)
}

test "a run with no stall says how long each side held bytes" with scenarios {
  text = """
    segment 10
    latency 2
    ack-delay 2
    client tail send
    client write 15
    client write 15
    server read 30
    server write 25
    client read 25
    """
  stdout = """
    {legend}

    ms  client |wire | server  what happens
     0     5 B |   =>|         client writes 15 B (line 5), sends 10 B, sends 5 B, writes 15 B (line 6), sends 10 B
     1     5 B |   =>|
     2     5 B |<-   | ack     server gets 10 B, gets 5 B, acks (2nd segment), gets 10 B
     3     5 B |<-   | ack
     4         |<- =>|         client gets ack, sends 5 B; server acks (timer)
     5         |<- =>|
     6         |<=   | 5 B     client gets ack; server gets 5 B, reads 30 B (line 7), writes 25 B (line 8), sends 2 x 10 B, acks (with the data)
     7         |<=   | 5 B
     8         |   ->| 5 B     client gets ack, gets 2 x 10 B, acks (2nd segment)
     9         |   ->| 5 B
    10         |<=   |         server gets ack, sends 5 B
    11         |<=   |
    12     ack |     |         client gets 5 B, reads 25 B (line 9)
    13     ack |     |
    14         |   ->|         client acks (timer)
    15         |   ->|
    16         |     |         server gets ack

    SUMMARY
    The client wrote 30 B (30 B delivered), and finished at 12 ms.
    The server wrote 25 B (25 B delivered), and finished at 6 ms.
    No stalls in a run of 17 ms.
    The client held bytes for 4 ms, waiting on the wire. Try nagle off.
    The server held bytes for 4 ms, waiting on the wire. Try nagle off.

    """
  expect_output("", text, stdout)
}

test "a script with no steps has one row" with scenarios {
  text = "\u{feff}# settings, and no steps\r\nsegment 536\r\n\r\nclient nagle off # a comment\r\n"
  stdout = """
    {legend}

    ms  client |wire | server  what happens
     0         |     |

    SUMMARY
    The client wrote 0 B (0 B delivered), and finished at 0 ms.
    The server wrote 0 B (0 B delivered), and finished at 0 ms.
    No stalls in a run of 1 ms.

    """
  expect_output("", text, stdout)
}
