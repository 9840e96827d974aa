// Timelines and comparisons of scripts that have `tail send`.
import server/scenarios
import /src/main { expect_output, legend, small_write_advice }

test "with tail send, a large reply goes out whole" with scenarios {
  text = """
    segment 10
    latency 2
    ack-delay 4
    server tail send
    client write 4
    server read 4
    server write 35
    client read 35
    """
  stdout = """
    {legend}

    ms  client |wire | server  what happens
     0         |   =>|         client writes 4 B (line 5), sends 4 B
     1         |   =>|
     2         |<=   |         server gets 4 B, reads 4 B (line 6), writes 35 B (line 7), sends 3 x 10 B, acks (with the data), sends 5 B
     3         |<=   |
     4         |   ->|         client gets ack, gets 3 x 10 B, acks (2nd segment), gets 5 B, acks (2nd segment), reads 35 B (line 8)
     5         |   ->|
     6         |     |         server gets ack

    SUMMARY
    The client wrote 4 B (4 B delivered), and finished at 4 ms.
    The server wrote 35 B (35 B delivered), and finished at 2 ms.
    No stalls in a run of 7 ms.

    """
  expect_output("", text, stdout)
}

test "with tail send, a small write still stalls" with scenarios {
  text = "segment 10\nack-delay 3\ntail send\nclient write 25\nclient write 3\nserver read 28\n"
  stdout = """
    {legend}

    ms  client |wire | server  what happens
     0     3 B |   =>|         client writes 25 B (line 4), sends 2 x 10 B, sends 5 B, writes 3 B (line 5)
     1     3 B |<-   | ack     # STALL 1, 3 ms: client holds a small write (line 5); server gets 2 x 10 B, acks (2nd segment), gets 5 B
     2     3 B |     | ack     # stall 1, 2 of 3 ms; client gets ack
     3     3 B |     | ack     # stall 1, 3 of 3 ms
     4     3 B |<-   |         server acks (timer)
     5         |   =>|         client gets ack, sends 3 B
     6         |     | ack     server gets 3 B, reads 28 B (line 6)
     7         |     | ack
     8         |     | ack
     9         |<-   |         server acks (timer)
    10         |     |         client gets ack

    SUMMARY
    The client wrote 28 B (28 B delivered), and finished at 0 ms.
    The server wrote 0 B (0 B delivered), and finished at 6 ms.
    1 stall took 3 ms of the run's 11 ms (27.3%).

    stall  from ms  length  held  cause
        1        1    3 ms   3 B  client holds a small write (line 5)

    {small_write_advice}

    """
  expect_output("", text, stdout)
}

test "a small write behind a waiting tail stalls only once the tail has gone" with scenarios {
  text = """
    segment 10
    latency 2
    ack-delay 3
    tail send
    client write 3
    client write 25
    client write 2
    server read 30
    """
  stdout = """
    {legend}

    ms  client |wire | server  what happens
     0     7 B |   =>|         client writes 3 B (line 5), sends 3 B, writes 25 B (line 6), sends 2 x 10 B, writes 2 B (line 7)
     1     7 B |   =>|
     2     7 B |<-   | ack     server gets 3 B, gets 2 x 10 B, acks (2nd segment)
     3     7 B |<-   | ack
     4     2 B |   =>| ack     client gets ack, sends 5 B
     5     2 B |<- =>|         server acks (timer)
     6     2 B |<-   | ack     # STALL 1, 3 ms: client holds a small write (line 7); server gets 5 B
     7     2 B |     | ack     # stall 1, 2 of 3 ms; client gets ack
     8     2 B |     | ack     # stall 1, 3 of 3 ms
     9     2 B |<-   |         server acks (timer)
    10     2 B |<-   |
    11         |   =>|         client gets ack, sends 2 B
    12         |   =>|
    13         |     | ack     server gets 2 B, reads 30 B (line 8)
    14         |     | ack
    15         |     | ack
    16         |<-   |         server acks (timer)
    17         |<-   |
    18         |     |         client gets ack

    SUMMARY
    The client wrote 30 B (30 B delivered), and finished at 0 ms.
    The server wrote 0 B (0 B delivered), and finished at 13 ms.
    1 stall took 3 ms of the run's 19 ms (15.8%).

    stall  from ms  length  held  cause
        1        6    3 ms   2 B  client holds a small write (line 7)

    {small_write_advice}

    """
  expect_output("", text, stdout)
}

test "a comparison keeps tail send, and a joined write goes out whole" with scenarios {
  text = """
    latency 5
    tail send
    client write 1000
    client write 1000
    server read 2000
    server write 5000
    client read 5000
    """
  stdout = """
    fix              stalls  stalled    done   saves  segments
    none                  1   200 ms  220 ms    0 ms         6
    client-join           0     0 ms   10 ms  210 ms         6
    client-nodelay        0     0 ms   10 ms  210 ms         6
    server-nodelay        1   200 ms  220 ms    0 ms         6
    client-quickack       1   200 ms  220 ms    0 ms         6
    server-quickack       0     0 ms   20 ms  200 ms         6

    Best: client-join

    """
  expect_output("--compare", text, stdout)
}

test "a comparison keeps each side's own tail setting" with scenarios {
  text = """
    latency 5
    tail send
    server tail hold
    client write 2000
    server read 2000
    server write 5000
    client read 5000
    """
  stdout = """
    fix              stalls  stalled    done   saves  segments
    none                  1   200 ms  220 ms    0 ms         6
    client-nodelay        1   200 ms  220 ms    0 ms         6
    server-nodelay        0     0 ms   10 ms  210 ms         6
    client-quickack       0     0 ms   20 ms  200 ms         6
    server-quickack       1   200 ms  220 ms    0 ms         6

    Best: server-nodelay

    """
  expect_output("--compare", text, stdout)
}

test "held bytes that a large write pushes out don't stall" with scenarios {
  text = """
    latency 5
    client tail send
    client write 1460
    client write 100
    client write 1460
    server read 3020
    server write 20
    client read 20
    """
  stdout = """
    fix              stalls  stalled   done  saves  segments
    none                  0     0 ms  10 ms   0 ms         4
    client-join           0     0 ms  10 ms   0 ms         4
    client-nodelay        0     0 ms  10 ms   0 ms         4
    server-nodelay        0     0 ms  10 ms   0 ms         4
    client-quickack       0     0 ms  10 ms   0 ms         4
    server-quickack       0     0 ms  10 ms   0 ms         4

    Best: none

    """
  expect_output("--compare", text, stdout)
}

test "a small write that fills a segment stalls until it's joined" with scenarios {
  text = """
    latency 5
    client tail send
    client write 2920
    client write 1000
    client write 1000
    server read 4920
    """
  stdout = """
    fix              stalls  stalled    done   saves  segments
    none                  1   200 ms  215 ms    0 ms         4
    client-join           0     0 ms    5 ms  210 ms         4
    client-nodelay        0     0 ms    5 ms  210 ms         4
    server-nodelay        1   200 ms  215 ms    0 ms         4
    client-quickack       1   200 ms  215 ms    0 ms         4
    server-quickack       0     0 ms   15 ms  200 ms         4

    Best: client-join

    """
  expect_output("--compare", text, stdout)
}
