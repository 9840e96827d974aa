import detector { find_stalls }
import script { parse }

fn table_for(script_lines: [Str]) -> Text {
  run = simulator.run(parse(script_lines.join("\n")))
  var lines = List<Text>()
  draw_rows(run, find_stalls(run), line => lines.push(line))
  lines.join("\n")
}

test "a request in two writes, and its reply" {
  script_lines = [
    "latency 2",
    "ack-delay 3",
    "client write 100",
    "client write 50",
    "server read 150",
    "server write 400",
  ]
  expect table_for(script_lines) == """
    ms  client |wire | server  what happens
     0    50 B |   =>|         client writes 100 B (line 3), sends 100 B, writes 50 B (line 4)
     1    50 B |   =>|
     2    50 B |     | ack     # STALL 1, 3 ms: client holds a small write (line 4); server gets 100 B
     3    50 B |     | ack     # stall 1, 2 of 3 ms
     4    50 B |     | ack     # stall 1, 3 of 3 ms
     5    50 B |<-   |         server acks (timer)
     6    50 B |<-   |
     7         |   =>|         client gets ack, sends 50 B
     8         |   =>|
     9         |<=   |         server gets 50 B, reads 150 B (line 5), writes 400 B (line 6), sends 400 B, acks (with the data)
    10         |<=   |
    11     ack |     |         client gets ack, gets 400 B
    12     ack |     |
    13     ack |     |
    14         |   ->|         client acks (timer)
    15         |   ->|
    16         |     |         server gets ack
    """
}

test "both ends stuck on the tails of large writes" {
  rows = table_for(["segment 10", "ack-delay 3", "client write 35", "server write 12"]).lines()
  expect rows[..5].join("\n") == """
    ms     client |wire | server     what happens
     0        5 B |<= =>| 2 B        client writes 35 B (line 3), sends 3 x 10 B; server writes 12 B (line 4), sends 10 B
     1  5 B + ack |<-   | 2 B + ack  # STALL 1, 3 ms: client holds the tail of a write (line 3), and server holds the tail of a write (line 4); client gets 10 B; server gets 3 x 10 B, acks (2nd segment)
     2  5 B + ack |     | 2 B + ack  # stall 1, 2 of 3 ms; client gets ack
     3  5 B + ack |     | 2 B + ack  # stall 1, 3 of 3 ms
    """
}

test "the time column is just wide enough for the last millisecond" {
  (wait, first_row) = each((99, " 0         |     |"), (100, "  0         |     |"))
  expect table_for(["client wait {wait}"]).lines()[1] == first_row
}
