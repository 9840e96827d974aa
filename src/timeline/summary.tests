import detector { find_stalls }
import script { parse }

fn summary_for(script_lines: [Str]) -> Text {
  run = simulator.run(parse(script_lines.join("\n")))
  summary(run, find_stalls(run))
}

test "a run with no stalls" {
  expect summary_for(["client write 150", "server read 150"]) == """
    SUMMARY
    The client wrote 150 B (150 B delivered), and finished at 0 ms.
    The server wrote 0 B (0 B delivered), and finished at 1 ms.
    No stalls in a run of 203 ms.

    """
}

test "a tail that's held for a round trip is mentioned, though it's no stall" {
  expect summary_for(["latency 100", "client write 3000", "server read 3000"]).lines()[3..] == [
    "No stalls in a run of 601 ms.",
    "The client held bytes for 200 ms, waiting on the wire. Try nagle off.",
  ]
}

test "a stall of each kind" {
  script_lines = [
    "server ack-delay 40",
    "client write 100",
    "client write 50",
    "server read 150",
    "server write 1500",
    "client read 1500",
  ]
  expect summary_for(script_lines) == """
    SUMMARY
    The client wrote 150 B (150 B delivered), and finished at 246 ms.
    The server wrote 1500 B (1500 B delivered), and finished at 43 ms.
    2 stalls took 240 ms of the run's 448 ms (53.6%).

    stall  from ms  length  held  cause
        1        1   40 ms  50 B  client holds a small write (line 3)
        2       44  200 ms  40 B  server holds the tail of a write (line 5)

    {advice(:small_write)}
    {advice(:large_write)}

    """
}

test "advice is given only for the patterns that were found" {
  text = summary_for(["client write 1500"])
  expect text.contains(advice(:large_write)) and not text.contains(advice(:small_write))
}

test "a read that never ends is named" {
  expect summary_for(["client write 30", "server read 50"]).lines()[2]
    == "The server wrote 0 B (0 B delivered), and never finished: its read (line 2) is 20 B short."
}

test "a message in many small writes gets the advice to send it in one" {
  // The second full segment takes 20 B of the last write. As one write, this doesn't stall.
  text = summary_for(List.filled(31, "client write 100"))
  expect text.contains("80 B  client holds a small write (line 31)")
  expect text.contains(advice(:small_write)) and not text.contains(advice(:large_write))
  expect summary_for(["client write 3100"]).contains("No stalls")
}

type SmallSize = Int where 1 <= it <= 9

test "a script with only small writes is never told about tails" (sizes: List<SmallSize>) {
  writes = sizes.map(size => "client write {size}").join("\n")
  expect not summary_for(["segment 10", writes]).contains("tail")
}
