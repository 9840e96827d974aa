# Notes

## Rules that must always hold
1. Every byte that either side writes is delivered exactly once and in order.
2. A millisecond is in a stall exactly when a side is stuck in it. A side is stuck if, at the end of
   the millisecond, it holds bytes, and the other has its last segment and holds the acknowledgment
   that they wait for. Other acknowledgments don't matter. In a stall, neither end may send what it
   holds, and no data is sent.
3. While small writes are held back, a sender never has more than one unacknowledged short segment
   in flight. A short segment waits until all earlier data is acknowledged, as in RFC 896, except
   that a large write's tail under `tail send` waits only for an earlier short segment. Such a tail
   is never stuck, since its write's full segments draw that acknowledgment.
4. Stalls never overlap, and add up to no more than the length of the run.
5. Each side that's stuck during a stall has one cause, the client's first. A cause is true for
   exactly the time that it gives, or its whole stall if it gives none.
6. The timeline has one row for each millisecond, and marks just the rows that are in a stall.
7. A fix never changes how many bytes a side writes between its reads and waits, and the other rules
   hold for a fixed run.
8. Each row of the comparison has the figures of the timeline that its fixes give.
9. Running what `--compare` names as best leaves no side stuck, and no smaller set of the listed
   fixes does that.

## Other rules

### Scripts
- A line ends with LF or CR LF. Any other line break inside it, such as a lone CR, is a mistake even
  in a comment, since what follows it would look like a step.
- If a setting is given twice, the later line wins. So `nagle on` undoes an earlier
  `client nagle off`.

### The run
- Within a millisecond, an end takes what has arrived, sends what that releases, takes its steps,
  and only then looks at its acknowledgment timer. So even with `ack-delay 0`, an immediate reply
  carries the acknowledgment.
- The socket sends after each write, so two writes in one millisecond aren't joined unless they're
  held.
- When a tail that waited under `tail send` is released, small writes that queued behind it go with
  it only if all earlier data is acknowledged. If they fill its segment before then, that goes at
  once, like any full one.
- A run lasts until its last acknowledgment arrives, which may be well after both sides finish. Its
  length counts its rows, including the one for 0 ms, so a script with no steps lasts 1 ms. The
  summary's percentage is of that length.

### Causes and errors
- A cause names the write with the first held byte. A small write is called that even if part of it
  has gone, so only a large write has a "tail".
- The summary's `held` is the amount in the cause's last millisecond, and includes later writes that
  queued behind it.
- If both sides wait for bytes that never come, the error names the client's read, and the summary
  has both.

### Options
- If `--fix` is given twice, both lists count. If `--side` is, the later one wins.
- Even `wait 0` ends a run of writes that `join` would join. The other side's lines don't.
- `--compare` tries the script as written first, so a read that never ends is reported before any
  fix is tried. It tries pairs only if every row so far has a stall, and then tries them all. A run
  or a figure that's too large exits with 2 even if its pair wouldn't have been shown.
