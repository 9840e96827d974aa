# Notes

## Open questions about the spec
None.

## Rules that must always hold
1. Every byte that either side writes is delivered exactly once and in order.
2. A millisecond is in a stall exactly when a side is stuck in it. A side is stuck if, at the end of
   the millisecond, it holds bytes, and the other has its last segment and holds the acknowledgment
   that they wait for. Other acknowledgments don't matter, and a tail under `tail send` is never
   stuck.
3. In a stall, neither end may send what it holds, and no data is sent.
4. While small writes are held back, a sender never has more than one unacknowledged short segment
   in flight. That holds with `tail send` too, so a tail that would be a second one waits until the
   first is acknowledged.
5. Stalls never overlap, and add up to no more than the length of the run.
6. The timeline has one row for each millisecond, and marks just the rows that are in a stall.
7. Running what `--compare` names as best leaves no side stuck, and no smaller set of the listed
   fixes does that.
8. Each row of the comparison has the figures of the timeline that its fixes give.
9. A fix never changes how many bytes a side writes between its reads and waits, and the other rules
   hold for a fixed run.
10. Each side that's stuck during a stall has one cause, the client's first. A cause is true for
    exactly the time that it gives, or its whole stall if it gives none.

## Other rules
- With `tail hold`, a held tail waits until all earlier data is acknowledged, as in RFC 896, and not
  just earlier short segments. So does a small write, with either setting.
- With `tail send`, the tail of a write of a segment or more waits only for an earlier short
  segment. That's never a stall, since the write's full segments draw the acknowledgment.
- When such a tail is released, small writes that queued behind it go with it only if all earlier
  data is acknowledged. If they fill its segment before then, that goes at once, like any full one.
- A second segment of any size draws an acknowledgment.
- A run lasts until its last acknowledgment arrives, which may be well after both sides finish. The
  summary's percentage is of that length.
- Within a millisecond, an end takes what has arrived, sends what that releases, takes its steps,
  and only then looks at its acknowledgment timer. So even with `ack-delay 0`, an immediate reply
  carries the acknowledgment.
- The socket sends after each write, so two writes in one millisecond aren't joined unless they're
  held.
- A run's length counts its rows, including the one for 0 ms, so a script with no steps lasts 1 ms.
- A line ends with LF or CR LF. Any other line break inside it, such as a lone CR, is a mistake even
  in a comment, since what follows it would look like a step.
- If a setting is given twice, the later line wins. So `nagle on` undoes an earlier
  `client nagle off`.
- If both sides wait for bytes that never come, the error names the client's read, and the summary
  has both.
- A cause names the write with the first held byte. The summary's `held` is the amount in the
  cause's last millisecond, and includes later writes that queued behind it. A write that's shorter
  than a segment is "a small write" even if part of it has gone, so only a larger one has a "tail".
- A number, a side's total bytes, the run's length, a joined write and a comparison's count of
  segments each have to fit in 63 bits, or the program exits with 2. There's no other limit.
- `--compare` tries the script as written first, so a read that never ends is reported before any
  fix is tried. It tries pairs only if every row so far has a stall, and then tries them all. A run
  or a figure that's too large exits with 2 even if its pair wouldn't have been shown.
- Even `wait 0` ends a run of writes that `join` would join. The other side's lines don't.
- `--fix` takes `none` as a name that changes nothing, so it doesn't undo the rest of its list. It's
  still refused with `--compare`.
- If `--fix` is given twice, both lists count. If `--side` is, the later one wins.
- A table whose reader has gone away can't be written, so that exits with 3. A timeline's exits
  with 141.
