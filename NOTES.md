# Notes

## Open questions about the spec
- **What does a held tail wait for?** SPEC.md says "until its last segment is acknowledged", so a
  short segment waits for all earlier data, as in RFC 896. Linux waits only for earlier *short*
  segments, so there the tail of one large write wouldn't stall as it does here. A Linux user
  could be sent after a pause that they don't have, such as the one in examples/large-reply.txt.
- **How much is "more data"?** Taken to be a second segment of any size. Some stacks count only
  full segments. Writes of 100 B and then 1500 B would stall there, and get "No stalls" here.
- **What if both directions are stuck at once?** Stalls may not overlap, so that's one stall with
  two causes. Both are named from its first row, even if one of those writes is made much later. The
  alternative is to give each cause its own start.
- **What if an end sends some other acknowledgment while a tail is stuck?** It was allowed to send
  in that millisecond, so the millisecond isn't stalled. The stall then starts one later, or is
  split. With `latency 50` and a peer that streams small writes, one pause of 200 ms can be listed
  as 25 stalls that total 176 ms. Joining them would count milliseconds in which an end did send.
- **What is the run's length?** It lasts until the last acknowledgment arrives, which may be well
  after both sides finish. So examples/header-then-body.txt is 46.9% stalled, though the stall is
  200 of the 220 ms that its client waits. The alternative is to stop at the last step or delivery.

## Rules that must always hold
1. Every byte that either side writes is delivered exactly once and in order.
2. A stall is reported only while both ends hold data or an acknowledgment, and neither is allowed
   to send.
3. No stall is missed: if one end holds a tail, the other holds the acknowledgment that it waits
   for, and nothing is sent, that millisecond is in a stall.
4. While small writes are held back, a sender never has more than one unacknowledged short segment
   in flight.
5. Stalls never overlap, and add up to no more than the length of the run.
6. The timeline has one row for each millisecond, and marks just the rows that are in a stall.

## Other rules
- Within a millisecond, an end takes what has arrived, sends what that releases, takes its steps,
  and only then looks at its acknowledgment timer. So even with `ack-delay 0`, an immediate reply
  carries the acknowledgment.
- The socket sends after each write, so two writes in one millisecond aren't joined unless they're
  held.
- A run's length counts its rows, including the one for 0 ms, so a script with no steps lasts 1 ms.
- A line ends with LF or CR LF. Any other line break inside it, such as a lone CR, is a mistake even
  in a comment, since what follows it would look like a step.
- If a setting is given twice, the later line wins. So `nagle on` undoes an earlier
  `client nagle off`.
- If both sides wait for bytes that never come, the error names the client's read, and the summary
  has both.
- A cause names the write with the first held byte. The summary's `held` is the amount at the
  stall's end, and includes later writes that queued behind it. A write that's shorter than a
  segment is "a small write" even if part of it has gone, so only a larger one has a "tail".
- A number, a side's total bytes and the run's length each have to fit in 63 bits, or the program
  exits with 2. There's no other limit.
