# Notes

## Open questions about the spec
- **What does a held tail wait for?** SPEC.md says "until its last segment is acknowledged", so a
  short segment waits for all earlier data, as in RFC 896. Linux waits only for earlier *short*
  segments, so there the tail of one large write wouldn't stall as it does here.
- **How much is "more data"?** Taken to be a second segment of any size. Some stacks count only
  full segments.
- **What if both directions are stuck at once?** Stalls may not overlap, so that's one stall with
  two causes.
- **What if an end sends some other acknowledgment while a tail is stuck?** It was allowed to send
  in that millisecond, so the millisecond isn't stalled. The stall then starts one later, or is
  reported as two.

## Rules that must always hold
1. Every byte that either side writes is delivered exactly once and in order.
2. A stall is reported only while both ends hold data or an acknowledgment, and neither is allowed
   to send.
3. No stall is missed: if one end holds a tail, the other holds the acknowledgment that it waits
   for, and nothing is sent, that millisecond is in a stall.
4. While small writes are held back, a sender never has more than one unacknowledged short segment
   in flight.
5. Stalls never overlap, and add up to no more than the length of the run.
6. The timeline has one row for each millisecond, and marks just the rows that are in a stall.
