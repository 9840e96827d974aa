# stalls

Finds which send pattern makes a request-and-reply protocol pause for about a fifth of a second.
That happens when the sender holds a short segment until its last one is acknowledged (Nagle's
algorithm), while the receiver holds that acknowledgment until more data comes.

You write a script of what each side sends. `stalls` simulates both ends and opens a timeline in
your pager, with one row for each millisecond, each stall marked, and a summary at the end. It can
also try the usual fixes, and say which one works.

    stet build
    tmp/main examples/header-then-body.txt
    tmp/main examples/large-reply.txt | tail
    tmp/main --compare examples/header-then-body.txt

The first of those scripts is

    # A client sends a request's header and body in two writes, and waits for the reply.
    latency 5

    client write 100
    client write 50
    server read 150
    server write 400
    client read 400

and these are parts of its timeline. The `client` and `server` columns show what each end holds.

     ms  client |wire | server  what happens
      4    50 B |   =>|
      5    50 B |     | ack     # STALL 1, 200 ms: client holds a small write (line 5); server gets 100 B
      6    50 B |     | ack     # stall 1, 2 of 200 ms
    204    50 B |     | ack     # stall 1, 200 of 200 ms
    205    50 B |<-   |         server acks (timer)
    210         |   =>|         client gets ack, sends 50 B

    1 stall took 200 ms of the run's 426 ms (46.9%).

The pager is `$PAGER`, or else `less`, where `/STALL` and then `n` step through the stalls, `G` goes
to the summary and `q` quits. If the output isn't a terminal, it's just printed. To read the script
from standard input, name it `-`.

The exit code is 0 with or without stalls. It's 1 if a `read` waits for bytes that are never
written, 2 if the script can't be read or has a mistake, and 3 if the timeline couldn't be shown.

## Scripts
Settings come first, and then steps. Each side takes its own steps in order, from 0 ms, so it
doesn't matter how the two sides' lines are mixed. `#` starts a comment. SIDE is `client` or
`server`, and a setting that names no side is for both.

| Line | Meaning | Default |
|-|-|-|
| `segment BYTES` | The size of a full segment | 1460 |
| `latency MS` | The time from one end to the other, at least 1 | 1 |
| `[SIDE] nagle on` or `off` | Whether that side holds back its small writes | on |
| `[SIDE] tail hold` or `send` | Whether that side holds back the [tail of a large write](#large-writes) too | hold |
| `[SIDE] ack-delay MS` | How long that side may hold an acknowledgment | 200 |
| `SIDE write BYTES` | Write a message, which takes no time | |
| `SIDE read BYTES` | Block until that many more bytes have arrived | |
| `SIDE wait MS` | Leave a gap before the next step | |

### Large writes
A write's tail is what's left after its full segments. With `tail hold`, it's held back like a small
write. With `tail send`, a write of a segment or more goes out whole: its tail leaves as one short
segment, right behind the full ones. Bytes that were already held go first, and fill the first
segment. Writes shorter than a segment are still held back, even if part of one has filled a
segment, so their stalls still show. With `nagle off`, the setting makes no difference.

There's one exception, since a sender with `nagle on` never has two short segments unacknowledged.
If an earlier one still is, as with two writes of 2000 B in a row, the tail waits for that
acknowledgment. The write's full segments draw it, so the wait is at most a round trip, and isn't a
stall.

`--fix` and `--compare` keep the setting in every run, and a joined write counts as one write.

## Fixes
`--fix LIST` runs the script as if you had edited it. LIST has commas between its fixes, in any
order, and a repeat or a fix that changes nothing is harmless. Line numbers are still your script's.

    tmp/main --fix client-join,server-nodelay examples/header-then-body.txt

| Fixes | What each does to its side |
|-|-|
| `client-join`, `server-join` | Turns each run of writes, with no read or wait of its own between them, into one write on the first one's line |
| `client-nodelay`, `server-nodelay` | `nagle off`, whatever the script says |
| `client-quickack`, `server-quickack` | `ack-delay 0`, whatever the script says |

`none` is taken too, alone or in a list, and changes nothing, so whatever `--compare` names as best
can be passed on. An unknown or empty name exits with 2, and so does a joined write that doesn't fit
in 63 bits.

## Comparing the fixes
`--compare` tries the fixes for you, and prints a table instead of the timeline, with no pager. For
examples/header-then-body.txt, that's

    fix              stalls  stalled    done   saves  segments
    none                  1   200 ms  220 ms    0 ms         3
    client-join           0     0 ms   10 ms  210 ms         2
    client-nodelay        0     0 ms   10 ms  210 ms         3
    server-nodelay        1   200 ms  220 ms    0 ms         3
    client-quickack       1   200 ms  220 ms    0 ms         3
    server-quickack       0     0 ms   20 ms  200 ms         3

    Best: client-join

`none` is the script as written. Each fix follows alone, unless it changes nothing in the script.

| Column | Meaning |
|-|-|
| `stalls`, `stalled` | How many stalls the run has, and their total length |
| `done` | The last millisecond in which a side finishes or data arrives. Acknowledgments don't count |
| `saves` | How much earlier that is than in `none`. It's 0 if the stall delayed nobody, and may be negative |
| `segments` | How many segments with data the two sides send |

The best is the smallest set of the listed fixes that leaves no stall, so it's `none` if there was no
stall. Ties go to the earliest `done`, then the fewest segments, then the order of the rows, by a
pair's first fix and then its second. If it takes two fixes, the pair gets a last row, named as
`--fix` takes it.

The best needn't be the quickest. If any row has an earlier `done`, a line above `Best:` names the
row with the earliest, or the first of those that tie, even if that row has stalls:

    Quickest: client-nodelay, 200 ms sooner than the best

If you control only one end, add `--side client` or `--side server`. Then only that side's fixes are
listed and chosen from, though both sides' stalls still count.

If a `read` never ends, there's no table, and the exit code is 1. It's 3 if the table can't be
written. It's 2 for an unknown side, `--side` without `--compare`, `--fix` with `--compare`, or a
tried run or a figure that doesn't fit in 63 bits.

## What's simulated
A full segment is sent at once. With `nagle on`, a short one waits until all earlier data is
acknowledged, unless it's a tail under `tail send`. A receiver acknowledges every second segment,
whenever it sends data of its own, and otherwise when its delay runs out. Nothing is lost or
reordered, and there's no limit on bandwidth or window size.

A side is stuck in a millisecond if, at its end, it holds bytes, and the other has its last segment
and holds the acknowledgment that they wait for. Other acknowledgments don't matter. A stall is an
unbroken run of milliseconds in which either side is stuck, so the time that the segment and the
acknowledgment spend on the wire isn't counted.

Each side that's stuck during a stall has one cause, the client's first. A cause that starts after
its stall, or ends before it, says when it holds, in the stall's first row and in the summary:

    server holds a small write (line 5) for 51 ms from 150 ms

A pause that's no stall can still be long, as when a tail waits for a round trip on a slow link. So
if a run has no stall, the summary has a line for each side that held bytes, the client first. Its
figure is the number of rows that show that side holding them:

    The client held bytes for 200 ms, waiting on the wire. Try nagle off.

A real stack may differ in two ways:
- Linux may not hold the tail of one large write, since it waits only for earlier *short* segments.
  So a stall like the one in examples/large-reply.txt may not happen there. To simulate that, add
  [`tail send`](#large-writes) to the script. But even then, a small write behind only full
  segments is held here, where Linux may send it. So writes of 1460 B and then 100 B stall here,
  and may not there.
- Some stacks count only full segments toward an acknowledgment. Writes of 100 B and then 1500 B
  would stall there, and get "No stalls" here.

## What's proved
The proofs start from the settings and steps that were read from the script, and stop at the
recorded run, its stalls, which rows are drawn and marked, and a comparison's figures and best. They
hold whenever the simulation succeeds. For a fixed run, "the script" is the edited one. A large write
is one of a segment or more.

The run's timing is only tested: how long segments, acknowledgments and waits take, and what makes a
receiver acknowledge before its delay runs out. So the stalls and figures are proved right for the
run that was recorded, but it isn't proved that each thing in that run happens when it should.

Of the run:
- Each direction is set up with the script's segment size and latency, its sender's `nagle` and
  `tail`, and its receiver's `ack-delay`.
- The recorded writes are the script's, with their lines and sizes, in order. A side stops early
  only at a `read` that needs more than its peer wrote, and that line and shortfall are right.
- The recorded sends cover the written bytes with no gap and no repeat, and the peer's recorded
  arrivals are those same sends, in order. All of them arrive before the run ends.
- In every millisecond, the counts of bytes written, sent and delivered move by just what the events
  say. An acknowledgment is sent or received just when an event says so, and its delay is counted
  from the latest arrival.
- Data never arrives in the millisecond that it's sent in, and an end that sends data doesn't end
  that millisecond holding an acknowledgment.
- With `nagle on`, a sender never ends a millisecond with two short segments unacknowledged, even
  with `tail send`.
- With `nagle on`, a short segment waits until all earlier data is acknowledged. The only exception
  is a large write's tail under `tail send`.
- With `tail send`, part of a large write is left held only while one of the sender's short segments
  is unacknowledged.

Of the stalls:
- A millisecond is in a stall exactly when a side is stuck in it: that side holds bytes that it may
  not send, all that it did send has arrived, and the other holds an acknowledgment whose delay
  hasn't run out. A side whose first held byte is from a large write under `tail send` doesn't count
  as stuck. It's only tested that this exception hides no real stall.
- No data is sent in a stall.
- Stalls never overlap, and add up to no more than the length of the run.
- Every stall has a cause, and never blames a socket that has `nagle off`, or the tail of one that
  has `tail send`. A sender that's stuck at any time during the stall has exactly one, and the
  client's comes first.
- A cause's sender is stuck throughout the cause's own time, and at no other time in that stall.
  Throughout it, the cause's line is the write with the first held byte, and it's called a small
  write just if that write is shorter than a segment. Its amount is what's held in its last
  millisecond. Putting that time into words, or leaving it out, is only tested.
- Finding the stalls never panics.

Of the timeline, one row is drawn for each millisecond, in order. A row gets the mark of the stall
that it's in, and otherwise gets none. Turning that into text is only tested.

Of the fixes:
- Each makes just its own edit to its own side. A join leaves no two writes in a row, and each
  joined write is on its first one's line.
- None changes a side's reads and waits, or how many bytes it writes before, between or after them.
- Applying them fails only if a side's total bytes don't fit in 63 bits.

Of a comparison, whenever one is made:
- It has a row for the script as written, then one for each listed fix, in order, and then one for
  the best if that's a pair. A fix is listed just if it changes the script and `--side` allows it.
- A row's `stalls`, `stalled`, `done` and `segments` are those of the run that its fixes give.
- The best is made of listed fixes, and its run has no stall and leaves no side stuck. No smaller
  set of them does that, and none of the same size does it with an earlier `done`, or as early with
  fewer segments.

The simulation can't loop forever, though the only bound that's proved is the 63-bit clock.

## What's checked as it runs
The simulator panics if an end leaves something undone that was due, or if the run ends at a step
that isn't a `read`. A comparison panics if no set of up to two fixes ends the stalls, since it isn't
proved that one always does. Arithmetic and indexes that aren't proved safe are checked too.

## What's only tested
Generated scripts are compared with a plain model that moves numbered bytes one segment and one
millisecond at a time. That covers:
- reading a script's text into its settings, steps and line numbers;
- the run's timing, including when a read ends;
- that a tail which waits under `tail send` never waits for an acknowledgment that's held, and which
  small writes go with it;
- that a run succeeds, and ends when it should;
- the whole text of every row: what each end holds, the wire, the mark and the events;
- every figure and cause in the summary, including how long each side held bytes, and which advice
  it gives;
- the exit code and the message for a read that never ends;
- reading the options, and the timeline and summary that `--fix` gives;
- that a comparison succeeds, its last tie-break by the order of fixes, and its whole text,
  including `saves` and the quickest row.

Those scripts have small numbers. Large ones, the 63-bit limits, defaults, mistakes in a script or in
the options, the rest of the wording and the pager are tested by examples. Nothing is compared with
a real TCP stack.
