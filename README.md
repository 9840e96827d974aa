# stalls

`stalls` finds which send pattern makes a request-and-reply protocol pause for about a fifth of a
second, and which fix ends the pause. You write a short script of what each side sends. The program
simulates both ends, and shows a timeline with one row for each millisecond.

Such a pause comes from two ends that wait for each other. The sender holds a short segment until
its last one is acknowledged (Nagle's algorithm), while the receiver holds that acknowledgment until
more data comes or its timer runs out. The sender is then **stuck**, and a **stall** is an unbroken
stretch of time in which either side is stuck.

## From a script to its fix
Run `stet build`, which writes the program to tmp/main. Then write a script, or start with this one.

    $ cat examples/header-then-body.txt
    # A client sends a request's header and body in two writes, and waits for the reply.
    latency 5

    client write 100
    client write 50
    server read 150
    server write 400
    client read 400

**Find the stall.** `tmp/main examples/header-then-body.txt` opens the timeline in your pager.
These are its first rows, whose `client` and `server` columns show what each end holds.

    $ tmp/main examples/header-then-body.txt | head -n 11
    A row shows what each end holds, and what's on the wire, after one millisecond.
    => is data, and -> is an acknowledgment (ack). Search for STALL to find stalls.

     ms  client |wire | server  what happens
      0    50 B |   =>|         client writes 100 B (line 4), sends 100 B, writes 50 B (line 5)
      1    50 B |   =>|
      2    50 B |   =>|
      3    50 B |   =>|
      4    50 B |   =>|
      5    50 B |     | ack     # STALL 1, 200 ms: client holds a small write (line 5); server gets 100 B
      6    50 B |     | ack     # stall 1, 2 of 200 ms

The header has arrived, but the server holds its acknowledgment, so the client holds the body. The
summary at the end lists each stall with its cause.

    $ tmp/main examples/header-then-body.txt | tail -n 10
    SUMMARY
    The client wrote 150 B (150 B delivered), and finished at 220 ms.
    The server wrote 400 B (400 B delivered), and finished at 215 ms.
    1 stall took 200 ms of the run's 426 ms (46.9%).

    stall  from ms  length  held  cause
        1        5  200 ms  50 B  client holds a small write (line 5)

    A small write is held until the data before it is acknowledged. Send each
    message in one write, or turn nagle off for the sender (TCP_NODELAY).

**Compare the fixes.** `--compare` tries the usual ones, and names the best.

    $ tmp/main --compare examples/header-then-body.txt
    fix              stalls  stalled    done   saves  segments
    none                  1   200 ms  220 ms    0 ms         3
    client-join           0     0 ms   10 ms  210 ms         2
    client-nodelay        0     0 ms   10 ms  210 ms         3
    server-nodelay        1   200 ms  220 ms    0 ms         3
    client-quickack       1   200 ms  220 ms    0 ms         3
    server-quickack       0     0 ms   20 ms  200 ms         3

    Best: client-join

**Try the best.** `--fix` shows the timeline that a fix gives. Here the client sends its header and
body in one write, and the stall is gone.

    $ tmp/main --fix client-join examples/header-then-body.txt | tail -n 4
    SUMMARY
    The client wrote 150 B (150 B delivered), and finished at 10 ms.
    The server wrote 400 B (400 B delivered), and finished at 5 ms.
    No stalls in a run of 216 ms.

For the other kind of stall, on the tail of a large write, try examples/large-reply.txt. Before you
rely on an answer, read [how a real stack may differ](#how-a-real-stack-may-differ).

## Scripts
The command takes the name of a script's file, or `-` to read it from standard input.

Settings come first, and then steps. Each side takes its own steps in order, from 0 ms, so it
doesn't matter how the two sides' lines are mixed. `#` starts a comment. SIDE is `client` or
`server`, and a setting that names no side is for both.

| Line | Meaning | Default |
|-|-|-|
| `segment BYTES` | The size of a full segment | 1460 |
| `latency MS` | The time from one end to the other, at least 1 | 1 |
| `[SIDE] nagle on` or `off` | Whether that side holds back its small writes | on |
| `[SIDE] tail hold` or `send` | Whether that side holds back the [tail of a large write](#large-writes) too | hold |
| `[SIDE] ack-delay MS` | How long that side may hold an acknowledgment | 200 |
| `SIDE write BYTES` | Write a message, which takes no time | |
| `SIDE read BYTES` | Block until that many more bytes have arrived | |
| `SIDE wait MS` | Leave a gap before the next step | |

### Large writes
A large write is one of a segment or more, and its tail is what's left after its full segments. Any
other write is a small write.

With `tail hold`, a tail is held back like a small write. With `tail send`, it leaves as one short
segment, right behind the full ones. Bytes that were already held go first, and fill the first
segment. Small writes are still held back, even if part of one has filled a segment, so their stalls
still show. With `nagle off`, the setting makes no difference.

`tail send` has one exception, since with `nagle on` two short segments are never unacknowledged.
If an earlier one still is, as with two writes of 2000 B in a row, the tail waits for that
acknowledgment. The write's full segments draw it, so the wait is at most a round trip, and isn't a
stall.

`--fix` and `--compare` keep the setting in every run, and a joined write counts as one write.

## Reading the timeline
The pager is `$PAGER`, or else `less`, where `/STALL` and then `n` step through the stalls, `G` goes
to the summary and `q` quits. If the output isn't a terminal, it's just printed.

A side is stuck in a millisecond if, at its end, it holds bytes, and the other has its last segment
and holds the acknowledgment that they wait for. Other acknowledgments don't matter. A stall is an
unbroken run of milliseconds in which either side is stuck, so the time that the segment and the
acknowledgment spend on the wire isn't counted.

Each side that's stuck during a stall has one cause, the client's first. A cause that starts after
its stall, or ends before it, says when it holds, in the stall's first row and in the summary:

    server holds a small write (line 5) for 51 ms from 150 ms

A pause that's no stall can still be long, as when a tail waits for a round trip on a slow link. So
if a run has no stall, the summary has a line for each side that held bytes, the client first. Its
figure is the number of rows that show that side holding them:

    The client held bytes for 200 ms, waiting on the wire. Try nagle off.

## Fixes
`--fix LIST` runs the script as if you had edited it. LIST has commas between its fixes, in any
order, as in `--fix client-join,server-nodelay`. A repeat or a fix that changes nothing is harmless.
Line numbers are still your script's.

| Fixes | What each does to its side |
|-|-|
| `client-join`, `server-join` | Turns each run of writes, with no read or wait of its own between them, into one write on the first one's line |
| `client-nodelay`, `server-nodelay` | `nagle off`, whatever the script says |
| `client-quickack`, `server-quickack` | `ack-delay 0`, whatever the script says |

`none` is taken too, alone or in a list, and changes nothing, so whatever `--compare` names as best
can be passed on.

## Comparing the fixes
`--compare` prints a table instead of the timeline, with no pager. Its first row, `none`, is the
script as written. Each fix follows alone, unless it changes nothing in the script.

| Column | Meaning |
|-|-|
| `stalls`, `stalled` | How many stalls the run has, and their total length |
| `done` | The last millisecond in which a side finishes or data arrives. Acknowledgments don't count |
| `saves` | How much earlier that is than in `none`. It's 0 if the stall delayed nobody, and may be negative |
| `segments` | How many segments with data the two sides send |

The best is the smallest set of the listed fixes that leaves no stall, so it's `none` if there was no
stall. Ties go to the earliest `done`, then the fewest segments, then the order of the rows, by a
pair's first fix and then its second. If it takes two fixes, the pair gets a last row, named as
`--fix` takes it.

The best needn't be the quickest. If any row has an earlier `done`, a line above `Best:` names the
row with the earliest, or the first of those that tie, even if that row has stalls:

    Quickest: client-nodelay, 200 ms sooner than the best

If you control only one end, add `--side client` or `--side server`. Then only that side's fixes are
listed and chosen from, though both sides' stalls still count.

## Exit codes
| Code | Meaning |
|-|-|
| 0 | The timeline or the table was shown, with or without stalls. |
| 1 | A `read` waits for bytes that are never written. The timeline is still shown, but a table isn't. |
| 2 | The script can't be read or has a mistake, an option is wrong, or a number is too large. |
| 3 | The timeline couldn't be shown, or the table couldn't be written, even if its reader just went away. |
| 141 | The timeline went to a pipe whose reader has gone away, as with `head`. |

These options are wrong: an unknown or empty name in `--fix`, an unknown side, `--side` without
`--compare`, and `--fix` with `--compare`, even `--fix none`.

A number is too large if it doesn't fit in 63 bits. That goes for each number in the script, a
side's total bytes, a joined write, the length of any run that's tried, and a comparison's count of
segments.

## What's simulated
A full segment is sent at once. With `nagle on`, a short one waits until all earlier data is
acknowledged, unless it's a tail under `tail send`. A receiver acknowledges every second segment of
any size, whenever it sends data of its own, and otherwise when its delay runs out. Nothing is lost
or reordered, and there's no limit on bandwidth or window size.

### How a real stack may differ
- Linux may not hold the tail of one large write, since it waits only for earlier *short* segments.
  So a stall like the one in examples/large-reply.txt may not happen there. To simulate that, add
  [`tail send`](#large-writes) to the script. But even then, a small write behind only full
  segments is held here, where Linux may send it. So writes of 1460 B and then 100 B stall here,
  and may not there.
- Some stacks count only full segments toward an acknowledgment. Writes of 100 B and then 1500 B
  would stall there, and get "No stalls" here.

## What's proved, and what's only tested
In short, it's proved that the simulation delivers every byte once and in order, that the stalls it
finds are just the times when a side is stuck, and that the best fix leaves no stall. It's only
tested that a script is read correctly, that each thing in a run happens at the right time, and that
the answers are put into the right words. Nothing is compared with a real TCP stack.

**These are proved,** for every run and comparison that succeeds, with or without fixes:
- A run has the script's settings and makes its writes. A side stops early only at a `read` that
  needs more than the other side wrote.
- Every byte that's written is delivered exactly once and in order.
- With `nagle on`, a sender never ends a millisecond with two short segments unacknowledged. It
  sends one only when all earlier data is acknowledged, unless it's a tail under `tail send`.
- A millisecond is in a stall exactly when a side is stuck in it, and no data is sent in a stall.
  A tail under `tail send` never counts as stuck.
- Stalls never overlap, and add up to no more than the length of the run.
- Each side that's stuck in a stall has one cause, with the right write, time and amount.
- The timeline has one row for each millisecond, and marks just the rows that are in a stall.
- A fix makes just its own edit, and never changes how many bytes a side writes between its reads
  and waits.
- A comparison lists the right fixes, and each row's `stalls`, `stalled`, `done` and `segments` are
  those of its run. The best leaves no stall. No smaller set of the listed fixes does that, and none
  of the same size does it sooner, or as soon with fewer segments.

`stet prove --list-claims` prints the exact claims, and the smaller ones that these rest on.

**These are checked on every run,** and the program panics if one fails: that an end does all that's
due, that only a `read` blocks forever, that two fixes are enough to end all stalls, and any
arithmetic or index that isn't proved safe.

**The rest is only tested.** Generated scripts with small numbers are compared with a plain model,
which moves numbered bytes one millisecond at a time. That covers:
- reading the script and the options, and that a run or a comparison succeeds when it should;
- how long segments, acknowledgments and waits take, and what makes a receiver acknowledge early;
- that a tail which waits under `tail send` hides no real stall, and which small writes go with it;
- the text of the rows, the summary and the table, including `saves`, the quickest row and the last
  tie-break, and the error for a read that never ends.

Large numbers, defaults, mistakes, the rest of the wording and the pager are tested by examples.
