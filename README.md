# stalls

Finds which send pattern makes a request-and-reply protocol pause for about a fifth of a second.
That happens when the sender holds a short segment until its last one is acknowledged (Nagle's
algorithm), while the receiver holds that acknowledgment until more data comes.

You write a script of what each side sends. `stalls` simulates both ends and opens a timeline in
your pager, with one row for each millisecond, each stall marked, and a summary at the end.

    stet build
    tmp/main examples/header-then-body.txt
    tmp/main examples/large-reply.txt | tail

The first of those scripts is

    # A client sends a request's header and body in two writes, and waits for the reply.
    latency 5

    client write 100
    client write 50
    server read 150
    server write 400
    client read 400

and these are parts of its timeline. The `client` and `server` columns show what each end holds.

     ms  client |wire | server  what happens
      4    50 B |   =>|
      5    50 B |     | ack     # STALL 1, 200 ms: client holds a small write (line 5); server gets 100 B
      6    50 B |     | ack     # stall 1, 2 of 200 ms
    204    50 B |     | ack     # stall 1, 200 of 200 ms
    205    50 B |<-   |         server acks (timer)
    210         |   =>|         client gets ack, sends 50 B

    1 stall took 200 ms of the run's 426 ms (46.9%).

The pager is `$PAGER`, or else `less`, where `/STALL` and then `n` step through the stalls, `G` goes
to the summary and `q` quits. If the output isn't a terminal, it's just printed. To read the script
from standard input, name it `-`.

The exit code is 0 with or without stalls. It's 1 if a `read` waits for bytes that are never
written, 2 if the script can't be read or has a mistake, and 3 if the timeline couldn't be shown.

## Scripts
Settings come first, and then steps. Each side takes its own steps in order, from 0 ms, so it
doesn't matter how the two sides' lines are mixed. `#` starts a comment. SIDE is `client` or
`server`, and a setting that names no side is for both.

| Line | Meaning | Default |
|-|-|-|
| `segment BYTES` | The size of a full segment | 1460 |
| `latency MS` | The time from one end to the other, at least 1 | 1 |
| `[SIDE] nagle on` or `off` | Whether that side holds back its small writes | on |
| `[SIDE] ack-delay MS` | How long that side may hold an acknowledgment | 200 |
| `SIDE write BYTES` | Write a message, which takes no time | |
| `SIDE read BYTES` | Block until that many more bytes have arrived | |
| `SIDE wait MS` | Leave a gap before the next step | |

## What's simulated
A full segment is sent at once. With `nagle on`, a short one waits until all earlier data is
acknowledged. A receiver acknowledges every second segment, whenever it sends data of its own, and
otherwise when its delay runs out. Nothing is lost or reordered, and there's no limit on bandwidth
or window size.

A millisecond is stalled if a sender holds bytes, the receiver has its last segment and holds the
acknowledgment, and neither end sends anything. The time that the segment and the acknowledgment
spend on the wire isn't counted.

## What's proved
For every script that runs to its end:
- The bytes that a socket accepts are delivered once and in order, and all of them before the run
  ends.
- With `nagle on`, a sender never has more than one unacknowledged short segment.
- In every millisecond of a stall, one end holds bytes that it may not send, and the other holds
  an acknowledgment whose delay hasn't run out. No stalled millisecond of the recorded run is missed.
- Stalls never overlap, and add up to no more than the length of the run.
- Every stall has a cause, and never blames a socket that has `nagle off`.

## What's only tested
Generated scripts are compared with a plain model that moves numbered bytes one segment and one
millisecond at a time. That covers that each setting and step reaches the right socket, when things
are sent, arrive and are acknowledged, that a run ends, the line and pattern in a cause, and that
the timeline has one row for each millisecond with the right ones marked. Mistakes in a script, the
rest of the wording, the summary and the pager are tested by examples.
