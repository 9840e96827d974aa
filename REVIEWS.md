# Reviews

## 2027-01-07, of f88765b
No bug was found.

### For the owner to decide
README.md or NOTES.md names each of these, but each could mislead a user. In the scripts, `/`
separates lines.

1. **With `tail send`, a large write doesn't always go out whole.** The ticket says that it does,
   and SPEC.md allows only one unacknowledged short segment. The program follows SPEC.md.
   `latency 100 / tail send / client write 2000 / client write 2000 / server read 4000` finishes at
   300 ms, where the ticket's words give 100 ms. That's a pause of a fifth of a second, with
   "No stalls" and "Best: none", though the table shows that two of the fixes save 200 ms.
2. **`tail send` is only part of what README.md says of Linux.** If Linux waits only for earlier
   short segments, it wouldn't hold the 100 B in `tail send / client write 1460 / client write 100 /
   server read 1560`. The program reports a stall of 200 ms, as the ticket asks.
3. **A short segment counts toward an acknowledgment, and no setting changes that.**
   `client write 100 / client write 1500 / server read 1600` gets "No stalls" and "Best: none". On a
   stack that counts only full segments, that header and body would stall.
4. **One pause can be reported as two stalls.** In `client ack-delay 40 / client write 100 /
   client write 50 / server write 10 / server read 150`, the client holds the same 50 B throughout.
   It sends an acknowledgment at 41 ms, so the summary has stalls of 40 ms and 159 ms, and none of
   the 200 ms that the user is looking for.

### What was tried
- 16,000 random scripts, against a new model that was written for this review. They mixed `tail`,
  `nagle` and `ack-delay` by side, with writes at the edges of a segment and waits that tie with the
  timers. What each end holds, the marked rows, the summary's stalls, the exit codes, `--fix`, and
  the tables of `--compare` and `--side` all agreed. No tail under `tail send` waited for more than
  a round trip.
- Odd text: an empty script, one cut short, one given twice, the program's own output, steps in
  comments, CR LF, a lone CR, byte order marks, UTF-16, NUL, and bad or late `tail` lines. Also
  numbers at the 63-bit limit, and `none` in and out of a list.
- A link, a folder, a pipe, a file name that isn't UTF-8, a closed input, and a closed or full output.
- `less` on a terminal: searching, going to the end, and Ctrl-C in a timeline too long to finish.
  Also `more`, and a pager that's missing.
- Five shapes of script with about a million lines. The slowest took 1.5 s and 700 MB for its
  timeline, and 4.3 s for `--compare`.

## 2027-01-07, of d9e5abc
No bug was found. This review looked where the one above didn't.

### For the owner to decide
Each follows from a rule in README.md or NOTES.md, but could mislead a user. The numbers go on from
the list above. STREAM(N) stands for `server write N / server wait 1`, 50 times over.

5. **Unrelated acknowledgments can hide a stall altogether.** This is the rule behind 4, but
   NOTES.md says only that the stall "starts one later, or is split". In `latency 50 / ack-delay 40 /
   STREAM(2920) / client write 100 / client write 50 / server read 150`, the client holds 50 B and
   the server holds its acknowledgment from 50 ms until the timer at 90 ms. The client acknowledges
   the stream in each of those milliseconds, so the answers are "No stalls" and "Best: none", though
   `server-quickack` saves just those 40 ms. With STREAM(1460), the same pause is 20 stalls of 1 ms.
   At most one latency's worth of a pause can be hidden, so it takes a slow link.
6. **So the best may be a fix that only hides a stall.** Take the script in 5 with STREAM(1460), and
   add `server wait 100 / server write 100 / server write 50`. It gets "Best: client-quickack". That
   ends the server's stall, but the client's 50 B still waits from 50 ms to 90 ms for the server's
   timer, and the summary says "No stalls".
7. **The best may be slower than no fix.** With `--compare --side client`, `latency 300 /
   ack-delay 500 / tail send / server write 1364 / server write 318 / server wait 1000 /
   server write 1460 / server write 6905` gets "Best: client-quickack", which saves -100 ms. The row
   shows that, but the last line doesn't. It was rare: 3 of 6,000 scripts, or about 15 with `--side`.
8. **A pause of a round trip isn't mentioned, even with the default `tail hold`.** In
   `latency 100 / client write 3000 / server read 3000`, the tail is held for 200 ms, while no
   acknowledgment is. That's not a stall by SPEC.md, but it's a fifth of a second that
   `client-nodelay` saves, and the answers are "No stalls" and "Best: none", with no advice.
9. **The percentage counts the idle wait for the last acknowledgment.** In
   examples/header-then-body.txt, the stall takes 200 ms of an exchange that's over at 220 ms, which
   is 91%. The summary says 46.9%.
10. **A stall can blame a write that hasn't been made yet.** In `client write 100 / client write 50 /
    server write 10 / server wait 150 / server write 20 / server read 150`, the row for 1 ms says
    "200 ms" and "server holds a small write (line 5)". That write is made at 150 ms, and is stuck
    for only 51 ms.

### What was tried
- 6,000 random scripts with realistic sizes and delays, and streams in both directions. With their
  `tail` lines left out, the timeline, `--fix`, `--compare` and `--side` gave the same text as a build
  of e3231fb, from before the ticket.
- On those scripts, changes that shouldn't matter, and didn't: swapping the sides, regrouping their
  lines, multiplying every size by a billion, starting both sides later, and `tail` under
  `nagle off`. Passing each best to `--fix` left no stall.
- About 35 odd command lines, such as options after the script, `--fix=`, `--`, and files named `-`
  or `--compare`. About 45 odd lines, with Unicode spaces and digits, and comments in old encodings.
- Pipes that don't block, a socket, input that comes a byte at a time, output appended to the script,
  a script replaced during the run, a limit on file size, and a closed or full standard error.
- On a terminal: a typed script, quitting early when a read never ends, an empty `PAGER`, one with
  options, the program as its own pager, a dumb or unknown `TERM`, and signals while paging.
- Ten shapes of script that might take quadratic time, such as 200,000 segments in flight or writes
  within one stall. Time grew in step with size, to at most 1.5 s. A day's timeline took 7 s and 14 MB.
