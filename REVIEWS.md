# Reviews

## 2027-01-07, of f88765b
No bug was found.

### For the owner to decide
README.md or NOTES.md names each of these, but each could mislead a user. In the scripts, `/`
separates lines.

1. **With `tail send`, a large write doesn't always go out whole.** The ticket says that it does,
   and SPEC.md allows only one unacknowledged short segment. The program follows SPEC.md.
   `latency 100 / tail send / client write 2000 / client write 2000 / server read 4000` finishes at
   300 ms, where the ticket's words give 100 ms. That's a pause of a fifth of a second, with
   "No stalls" and "Best: none", though the table shows that two of the fixes save 200 ms.
2. **`tail send` is only part of what README.md says of Linux.** If Linux waits only for earlier
   short segments, it wouldn't hold the 100 B in `tail send / client write 1460 / client write 100 /
   server read 1560`. The program reports a stall of 200 ms, as the ticket asks.
3. **A short segment counts toward an acknowledgment, and no setting changes that.**
   `client write 100 / client write 1500 / server read 1600` gets "No stalls" and "Best: none". On a
   stack that counts only full segments, that header and body would stall.
4. **One pause can be reported as two stalls.** In `client ack-delay 40 / client write 100 /
   client write 50 / server write 10 / server read 150`, the client holds the same 50 B throughout.
   It sends an acknowledgment at 41 ms, so the summary has stalls of 40 ms and 159 ms, and none of
   the 200 ms that the user is looking for.

### What was tried
- 16,000 random scripts, against a new model that was written for this review. They mixed `tail`,
  `nagle` and `ack-delay` by side, with writes at the edges of a segment and waits that tie with the
  timers. What each end holds, the marked rows, the summary's stalls, the exit codes, `--fix`, and
  the tables of `--compare` and `--side` all agreed. No tail under `tail send` waited for more than
  a round trip.
- Odd text: an empty script, one cut short, one given twice, the program's own output, steps in
  comments, CR LF, a lone CR, byte order marks, UTF-16, NUL, and bad or late `tail` lines. Also
  numbers at the 63-bit limit, and `none` in and out of a list.
- A link, a folder, a pipe, a file name that isn't UTF-8, a closed input, and a closed or full output.
- `less` on a terminal: searching, going to the end, and Ctrl-C in a timeline too long to finish.
  Also `more`, and a pager that's missing.
- Five shapes of script with about a million lines. The slowest took 1.5 s and 700 MB for its
  timeline, and 4.3 s for `--compare`.
