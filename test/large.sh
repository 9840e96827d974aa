#!/bin/sh
# Runs a very long timeline, a very long script and a very large write through the built program.
set -eu

expect_equal() {
  [ "$1" = "$2" ] || { echo "expected '$2', but got '$1'"; exit 1; }
}

# An hour of waiting is 3,600,001 rows, below the headings.
echo 'client wait 3600000' | "$PROGRAM" - > out
expect_equal "$(grep -c '|' out)" 3600002
expect_equal "$(tail -n 1 out)" 'No stalls in a run of 3600001 ms.'

# Each of 50,000 exchanges takes 12 ms, and stalls for 3 ms in each direction.
awk 'BEGIN {
  print "ack-delay 3"
  for (i = 0; i < 50000; i++) {
    print "client write 10\nclient write 5\nserver read 15\nserver write 2000\nclient read 2000"
  }
}' > script
"$PROGRAM" script > out
expect_equal "$(grep -c '# STALL [0-9]*, 3 ms' out)" 100000
expect_equal "$(grep 'stalls took' out)" "100,000 stalls took 300000 ms of the run's 600005 ms (50.0%)."

# It takes a pair of fixes to end those, so the comparison tries every pair.
"$PROGRAM" --compare script > out
expect_equal "$(grep '^none' out | tr -s ' ')" 'none 100000 300000 ms 600000 ms 0 ms 200000'
expect_equal "$(tail -n 1 out)" 'Best: client-join,server-nodelay'
"$PROGRAM" --fix client-join,server-nodelay script > out
expect_equal "$(tail -n 1 out)" 'No stalls in a run of 100002 ms.'

# With `tail send`, only the client's small writes stall, so one fix is enough.
{ echo 'tail send'; cat script; } > tail-send
"$PROGRAM" tail-send > out
expect_equal "$(grep -c '# STALL [0-9]*, 3 ms: client holds a small write' out)" 50000
expect_equal "$(grep -c '# STALL' out)" 50000
"$PROGRAM" --compare tail-send > out
expect_equal "$(tail -n 1 out)" 'Best: client-join'

# A comparison takes no longer for a huge write or wait.
printf 'segment 2\nclient write 9223372036854775807\nserver wait 9223372036854775806\n' > script
"$PROGRAM" --compare script > out
expect_equal "$(grep '^none' out | tr -s ' ')" \
  'none 1 200 ms 9223372036854775806 ms 0 ms 4611686018427387904'
{ echo 'tail send'; cat script; } | "$PROGRAM" --compare - > out
expect_equal "$(grep '^none' out | tr -s ' ')" \
  'none 0 0 ms 9223372036854775806 ms 0 ms 4611686018427387904'

printf 'segment 1\nclient write 9223372036854775807\n' | "$PROGRAM" - > out
grep -qF '(9223372036854775807 B delivered)' out
rm out
