// The table that --compare prints, with its best and its quickest.
import server/scenarios
import /src/main { expect_output }

const header_then_body = """
  latency 5
  client write 100
  client write 50
  server read 150
  server write 400
  client read 400
  """

const stalls_both_ways = """
  latency 5
  client write 100
  client write 50
  server read 150
  server write 4400
  client read 4400
  """

test "a comparison lists each fix that changes the script, and names the best" with scenarios {
  stdout = """
    fix              stalls  stalled    done   saves  segments
    none                  1   200 ms  220 ms    0 ms         3
    client-join           0     0 ms   10 ms  210 ms         2
    client-nodelay        0     0 ms   10 ms  210 ms         3
    server-nodelay        1   200 ms  220 ms    0 ms         3
    client-quickack       1   200 ms  220 ms    0 ms         3
    server-quickack       0     0 ms   20 ms  200 ms         3

    Best: client-join

    """
  expect_output("--compare", header_then_body, stdout)
}

test "a pair that's best gets a last row" with scenarios {
  stdout = """
    fix                         stalls  stalled    done   saves  segments
    none                             2   400 ms  430 ms    0 ms         6
    client-join                      1   200 ms  220 ms  210 ms         5
    client-nodelay                   1   200 ms  220 ms  210 ms         6
    server-nodelay                   1   200 ms  220 ms  210 ms         6
    client-quickack                  1   200 ms  230 ms  200 ms         6
    server-quickack                  1   200 ms  230 ms  200 ms         6
    client-join,server-nodelay       0     0 ms   10 ms  420 ms         5

    Best: client-join,server-nodelay

    """
  expect_output("--compare", stalls_both_ways, stdout)
}

test "one side's fixes can end both sides' stalls" with scenarios {
  stdout = """
    fix                          stalls  stalled    done   saves  segments
    none                              2   400 ms  430 ms    0 ms         6
    client-join                       1   200 ms  220 ms  210 ms         5
    client-nodelay                    1   200 ms  220 ms  210 ms         6
    client-quickack                   1   200 ms  230 ms  200 ms         6
    client-join,client-quickack       0     0 ms   20 ms  410 ms         5

    Best: client-join,client-quickack

    """
  expect_output("--compare --side client", stalls_both_ways, stdout)
}

test "a stall may cost nothing, and a long wait doesn't slow a comparison" with scenarios {
  text = "client write 10\nclient write 10\nserver wait 1000000000000\nserver read 20\n"
  stdout = """
    fix              stalls  stalled              done  saves  segments
    none                  1   200 ms  1000000000000 ms   0 ms         2
    client-join           0     0 ms  1000000000000 ms   0 ms         1
    client-nodelay        0     0 ms  1000000000000 ms   0 ms         2
    server-nodelay        1   200 ms  1000000000000 ms   0 ms         2
    client-quickack       1   200 ms  1000000000000 ms   0 ms         2
    server-quickack       0     0 ms  1000000000000 ms   0 ms         2

    Best: client-join

    """
  expect_output("--compare", text, stdout)
}

test "a fix may make things worse" with scenarios {
  text = "server nagle off\nclient ack-delay 0\nclient write 100\nclient write 1460\n"
  stdout = """
    fix              stalls  stalled    done    saves  segments
    none                  0     0 ms    1 ms     0 ms         2
    client-join           1   200 ms  203 ms  -202 ms         2
    client-nodelay        0     0 ms    1 ms     0 ms         2
    server-quickack       0     0 ms    1 ms     0 ms         2

    Best: none

    """
  expect_output("--compare", text, stdout)
}

test "the stuck side's own acknowledgment doesn't split its stall" with scenarios {
  text = """
    client ack-delay 40
    client write 100
    client write 50
    server write 10
    server read 150
    """
  stdout = """
    fix              stalls  stalled    done   saves  segments
    none                  1   200 ms  203 ms    0 ms         3
    client-join           0     0 ms    1 ms  202 ms         2
    client-nodelay        0     0 ms    1 ms  202 ms         3
    server-nodelay        1   200 ms  203 ms    0 ms         3
    client-quickack       1   200 ms  203 ms    0 ms         3
    server-quickack       0     0 ms    3 ms  200 ms         3

    Best: client-join

    """
  expect_output("--compare", text, stdout)
}

test "the best isn't a fix that only hides a stall" with scenarios {
  stream = "server write 1460\nserver wait 1\n".repeat(50)
  exchange = """
    client write 100
    client write 50
    server read 150
    server wait 100
    server write 100
    server write 50
    """
  text = "latency 50\nack-delay 40\n{stream}{exchange}"
  stdout = """
    fix                      stalls  stalled    done   saves  segments
    none                          2    80 ms  480 ms    0 ms        54
    client-join                   1    40 ms  340 ms  140 ms        53
    server-join                   1    40 ms  340 ms  140 ms        53
    client-nodelay                1    40 ms  340 ms  140 ms        54
    server-nodelay                1    40 ms  340 ms  140 ms        54
    client-quickack               1    40 ms  440 ms   40 ms        54
    server-quickack               1    40 ms  440 ms   40 ms        54
    client-join,server-join       0     0 ms  200 ms  280 ms        52

    Best: client-join,server-join

    """
  expect_output("--compare", text, stdout)
}

test "a row that's quicker than the best is named" with scenarios {
  text = """
    latency 100
    client write 3000
    server read 3000
    """
  stdout = """
    fix              stalls  stalled    done   saves  segments
    none                  0     0 ms  300 ms    0 ms         3
    client-nodelay        0     0 ms  100 ms  200 ms         3
    server-nodelay        0     0 ms  300 ms    0 ms         3
    client-quickack       0     0 ms  300 ms    0 ms         3
    server-quickack       0     0 ms  300 ms    0 ms         3

    Quickest: client-nodelay, 200 ms sooner than the best
    Best: none

    """
  expect_output("--compare", text, stdout)
}

test "the quickest may have stalls, and a tie goes to the first row" with scenarios {
  text = """
    latency 300
    ack-delay 500
    tail send
    server write 1364
    server write 318
    server wait 1000
    server write 1460
    server write 6905
    """
  stdout = """
    fix              stalls  stalled     done    saves  segments
    none                  1   500 ms  1400 ms     0 ms         7
    client-nodelay        1   500 ms  1400 ms     0 ms         7
    client-quickack       0     0 ms  1500 ms  -100 ms         8

    Quickest: none, 100 ms sooner than the best
    Best: client-quickack

    """
  expect_output("--compare --side client", text, stdout)
}
