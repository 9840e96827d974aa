// How the command ends when a script is wrong or can't finish, or its output is lost.
import server/scenarios { CommandResult, run_command, start_command }
import /src/main { legend, with_script }

test "a script that can't be read or has a mistake exits with 2" with scenarios {
  with_script("latency 5\nclient write 0\n", () => {
    mistake = CommandResult {
      exit_code: 2,
      stderr: "stalls: line 2: the number has to be at least 1\n",
    }

    expect run_command("script") == mistake
    expect run_command("-", input: "\nsegment 0") == mistake
    expect run_command("x")
      == CommandResult { exit_code: 2, stderr: "stalls: \"x\": no such file or folder\n" }
    expect run_command("").exit_code == 2
  })
}

test "a script whose lines end in CR alone isn't taken for one long comment" with scenarios {
  with_script("# two writes\rclient write 100\rclient write 50\r", () => {
    expect run_command("script") == CommandResult {
      exit_code: 2,
      stderr: "stalls: line 1: a line has to end with LF or CR LF, and not another line break\n",
    }
  })
}

test "a misspelled side is told how a line begins" with scenarios {
  with_script("clinet write 100\n", () => {
    expect run_command("script").stderr
      == "stalls: line 1: a line has to begin with client, server, segment, latency, nagle, tail or ack-delay\n"
  })
}

test "a wrong value for tail is told its line and both values" with scenarios {
  with_script("latency 5\nserver tail on\nserver write 5000\n", () => {
    expect run_command("script")
      == CommandResult { exit_code: 2, stderr: "stalls: line 2: expected hold or send\n" }
  })
}

test "a setting after a step is told to come before it" with scenarios {
  with_script("client write 100\nserver ack-delay 40\nserver read 100\n", () => {
    expect run_command("script") == CommandResult {
      exit_code: 2,
      stderr: "stalls: line 2: a setting lasts for the whole run, so it has to come before the first step\n",
    }
  })
}

test "a run that's too long to count exits with 2" with scenarios {
  with_script("client wait 9223372036854775807", () => {
    expect run_command("script") == CommandResult {
      exit_code: 2,
      stderr: "stalls: the run's bytes or milliseconds don't fit in 63 bits\n",
    }
  })
}

test "a joined write that's too large is blamed, and not the run" with scenarios {
  with_script("client write 9223372036854775807\nclient write 1\n", () => {
    expect run_command("--fix client-join script") == CommandResult {
      exit_code: 2,
      stderr: "stalls: line 1: the joined write doesn't fit in 63 bits\n",
    }
  })
}

test "a joined write that's too large exits with 2, even if it's never reached" with scenarios {
  with_script("client read 1\nclient write 9223372036854775807\nclient write 1", () => {
    expect run_command("--fix client-join script") == CommandResult {
      exit_code: 2,
      stderr: "stalls: line 2: the joined write doesn't fit in 63 bits\n",
    }
  })
}

test "a script that can't finish gets its timeline, and exits with 1" with scenarios {
  with_script("client write 30\nserver read 50\n", () => {
    result = run_command("script")
    expect result.exit_code == 1 and result.stdout.contains("SUMMARY")
    expect result.stderr == "stalls: line 2: the server waits for bytes that are never written\n"
  })
}

test "if neither side can finish, the summary has both, and the error the client" with scenarios {
  stdout = """
    {legend}

    ms  client |wire | server  what happens
     0         |   =>|         client writes 30 B (line 2), sends 30 B
     1         |     | ack     server gets 30 B
     2         |     | ack
     3         |<-   |         server acks (timer)
     4         |     |         client gets ack

    SUMMARY
    The client wrote 30 B (30 B delivered), and never finished: its read (line 4) is 5 B short.
    The server wrote 0 B (0 B delivered), and never finished: its read (line 3) is 20 B short.
    No stalls in a run of 5 ms.

    """
  stderr = "stalls: line 4: the client waits for bytes that are never written\n"
  with_script("ack-delay 2\nclient write 30\nserver read 50\nclient read 5\n", () => {
    expect run_command("script") == CommandResult { exit_code: 1, stdout, stderr }
  })
}

test "a comparison that can't be made prints only an error" with scenarios {
  most = Int.max_value()
  (text, exit_code, message) = each(
    (
      "client write 10\nclient write 10\nserver read 21",
      u8(1),
      "line 3: the server waits for bytes that are never written",
    ),
    (
      "client read 1\nclient write {most}\nclient write 1",
      u8(1),
      "line 1: the client waits for bytes that are never written",
    ),
    (
      "client write {most}\nclient write 1",
      u8(2),
      "the run's bytes or milliseconds don't fit in 63 bits",
    ),
    (
      "segment 1\nclient write {most}\nserver write 1",
      u8(2),
      "the run's count of segments doesn't fit in 63 bits",
    ),
  )
  with_script(text, () => {
    expect run_command("--compare script")
      == CommandResult { exit_code, stderr: "stalls: {message}\n" }
  })
}

test "a reader that goes away ends the tool with 141" with scenarios {
  with_script("client write 1", () => {
    process = start_command("script")
    process.close_output()
    expect process.wait_for_exit(1m) == 141
  })
}

test "a table that can't be written exits with 3" with scenarios {
  with_script("client write 1", () => {
    process = start_command("--compare script")
    process.close_output()
    expect process.wait_for_exit(1m) == 3
  })
}
