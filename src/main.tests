// These tests run the real main on a simulated machine.
import server/scenarios { CommandResult, run_command, start_command }
import ./model { Scenario }
import ./model_output

// Runs a test's commands on a machine whose file "script" has this text.
fn with_script(text: Str, scene: fn()) {
  scenarios.run(main, autostart: false, files: [("script", text)], scene)
}

test "a script that can't be read or has a mistake exits with 2" with scenarios {
  with_script("latency 5\nclient write 0\n", () => {
    mistake = CommandResult {
      exit_code: 2,
      stderr: "stalls: line 2: the number has to be at least 1\n",
    }

    expect run_command("script") == mistake
    expect run_command("-", input: "\nsegment 0") == mistake
    expect run_command("x")
      == CommandResult { exit_code: 2, stderr: "stalls: \"x\": no such file or folder\n" }
    expect run_command("").exit_code == 2
  })
}

test "a script whose lines end in CR alone isn't taken for one long comment" with scenarios {
  with_script("# two writes\rclient write 100\rclient write 50\r", () => {
    expect run_command("script") == CommandResult {
      exit_code: 2,
      stderr: "stalls: line 1: a line has to end with LF or CR LF, and not another line break\n",
    }
  })
}

test "a misspelled side is told how a line begins" with scenarios {
  with_script("clinet write 100\n", () => {
    expect run_command("script").stderr
      == "stalls: line 1: a line has to begin with client, server, segment, latency, nagle or ack-delay\n"
  })
}

test "a run that's too long to count exits with 2" with scenarios {
  with_script("client wait 9223372036854775807", () => {
    expect run_command("script") == CommandResult {
      exit_code: 2,
      stderr: "stalls: the run's bytes or milliseconds don't fit in 63 bits\n",
    }
  })
}

test "a script's timeline is printed" with scenarios {
  with_script("client write 100\nclient write 50\n", () => {
    result = run_command("script")
    expect result.exit_code == 0 and result.stderr == ""
    expect result.stdout.contains("# STALL 1, 200 ms: client holds a small write (line 2)")
    expect result.stdout.contains("\n1 stall took 200 ms of the run's 405 ms (49.4%).\n")
  })
}

test "a script that can't finish gets its timeline, and exits with 1" with scenarios {
  with_script("client write 30\nserver read 50\n", () => {
    result = run_command("script")
    expect result.exit_code == 1 and result.stdout.contains("SUMMARY")
    expect result.stderr == "stalls: line 2: the server waits for bytes that are never written\n"
  })
}

test "the command ends as the model does" (scenario: Scenario) with scenarios {
  history = scenario.play()
  errors = [0, 1].filter_map(index => {
    (line, _) = try model_output.unmet_read(scenario, history[history.size - 1], index)
    "stalls: line {line}: the {model.names[index]} waits for bytes that are never written\n"
  })

  with_script(scenario.script_text(), () => {
    result = run_command("script")
    expect result.stdout.contains(model_output.rows(history).join("\n"))
    expect result.exit_code == if errors.is_empty() { 0 } else { 1 }
    expect result.stderr == (errors.first() else "")
  })
}

test "a reader that goes away ends the tool with 141" with scenarios {
  with_script("client write 1", () => {
    process = start_command("script")
    process.close_output()
    expect process.wait_for_exit(1m) == 141
  })
}
