// Helpers for the tests in command/, which run the real main on a simulated machine.
import server/scenarios { CommandResult, run_command }

// These are written out again here, so that a slip in the program's own copy fails a test.
pub const legend = """
  A row shows what each end holds, and what's on the wire, after one millisecond.
  => is data, and -> is an acknowledgment (ack). Search for STALL to find stalls.
  """

pub const small_write_advice = """
  A small write is held until the data before it is acknowledged. Send each
  message in one write, or turn nagle off for the sender (TCP_NODELAY).
  """

pub const tail_advice = """
  A tail is what's left of a write after its full segments, and is held until
  they're acknowledged. Turn nagle off for the sender (TCP_NODELAY).
  """

// Runs a test's commands on a machine whose file "script" has this text.
pub fn with_script(text: Str, scene: fn()) {
  scenarios.run(main, autostart: false, files: [("script", text)], scene)
}

// With these options and this script, the command succeeds and prints just that.
pub fn expect_output(options: Str, text: Str, stdout: Str) {
  with_script(text, () => {
    expect run_command("{options} script") == CommandResult { exit_code: 0, stdout }
  })
}
