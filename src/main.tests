// Helpers for the tests in command/, which run the real main on a simulated machine.
import server/scenarios { CommandResult, run_command }

// Runs a test's commands on a machine whose file "script" has this text.
pub fn with_script(text: Str, scene: fn()) {
  scenarios.run(main, autostart: false, files: [("script", text)], scene)
}

// With these options and this script, the command succeeds and prints just that.
pub fn expect_output(options: Str, text: Str, stdout: Str) {
  with_script(text, () => {
    expect run_command("{options} script") == CommandResult { exit_code: 0, stdout }
  })
}
