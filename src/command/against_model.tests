// These tests give the same generated script to the whole command and to the plain model.
import server/scenarios { run_command }
import /src/against_model { expect_models_rows, expect_models_summary }
import /src/main { expect_output, with_script }
import /src/model { Host, Scenario }
import /src/model_comparison
import /src/model_output

// What the command prints on standard error after this history.
fn expected_error(scenario: Scenario, history: [[Host; 2]]) -> Text {
  errors = [0, 1].filter_map(index => {
    (line, _) = try model_output.unmet_read(scenario, history[history.size - 1], index)
    "stalls: line {line}: the {model.names[index]} waits for bytes that are never written\n"
  })

  errors.first() else ""
}

fn expect_models_answer(scenario: Scenario, fixes: [Text]) {
  history = scenario.play(fixes)
  error = expected_error(scenario, history)
  with_script(scenario.script_text(), () => {
    result = run_command(if fixes.is_empty() { "script" } else { "--fix {fixes.join(",")} script" })
    lines: List<Text> = result.stdout.split('\n').map(line => "{line}")
    expect_models_rows(lines, history)
    expect_models_summary(lines, scenario, history)
    expect result.exit_code == if error.is_empty() { 0 } else { 1 }
    expect result.stderr == error
  })
}

test "the command ends as the model does" (scenario: Scenario) with scenarios {
  expect_models_answer(scenario, [])
}

test "a fixed run is as in the model" (scenario: Scenario, is_chosen: [Bool; 6]) with scenarios {
  expect_models_answer(scenario, model.chosen_fixes(is_chosen).reversed())
}

test "a comparison is printed as in the model" (generated: Scenario) with scenarios {
  scenario = model_comparison.finishing(generated)
  side = each("", "client", "server")
  options = if side.is_empty() { "--compare" } else { "--compare --side {side}" }
  expect_output(options, scenario.script_text(), model_comparison.text(scenario, side))
}

test "a comparison ends as the timeline does" (scenario: Scenario) with scenarios {
  error = expected_error(scenario, scenario.play())
  with_script(scenario.script_text(), () => {
    result = run_command("--compare script")
    expect result.exit_code == if error.is_empty() { 0 } else { 1 }
    expect result.stderr == error and result.stdout.is_empty() != error.is_empty()
  })
}

test "any best can be passed to --fix, and then shows no stall" (generated: Scenario)
    with scenarios {
  with_script(model_comparison.finishing(generated).script_text(), () => {
    best = run_command("--compare script").stdout.words().last() else panic("there's no table")
    result = run_command("--fix {best} script")
    expect result.exit_code == 0 and result.stdout.contains("\nNo stalls in a run")
  })
}
