// Runs the real main on a simulated machine. The tests here are of the command itself, and cases/
// has a file for each subject, whose tests use these helpers.
import server/scenarios { CommandResult, run_command, write_file }

const app: Str = embed "../examples/app.roll"
const careful: Str = embed "../examples/careful.roll"
const hasty: Str = embed "../examples/hasty.roll"
const careful_report: Str = embed "../test/careful.out"
const hasty_report: Str = embed "../test/hasty.out"

// Runs the scene on a machine that has the program and the examples.
pub fn with_tool(scene: fn()) {
  scenarios.run(
    main,
    autostart: false,
    files: [("app.roll", app), ("careful.roll", careful), ("hasty.roll", hasty)],
    scene,
  )
}

pub fn input_error(message: Str) -> CommandResult {
  CommandResult { exit_code: 2, stderr: "rollcheck: {message}\n" }
}

// Checks all that the command prints for plan.roll, and its exit code.
pub fn check_report(plan: Str, expected: Str, exit_code: u8, options: Str = "") {
  with_tool(() => {
    write_file("plan.roll", plan)
    expect run_command("{options} plan.roll") == CommandResult { exit_code, stdout: "{expected}\n" }
  })
}

pub fn check_input_error(plan: Str, message: Str, options: Str = "") {
  with_tool(() => {
    write_file("plan.roll", plan)
    expect run_command("{options} plan.roll") == input_error(message)
  })
}

test "a careful plan is safe, and one that backfills too soon isn't" with scenarios {
  with_tool(() => {
    expect run_command("app.roll careful.roll") == CommandResult { stdout: careful_report }
    expect run_command("- app.roll", input: careful) == CommandResult { stdout: careful_report }
    expect run_command("app.roll hasty.roll")
      == CommandResult { exit_code: 1, stdout: hasty_report }
  })
}

test "input that can't be checked exits with 2" with scenarios {
  with_tool(() => {
    expect run_command("x") == input_error("\"x\": no such file or folder")
    expect run_command("app.roll") == input_error("there's no plan in the input")
    write_file("typo", "\nplna")
    expect run_command("app.roll typo")
      == input_error("typo:2: expected 'table', 'trigger', 'version' or 'plan', but found 'plna'")
    expect run_command("").exit_code == 2
    expect run_command("--help").stdout.contains("usage")
  })
}
