// Which step is named as the last that permits rollback.
import server/scenarios { run_command }
import ../main { with_tool }

const reversible: Str = embed "../../examples/reversible.roll"

fn rollback_summary(steps: Str) -> Text {
  run_command("app.roll -", input: "plan from v1 \{ {steps} }").stdout.split_text("\n\n").list()[1]
}

test "the last step that permits rollback comes before the first that doesn't" with scenarios {
  with_tool(() => {
    expect rollback_summary("") == "The plan has no steps to roll back."
    expect rollback_summary("add column users.age; backfill users.age")
      == "Last step that still permits rollback: 2 (backfill users.age)"
    expect rollback_summary(`retire v1 undo {}; deploy v1 undo {}`) == """
      Last step that still permits rollback: none
      No rollback after step 1: it doesn't end with just the starting versions live
      It's possible again after step 2.
      """
  })
}

test "undo blocks can keep rollback open past a dropped column" with scenarios {
  with_tool(() => {
    ran = run_command("app.roll -", input: reversible)
    expect ran.exit_code == 0
    expect ran.stdout.contains("permits rollback: 11 (drop column users.name)\n\nSAFE")
  })
}
