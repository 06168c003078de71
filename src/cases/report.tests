// How problems are worded and listed.
import server/scenarios { CommandResult, run_command, write_file }
import ../main { check_report, with_tool }

const mistakes: Str = embed "../../test/mistakes.roll"
const mistakes_report: Str = embed "../../test/mistakes.out"

test "each kind of problem is explained" with scenarios {
  with_tool(() => {
    write_file("mistakes.roll", mistakes)
    expect run_command("mistakes.roll") == CommandResult { exit_code: 1, stdout: mistakes_report }
  })
}

test "a query that's broken before the plan starts is reported once" with scenarios {
  with_tool(() => {
    ran = run_command(
      "app.roll -",
      input: `version v0 { q: select age from users where age }; plan from v0 {}`,
    )
    expect ran.exit_code == 1
    expect ran.stdout.ends_with(
      "\n\n-:1: step 0: v0/q uses users.age, which doesn't exist\nUNSAFE: 1 problem.\n"
    )
  })
}

test "a query that's broken at the start marks the start's row" with scenarios {
  plan = """
    table t \{ a }
    version v1 \{ show: select a from t }
    plan from v1 \{
    }
    """
  expected = """
    step  live  rollback  action
       0  v1              start  <- UNSAFE

    The plan has no steps to roll back.

    plan.roll:2: step 0: v1/show needs a value in t.a, which may have nulls (not declared filled)
    UNSAFE: 1 problem.
    """
  check_report(plan, expected, exit_code: 1)
}

test "a broken query is listed once, with each step at which it's broken" with scenarios {
  schema = """
    table users \{ id required default; name required }
    table orders \{ user_id required; total required }
    """
  versions = """
    version v1 \{
      invoice: select total, users.name from orders where user_id, users.id
      purge: delete from users where id
    }
    """
  plan = """
    plan from v1 \{
      rename table users to people
      rename table people to users
      drop table users
    }
    """
  expected = """
    step  live  rollback  action
       0  v1              start
       1  v1    yes       rename table users to people  <- UNSAFE
       2  v1    no        rename table people to users
       3  v1    no        drop table users  <- UNSAFE

    Last step that still permits rollback: 1 (rename table users to people)
    No rollback after step 2: undoing step 2 by 'rename table users to people', v1/invoice uses users.name, which doesn't exist

    app.roll:2: steps 1, 3: v1/invoice uses users.name, which doesn't exist
    app.roll:2: steps 1, 3: v1/invoice uses users.id, which doesn't exist
    app.roll:3: steps 1, 3: v1/purge uses the table users, which doesn't exist
    UNSAFE: 3 problems.
    """
  with_tool(() => {
    write_file("schema.roll", schema)
    write_file("app.roll", versions)
    expect run_command("- app.roll schema.roll", input: plan)
      == CommandResult { exit_code: 1, stdout: "{expected}\n" }
  })
}
