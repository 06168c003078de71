// What --step shows, and which numbers it takes.
import server/scenarios { CommandResult, run_command }
import ../main { check_input_error, check_report, input_error, with_tool }

test "--step shows the columns and the way back" with scenarios {
  with_tool(() => {
    expected = """
      After step 4 (backfill users.full_name from name), live: v2
        users.id is complete, required, with a default
        users.name is complete, required
        users.email may have nulls (not declared filled)
        users.full_name is complete

      Rollback is possible.
        undo step 3: deploy v1
        undo step 2: retire v2
        undo step 1: drop column users.full_name

      SAFE: every query of every live version is valid at every step.

      """
    expect run_command("--step 4 app.roll careful.roll") == CommandResult { stdout: expected }
    expect run_command("--step 11 app.roll careful.roll").stdout
      .contains("\nNo rollback: step 11 drops data, and has no undo block\n")
  })
}

test "--step shows a new table, and undoes every step but a backfill" with scenarios {
  plan = """
    table users \{ name required; fax }
    version v1 \{
      sign_up: insert into users (name)
      send: select fax? from users
    }
    version v2 extends v1 \{
      sign_up: insert into users (name, tier)
      log: insert into events (kind)
      remove send
    }
    plan from v1 \{
      add column users.tier
      set default users.tier
      backfill users.tier
      require users.tier
      create table events \{ kind required; note }
      replace v1 with v2
      drop default users.tier
      drop column users.fax
    }
    """
  expected = """
    After step 7 (drop default users.tier), live: v2
      users.name is complete, required
      users.fax may have nulls (not declared filled)
      users.tier is complete, required
      events.kind is complete, required
      events.note may have nulls (v2/log doesn't keep it filled)

    Rollback is possible.
      undo step 7: set default users.tier
      undo step 6: replace v2 with v1
      undo step 5: drop table events
      undo step 4: relax users.tier
      undo step 2: drop default users.tier
      undo step 1: drop column users.tier

    SAFE: every query of every live version is valid at every step.
    """
  check_report(plan, expected, exit_code: 0, options: "--step 7")
}

test "--step 0 shows what the starting versions spoil, and has no way back" with scenarios {
  plan = """
    table t \{ a filled; b filled }
    version v1 \{ add: insert into t (a) }
    version v2 \{ add: insert into t (a, b) }
    plan from v2, v1 \{
      retire v1
      require t.b
    }
    """
  expected = """
    At the start, live: v1 v2
      t.a is complete
      t.b may have nulls (v1/add doesn't keep it filled)

    plan.roll:6: step 2: can't require t.b: t.b may have nulls (v1/add doesn't keep it filled)
    UNSAFE: 1 problem.
    """
  check_report(plan, expected, exit_code: 1, options: "--step 0")
}

test "--step has to name a step, and still judges the whole plan" with scenarios {
  with_tool(() => {
    expect run_command("--step 0 app.roll hasty.roll").exit_code == 1
    for number in [-1, 8] {
      expect run_command("--step={number} app.roll hasty.roll")
        == input_error("--step has to be from 0 to 7")
    }
  })
}

test "--step can't go past the plan's last step" with scenarios {
  plan = """
    table t \{ a filled; b filled }
    version v1 \{ add: insert into t (a) }
    version v2 \{ add: insert into t (a, b) }
    plan from v2, v1 \{
      retire v1
      require t.b
    }
    """
  check_input_error(plan, "--step has to be from 0 to 2", options: "--step 3")
}
