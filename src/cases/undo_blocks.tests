// A mistake in an undo block makes the plan unsafe, but data that stops one only costs the
// rollback.
import server/scenarios { run_command }
import ../main { check_report, with_tool }

test "a mistake in an undo block is a problem, even once rollback is lost" with scenarios {
  plan = """
    table users \{ id required default; name; old }
    version v1 \{ get: select name? from users }
    version v2 extends v1 \{ }
    plan from v1 \{
      drop column users.old
      deploy v2 undo \{ retire v22 }
      retire v1
    }
    """
  expected = """
    step  live   rollback  action
       0  v1               start
       1  v1     no        drop column users.old
       2  v1 v2  no        deploy v2  <- UNSAFE
       3  v2     no        retire v1

    Last step that still permits rollback: none
    No rollback after step 1: step 1 drops data, and has no undo block

    plan.roll:6: step 2: in its undo block, can't retire v22: v22 isn't live
    UNSAFE: 1 problem.
    """
  check_report(plan, expected, exit_code: 1)
}

test "an undo block's first refusal is listed ahead of its step's broken queries" with scenarios {
  plan = """
    table t \{ a required }
    version v1 \{ get: select a from t }
    plan from v1 \{
      rename column t.a to b undo \{
        rename column t.b to a
        relax t.b
        retire v9
      }
      deploy v7 undo \{ retire v8 }
    }
    """
  expected = """
    step  live  rollback  action
       0  v1              start
       1  v1    no        rename column t.a to b  <- UNSAFE
       2  v1    no        deploy v7  <- REFUSED

    Last step that still permits rollback: none
    No rollback after step 1: undoing step 1, can't relax t.b: there's no column t.b

    plan.roll:4: step 1: in its undo block, can't relax t.b: there's no column t.b
    plan.roll:2: steps 1-2: v1/get uses t.a, which doesn't exist
    plan.roll:9: step 2: can't deploy v7: there's no version v7
    UNSAFE: 3 problems.
    """
  check_report(plan, expected, exit_code: 1)
}

test "the same mistake in two undo blocks on one line is reported once" with scenarios {
  with_tool(() => {
    plan = `plan from v1 { retire v1 undo { deploy v9 }; deploy v1 undo { deploy v9 } }`
    expect run_command("app.roll -", input: plan).stdout.ends_with(
      "\n\n-:1: steps 1-2: in its undo block, can't deploy v9: there's no version v9\n"
        + "UNSAFE: 1 problem.\n"
    )
  })
}

test "--step lists a mistake in a later step's undo block" with scenarios {
  plan = """
    table t \{ a required; b copy of a synced filled; old }
    version v1 \{ get: select b from t }
    plan from v1 \{
      drop column t.old
      drop column t.a undo \{ add column t.a; backfill t.a from b }
    }
    """
  expected = """
    After step 1 (drop column t.old), live: v1
      t.a is complete, required
      t.b is complete

    No rollback: step 1 drops data, and has no undo block

    plan.roll:5: step 2: in its undo block, can't backfill t.a from b: t.a isn't declared as a copy of b
    UNSAFE: 1 problem.
    """
  check_report(plan, expected, exit_code: 1, options: "--step 1")
}

test "an undo block that's stopped by the data only costs the rollback" with scenarios {
  plan = """
    table t \{ a; b copy of a }
    version v1 \{ }
    version v2 \{ }
    plan from v1 \{
      deploy v2 undo \{ retire v2; backfill t.a from b }
    }
    """
  expected = """
    step  live   rollback  action
       0  v1               start
       1  v1 v2  no        deploy v2

    Last step that still permits rollback: none
    No rollback after step 1: undoing step 1, can't backfill t.a from b: t.b may be stale (not declared synced)

    SAFE: every query of every live version is valid at every step.
    """
  check_report(plan, expected, exit_code: 0)
}
