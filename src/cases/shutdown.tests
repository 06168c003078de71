// A plan has to end with some version live.
import server/scenarios { run_command }
import ../main { check_report, with_tool }

test "a plan that forgets its deploy is unsafe" with scenarios {
  plan = """
    table users \{ id required default; name required }
    version v1 \{ sign_up: insert into users (name) }
    version v2 \{ sign_up: insert into users (name) }
    plan from v1 \{
      add column users.country
      backfill users.country
      retire v1
      backfill users.country
      require users.country
    }
    """
  expected = """
    step  live  rollback  action
       0  v1              start
       1  v1    yes       add column users.country
                            users.country may have nulls (not backfilled yet)
       2  v1    yes       backfill users.country
                            users.country may have nulls (v1/sign_up doesn't keep it filled)
       3  none  yes       retire v1  <- UNSAFE
       4  none  yes       backfill users.country
                            users.country is complete
       5  none  yes       require users.country

    Last step that still permits rollback: 5 (require users.country)

    plan.roll:7: step 3: no version is live from here to the end of the plan
    UNSAFE: 1 problem.
    """
  check_report(plan, expected, exit_code: 1)
}

test "ending with no version live is blamed on the last retire, after its undo block's mistake"
    with scenarios {
  plan = """
    table t \{ a required }
    version v1 \{ get: select a from t }
    version v2 extends v1 \{ }
    plan from v1 \{
      retire v1
      deploy v2
      retire v2 undo \{ deploy v22 }
      deploy v3
    }
    """
  expected = """
    After step 2 (deploy v2), live: v2
      t.a is complete, required

    Rollback is possible.
      undo step 2: retire v2
      undo step 1: deploy v1

    plan.roll:7: step 3: in its undo block, can't deploy v22: there's no version v22
    plan.roll:7: step 3: no version is live from here to the end of the plan
    plan.roll:8: step 4: can't deploy v3: there's no version v3
    UNSAFE: 3 problems.
    """
  check_report(plan, expected, exit_code: 1, options: "--step 2")
}

test "a plan can shut down for good by deploying a version with no queries" with scenarios {
  plan = `version off {}; plan from v1 { retire v1; drop table users; deploy off }`
  with_tool(() => { expect run_command("app.roll -", input: plan).exit_code == 0 })
}
