// When a copy counts as synced, as filled or as stale.
import server/scenarios
import ../main { check_input_error, check_report }

test "a synced copy of a copy that isn't synced exits with 2" with scenarios {
  plan = """
    table t \{ a required; b copy of a; c copy of b synced }
    version v1 \{ get: select c? from t }
    plan from v1 \{
      drop column t.a
    }
    """
  check_input_error(plan, "plan.roll:1: c can't be synced, since b isn't")
}

test "a copy can be synced with the original, or with a copy that's synced" with scenarios {
  plan = """
    table t \{ a required; b copy of a; c copy of a synced filled; d copy of c synced filled }
    version v1 \{ get: select c, d from t }
    plan from v1 \{
      retire v1
      drop column t.a
      deploy v1
    }
    """
  expected = """
    step  live  rollback  action
       0  v1              start
       1  none  yes       retire v1
       2  none  no        drop column t.a
       3  v1    no        deploy v1

    Last step that still permits rollback: 1 (retire v1)
    No rollback after step 2: step 2 drops data, and has no undo block

    SAFE: every query of every live version is valid at every step.
    """
  check_report(plan, expected, exit_code: 0)
}

test "a copy that's backfilled from a column with nulls has them too" with scenarios {
  plan = """
    table users \{ email; contact copy of email }
    version v1 \{ show: select email? from users }
    version v2 \{ show: select contact from users }
    plan from v1 \{
      backfill users.contact from email
      deploy v2
    }
    """
  expected = """
    step  live   rollback  action
       0  v1               start
       1  v1     yes       backfill users.contact from email
                             users.contact may have nulls (copied from email, which had nulls)
       2  v1 v2  yes       deploy v2  <- UNSAFE

    Last step that still permits rollback: 2 (deploy v2)

    plan.roll:3: step 2: v2/show needs a value in users.contact, which may have nulls (copied from email, which had nulls)
    UNSAFE: 1 problem.
    """
  check_report(plan, expected, exit_code: 1)
}

test "a copy that may get null while another gets a value is stale, and costs the rollback"
    with scenarios {
  plan = """
    table users \{ name required; full_name copy of name synced filled }
    version v1 \{ show: select full_name from users }
    version v2 \{ rename: update users set name, full_name? }
    plan from v1 \{
      deploy v2
    }
    """
  expected = """
    step  live   rollback  action
       0  v1               start
       1  v1 v2  no        deploy v2  <- UNSAFE
                             users.full_name may be stale (v2/rename doesn't keep it synced)

    Last step that still permits rollback: none
    No rollback after step 1: undoing step 1 by 'retire v2', v1/show reads users.full_name, which may be stale (v2/rename doesn't keep it synced)

    plan.roll:2: step 1: v1/show reads users.full_name, which may be stale (v2/rename doesn't keep it synced)
    UNSAFE: 1 problem.
    """
  check_report(plan, expected, exit_code: 1)
}
