// A column that has copies can be dropped only while one of them is current.
import server/scenarios
import ../main { check_report }

test "a column can't be dropped in favor of a copy that was never backfilled" with scenarios {
  plan = """
    table users \{ id required default; name }
    version v1 \{ rename: update users set name where id }
    version v2 \{ rename: update users set full_name where id }
    plan from v1 \{
      add column users.full_name copy of name
      deploy v2
      retire v1
      drop column users.name
    }
    """
  expected = """
    step  live   rollback  action
       0  v1               start
       1  v1     yes       add column users.full_name copy of name
                             users.full_name may be stale (not backfilled yet)
       2  v1 v2  no        deploy v2
                             users.name may be stale (v2/rename doesn't keep it synced)
       3  v2     no        retire v1
       4  v2     no        drop column users.name  <- REFUSED

    Last step that still permits rollback: 1 (add column users.full_name copy of name)
    No rollback after step 2: undoing step 1, can't drop column users.full_name: users.full_name has data that its copies lack

    plan.roll:8: step 4: can't drop column users.name: users.name has data that its copies lack
    UNSAFE: 1 problem.
    """
  check_report(plan, expected, exit_code: 1)
}

test "where both copies are stale, neither can be dropped, but their table can" with scenarios {
  plan = """
    table t \{ a; b copy of a; other }
    version v1 \{ put: update t set b }
    plan from v1 \{
      retire v1
      drop column t.other
      drop column t.a
      drop column t.b
      drop table t
    }
    """
  expected = """
    step  live  rollback  action
       0  v1              start
       1  none  yes       retire v1  <- UNSAFE
       2  none  no        drop column t.other
       3  none  no        drop column t.a  <- REFUSED
       4  none  no        drop column t.b  <- REFUSED
       5  none  no        drop table t

    Last step that still permits rollback: 1 (retire v1)
    No rollback after step 2: step 2 drops data, and has no undo block

    plan.roll:4: step 1: no version is live from here to the end of the plan
    plan.roll:6: step 3: can't drop column t.a: t.a has data that its copies lack
    plan.roll:7: step 4: can't drop column t.b: t.b has data that its copies lack
    UNSAFE: 3 problems.
    """
  check_report(plan, expected, exit_code: 1)
}

test "a column can be dropped if it has a current copy, or no copy" with scenarios {
  plan = """
    table t \{ a; b copy of a synced; c copy of a }
    version v1 \{ get: select b? from t }
    plan from v1 \{
      drop column t.a
      drop column t.c
      retire v1
      drop column t.b
    }
    """
  expected = """
    step  live  rollback  action
       0  v1              start
       1  v1    no        drop column t.a
       2  v1    no        drop column t.c
       3  none  no        retire v1  <- UNSAFE
       4  none  no        drop column t.b

    Last step that still permits rollback: none
    No rollback after step 1: step 1 drops data, and has no undo block

    plan.roll:6: step 3: no version is live from here to the end of the plan
    UNSAFE: 1 problem.
    """
  check_report(plan, expected, exit_code: 1)
}
