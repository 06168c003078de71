// `replace V with W` is one step, during which both versions are live.
import server/scenarios
import ../main { check_input_error, check_report }

test "a replace is one step, and so is its reversal" with scenarios {
  plan = """
    table users \{ id required default; name required }
    version v1 \{
      profile: select name from users where id
      sign_up: insert into users (name)
    }
    version v2 extends v1 \{
      sign_up: insert into users (name, country)
    }
    plan from v1 \{
      add column users.country
      replace v1 with v2
      backfill users.country
      require users.country
    }
    """
  expected = """
    step  live  rollback  action
       0  v1              start
       1  v1    yes       add column users.country
                            users.country may have nulls (not backfilled yet)
       2  v2    yes       replace v1 with v2
       3  v2    yes       backfill users.country
                            users.country is complete
       4  v2    yes       require users.country

    Last step that still permits rollback: 4 (require users.country)

    SAFE: every query of every live version is valid at every step.
    """
  check_report(plan, expected, exit_code: 0)

  close_up = """
    After step 4 (require users.country), live: v2
      users.id is complete, required, with a default
      users.name is complete, required
      users.country is complete, required

    Rollback is possible.
      undo step 4: relax users.country
      undo step 2: replace v2 with v1
      undo step 1: drop column users.country

    SAFE: every query of every live version is valid at every step.
    """
  check_report(plan, close_up, exit_code: 0, options: "--step 4")
}

test "a replace leaves the other versions live" with scenarios {
  plan = """
    table users \{ id required default; name required }
    version mailer \{ greet: select name from users where id }
    version v1 \{ sign_up: insert into users (name) }
    version v2 \{
      profile: select full_name from users where id
      sign_up: insert into users (full_name)
    }
    plan from v1, mailer \{
      add column users.full_name copy of name
      create trigger users.full_name from name
      create trigger users.name from full_name
      backfill users.full_name from name
      replace v1 with v2
    }
    """
  expected = """
    step  live       rollback  action
       0  mailer v1            start
       1  mailer v1  yes       add column users.full_name copy of name
                                 users.full_name may be stale (not backfilled yet)
       2  mailer v1  yes       create trigger users.full_name from name
       3  mailer v1  yes       create trigger users.name from full_name
       4  mailer v1  yes       backfill users.full_name from name
                                 users.full_name is complete
       5  mailer v2  yes       replace v1 with v2

    Last step that still permits rollback: 5 (replace v1 with v2)

    SAFE: every query of every live version is valid at every step.
    """
  check_report(plan, expected, exit_code: 0)
}

test "the queries of the version that a replace brings up are checked" with scenarios {
  plan = """
    table users \{ id required default; name required; fax }
    version v1 \{ profile: select name from users where id }
    version v2 \{ profile: select name, fax? from users where id }
    plan from v1 \{
      drop column users.fax
      replace v1 with v2
    }
    """
  expected = """
    step  live  rollback  action
       0  v1              start
       1  v1    no        drop column users.fax
       2  v2    no        replace v1 with v2  <- UNSAFE

    Last step that still permits rollback: none
    No rollback after step 1: step 1 drops data, and has no undo block

    plan.roll:3: step 2: v2/profile uses users.fax, which doesn't exist
    UNSAFE: 1 problem.
    """
  check_report(plan, expected, exit_code: 1)
}

test "the version that a replace takes down may read what the new one spoils" with scenarios {
  plan = """
    table users \{ name; full_name copy of name synced }
    version v1 \{ profile: select name? from users }
    version v2 \{ rename: update users set full_name }
    plan from v1 \{
      replace v1 with v2 undo \{ retire v2; backfill users.name from full_name; deploy v1 }
      add column users.age
    }
    """
  expected = """
    step  live  rollback  action
       0  v1              start
       1  v2    yes       replace v1 with v2  <- UNSAFE
                            users.name may be stale (v2/rename doesn't keep it synced)
       2  v2    yes       add column users.age
                            users.age may have nulls (not backfilled yet)

    Last step that still permits rollback: 2 (add column users.age)

    plan.roll:2: step 1: v1/profile reads users.name, which may be stale (v2/rename doesn't keep it synced)
    UNSAFE: 1 problem.
    """
  check_report(plan, expected, exit_code: 1)
}

test "a query that's broken stays so until the replace that takes it down is over" with scenarios {
  plan = """
    table t \{ a }
    version v1 \{ show: select a? from t }
    version v2 \{ show: select b? from t }
    plan from v1 \{
      rename column t.a to b
      replace v1 with v2
      replace v1 with v2
    }
    """
  expected = """
    step  live  rollback  action
       0  v1              start
       1  v1    yes       rename column t.a to b  <- UNSAFE
       2  v2    no        replace v1 with v2  <- UNSAFE
       3  v2    no        replace v1 with v2  <- REFUSED

    Last step that still permits rollback: 1 (rename column t.a to b)
    No rollback after step 2: undoing step 2 by 'replace v2 with v1', v1/show uses t.a, which doesn't exist

    plan.roll:2: steps 1-2: v1/show uses t.a, which doesn't exist
    plan.roll:7: step 3: can't replace v1 with v2: v1 isn't live
    UNSAFE: 2 problems.
    """
  check_report(plan, expected, exit_code: 1)
}

test "a replace is refused for the first reason that applies" with scenarios {
  plan = """
    table t \{ id required default }
    version v1 \{ count: select from t }
    version v2 extends v1 \{ }
    plan from v1 \{
      replace v2 with v1
      replace v1 with v1
      replace v1 with v9
      replace v8 with v9
      replace v1 with v2
    }
    """
  expected = """
    step  live  rollback  action
       0  v1              start
       1  v1    yes       replace v2 with v1  <- REFUSED
       2  v1    yes       replace v1 with v1  <- REFUSED
       3  v1    yes       replace v1 with v9  <- REFUSED
       4  v1    yes       replace v8 with v9  <- REFUSED
       5  v2    yes       replace v1 with v2

    Last step that still permits rollback: 5 (replace v1 with v2)

    plan.roll:5: step 1: can't replace v2 with v1: v2 isn't live
    plan.roll:6: step 2: can't replace v1 with v1: v1 is live already
    plan.roll:7: step 3: can't replace v1 with v9: there's no version v9
    plan.roll:8: step 4: can't replace v8 with v9: v8 isn't live
    UNSAFE: 4 problems.
    """
  check_report(plan, expected, exit_code: 1)
}

test "a replace may have an undo block, and be in one" with scenarios {
  plan = """
    table t \{ id required default }
    version v1 \{ count: select from t }
    version v2 extends v1 \{ }
    version v3 extends v1 \{ }
    plan from v1 \{
      replace v1 with v2 undo \{ deploy v1; retire v2 }
      replace v2 with v3 undo \{ replace v2 with v3 }
    }
    """
  expected = """
    step  live  rollback  action
       0  v1              start
       1  v2    yes       replace v1 with v2
       2  v3    no        replace v2 with v3  <- UNSAFE

    Last step that still permits rollback: 1 (replace v1 with v2)
    No rollback after step 2: undoing step 2, can't replace v2 with v3: v2 isn't live

    plan.roll:7: step 2: in its undo block, can't replace v2 with v3: v2 isn't live
    UNSAFE: 1 problem.
    """
  check_report(plan, expected, exit_code: 1)
}

test "replace and with can name versions and queries" with scenarios {
  plan = """
    table t \{ id required default }
    version with \{ replace: select from t }
    version replace extends with \{ }
    plan from with \{
      replace with with replace
    }
    """
  expected = """
    step  live     rollback  action
       0  with               start
       1  replace  yes       replace with with replace

    Last step that still permits rollback: 1 (replace with with replace)

    SAFE: every query of every live version is valid at every step.
    """
  check_report(plan, expected, exit_code: 0)
}

test "a replace that lacks its with exits with 2" with scenarios {
  plan = """
    table t \{ id required default }
    version v1 \{ count: select from t }
    version v2 extends v1 \{ }
    plan from v1 \{
      replace v1 v2
    }
    """
  check_input_error(plan, "plan.roll:5: expected 'with', but found 'v2'")
}
