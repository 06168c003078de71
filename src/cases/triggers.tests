// What triggers carry, and when a step on one is refused.
import server/scenarios
import ../main { check_input_error, check_report }

test "triggers let a column be renamed in two versions" with scenarios {
  plan = """
    table users \{ id required default; name required }
    version v1 \{
      profile: select name from users where id
      sign_up: insert into users (name)
    }
    version v2 \{
      profile: select full_name from users where id
      sign_up: insert into users (full_name)
    }
    plan from v1 \{
      add column users.full_name copy of name
      create trigger users.full_name from name
      create trigger users.name from full_name
      backfill users.full_name from name
      require users.full_name
      deploy v2
      retire v1
      relax users.name
      drop trigger users.full_name from name
      drop trigger users.name from full_name
      drop column users.name
    }
    """
  expected = """
    step  live   rollback  action
       0  v1               start
       1  v1     yes       add column users.full_name copy of name
                             users.full_name may be stale (not backfilled yet)
       2  v1     yes       create trigger users.full_name from name
       3  v1     yes       create trigger users.name from full_name
       4  v1     yes       backfill users.full_name from name
                             users.full_name is complete
       5  v1     yes       require users.full_name
       6  v1 v2  yes       deploy v2
       7  v2     yes       retire v1
       8  v2     yes       relax users.name
       9  v2     yes       drop trigger users.full_name from name
      10  v2     no        drop trigger users.name from full_name
                             users.name may be stale (v2/sign_up doesn't keep it synced)
      11  v2     no        drop column users.name

    Last step that still permits rollback: 9 (drop trigger users.full_name from name)
    No rollback after step 10: undoing step 8, can't require users.name: users.name may have nulls (v2/sign_up doesn't keep it filled)

    SAFE: every query of every live version is valid at every step.
    """
  check_report(plan, expected, exit_code: 0)
}

test "a trigger that comes after the backfill mends nothing" with scenarios {
  plan = """
    table users \{ id required default; name required }
    version v1 \{
      profile: select name from users where id
      sign_up: insert into users (name)
    }
    version v2 \{
      profile: select full_name from users where id
      sign_up: insert into users (full_name)
    }
    plan from v1 \{
      add column users.full_name copy of name
      backfill users.full_name from name
      create trigger users.full_name from name
      deploy v2
    }
    """
  expected = """
    step  live   rollback  action
       0  v1               start
       1  v1     yes       add column users.full_name copy of name
                             users.full_name may be stale (not backfilled yet)
       2  v1     yes       backfill users.full_name from name
                             users.full_name may be stale (v1/sign_up doesn't keep it synced)
       3  v1     yes       create trigger users.full_name from name
       4  v1 v2  yes       deploy v2  <- UNSAFE

    Last step that still permits rollback: 4 (deploy v2)

    plan.roll:7: step 4: v2/profile reads users.full_name, which may be stale (v1/sign_up doesn't keep it synced)
    plan.roll:8: step 4: v2/sign_up may leave users.name null, but it's required
    UNSAFE: 2 problems.
    """
  check_report(plan, expected, exit_code: 1)
}

test "a chain of triggers can carry null into a required column" with scenarios {
  plan = """
    table t \{ a; b copy of a synced; c required copy of a synced }
    trigger t.c from b
    trigger t.b from a
    version v1 \{ edit: update t set a; show: select c from t }
    version v2 \{ clear: update t set a? }
    plan from v1 \{
      deploy v2
    }
    """
  expected = """
    step  live   rollback  action
       0  v1               start
       1  v1 v2  yes       deploy v2  <- UNSAFE

    Last step that still permits rollback: 1 (deploy v2)

    plan.roll:5: step 1: v2/clear may leave t.c null, but it's required
    UNSAFE: 1 problem.
    """
  check_report(plan, expected, exit_code: 1)
}

test "once the original is dropped, a trigger carries the next oldest copy's default"
    with scenarios {
  plan = """
    table t \{ x required default; y copy of x synced required default; z copy of x synced filled }
    trigger t.z from y
    version v1 \{ show: select y, z from t }
    version v2 extends v1 \{ add: insert into t () }
    plan from v1 \{
      drop column t.x
      replace v1 with v2
    }
    """
  expected = """
    step  live  rollback  action
       0  v1              start
       1  v1    no        drop column t.x
       2  v2    no        replace v1 with v2

    Last step that still permits rollback: none
    No rollback after step 1: step 1 drops data, and has no undo block

    SAFE: every query of every live version is valid at every step.
    """
  check_report(plan, expected, exit_code: 0)
}

test "a backfill fires triggers" with scenarios {
  plan = """
    table t \{ a; b copy of a synced; c copy of a synced; d copy of a }
    version v1 \{ show: select a? from t }
    plan from v1 \{
      create trigger t.b from a
      create trigger t.d from c
      backfill t.a
      backfill t.c from a
    }
    """
  expected = """
    step  live  rollback  action
       0  v1              start
       1  v1    yes       create trigger t.b from a
       2  v1    yes       create trigger t.d from c
       3  v1    no        backfill t.a
                            t.a is complete
                            t.b is complete
                            t.c may be stale (a was backfilled without it)
       4  v1    yes       backfill t.c from a
                            t.c is complete
                            t.d is complete

    Last step that still permits rollback: 2 (create trigger t.d from c)
    No rollback after step 3: it doesn't bring back the data of t.c
    It's possible again after step 4.

    SAFE: every query of every live version is valid at every step.
    """
  check_report(plan, expected, exit_code: 0)
}

test "once a trigger is dropped, creating it again mends no row, in a rollback either"
    with scenarios {
  plan = """
    table users \{ name required; full_name copy of name synced filled }
    trigger users.full_name from name
    version v1 \{
      rename: update users set name
      profile: select full_name from users
    }
    plan from v1 \{
      drop trigger users.full_name from name
      create trigger users.full_name from name undo \{ drop column users.full_name }
    }
    """
  expected = """
    step  live  rollback  action
       0  v1              start
       1  v1    no        drop trigger users.full_name from name  <- UNSAFE
                            users.full_name may be stale (v1/rename doesn't keep it synced)
       2  v1    no        create trigger users.full_name from name  <- UNSAFE

    Last step that still permits rollback: none
    No rollback after step 1: undoing step 1 by 'create trigger users.full_name from name', v1/profile reads users.full_name, which may be stale (v1/rename doesn't keep it synced)

    plan.roll:5: steps 1-2: v1/profile reads users.full_name, which may be stale (v1/rename doesn't keep it synced)
    plan.roll:9: step 2: in its undo block, can't drop column users.full_name: users.full_name is used by a trigger
    UNSAFE: 2 problems.
    """
  check_report(plan, expected, exit_code: 1)
}

test "--step shows a starting trigger" with scenarios {
  plan = """
    table orders \{ id required default; total required; big_id copy of id }
    trigger orders.big_id from id
    version v1 \{ place: insert into orders (total) }
    plan from v1 \{
      backfill orders.big_id from id
      require orders.big_id
    }
    """
  expected = """
    After step 2 (require orders.big_id), live: v1
      orders.id is complete, required, with a default
      orders.total is complete, required
      orders.big_id is complete, required, with a trigger from id

    Rollback is possible.
      undo step 2: relax orders.big_id

    SAFE: every query of every live version is valid at every step.
    """
  check_report(plan, expected, exit_code: 0, options: "--step 2")
}

test "each refusal that has to do with a trigger is explained" with scenarios {
  plan = """
    table t \{ a; b copy of a; c copy of a; trigger }
    version v1 \{ edit: update t set a }
    plan from v1 \{
      create trigger t.trigger from a
      create trigger t.b from a
      create trigger t.b from c
      drop trigger t.a from b
      drop column t.a
      rename column t.b to d
    }
    """
  expected = """
    step  live  rollback  action
       0  v1              start
       1  v1    yes       create trigger t.trigger from a  <- REFUSED
       2  v1    yes       create trigger t.b from a
       3  v1    yes       create trigger t.b from c  <- REFUSED
       4  v1    yes       drop trigger t.a from b  <- REFUSED
       5  v1    yes       drop column t.a  <- REFUSED
       6  v1    yes       rename column t.b to d  <- REFUSED

    Last step that still permits rollback: 6 (rename column t.b to d)

    plan.roll:4: step 1: can't create trigger t.trigger from a: t.trigger isn't declared as a copy of a
    plan.roll:6: step 3: can't create trigger t.b from c: t.b has a trigger already
    plan.roll:7: step 4: can't drop trigger t.a from b: there's no such trigger
    plan.roll:8: step 5: can't drop column t.a: t.a is used by a trigger
    plan.roll:9: step 6: can't rename column t.b to d: t.b is used by a trigger
    UNSAFE: 5 problems.
    """
  check_report(plan, expected, exit_code: 1)
}

test "a second starting trigger into a column exits with 2" with scenarios {
  plan = """
    table t \{ a; b copy of a; c copy of a }
    trigger t.b from a
    trigger t.b from c
    version v1 \{ show: select a? from t }
    plan from v1 \{
    }
    """
  check_input_error(plan, "plan.roll:3: t.b has a trigger already")
}
