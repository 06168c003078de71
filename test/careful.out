step  live   rollback  action
   0  v1               start
   1  v1     yes       add column users.full_name copy of name
                         users.full_name may be stale (not backfilled yet)
   2  v1 v2  yes       deploy v2
   3  v2     yes       retire v1
   4  v2     yes       backfill users.full_name from name
                         users.full_name is complete
   5  v2     yes       require users.full_name
   6  v2 v3  yes       deploy v3
   7  v3     yes       retire v2
   8  v3     yes       relax users.name
   9  v3 v4  no        deploy v4
                         users.name may be stale (v4/sign_up doesn't keep it synced)
  10  v4     no        retire v3
  11  v4     no        drop column users.name

Last step that still permits rollback: 8 (relax users.name)
No rollback after step 9: undoing step 8, can't require users.name: users.name may have nulls (v4/sign_up doesn't keep it filled)

SAFE: every query of every live version is valid at every step.
