step  live   rollback  action
   0  v1               start
   1  v1     yes       add column users.full_name copy of name
                         users.full_name may be stale (not backfilled yet)
   2  v1 v2  yes       deploy v2
   3  v1 v2  yes       backfill users.full_name from name
                         users.full_name may be stale (v1/sign_up doesn't keep it synced)
   4  v2     yes       retire v1
   5  v2     yes       require users.full_name  <- REFUSED
   6  v2 v3  yes       deploy v3  <- UNSAFE
   7  v3     no        retire v2  <- UNSAFE

Last step that still permits rollback: 6 (deploy v3)
No rollback after step 7: undoing step 7 by 'deploy v2', v3/profile reads users.full_name, which may be stale (v1/sign_up doesn't keep it synced)

hasty.roll:6: step 5: can't require users.full_name: users.full_name may have nulls (v1/sign_up doesn't keep it filled)
app.roll:23: steps 6-7: v3/profile reads users.full_name, which may be stale (v1/sign_up doesn't keep it synced)
UNSAFE: 2 problems.
