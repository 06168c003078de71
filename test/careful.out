step  live   action
   0  v1     start
   1  v1     add column users.full_name
               users.full_name may be stale (not backfilled yet)
   2  v1 v2  deploy v2
   3  v2     retire v1
   4  v2     backfill users.full_name from name
               users.full_name is complete
   5  v2     require users.full_name
   6  v2 v3  deploy v3
   7  v3     retire v2
   8  v3     relax users.name
   9  v3 v4  deploy v4
               users.name may be stale (v4/sign_up doesn't keep it synced)
  10  v4     retire v3
  11  v4     drop column users.name

SAFE: every query of every live version is valid at every step.
