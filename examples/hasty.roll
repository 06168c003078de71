plan from v1 {
  add column users.full_name copy of name
  deploy v2
  backfill users.full_name from name  # Too soon: v1 is still writing.
  retire v1
  require users.full_name
  deploy v3
  retire v2
}
