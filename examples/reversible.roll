# The careful plan, with undo blocks that rebuild users.name once v4 has stopped writing.
plan from v1 {
  add column users.full_name copy of name
  deploy v2
  retire v1
  backfill users.full_name from name
  require users.full_name
  deploy v3
  retire v2
  relax users.name
  deploy v4 undo { retire v4; backfill users.name from full_name }
  retire v3
  drop column users.name undo { add column users.name copy of full_name }
}
