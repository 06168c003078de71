# Prints a release far larger than a small team's: 200 tables of 30 columns, 2,000 queries in each
# version, and 62 steps that move a column in 20 of the tables.
BEGIN {
  for (c = 0; c < 30; c++) {
    declared = declared "c" c " required; "
    columns = columns (c ? ", " : "") "c" c
  }

  for (t = 0; t < 200; t++) print "table t" t " { " declared "}"

  print "version v1 {"
  for (t = 0; t < 200; t++) {
    print "add" t ": insert into t" t " (" columns ")"
    for (q = 1; q <= 6; q++) print "get" t "_" q ": select " columns " from t" t " where c" q
    for (q = 1; q <= 3; q++) print "set" t "_" q ": update t" t " set c" q " where c0"
  }

  print "}\nversion v2 extends v1 {"
  for (t = 0; t < 20; t++) print "add" t ": insert into t" t " (" columns ", moved)"

  print "}\nplan from v1 {"
  for (t = 0; t < 20; t++) print "add column t" t ".moved copy of c0"
  print "deploy v2\nretire v1"
  for (t = 0; t < 20; t++) print "backfill t" t ".moved from c0\nrequire t" t ".moved"
  print "}"
}
