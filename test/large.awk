# Usage: awk -v release=backfills|triggers|replaces -f large.awk
# Prints a release far larger than a small team's: 200 tables of 30 columns, 2,000 queries in each
# version, and 62 steps. The three releases differ only as their functions say.
BEGIN {
  if (release == "backfills") print_backfills()
  else if (release == "triggers") print_triggers()
  else if (release == "replaces") print_replaces()
  else exit 2
}

# The steps move a column in 20 of the tables, by a version that writes both copies and a backfill.
function print_backfills(   t) {
  print_start("v1", 0)
  print "version v2 extends v1 {"
  for (t = 0; t < 20; t++) print "add" t ": insert into t" t " (" plain_columns ", moved)"

  print "}\nplan from v1 {"
  for (t = 0; t < 20; t++) print "add column t" t ".moved copy of c0"
  print "deploy v2\nretire v1"
  for (t = 0; t < 20; t++) print "backfill t" t ".moved from c0\nrequire t" t ".moved"
  print "}"
}

# Every table keeps five copies in step, and the steps add a sixth in 20 of the tables.
function print_triggers(   t) {
  print_start("v1", 5)
  print "version v2 extends v1 {"
  for (t = 0; t < 20; t++) print "get" t "_1: select moved from t" t

  print "}\nplan from v1 {"
  for (t = 0; t < 20; t++) {
    print "add column t" t ".moved copy of k0\ncreate trigger t" t ".moved from k4"
    print "backfill t" t ".k1 from k0"
  }

  print "deploy v2\nretire v1\n}"
}

# Each step replaces a version.
function print_replaces(   v) {
  print_start("v0", 0)
  for (v = 1; v <= 62; v++) print "version v" v " extends v" v - 1 " { count: select from t" v " }"

  print "plan from v0 {"
  for (v = 1; v <= 62; v++) print "replace v" v - 1 " with v" v
  print "}"
}

# Prints the tables and the first version, and sets plain_columns to the list "c0, c1, ...". The last
# `copies` columns of each table are k0, k1, ..., which a loop of triggers keeps in step. If there are
# any, the queries filter by those and update them.
function print_start(version, copies,   declared, c, k, t, q) {
  for (c = 0; c < 30 - copies; c++) {
    declared = declared "c" c " required; "
    plain_columns = plain_columns (c ? ", " : "") "c" c
  }

  for (k = 0; k < copies; k++) declared = declared "k" k " required" (k ? " copy of k0 synced" : "") "; "
  for (t = 0; t < 200; t++) {
    print "table t" t " { " declared "}"
    for (k = 0; k < copies; k++) print "trigger t" t ".k" (k + 1) % copies " from k" k
  }

  print "version " version " {"
  for (t = 0; t < 200; t++) {
    print "add" t ": insert into t" t " (" plain_columns (copies ? ", k0" : "") ")"
    for (q = 1; q <= 6; q++) {
      print "get" t "_" q ": select " plain_columns " from t" t " where " column_for(q, copies)
    }

    for (q = 1; q <= 3; q++) print "set" t "_" q ": update t" t " set " column_for(q, copies) " where c0"
  }

  print "}"
}

function column_for(query, copies) { return copies ? "k" query % copies : "c" query }
