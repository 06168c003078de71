#!/bin/sh
# Checks a release as large as large.sh's, in which every table keeps five copies in step by a loop of
# triggers, and 62 steps add a sixth in 20 of the tables.
set -eu

awk 'BEGIN {
  for (c = 0; c < 25; c++) {
    declared = declared "c" c " required; "
    columns = columns (c ? ", " : "") "c" c
  }

  for (k = 0; k < 5; k++) declared = declared "k" k " required" (k ? " copy of k0 synced" : "") "; "
  for (t = 0; t < 200; t++) {
    print "table t" t " { " declared "}"
    for (k = 0; k < 5; k++) print "trigger t" t ".k" (k + 1) % 5 " from k" k
  }

  print "version v1 {"
  for (t = 0; t < 200; t++) {
    print "add" t ": insert into t" t " (" columns ", k0)"
    for (q = 1; q <= 6; q++) print "get" t "_" q ": select " columns " from t" t " where k" q % 5
    for (q = 1; q <= 3; q++) print "set" t "_" q ": update t" t " set k" q " where c0"
  }

  print "}\nversion v2 extends v1 {"
  for (t = 0; t < 20; t++) print "get" t "_1: select moved from t" t

  print "}\nplan from v1 {"
  for (t = 0; t < 20; t++) {
    print "add column t" t ".moved copy of k0\ncreate trigger t" t ".moved from k4"
    print "backfill t" t ".k1 from k0"
  }

  print "deploy v2\nretire v1\n}"
}' > large

"$PROGRAM" large > out
grep -qxF 'Last step that still permits rollback: 62 (retire v1)' out
