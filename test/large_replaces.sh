#!/bin/sh
# Checks a release as large as large.sh's, in which each of the 62 steps replaces a version.
set -eu

awk 'BEGIN {
  for (c = 0; c < 30; c++) {
    declared = declared "c" c " required; "
    columns = columns (c ? ", " : "") "c" c
  }

  for (t = 0; t < 200; t++) print "table t" t " { " declared "}"

  print "version v0 {"
  for (t = 0; t < 200; t++) {
    print "add" t ": insert into t" t " (" columns ")"
    for (q = 1; q <= 6; q++) print "get" t "_" q ": select " columns " from t" t " where c" q
    for (q = 1; q <= 3; q++) print "set" t "_" q ": update t" t " set c" q " where c0"
  }

  print "}"
  for (v = 1; v <= 62; v++) print "version v" v " extends v" v - 1 " { count: select from t" v " }"

  print "plan from v0 {"
  for (v = 1; v <= 62; v++) print "replace v" v - 1 " with v" v
  print "}"
}' > large

"$PROGRAM" large > out
grep -qxF 'Last step that still permits rollback: 62 (replace v61 with v62)' out
