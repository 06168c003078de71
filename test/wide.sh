#!/bin/sh
# Checks that a table of 1,000 columns takes seconds, and not minutes, with each kind of column and query.
set -eu

# Usage: check NAME STEPS CODE
# The awk CODE prints the table t and the version v1, and each step adds a column to t.
check() {
  awk -v steps="$2" "BEGIN { $3 }"'
    BEGIN { print "plan from v1 {"; for (s = 0; s < steps; s++) print "add column t.n" s; print "}" }
  ' > "$1"

  awk -v steps="$2" 'BEGIN {
    print "step  live  rollback  action\n   0  v1              start"
    for (s = 0; s < steps; s++) {
      printf "%4d  v1    yes       add column t.n%d\n", s + 1, s
      print "                        t.n" s " may have nulls (not backfilled yet)"
    }

    print "\nLast step that still permits rollback: " steps " (add column t.n" steps - 1 ")"
    print "\nSAFE: every query of every live version is valid at every step."
  }' > expected

  timeout 60 "$PROGRAM" "$1" > out || { echo "$1: exit code $? (124 is a timeout)"; failed=1; }
  cmp expected out || failed=1
}

failed=0

updates='
  print "table t {"; for (c = 0; c < 1000; c++) print "c" c
  print "}\nversion v1 {"; for (q = 0; q < 100; q++) print "q" q ": update t set c" q
  print "}"'
check short_plan 20 "$updates"
check updates 60 "$updates"

check long_queries 60 '
  print "table t {"; for (c = 0; c < 1000; c++) { print "c" c " required"; all = all (c ? ", " : "") "c" c }
  print "}\nversion v1 {"
  for (q = 0; q < 8; q++) {
    print "add" q ": insert into t (" all ")\nset" q ": update t set " all
    print "get" q ": select " all " from t"
  }

  print "}"'

check short_inserts 60 '
  print "table t {"; for (c = 0; c < 1000; c++) print "c" c (c % 2 ? " default" : "")
  print "}\nversion v1 {"; for (q = 0; q < 25; q++) print "q" q ": insert into t (c" q ")"
  print "}"'

check copies 60 '
  print "table t {"; for (c = 0; c < 500; c++) print "c" c "\nd" c " copy of c" c " synced"
  print "}\nversion v1 {"; for (q = 0; q < 100; q++) print "set" q ": update t set c" q "?, d" q "?"
  for (q = 0; q < 10; q++) print "add" q ": insert into t (c" q ", d" q ")"
  print "get: select d0?, d499? from t\n}"'

check triggers 60 '
  print "table t {"; for (c = 0; c < 500; c++) print "c" c "\nd" c " copy of c" c " synced"
  print "}"; for (c = 0; c < 500; c++) print "trigger t.d" c " from c" c
  print "version v1 {"; for (q = 0; q < 100; q++) print "set" q ": update t set c" q
  print "add: insert into t (c0)\nget: select d0?, d499? from t\n}"'

exit $failed
