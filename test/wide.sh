#!/bin/sh
# Checks that a table of 1,000 columns takes seconds, and not minutes, with each kind of column and query.
set -eu

# Usage: expected_report STEPS
expected_report() {
  echo 'step  live  rollback  action'
  echo '   0  v1              start'
  for step in $(seq "$1"); do
    column=t.n$((step - 1))
    printf '%4d  v1    yes       add column %s\n' "$step" "$column"
    echo "                        $column may have nulls (not backfilled yet)"
  done

  printf '\nLast step that still permits rollback: %d (add column %s)\n' "$1" "$column"
  printf '\nSAFE: every query of every live version is valid at every step.\n'
}

# Usage: check RELEASE STEPS
# RELEASE is one of those in wide.awk.
check() {
  awk -v release="$1" -v steps="$2" -f "$(dirname "$0")/wide.awk" > wide
  timeout 60 "$PROGRAM" wide > out || { echo "$*: exit code $? (124 is a timeout)"; failed=1; }
  expected_report "$2" | cmp - out || { echo "$*: the report differs"; failed=1; }
}

failed=0
check updates 20
check updates 60
check long_queries 60
check short_inserts 60
check copies 60
check triggers 60
exit $failed
