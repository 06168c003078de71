#!/bin/sh
# Checks that a large release with many problems takes under 300 MB, whatever their kind. Memory depends
# on the machine, so the gate doesn't run this. Run it by hand, after `stet build`. It needs GNU time.
set -eu

top=$(cd "$(dirname "$0")/.." && pwd)
work=$(mktemp -d)
trap 'rm -r "$work"' EXIT
cd "$work"
failed=0

# Usage: check NAME EDIT [OPTION...]
# EDIT is a sed script that spoils the release.
check() {
  name=$1
  awk -v release=backfills -f "$top/test/large.awk" | sed "$2" > draft
  shift 2
  code=0
  /usr/bin/time -q -f '%M %e' -o usage "${PROGRAM:-$top/tmp/main}" "$@" draft > out || code=$?
  read -r kilobytes seconds < usage
  echo "$name: $((kilobytes / 1024)) MB, $seconds s, $(tail -n 1 out)"
  [ "$code" = 1 ] && [ "$kilobytes" -lt $((300 * 1024)) ] || failed=1
}

check 'no column is required' 's/ required//g'
check 'the same, with --step' 's/ required//g' --step 62
check 'the columns are misnamed' '/^table/s/c\([0-9]\)/old\1/g'
check 'the copies are stale' '/^table/s/\(c[1-9][0-9]*\) required/\1 copy of c0/g'
check 'the writes may be null' '/insert into/s/\([,)]\)/?\1/g'
exit $failed
