#!/bin/sh
# Checks that a large release with many problems takes under 300 MB. Memory depends on the machine, so
# the gate doesn't run this. Run it by hand, after `stet build`. It needs GNU time.
set -eu

top=$(cd "$(dirname "$0")/.." && pwd)
work=$(mktemp -d)
trap 'rm -r "$work"' EXIT
cd "$work"
failed=0

# Usage: check NAME EDIT [OPTION...]
# EDIT is a sed script that spoils the release.
check() {
  name=$1
  awk -f "$top/test/large.awk" | sed "$2" > draft
  shift 2
  code=0
  /usr/bin/time -q -f '%M %e' -o usage "${PROGRAM:-$top/tmp/main}" "$@" draft > out || code=$?
  read -r kilobytes seconds < usage
  echo "$name: $((kilobytes / 1024)) MB, $seconds s, $(tail -n 1 out)"
  [ "$code" = 1 ] && [ "$kilobytes" -lt $((300 * 1024)) ] || failed=1
}

check 'no column is required' 's/ required//g'
exit $failed
