#!/bin/sh
# Checks the large release in which every table has a loop of triggers.
set -eu

awk -v release=triggers -f "$(dirname "$0")/large.awk" > large

"$PROGRAM" large > out
grep -qxF 'Last step that still permits rollback: 62 (retire v1)' out
