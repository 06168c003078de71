#!/bin/sh
# Checks the large release in which each step replaces a version.
set -eu

awk -v release=replaces -f "$(dirname "$0")/large.awk" > large

"$PROGRAM" large > out
grep -qxF 'Last step that still permits rollback: 62 (replace v61 with v62)' out
