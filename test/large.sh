#!/bin/sh
# Checks the large release that moves columns by backfills, and a first draft of it that has no `required`.
set -eu

awk -v release=backfills -f "$(dirname "$0")/large.awk" > large

"$PROGRAM" large > out
grep -qxF 'Last step that still permits rollback: 62 (require t19.moved)' out

sed 's/ required//g' large > draft
code=0
"$PROGRAM" draft > out || code=$?
[ "$code" = 1 ]
[ "$(tail -n 1 out)" = 'UNSAFE: 73,220 problems.' ]
[ "$(cksum < out)" = '3958637060 7669868' ]
