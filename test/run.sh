#!/bin/sh
# Tests the output and exit codes of the built program, $PROGRAM. It runs in an empty folder.
set -eu

# Runs a command, saves what it prints in the files out and err, and checks its exit code.
expect_exit() {
  expected_code=$1
  shift
  code=0
  "$@" > out 2> err || code=$?
  if [ "$code" != "$expected_code" ]; then
    echo "$*: expected exit code $expected_code, but got $code: $(cat err)"
    exit 1
  fi
}

expect_text() {
  grep -qF -- "$2" "$1" || { echo "expected '$2' in $1, but got: $(cat "$1")"; exit 1; }
}

cat > app <<'END'
table users { name required }
version v1 { profile: select name from users }
version v2 { profile: select name, email? from users }
END

echo 'plan from v1 { add column users.email; deploy v2; retire v1 }' > good
expect_exit 0 "$PROGRAM" app good
expect_text out 'SAFE: every query'

echo 'plan from v1 { deploy v2; add column users.email; retire v1 }' > bad
expect_exit 1 "$PROGRAM" app - < bad
expect_text out "app:3: step 1: v2/profile uses users.email, which doesn't exist"

# A report that's lost isn't a verdict, whether the plan is safe or not.
if [ -w /dev/full ]; then
  for plan in good bad; do
    expect_exit 3 sh -c '"$PROGRAM" app "$1" > /dev/full' sh "$plan"
    expect_text err 'the output is incomplete'
  done
fi

expect_exit 2 "$PROGRAM" missing
expect_text err 'no such file or folder'

expect_exit 0 "$PROGRAM" --help
expect_text out usage
