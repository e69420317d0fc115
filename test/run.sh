#!/bin/sh
# Tests the output and exit codes of the built program, $PROGRAM. It runs in an empty folder.
set -eu

# Runs a command, saves what it prints in the files out and err, and checks its exit code.
expect_exit() {
  expected_code=$1
  shift
  code=0
  "$@" > out 2> err || code=$?
  if [ "$code" != "$expected_code" ]; then
    echo "$*: expected exit code $expected_code, but got $code: $(cat err)"
    exit 1
  fi
}

expect_text() {
  grep -qF -- "$2" "$1" || { echo "expected '$2' in $1, but got: $(cat "$1")"; exit 1; }
}

cat > day.log <<'END'
2020-01-05T08:00:00Z east lost-checks raised
2020-01-05T08:05:00Z east lost-checks cleared
END
cat > expected <<'END'
2020-01-05T08:00:02.500Z ALARM east: lost-checks (priority 3)
2020-01-05T08:05:10.000Z RESET east: all defects clear
END
expect_exit 0 "$PROGRAM" --dry-run day.log
diff expected out

echo 'not a log' > bad.log
expect_exit 1 "$PROGRAM" --dry-run bad.log
expect_text err 'bad.log:1: expected four fields'

expect_exit 2 "$PROGRAM" --dry-run missing
expect_text err 'no such file or folder'

expect_exit 0 "$PROGRAM" --help
expect_text out usage
expect_text out '--mute POINT'

# A log can't name a point by bytes that aren't UTF-8.
expect_exit 2 "$PROGRAM" --dry-run --mute "$(printf 'east\377')" day.log

# A state file may be named by a link, and its lock holds under either name.
mkdir kept
ln -s kept/cfm.state link.state
expect_exit 0 "$PROGRAM" --state link.state --mark-sent day.log
diff expected out
expect_exit 2 flock kept/cfm.state "$PROGRAM" --state link.state --mark-sent day.log
expect_text err 'another run'
expect_exit 0 "$PROGRAM" --state kept/cfm.state --mark-sent day.log
expect_text err 'passed over 2 lines'

mkfifo pipe
for file in kept pipe /dev/null; do
  expect_exit 2 "$PROGRAM" --state "$file" --mark-sent day.log
  expect_exit 2 "$PROGRAM" --state "$file" --status
done
