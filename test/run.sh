#!/bin/sh
# Tests the output and exit codes of the built program, $PROGRAM. It runs in an empty folder.
set -eu

# Runs a command, saves what it prints in the files out and err, and checks its exit code.
expect_exit() {
  expected_code=$1
  shift
  code=0
  "$@" > out 2> err || code=$?
  if [ "$code" != "$expected_code" ]; then
    echo "$*: expected exit code $expected_code, but got $code: $(cat err)"
    exit 1
  fi
}

expect_text() {
  grep -qF -- "$2" "$1" || { echo "expected '$2' in $1, but got: $(cat "$1")"; exit 1; }
}

cat > log <<'END'
{"exercise":"sum","student":"ann","time":"2027-01-05T10:00:00Z","type":"run","outcome":"passed"}
END
expect_exit 0 "$PROGRAM" log
expect_text out '== sum: 1 student'

echo '{"exercise":' >> log
expect_exit 1 "$PROGRAM" log
expect_text err 'log:2: skipped'

expect_exit 2 "$PROGRAM" missing
expect_text err 'no such file or folder'

expect_exit 0 "$PROGRAM" --help
expect_text out usage
expect_text out '--exercise NAME'
expect_text out '--student NAME'

# U+10FE80 is one of the characters that the runtime escapes in an argument.
name=$(printf '\364\217\272\200')
head -1 log | sed "s/ann/$name/" > private
expect_exit 0 "$PROGRAM" --student "$name" private
expect_text out '== sum: 1 student'
