#!/bin/sh
# Tests the output and exit codes of the built program, $PROGRAM. It runs in an empty folder.
set -eu

# Runs a command, saves what it prints in the files out and err, and checks its exit code.
expect_exit() {
  expected_code=$1
  shift
  code=0
  "$@" > out 2> err || code=$?
  if [ "$code" != "$expected_code" ]; then
    echo "$*: expected exit code $expected_code, but got $code: $(cat err)"
    exit 1
  fi
}

expect_text() {
  grep -qF -- "$2" "$1" || { echo "expected '$2' in $1, but got: $(cat "$1")"; exit 1; }
}

# The best pair's remote address is a NAT's that forwards nothing, so the second pair wins.
cat > lab <<END
local 1 host 127.0.0.1:$PORT 2130706431
remote 1 srflx 127.0.0.1:$((PORT + 2)) 2130706431 127.0.0.1:$((PORT + 1))
remote 1 host 127.0.0.1:$((PORT + 1)) 100
END
expect_exit 0 "$PROGRAM" check lab --controlling local
expect_text out "127.0.0.1:$PORT --> 127.0.0.1:$((PORT + 2))  failed: no answer"
expect_text out "<-- 127.0.0.1:$((PORT + 2))  failed: it arrived from 127.0.0.1:$((PORT + 1))"
expect_text out "component 1: nominated #2, host 127.0.0.1:$PORT <-> host 127.0.0.1:$((PORT + 1))"

# Only one side can have the socket, and it mustn't pass by answering its own check.
printf '%s 1 host 127.0.0.1:%s 1\n' local "$PORT" remote "$PORT" > same
expect_exit 1 "$PROGRAM" check same --controlling local --attempts 1
expect_text out 'failed: no answer'
expect_text out 'failed: not sent: bind: address already in use'
expect_text out 'component 1: no pair succeeded in both directions'

expect_exit 2 "$PROGRAM" check missing --controlling local
expect_text err 'no such file or folder'

expect_exit 0 "$PROGRAM" --help
expect_text out usage
