#!/bin/sh
# Tries all 10,000 pairs of 100 candidates a side, of which only the lowest ranked works.
set -eu

side() {
  echo "$1 1 host 127.0.0.1:$2 1"
  for n in $(seq 2 100); do
    echo "$1 1 srflx 127.0.$3.$n:$((PORT + 2)) $n 127.0.0.1:$2"
  done
}

{ side local "$PORT" 1; side remote $((PORT + 1)) 2; } > lab
"$PROGRAM" check lab --controlling remote --interval 1us --timeout 2s --attempts 1 > out

test "$(grep -c started out)" = 20000
test "$(grep -c -e succeeded -e failed out)" = 20000
test "$(grep -c 'nominated for' out)" = 1
grep -q '^component 1: nominated #10000, host' out
