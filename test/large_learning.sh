#!/bin/sh
# Each of the 10,000 pairs of 100 candidates a side fails, and teaches one that ranks below them all.
set -eu

# 2013265920 is 120 times 2^24, so the Nth learned candidate's priority is N above 110 times 2^24.
for n in $(seq 1 100); do
  echo "local 1 srflx 127.0.3.$n:$PORT $((2013265920 + n)) 127.0.1.$n:$PORT"
  echo "remote 1 host 127.0.2.$n:$PORT $((2013265920 + n))"
done > lab
"$PROGRAM" check lab --controlling local --interval 1us --timeout 2s --attempts 1 --learn --summary > out

test "$(grep -c '^#' out)" = 20000
test "$(grep -c 'learned from' out)" = 10000
test "$(grep '^#' out | cut -d ' ' -f 8,11 | sort -u | wc -l)" = 20000
grep '^#' out | cut -d ' ' -f 6 | sort -c -n -r
grep -q "^component 1: nominated #[0-9]*, prflx 127.0.1.100:$PORT <-> host 127.0.2.100:$PORT\$" out
