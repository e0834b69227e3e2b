#!/bin/sh
# Checks that a time limit ends the built program, $PROGRAM, within a second, and never early.
set -e

now_ms() { echo $(($(date +%s%N) / 1000000)); }

# Takes a limit in milliseconds, and the other arguments. Only a run that finishes may be early.
expect_on_time() {
  limit=$1
  shift
  code=0
  start=$(now_ms)
  "$PROGRAM" "$@" --time-limit "${limit}ms" > /dev/null || code=$?
  took=$(($(now_ms) - start))
  case $code in
    0 | 1) test $took -le $((limit + 1000)) ;;
    3) test $took -ge "$limit" && test $took -le $((limit + 1000)) ;;
    *) false ;;
  esac || { echo "$*: a limit of $limit ms ended with $code after $took ms"; exit 1; }
}

# Each step up in the flat rate puts most of the other half's totals out of reach at once. When that
# happens depends on the machine's speed, so several limits are tried, side by side.
awk 'BEGIN {
  print "invoice,amount"
  for (i = 1; i <= 64; i++) printf "L%d,%.2f\n", i, i <= 32 ? 9000 : 300 + 37 * i^3 % 370000 / 100
}' > flat.csv
runs=
for limit in 20000 25000 30000; do
  expect_on_time $limit flat.csv 27,000 --fee 11,000 &
  runs="$runs $!"
done

failures=0
for run in $runs; do wait "$run" || failures=$((failures + 1)); done
test $failures = 0
