#!/bin/sh
# Checks that a time limit ends the built program, $PROGRAM, within a second, and never early.
# Run it by `stet test --thorough --scripts`. Without --thorough it gets a development build, whose
# tallies are several times slower than their rounds allow for, and so can be late.
set -e

now_ms() { echo $(($(date +%s%N) / 1000000)); }

# Takes a limit in milliseconds, and the other arguments. Only a run that finishes may be early.
expect_on_time() {
  limit=$1
  shift
  code=0
  start=$(now_ms)
  "$PROGRAM" "$@" --time-limit "${limit}ms" > /dev/null || code=$?
  took=$(($(now_ms) - start))
  case $code in
    0 | 1) test $took -le $((limit + 1000)) ;;
    3) test $took -ge "$limit" && test $took -le $((limit + 1000)) ;;
    *) false ;;
  esac || { echo "$*: a limit of $limit ms ended with $code after $took ms"; exit 1; }
}

# Takes the arguments of a run that can't finish within its limit.
expect_time_out() {
  code=0
  "$PROGRAM" "$@" > out || code=$?
  test $code = 3 && grep -qxF 'There may be others, so no invoice is certainly paid.' out ||
    { echo "$*: expected time to run out, but it ended with $code: $(tail -n 5 out)"; exit 1; }
}

# Writes 64 invoices to a file, and prints what half of them come to. Each is for a base amount plus
# up to so many units, in cents, but for some large ones. The draws repeat after a period.
draw_invoices() {
  awk -v file="$1" -v base="$2" -v units="$3" -v unit="$4" -v large="$5" -v period="$6" 'BEGIN {
    print "invoice,amount" > file
    for (i = 0; i < 64; i++) {
      if (i % period == 0) seed = 1
      seed = seed * 48271 % 2147483647
      cents = i < large ? seed % 100000000 : base + seed % units * unit
      printf "L%d,%.2f\n", i, cents / 100 > file
      half += i % 2 * cents
    }
    printf "%.2f\n", half / 100
  }'
}

# The time limit ends a tally, and a listing that would take years.
draw_invoices most.csv 15000 435001 1 0 64 > /dev/null
expect_time_out most.csv 72000 --fee 25 --show=1 --time-limit 20ms
expect_time_out most.csv 72000 --fee 10000 --show=1 --time-limit 50ms
expect_time_out most.csv 72000 --fee 25 --all --time-limit 500ms
expect_time_out most.csv 72000 --all --time-limit 500ms

# It also ends a search that would take minutes, as these amounts are too far apart to tally.
sed 's/\.\(..\)$/\1\1.\1/' most.csv > wide.csv
expect_time_out wide.csv 720000000 --fee 25 --show=1 --time-limit 500ms

# Each step up in the flat rate puts most of the other half's totals out of reach at once. When that
# happens depends on the machine's speed, so several limits are tried, side by side.
awk 'BEGIN {
  print "invoice,amount"
  for (i = 1; i <= 64; i++) printf "L%d,%.2f\n", i, i <= 32 ? 9000 : 300 + 37 * i^3 % 370000 / 100
}' > flat.csv
runs=
for limit in 20000 25000 30000; do
  expect_on_time $limit flat.csv 27,000 --fee 11,000 &
  runs="$runs $!"
done

# Checking the rows of a huge ledger takes a second or two, which comes out of the limit.
awk 'NR == 1 { print $0 ",payer"; next } { print $0 ",Acme" } END {
  for (i = 0; i < 1200000; i++) print "M" i ",640.00,Bell Logistics"
}' flat.csv > ledger.csv
expect_on_time 25000 ledger.csv 27,000 --fee 11,000 --payer acme &
runs="$runs $!"

failures=0
for run in $runs; do wait "$run" || failures=$((failures + 1)); done
test $failures = 0

# Totals that are crowded, in clumps or far apart take each way of listing and of counting.
while read -r shape base units unit large period; do
  payment=$(draw_invoices "$shape.csv" "$base" "$units" "$unit" "$large" "$period")
  for options in '--all' '--all --fee 25' '--show 0' '--fee 1,000' '--fee 11,000'; do
    expect_on_time 50 "$shape.csv" "$payment" $options
    (export STET_CORES=1 && expect_on_time 150 "$shape.csv" "$payment" $options)
  done
done << END
ordinary    30000  370000        1  0  64
crowded       400    4600        1  0  64
close       64000    2500        1  0  64
clumped    900000   20000        1  0  64
lopsided     1500   18500        1  4  64
dollars    100000   19000      100  0  64
repeated    30000  370000        1  0  16
far_apart       1  400000    10007  0  64
END
