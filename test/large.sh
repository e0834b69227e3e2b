#!/bin/sh
# Runs the built program, $PROGRAM, on forty invoices, and on the most that it accepts.
set -e

# Prints invoices of 150.00 to 4,500.00, which are the same on every run.
make_invoices() {
  echo invoice,amount
  seed=1
  for i in $(seq "$1"); do
    seed=$((seed * 48271 % 2147483647))
    cents=$((15000 + seed % 435001))
    printf 'L%d,%d.%02d\n' "$i" $((cents / 100)) $((cents % 100))
  done
}

expect_line() {
  grep -qxF -- "$1" out || { echo "expected '$1', but got: $(tail -n 5 out)"; exit 1; }
}

# Near half of the total, the most sets match and the search takes longest. These counts were worked
# out separately, by counting the ways to make each total.
make_invoices 40 > forty.csv
"$PROGRAM" forty.csv 46000 --fee 25 > out
expect_line '1,007,074,263 sets match a payment of 46,000.00 with a fee of up to 25.00.'
test "$(grep -c ' = ' out)" = 20

# This fee is too large for a tally, and matches more totals at once than the search will store.
"$PROGRAM" forty.csv 46000 --fee 20000 > out
expect_line '738,172,906,451 sets match a payment of 46,000.00 with a fee of up to 20,000.00.'

"$PROGRAM" forty.csv 20000 --all > out
expect_line '845 sets match a payment of 20,000.00.'
test "$(grep ' = 20,000.00$' out | cut -d ' ' -f 2- | sort -u | wc -l)" -eq 845

# A long listing is made on several cores, and still has each set once, with its number in order.
"$PROGRAM" forty.csv 46000 --all > out
expect_line '401,992 sets match a payment of 46,000.00.'
test "$(grep ' = 46,000.00$' out | cut -d ' ' -f 2- | LC_ALL=C sort -u | wc -l)" -eq 401992
awk '/ = / && $1 != NR "." { exit 1 }' out

# Long labels, some of them shared, leave the same sets in the same order.
awk -F , 'NR == 1 { print $0 ",load"; next } {
  print $0 (NR % 4 ? ",Little Rock to " $1 : ",Tulsa")
}' forty.csv > loads.csv
"$PROGRAM" loads.csv 46000 --all --label load > labeled
grep -qF 'Little Rock to L2 + Tulsa ("L3")' labeled
LC_ALL=C sed 's/Little Rock to //g; s/Tulsa ("//g; s/")//g' labeled | cmp - out

# --all doesn't stop at a million. Every set of 11 of these 23 invoices matches.
{ echo invoice,amount; seq -f 'L%g,100.00' 23; } > equal.csv
"$PROGRAM" equal.csv 1,100 --all > out
expect_line '1,352,078 sets match a payment of 1,100.00.'
test "$(grep ' = 1,100.00$' out | cut -d ' ' -f 2- | LC_ALL=C sort -u | wc -l)" -eq 1352078
awk '/ = / && $1 != NR "." { exit 1 }' out

make_invoices 56 > many.csv
"$PROGRAM" many.csv 63000 > out
expect_line '18,319,062,074 sets match a payment of 63,000.00.'

make_invoices 64 > most.csv
"$PROGRAM" most.csv 72000 --fee 25 > out
expect_line '10,379,675,807,466,361 sets match a payment of 72,000.00 with a fee of up to 25.00.'

# The same forty invoices are picked out of a ledger of 10,000.
awk -F , 'NR == 1 { print $0 ",payer,date"; next } {
  print $0 ",Acme,2026-11-30"
  for (i = 1; i < 250; i++) print $1 "-" i "," $2 (i % 2 ? ",Bell,2026-11-30" : ",Acme,2026-12-01")
}' forty.csv > ledger.csv
"$PROGRAM" ledger.csv 45975 --exact-fee 25 --payer acme --through 2026-11-30 > out
expect_line 'Invoices considered: 40 of 10,000.'
expect_line '401,992 sets match a payment of 45,975.00 with a fee of exactly 25.00.'

# Both kinds of long listing have the required invoices in their places, in each set.
count_sets_with_required() {
  grep '\. L1 .* L17 .* L40 = ' out | cut -d ' ' -f 2- | LC_ALL=C sort -u | wc -l
}

"$PROGRAM" forty.csv 45975 --exact-fee 25 --with L40 --with L1 --with L17 --all > out
expect_line '41,041 sets match a payment of 45,975.00 with a fee of exactly 25.00.'
test "$(count_sets_with_required)" -eq 41041
"$PROGRAM" forty.csv 46000 --fee 0.01 --with L40 --with L1 --with L17 --all > out
expect_line '82,189 sets match a payment of 46,000.00 with a fee of up to 0.01.'
test "$(count_sets_with_required)" -eq 82189

"$PROGRAM" most.csv 72000 --fee 25 --with L64 > out
expect_line '5,108,413,637,891,089 sets match a payment of 72,000.00 with a fee of up to 25.00.'

# Every set needs the large invoice at the end, and the only one that isn't in whole dollars. Both
# are settled by tallies, with a credit note and a zero in the list.
{
  make_invoices 60 | sed 's/\...$/.00/'
  printf 'Credit,-250\nNothing,0\nOdd,812.37\nLarge,200000\n'
} > certain.csv
"$PROGRAM" certain.csv 270000.37 > out
expect_line '111,345,382,351,540 sets match a payment of 270,000.37.'
test "$(tail -n 3 out)" = 'Certainly paid (in every set):
  Odd        812.37
  Large  200,000.00'
