#!/bin/sh
# Adds one very early start to 100,000 customers in 36 starting groups. Each run takes about half a
# second, and would take a minute or more if every customer were followed from that month.
set -eu

awk 'BEGIN {
  print "kind,customer,contract,start,period,price"
  for (i = 0; i < 100000; i++) {
    printf "subscription,c%d,k%d,%d-%02d-01,monthly,100\n", i, i, 2024 + i % 36 / 12, 1 + i % 12
  }
}' > customers.csv

# Runs the program with one more customer, who starts on the day that's given first.
run() {
  { cat customers.csv; echo "subscription,Old,X,$1,monthly,10"; } > early.csv
  shift
  if ! timeout 15 "$PROGRAM" early.csv --to 2026-12 --today 2027-03-01 "$@" > out; then
    echo "no report within 15 seconds for $(tail -n 1 early.csv) with: $*"
    exit 1
  fi
}

# How long ago that customer started makes no difference to 2026.
for table in movements rates customers; do
  run 2023-12-01 --from 2026-01 --csv "$table"
  mv out expected
  run 0226-01-01 --from 2026-01 --csv "$table"
  cmp expected out
done

run 2023-12-01 --csv retention
grep -v '^2023-12,' out > expected
run 0226-01-01 --csv retention
grep -v '^0226-01,' out | cmp expected -
grep -qx '0226-01,2026-12,21611,10.00,1' out

run 0226-01-01 --from 2026-01
grep -q '^2026-12 .* 10,000,010.00  *100,001$' out
grep -q '^0226-01  *10.00  *100%' out

# An early --from makes the months just as many.
run 2023-12-01 --from 0226-01 --by year --csv movements
grep -qx '0226-01..0226-12,0.00,0.00,0.00,0.00,0.00,0.00,0.00,0,no' out
grep -q '^2026-01..2026-12,.*,10000010.00,100001,no$' out
