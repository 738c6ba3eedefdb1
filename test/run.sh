#!/bin/sh
# Runs the built program on large files, and checks its exit codes.
set -eu

header=kind,customer,contract,start,end,period,price,seats

# Prints 100,000 contracts worth 10.00 a month, which start over nine years and all renew 16 days
# late, on one day. They're shared among this many customers.
contracts() {
  echo "$header"
  awk -v customers="$1" 'BEGIN {
    for (i = 0; i < 100000; i++) {
      name = "c" (i % customers)
      printf "subscription,%s,a%d,%d-%02d-01,2025-12-20,annual,60,2\n", name, i, 2016 + i % 9, 1 + i % 12
      printf "fee,%s,,2025-12-31,,,999,\n", name
      printf "subscription,%s,b%d,2026-01-06,,monthly,10,\n", name, i
    }
  }'
}

for customers in 100000 1; do
  contracts "$customers" > large.csv
  "$PROGRAM" large.csv --from 2025-12 --to 2026-01 --today 2026-06-01 --csv movements > out
  diff - out <<END
month,opening,new,expanded,reduced,lost,returning,closing,customers,provisional
2025-12,1000000.00,0.00,0.00,0.00,0.00,0.00,1000000.00,$customers,no
2026-01,1000000.00,0.00,0.00,0.00,0.00,0.00,1000000.00,$customers,no
END
  years="--from 2025-06 --to 2026-01 --today 2026-06-01 --by year"
  "$PROGRAM" large.csv $years --csv movements > out
  "$PROGRAM" large.csv $years --csv rates >> out
  diff - out <<END
period,opening,new,expanded,reduced,lost,returning,closing,customers,provisional
2025-01..2025-12,1000000.00,0.00,0.00,0.00,0.00,0.00,1000000.00,$customers,no
2026-01..2026-01,1000000.00,0.00,0.00,0.00,0.00,0.00,1000000.00,$customers,no
month,base,expanded,reduced,lost,others,closing,base_customers,lost_customers,net,gross,churn,customer_churn,provisional
2025-12,1000000.00,0.00,0.00,0.00,0.00,1000000.00,$customers,0,100.0,100.0,0.0,0.0,no
2026-01,1000000.00,0.00,0.00,0.00,0.00,1000000.00,$customers,0,100.0,100.0,0.0,0.0,no
END
  "$PROGRAM" large.csv $years --round thousands --csv movements > out
  grep -qx "2025-01..2025-12,1000,0,0,0,0,0,1000,$customers,no" out
  "$PROGRAM" - < large.csv > out
  grep -q '^12-month retention and churn' out
  grep -q '^Paying customers retained' out
done

# One customer has 200,000 contracts for April alone. It takes under a second.
{
  echo "$header"
  awk 'BEGIN { for (i = 0; i < 200000; i++) print "subscription,c,a" i ",2026-04-01,2026-04-30,1,1," }'
} > large.csv
timeout 30 "$PROGRAM" large.csv --to 2026-04 --csv customers > out
grep -qx 'c,2026-04,new,0.00,200000.00,200000.00' out

# A renewal is signed 10,000 times and never begins, and then 200,000 parts name its last version.
# It takes a few seconds, and would take minutes if each part went back through them all.
{
  echo kind,customer,contract,start,period,price,replaces
  awk 'function day(n) { return sprintf("%d-%02d-%02d", 1996 + n / 336, 1 + n / 28 % 12, 1 + n % 28) }
  BEGIN {
    for (i = 0; i < 200000; i++) print "subscription,c,part" i ",2026-02-01,1,2,a10000"
    for (i = 10000; i > 0; i--) {
      print "subscription,c,a" i "," day(i) ",1,7,a" (i - 1)
      print "cancel,,a" i "," day(0) ",,,"
    }
    print "subscription,c,a0," day(0) ",1,100,"
  }'
} > chain.csv
timeout 30 "$PROGRAM" chain.csv --to 2026-03 --csv customers > out
diff - out <<END
customer,month,movement,opening,change,closing
c,1996-01,new,0.00,100.00,100.00
c,2026-02,expanded,100.00,399900.00,400000.00
END

# Runs the program, which has to end with this code, print an error, and print no report.
expect_failure() {
  expected=$1
  shift
  code=0
  "$PROGRAM" "$@" > out 2> err || code=$?
  if [ "$code" != "$expected" ] || [ -s out ] || [ ! -s err ]; then
    echo "$*: expected exit code $expected and only an error, but got $code: $(cat err)"
    exit 1
  fi
}

printf '%s\nsubscription,Acme,A1,yesterday,,monthly,10,\n' "$header" > bad.csv
expect_failure 1 bad.csv
expect_failure 2 missing.csv
expect_failure 2 large.csv --grace soon

# A report that can't be written mustn't pass for a whole one.
if [ -w /dev/full ]; then
  code=0
  "$PROGRAM" large.csv > /dev/full 2> err || code=$?
  if [ "$code" != 3 ] || ! grep -q 'the report is incomplete' err; then
    echo "a full disk: expected exit code 3, but got $code: $(cat err)"
    exit 1
  fi
fi
