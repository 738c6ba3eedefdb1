#!/bin/sh
# Gives one customer crowds of contracts with nearby dates. Each file takes about a second, and would
# take minutes if every contract of a crowd were tried with every one of another.
set -eu

# Each argument is a crowd: its size, its first and last days in 2026, its price, and then perhaps
# the number of the crowd whose contracts it replaces.
check() {
  echo kind,customer,contract,start,end,period,price,replaces > crowds.csv
  printf '%s\n' "$@" | awk '{
    for (i = 0; i < $1; i++) {
      replaces = $5 ? $5 "-" i : ""
      printf "subscription,c,%d-%d,2026-%s,2026-%s,1,%d,%s\n", NR, i, $2, $3, $4, replaces
    }
  }' >> crowds.csv
  if ! timeout 30 "$PROGRAM" crowds.csv --to 2026-12 > out; then
    echo "no report within 30 seconds for: $*"
    failed=1
  fi
}

failed=0

# A second crowd starts before, with or after the first, and ends before, with or after it.
for start in 04-01 04-05 04-10; do
  for end in 04-20 04-25 12-31; do
    check "150000 04-05 04-25 10" "150000 $start $end 7"
  done
done

# One contract is split among a crowd, a crowd is merged, and one is split among named upgrades.
check "1 01-01 04-25 9000000" "300000 05-01 12-31 10"
check "300000 01-01 04-25 10" "1 03-30 12-31 9000000"
check "300000 01-01 04-30 7" "300000 05-01 12-31 10 1" "1 01-01 04-25 9000000"

exit "$failed"
