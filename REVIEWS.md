# Reviews

## 2027-01-07, of 6b9aae3

Two bugs, both on uncommon input. Neither is in `--round`.

### Tried, with nothing found
- 300 drawn files against a separate model: every kind of row, named renewals, several grace periods,
  quarters, years, the rates, and both kinds of rounding.
- 12,000 customers with named renewals, splits and merges at a steady value, written as README.md says.
  Nothing moved.
- Odd files: a byte-order mark, CRLF, UTF-16, repeated columns, ragged rows, quotes, notes of several
  lines, names like formulas, and the extremes of amounts, dates and options.
- The example cut at every byte, doubled, reached through a link and sent down a slow pipe. The
  program's own output as input, a full disk, and a file of 1.25 million rows.

### Bug 1: a Turkish name in capitals is another customer, so a renewal is lost and then new
Run this with `--to 2026-06 --csv customers`:

    kind,customer,contract,start,end,period,price
    subscription,Yılmaz,A1,2025-04-01,2026-03-31,monthly,100
    subscription,YILMAZ,A2,2026-04-01,,monthly,100

**Right answer:** one customer, new in 2025-04, and no other movement, as with `Müller` and `MÜLLER`.
`YILMAZ` is `Yılmaz` in capitals, and NOTES.md says that names match whatever their case. SPEC.md says
that a customer who renews within the grace period is never lost and then new.

**What it did:** in 2026-04, `Yılmaz` is lost for 100.00 and `YILMAZ` is new for 100.00, with exit code 0
and no warning. `--csv rates` gives 100.0% churn. `İzmir` and `izmir` are kept apart too.

### Bug 2: one contract with a very early start turns half a second into minutes
Here 2026 is mistyped as 0226 in one row:

    awk 'BEGIN { print "kind,customer,contract,start,period,price"
      for (i = 0; i < 100000; i++) print "subscription,c" i ",k" i ",2024-01-01,monthly,100"
      print "subscription,Old,X,0226-01-01,monthly,10" }' > big.csv
    tmp/main big.csv --from 2026-01 --to 2026-12

**Right answer:** the report in about the time that it takes without that row, or an error that names
the line. The file has one more row, and is far smaller than the one that README.md times at 6 seconds.

**What it did:** it printed nothing for 137 s, against 0.5 s without the row. With 20,000 customers over
ten years it took 44 s against 0.4 s, and with 100,000 it took 230 s against 2 s. A placeholder of
`1900-01-01` makes those two files nine times slower.

### For the owner to decide
Each of these follows the written rules, or falls between them. Each was seen with exit code 0 and no
warning. Amounts are monthly, and the year is 2026 unless one is given.

**Slips in the file that are accepted**
1. A cancellation that names last year's contract does nothing. A1 ends on 2025-12-31, A2 replaces it, and
   `cancel` names A1 with notice on 10 March and `end` on 31 March. The customer pays for ever. So too, a
   `change` is ignored if it names an open-ended contract that has since been replaced. Should they be
   refused, as a change after the signed end is?
2. A wrong year in a cancellation still removes a customer from every month. NOTES.md says so of a blank
   `start`, but it's also true of a blank `end`: a contract from 2025-06-01, with notice on 2025-03-10.
3. A discount row that's pasted twice counts twice, so 50% takes the contract to 0.00.
4. A price of `12.000`, as much of Europe writes twelve thousand, is read as 12.00, though README.md allows
   only two decimal places. A discount of `0.15` is 15 cents.
5. Names that look alike are different customers, and show as lost and new: `Acme Inc` with two spaces or
   a no-break space, or `O'Neil` with a curly apostrophe.

**Renewals that are guessed wrongly.** Should the report warn when a guess had a rival?

6. One subscription of 100 that's renewed 12 days early each month counts as 200 in January and February,
   and is then reduced. Its terms are 01-01 to 01-31, 01-20 to 02-19, 02-08 to 03-10, and from 02-27.
7. Two yearly contracts of 60 end on 11 and 20 January, and are renewed from 2025-12-15 and 8 January.
   December shows an expansion of 60, and January a reduction.
8. A contract of 1,000 ends on 20 March and is renewed on 10 April. An add-on of 10 from 22 to 28 March
   makes March show a reduction of 990.
9. NOTES.md's other limits are as it says. An add-on of 40 from 25 March is hidden beside a contract that
   ends on 20 April, until a renewal from 10 May changes March, which is no longer provisional. A cheaper
   month that overlaps is hidden, and so is a reduction near a named upgrade. An early renewal that's
   soon replaced counts twice, and so does part of a merge that grows in its overlap.

**Rules that may surprise the board**

10. A pause on a contract's last three days, 18 to 20 March, with a named renewal on 10 April, takes March
    from 100 to 0. NOTES.md also says that a pause that spans no month end isn't seen.
11. A customer who is paused over a year end, and then leaves, is in no year's churn under `--by year`.
12. With `--round thousands`, a fall from 1,500.00 to 1,499.99 shows as a reduction of 1. A new 400 beside
    an opening 400 shows as 1 under `New`, and as 0 in that month's starting group.
