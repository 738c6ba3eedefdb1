# Reviews

## 2027-01-07, of 6b9aae3

Two bugs, both on uncommon input. Neither is in `--round`.

### Tried, with nothing found
- 300 drawn files against a separate model: every kind of row, named renewals, several grace periods,
  quarters, years, the rates, and both kinds of rounding.
- 12,000 customers with named renewals, splits and merges at a steady value, written as README.md says.
  Nothing moved.
- Odd files: a byte-order mark, CRLF, UTF-16, repeated columns, ragged rows, quotes, notes of several
  lines, names like formulas, and the extremes of amounts, dates and options.
- The example cut at every byte, doubled, reached through a link and sent down a slow pipe. The
  program's own output as input, a full disk, and a file of 1.25 million rows.

### Bug 1: a Turkish name in capitals is another customer, so a renewal is lost and then new
Run this with `--to 2026-06 --csv customers`:

    kind,customer,contract,start,end,period,price
    subscription,Yılmaz,A1,2025-04-01,2026-03-31,monthly,100
    subscription,YILMAZ,A2,2026-04-01,,monthly,100

**Right answer:** one customer, new in 2025-04, and no other movement, as with `Müller` and `MÜLLER`.
`YILMAZ` is `Yılmaz` in capitals, and NOTES.md says that names match whatever their case. SPEC.md says
that a customer who renews within the grace period is never lost and then new.

**What it did:** in 2026-04, `Yılmaz` is lost for 100.00 and `YILMAZ` is new for 100.00, with exit code 0
and no warning. `--csv rates` gives 100.0% churn. `İzmir` and `izmir` are kept apart too.

### Bug 2: one contract with a very early start turns half a second into minutes
Here 2026 is mistyped as 0226 in one row:

    awk 'BEGIN { print "kind,customer,contract,start,period,price"
      for (i = 0; i < 100000; i++) print "subscription,c" i ",k" i ",2024-01-01,monthly,100"
      print "subscription,Old,X,0226-01-01,monthly,10" }' > big.csv
    tmp/main big.csv --from 2026-01 --to 2026-12

**Right answer:** the report in about the time that it takes without that row, or an error that names
the line. The file has one more row, and is far smaller than the one that README.md times at 6 seconds.

**What it did:** it printed nothing for 137 s, against 0.5 s without the row. With 20,000 customers over
ten years it took 44 s against 0.4 s, and with 100,000 it took 230 s against 2 s. A placeholder of
`1900-01-01` makes those two files nine times slower.

### For the owner to decide
Each of these follows the written rules, or falls between them. Each was seen with exit code 0 and no
warning. Amounts are monthly, and the year is 2026 unless one is given.

**Slips in the file that are accepted**
1. A cancellation that names last year's contract does nothing. A1 ends on 2025-12-31, A2 replaces it, and
   `cancel` names A1 with notice on 10 March and `end` on 31 March. The customer pays for ever. So too, a
   `change` is ignored if it names an open-ended contract that has since been replaced. Should they be
   refused, as a change after the signed end is?
2. A wrong year in a cancellation still removes a customer from every month. NOTES.md says so of a blank
   `start`, but it's also true of a blank `end`: a contract from 2025-06-01, with notice on 2025-03-10.
3. A discount row that's pasted twice counts twice, so 50% takes the contract to 0.00.
4. A price of `12.000`, as much of Europe writes twelve thousand, is read as 12.00, though README.md allows
   only two decimal places. A discount of `0.15` is 15 cents.
5. Names that look alike are different customers, and show as lost and new: `Acme Inc` with two spaces or
   a no-break space, or `O'Neil` with a curly apostrophe.

**Renewals that are guessed wrongly.** Should the report warn when a guess had a rival?

6. One subscription of 100 that's renewed 12 days early each month counts as 200 in January and February,
   and is then reduced. Its terms are 01-01 to 01-31, 01-20 to 02-19, 02-08 to 03-10, and from 02-27.
7. Two yearly contracts of 60 end on 11 and 20 January, and are renewed from 2025-12-15 and 8 January.
   December shows an expansion of 60, and January a reduction.
8. A contract of 1,000 ends on 20 March and is renewed on 10 April. An add-on of 10 from 22 to 28 March
   makes March show a reduction of 990.
9. NOTES.md's other limits are as it says. An add-on of 40 from 25 March is hidden beside a contract that
   ends on 20 April, until a renewal from 10 May changes March, which is no longer provisional. A cheaper
   month that overlaps is hidden, and so is a reduction near a named upgrade. An early renewal that's
   soon replaced counts twice, and so does part of a merge that grows in its overlap.

**Rules that may surprise the board**

10. A pause on a contract's last three days, 18 to 20 March, with a named renewal on 10 April, takes March
    from 100 to 0. NOTES.md also says that a pause that spans no month end isn't seen.
11. A customer who is paused over a year end, and then leaves, is in no year's churn under `--by year`.
12. With `--round thousands`, a fall from 1,500.00 to 1,499.99 shows as a reduction of 1. A new 400 beside
    an opening 400 shows as 1 under `New`, and as 0 in that month's starting group.

## 2027-01-07, a second review, of 7bf67e1

Two more bugs, both small and on uncommon input. The code is the same as in the review above, so that
one's bugs and questions are still open.

### Tried, with nothing found
- 60,000 drawn customers against expected amounts that need no pairing: runs of contracts from one day to
  six months long, at changing prices, named or guessed, and two named runs side by side. Another 20,000
  with unrelated contracts stayed within what was billed on nearby days. Shuffling the rows changed nothing.
- 56,760 notices against the calendar, for six billing periods, with starts at month ends and on a leap day.
- Other ways to write prices, seats, dates, discounts and periods. Lone CRs, columns that differ only in
  case, and line numbers after blank lines and notes of several lines.
- Options before the file, `/dev/stdin`, a folder, closed input and output, and another zone and locale.
- One customer with 200,000 scattered contracts, ten years of weekly contracts or of daily changes and
  discounts, and very long names. The slowest took 15 s, with `--grace 9999`.

### Bug 1: a free first week in one part of a split raises revenue, as the old contract counts twice
Run this with `--to 2026-06 --csv customers`:

    kind,customer,contract,start,end,period,price,discount,replaces
    subscription,A,A1,2025-01-01,,monthly,100,,
    subscription,A,A2,2026-03-15,,monthly,60,,A1
    subscription,A,A3,2026-04-10,,monthly,100,,A1
    discount,,A2,2026-03-15,2026-03-21,,,100%,

**Right answer:** March stays at 100.00, and April expands to 160.00, as they do without the discount row.
The discount is over by 31 March, when only A2 is billed, at 60.00. Rule 8 in NOTES.md says that no value
counts twice, and its rule for splits says that the share of a part that has started never counts in the gap.

**What it did:** March expands to 160.00, with exit code 0 and no warning, and the first quarter's net
retention is 160.0% in place of 100.0%. All of A1 counts on 31 March, beside A2, which has replaced it.
A pause on those days does the same. NOTES.md does say that contracts are paired by the new one's value on
its first day, but not that rule 8 then gives way.

It happens without a split too, if the renewal isn't named. A contract of 100 ends on 14 March, and is
renewed the next day with a free first week. An add-on of 40 from 10 April then shows in March.

### Bug 2: an unclosed quote is blamed on a later row that's correct
    kind,customer,contract,start,period,price,note
    subscription,Acme,A1,2026-01-01,monthly,100,"rush order
    subscription,Birch,B1,2026-01-01,monthly,100,
    subscription,"Cedar, Inc",C1,2026-01-01,monthly,100,

**Right answer:** an error that names line 2, as it does if the file has no other quote. Rule 6 says that
a row that can't be read gives an error that names its line. Closing that quote is all that the file needs.

**What it did:** `line 4: there's text after a cell's closing quote`, with exit code 1 and no report. With
5,000 rows between the two, it names line 5003, and gives no hint of line 2.

### For the owner to decide
Each was seen with exit code 0 and no warning. The year is 2026, and amounts are monthly unless it says so.

1. **Two stray quotes drop every row between them.** One note is `"rush` and a later one is `screen 27"`,
   or two notes are each a ditto mark. The rows after the first, through the second, become part of one
   note, and their revenue is missing. That's valid CSV. Should a note that holds whole rows be refused?
2. **`replaces` doesn't settle a renewal that's later than the grace period.** Both of its contracts are
   then guessed to pair with others. A1 ends on 15 January, and A2 names it from 15 June. B1 ends on
   10 July, and B2 names it from 1 September. Each is 100. June shows 100, though A2 and B1 are both billed,
   and neither June's expansion nor July's reduction appears. README.md's test that "subscriptions with
   named renewals don't affect each other" draws only renewals that are in time.
3. **Short contracts can count though none spans a month end,** where NOTES.md says that they aren't seen.
   A customer who buys the 5th to the 11th of each month, at 100 a week, pays 100 a month and is shown at
   433.33. A single such week is shown as nothing.
4. **Customers whose codes differ only in case are merged,** and some systems issue such codes. If
   `001A06Vm9r` leaves on 20 March and `001A06Vm9R` joins on 10 April, each at 100, nobody is lost or new.
   `Weiß` and `Weiss` are one customer too.
5. **A `period` that's written in days is read as months.** A price of 100 with a period of `30` is 3.33.
6. **`--csv customers` and `--csv retention` have no provisional mark,** so a customer who can still renew
   in time is listed as `lost` like any other.
