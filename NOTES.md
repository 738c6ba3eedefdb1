# Notes

## Rules that must always hold
1. Every month, quarter and year adds up from opening to closing revenue, and opens with what the one
   before closed with. That holds to the cent, and with `--round`, of the amounts as they're shown.
2. A one-time fee never counts as recurring revenue.
3. A customer who renews within the grace period is never reported as lost, and nobody is new twice.
4. A renewal that merely replaces a contract, at the same monthly value, moves nothing. Where dates
   alone leave it in doubt, that needs `replaces`, as README.md's limits say.
5. The starting groups in the retention table add up to the closing revenue, every month. That's of
   the exact amounts, which `--csv retention` keeps.
6. A row that can't be read, or doesn't fit its contract, gives an error that names its line, and
   never a report. That includes a row whose `end` is before its `start`, a cancellation of a contract
   whose replacement has started, and two stray quotes in notes that would drop the rows between them.
7. Naming a contract that never began gives the same report as naming the one that it was to replace.
8. A contract and the one that it replaces never both count on one day, which means that no value
   counts twice. A contract's share of a split is its value on its first day, so whatever a `change`
   adds after that counts beside a later part's share.
9. In a row of rates, base plus expanded, reduced, lost and others equals that month's closing
   revenue. That too holds to the cent, and of the rounded amounts.
10. Gross retention is never above 100% or above net, and a customer outside the base never changes
    a rate.
11. No amount that `--round` shows is as much as one unit, or with `thousands` one thousand, from the
    exact amount, and it changes no percentage and no count of customers.
12. A `discount` or `pause` row that covers no month's last day changes no figure.

## Other rules
These are the ones that neither SPEC.md nor README.md gives. The known limits are all in README.md.

### The file
- In customers' names, `I`, `ı`, `İ` and `i` all match, and sort as `i` in `--csv customers`. Other
  accents tell names apart. Contracts' ids have to match exactly.
- An unknown column is refused, and so is a cell that its kind of row has no use for.
- In a cell of several lines, a kind of row counts whatever its case and the spaces around it, and at
  either end of the cell too. A lone CR counts as a line break there.
- An amount may be written with an exponent, as in `1e3`, if it comes to whole cents.
- A change, discount or pause that lies wholly outside its contract's signed term is refused. So are
  two changes of the same thing on one day.

### Contracts
- Discounts that overlap each come off the full bill, and never take it below zero.
- Half a cent rounds up. A year has 52 weekly bills.
- Billing periods count from the contract's start. One that would begin on the 31st of a shorter
  month begins on its last day.
- A pause doesn't move a contract's end or its billing dates.
- Of several cancellations the earliest counts, and none makes a contract longer.
- The `replaces` of a contract that never began is checked like any other.
- If several contracts replace one that's canceled too late, the error names the first to start.
- Nothing replaces a contract that never began, as rule 7 needs, so only its signed end can make a
  second cancellation of it too late.

### Renewals
- Renewals that `replaces` names are paired before any others, if they're within the grace period. A
  contract that has one gets no other by its dates.
- If several contracts name one, it ends when the first of them starts. A later one's share still
  counts in its gap, as rule 4 needs, but never the share that one which has started took on its first
  day. So 100 that's split into 60 from 15 March and 40 from 10 April stays 100.
- Contracts are paired by the old one's value on its last day and the new one's on its first. While a
  merge or a split overlaps, the side that's larger on that day counts.
- A gap is paired before an overlap of the same length. Other ties go to the earliest end, then to
  the old contract that's first by start and id, and then to the new one that's last by id.
- A contract isn't renewed over the head of a renewal that's been paired on both sides, so a cheaper
  month in one unbroken run of monthly contracts is a real reduction.

### Customers
- A full discount or a free plan is a reduction, as a pause is, and paying again is an expansion. A
  customer who leaves instead is lost with an amount of 0.00, since the revenue had already gone.
- A lost customer who takes a free plan still counts as lost, in the rates too.
- Customers are counted only while they pay something.
- A returning customer stays in their first group. Retention includes expansion, so it can pass 100%.

### The tables
- `--today` hides no rows. A month after it is a projection, and is marked as provisional.
- `--year-end` changes nothing when the rows are months.
- A first quarter or year may begin before the first contract, but never before 0000-01.
- The printed retention has each of the first 12 months, each anniversary and the last month, in whole
  percentages. Its CSV has every month, in exact amounts.
- When movements have to be rounded the other way, the one that's closest to a half goes first, and of
  two that are as close, the one further left. In the rates, `others` counts as a movement.
