# Notes

## Rules that must always hold
1. Every month, quarter and year adds up from opening to closing revenue, and opens with what the one
   before closed with. That holds to the cent, and with `--round`, of the amounts as they're shown.
2. A one-time fee never counts as recurring revenue.
3. A customer who renews within the grace period is never reported as lost, and nobody is new twice.
4. A renewal that merely replaces a contract, at the same monthly value, moves nothing.
5. The starting groups in the retention table add up to the closing revenue, every month.
6. A row that can't be read, or doesn't fit its contract, gives an error that names its line, and
   never a report. That includes a row whose `end` is before its `start`, a cancellation of a contract
   whose replacement has started, and two stray quotes in notes that would drop the rows between them.
7. Naming a contract that never began gives the same report as naming the one that it was to replace.
8. A contract and the one that it replaces never both count on one day, which means that no value
   counts twice. A contract's share of a split is its value on its first day, so whatever a `change`
   adds after that counts beside a later part's share.
9. In a row of rates, base plus expanded, reduced, lost and others equals that month's closing
   revenue. That too holds to the cent, and of the rounded amounts.
10. Gross retention is never above 100% or above net, and a customer outside the base never changes
    a rate.
11. No amount that `--round` shows is as much as one unit, or with `thousands` one thousand, from the
    exact amount, and it changes no percentage and no count of customers.
12. A `discount` or `pause` row that covers no month's last day changes no figure.

## Other rules
### Losses and months
- The grace period is 30 days without a contract, unless `--grace` says otherwise.
- A customer who pays nothing but has a contract is reduced, and not lost. That covers a pause, a
  full discount and a free plan, and paying again is an expansion. If they leave instead, they're lost
  with an amount of 0.00, since the revenue had already gone.
- A loss is booked at the first month end without a contract, and not when the grace period runs out.
  So a late renewal can change a month that was already reported.
- A cancellation counts when service ends, and not when notice is given.
- A month stays provisional for one grace period after its end, which settles who had left. An earlier
  month's amounts can still change when a renewal displaces a guessed one.

### Quarters, years and rates
- `--year-end` changes nothing when the rows are months.
- A first quarter or year may begin before the first contract, but never before 0000-01.
- A lost customer has only returned once they pay again. On a free plan they still count as lost.
- A customer who pays nothing in the earlier month is outside the base, so if they leave during a
  pause that covers that month, the row's churn doesn't count them.
- `Customers` in the printed rates is `base_customers`, and not the count in the row's own month.
- Since each rate is rounded by itself, gross retention and churn can add up to 100.1%.

### Rounding
- If a row's nearest amounts don't add up, as few of its movements as it takes are rounded the other
  way, starting with the one that's closest to a half. Of two that are as close, the one further left
  goes first. In the rates, `others` counts as a movement.
- Each row is rounded from its own exact amounts, so a quarter's movement needn't be the sum of its
  rounded months'.
- A starting group's revenue always goes to the nearest, so it can be one away from its month's `New`.
  Rule 5 is about the exact amounts, which `--csv retention` keeps.

### Renewals
- A renewal is known by `replaces`, or else guessed from its dates. The report doesn't list its guesses.
- `replaces` names one contract. A merge names one of the old contracts and cancels the others, as
  README.md says.
- If several contracts name one, it ends when the first of them starts. A later one's share still
  counts in its gap, as rule 4 needs, but never the share that one which has started took on its first
  day. So 100 that's split into 60 from 15 March and 40 from 10 April stays 100.

Dates alone can't always tell a renewal from an add-on, so rule 4 needs `replaces` when several of a
customer's contracts end or start close together. These are the known limits of the guess:
- An add-on just before a contract's end passes for its renewal, until a closer one comes.
- A short add-on in a renewal's gap passes for the renewal, so the month shows a large reduction.
- A cheaper month between two contracts is hidden if it overlaps one of them, or if several
  subscriptions get cheaper at once and one seems to skip the month.
- An early renewal that's canceled or replaced by the old contract's end counts as an add-on.
- A named upgrade's extra value is taken to renew any other contract that ends near it, which can hide
  a reduction and an expansion.
- A contract that a renewal had no room for on its first day counts beside it until it ends, even if
  the renewal grows.

### Details
- Customers' names match whatever their case, even if they're codes that differ in nothing else. `I`,
  `ı`, `İ` and `i` all match, and sort as `i` in `--csv customers`. Other accents tell names apart, and
  so do the spaces and apostrophes inside them. Contracts' ids have to match exactly.
- An unknown column is refused, and so is a cell that its kind of row has no use for.
- In a cell of several lines, a kind of row counts whatever its case and the spaces around it, and at
  either end of the cell too. A lone CR counts as a line break there. So rule 6 catches the stray quotes
  around rows that have all their cells and a known kind.
- An amount may be written with an exponent, as in `1e3`, if it comes to whole cents.
- A fee's `contract` and `customer` aren't checked against the subscriptions.
- A change, discount or pause that lies wholly outside its contract's signed term is refused. So are
  two changes of the same thing on one day. One that only comes after a cancellation or a replacement
  is accepted, and does nothing.
- Discounts that overlap each come off the full bill, even if they're the same row twice, and never take
  it below zero.
- Half a cent rounds up. A year has 52 weekly bills.
- Billing periods count from the contract's start. One that would begin on the 31st of a shorter
  month begins on its last day.
- Of several cancellations the earliest counts, and none makes a contract longer. A contract that's
  canceled before it starts is left out, though its `replaces` is checked like any other.
- A wrong year in a cancellation is only caught if it puts `end` before `start`, or makes the row too
  late, as README.md says. Too early a year can take the contract out of every month.
- If several contracts replace one that's canceled too late, the error names the first to start.
- Nothing replaces a contract that never began, as rule 7 needs, so only its signed end can make a
  second cancellation of it too late.
- A pause doesn't move a contract's end or its billing dates.
- A contract isn't renewed over the head of a renewal that's been paired on both sides, so a cheaper
  month in one unbroken run of monthly contracts is a real reduction.
- A gap counts the smaller of the old contract's last day and its renewal's first. An overlap counts
  whichever is larger on that day, even if one of them is paused or changed during it.
- Contracts are paired by the old one's value on its last day and the new one's on its first. While a
  merge or a split overlaps, the side that's larger on that day counts.
- Renewals that `replaces` names are paired before any others, if they're within the grace period. A
  contract that has one gets no other by its dates.
- A gap is paired before an overlap of the same length. Other ties go to the earliest end, then to
  the old contract that's first by start and id, and then to the new one that's last by id.
- A returning customer stays in their first group. Retention includes expansion, so it can pass 100%.
- Customers are counted only while they pay something.
- The printed retention has each of the first 12 months, each anniversary and the last month, in whole
  percentages. Its CSV has every month, in exact amounts.
- `--today` hides no rows. A month after it is a projection, and is marked as provisional.
