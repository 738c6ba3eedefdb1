# mrr

mrr is a command that tells a software company's board how its monthly recurring revenue changed. It
reads a CSV file of subscriptions, and prints each month's new, expanded, reduced, lost and returning
revenue, with retention for each starting group of customers. It also gives quarters and years, net and
gross retention, and churn.

Its main calculations are proved, while reading the file and printing the tables are mostly only tested.
[What's proved and what's tested](#whats-proved-and-whats-tested) says just how far each goes, and
[Limits](#limits) lists the cases in which a figure can mislead.

## Running it
From this folder, build the program and run it on the example file:

    stet build
    tmp/main examples/subscriptions.csv --to 2026-06 --today 2026-07-06

It prints this report:

```text
Monthly recurring revenue

Month     Opening       New  Expanded  Reduced    Lost  Returning   Closing  Customers
2026-01      0.00  1,400.00      0.00     0.00    0.00       0.00  1,400.00          2
2026-02  1,400.00    304.00      0.00     0.00    0.00       0.00  1,704.00          4
2026-03  1,704.00      0.00    220.00     0.00    0.00       0.00  1,924.00          4
2026-04  1,924.00      0.00      0.00  -225.00  -99.00       0.00  1,600.00          2
2026-05  1,600.00      0.00    225.00     0.00    0.00       0.00  1,825.00          3
2026-06  1,825.00      0.00      0.00     0.00    0.00     149.00  1,974.00          4

Provisional from 2026-06: the 30-day grace period for renewals hasn't run out.

Revenue retained, by first month and months since

Group     Revenue    +1    +2    +3    +4    +5  2026-06
2026-01  1,400.00  100%  114%  114%  114%  114%     114%
2026-02    304.00  107%    0%   74%  123%           123%

Paying customers retained, by first month and months since

Group    Customers    +1    +2    +3    +4    +5  2026-06
2026-01          2  100%  100%  100%  100%  100%     100%
2026-02          2  100%    0%   50%  100%           100%
```

These options choose what it shows.

| Option | Meaning |
|-|-|
| `--from YYYY-MM` | The first month of movements and rates to show. Every starting group is shown regardless. |
| `--to YYYY-MM` | The last month. By default it's last month. |
| `--by month\|quarter\|year` | What each row of movements covers. By default it's a month. |
| `--year-end N` | The month that ends the financial year, from 1 to 12. By default it's 12. |
| `--window N` | How many months back the rates look, from 1 to 120. By default it's 12. |
| `--grace DAYS` | The most days between a contract and its renewal. By default it's 30. |
| `--today YYYY-MM-DD` | The report's date, which decides what's provisional. By default it's today, in UTC. |
| `--round units\|thousands` | Shows money in whole units or in thousands, for a slide. By default it has its cents. |
| `--csv TABLE` | Prints one table in full, as CSV: `movements`, `rates`, `retention`, or `customers` for who moved and by how much. |

The file `-` is standard input. The exit code is 1 for a mistake in the file, whose line is named,
2 for a bad option or a file that can't be read, and 3 if the report couldn't be written. A closed
pipe, as after `| head`, ends it quietly with 141.

## The file
[examples/subscriptions.csv](examples/subscriptions.csv) has every kind of row. Rows and columns can
be in any order, and columns that you don't use can be left out. Dates are written as 2026-01-31,
`end` is the last day that's included, and a blank `end` means no end.

| `kind` | Needs | May have | Meaning |
|-|-|-|-|
| `subscription` | `customer`, `contract`, `start`, `period`, `price` | `end`, `seats`, `discount`, `replaces` | A contract, with an id of its own. It has one seat by default. |
| `change` | `contract`, `start`, and `price` or `seats` | both | The price or the seats from that day on. |
| `discount` | `contract`, `start`, `discount` | `end` | A discount on those days. |
| `pause` | `contract`, `start` | `end` | The contract is worth nothing on those days. |
| `cancel` | `contract`, and `start` or `end` | both | Service stops after `end`. With only `start`, the day of notice, it stops when that billing period ends. |
| `fee` | `start`, `price` | `contract`, `seats` | A one-time fee, which is checked and then left out. |

Any row may have a `customer` and a `note`.

- `period` is `weekly`, `monthly`, `quarterly`, `semiannual`, `annual`, `yearly` or a number of months.
- `price` is for one seat for one period, and has to come to whole cents.
- `discount` is a percentage such as `15%`, or an amount such as `20.00` off each bill.
- `replaces` names an earlier contract, which then ends when this one starts, if it hasn't already.
  A contract that's canceled before it starts never began, and ends nothing. To name one is to name
  whatever it was to replace, going back through any number that never began. If none began, nothing
  is replaced.
- `replaces` names just one contract. To write a merge, name one of the old contracts, and cancel the
  others with `end` on the day before the new one starts.
- A quoted cell may have several lines. It's refused if it also has at least as many commas as the
  header, and a kind of row, such as `subscription`, alone between its commas or line breaks, since two
  stray quotes have then most likely swallowed the rows between them. That error, and any in closing a
  quoted cell, names the line where the quote opens.
- A row whose `end` is before its `start` is refused, and that includes a `cancel`. To backdate a
  cancellation, leave `start` blank.
- A `cancel` is too late, and is refused, if its `start` is after its contract's signed end, or if its
  date is on or after the first day of a contract that replaces its own. Its date is `start`, or `end`
  if that's blank. If a replacement had started by then, the error names it too.

## How it counts
- A month's revenue is what the contracts are worth on its last day: price times seats, less
  discounts, spread over the period, and rounded to the cent for each contract.
- A customer is **new** in the first month that they pay, **lost** when they no longer have a
  contract, and **returning** if they pay again after that. Any other change is **expanded** or
  **reduced**, including a pause.
- A loss is booked at the first month end without a contract, and not when notice is given or when the
  grace period runs out.
- A contract renews another of the customer's if it starts later, ends later, and the gap or the
  overlap between them is within the grace period. A customer who renews isn't lost in between.
- In a gap, the smaller of the old contract's last day's value and the new one's first day's counts. In
  an overlap, whichever is larger on the day counts. So only a difference in value is a movement.
- `replaces` says which contract a renewal is for. Without it, the closest in date goes first, and takes
  as much of the old value as it can. Use it whenever several could be meant, and for an upgrade in the
  middle of a term. If one part of a split names the old contract, the others have to as well.
- A `discount` or `pause` row whose dates include no month's last day is checked, but changes no figure.
  It's the row's own dates that decide, even where they run past its contract's.
- A month is marked **provisional** for one grace period after its last day. Until then, a renewal
  that has yet to start could keep a customer whom that month shows as lost.

## Quarters and years
- Quarters end in the month of `--year-end`, and in every third month from it.
- A row is named for its first and last months, as in `2026-01..2026-03`. The first row is a whole
  quarter or year, so it may begin before `--from`. The last stops at `--to`.
- Opening is the first month's. Closing, customers and provisional are the last month's. Each movement
  is the sum of the months', so a customer who leaves and returns within a row shows in both columns.
- The printed report names the first provisional month that the rows cover.
- The starting groups and `--csv customers` are always by month.

## Retention and churn
Each row of movements has a row of rates, named for its last month. It compares each customer's revenue
in that month with theirs `--window` months earlier, even if that's before `--from`.

| In `--csv rates` | Meaning |
|-|-|
| `base`, `base_customers` | The revenue in the earlier month, and how many paid something then. They are the base. |
| `lost`, `lost_customers` | Those of the base who have been lost since, and haven't returned. Their whole base amount is lost, even if they grew or paused first. |
| `expanded`, `reduced` | For the rest of the base, the difference between the two months, whatever happened between. One who's now paused is reduced. |
| `others` | What everybody else pays, including those who were paused or away in the earlier month. |
| `closing`, `provisional` | As in the movements. |
| `net` | Base plus expanded, reduced and lost, over base. Reduced and lost are negative. |
| `gross` | The same without expanded. |
| `churn` | Lost over base, as a positive number. |
| `customer_churn` | Lost customers over base customers. |

Rates are percentages with one decimal place, each rounded from the exact amounts, halves up. With no
base they're blank. The printed report has them before the starting groups, and leaves out the rows
with no base, or the whole table if that's all of them. Its `Customers` are those of the base. With
`--by quarter --window 3`, the example above has:

```text
3-month retention and churn

Month        Base     Net   Gross  Churn  Customers  Customer churn
2026-06  1,924.00  102.6%  100.0%   0.0%          4            0.0%
```

## Rounding
`--round units` shows 1,908,168.46 as `1,908,168`. `--round thousands` shows it as `1,908`, and adds
"in thousands" to the report's first line.

- It covers the printed report, `--csv movements` and `--csv rates`. `--csv customers` and
  `--csv retention` keep their cents, to be checked against invoices.
- Opening, closing, base and a starting group's revenue go to the nearest, with a half going away from
  zero.
- So do the other amounts, unless their row then wouldn't add up. As few as it takes are then rounded
  the other way, which leaves them less than one unit, or one thousand, from the exact amount. So an
  opening of 100.40 and a new 100.40 are shown as 100 and 101, which close at 201.
- Percentages come from the exact amounts. A base that's shown as `0` still has its rates, if anybody
  paid something then.

## Limits
### Slips in the file that aren't caught
- All amounts are taken to be in one currency.
- A point is always a decimal point, so `12.000` is read as 12.00, and not as twelve thousand.
- A `period` of `30` is 30 months, and not days. A `discount` of `0.15` is 15 cents, and not 15%.
- A `discount` row that's written twice counts twice.
- A wrong year in a cancellation is only caught if it puts `end` before `start`, or makes the row too
  late. Too early a year can take the contract out of every month.
- A change, discount or pause that only comes after a cancellation or a replacement is accepted, and
  does nothing.
- A fee's `contract` and `customer` aren't checked against the subscriptions.
- Customers' names match whatever their case, even if they're codes that differ in nothing else. Names
  that look alike are different customers if the spaces or apostrophes inside them differ.
- Two stray quotes are only sure to be caught if the rows that they swallow have all their cells and a
  known kind.

### Renewals that are guessed
Dates alone can't always tell a renewal from an add-on, when several of a customer's contracts end or
start close together. A wrong guess adds or hides a reduction and an expansion, and the report doesn't
list its guesses. Use `replaces` to settle it.

- An add-on just before a contract's end passes for its renewal, until a closer one comes. That can
  change the amounts of a month that's no longer provisional.
- A short add-on in a renewal's gap passes for the renewal, so the month shows a large reduction.
- A cheaper month between two contracts is hidden if it overlaps one of them, or if several
  subscriptions get cheaper at once and one seems to skip the month.
- An early renewal that's canceled or replaced by the old contract's end counts as an add-on.
- Short contracts that overlap can count twice, as monthly ones do that are each renewed 12 days early.
- A named upgrade's extra value is taken to renew any other contract that ends near it, which can hide
  a reduction and an expansion.
- A contract that a renewal had no room for on its first day counts beside it until it ends, even if
  the renewal grows.
- `replaces` only settles a renewal that starts within the grace period. With a later one, each of the
  two contracts can still be guessed to pair with another of the customer's, which can hide revenue.

### Gaps and short contracts
- A gap goes by just two days: the old contract's last and the new one's first. A `change`, the discount
  on a subscription's own row, and a `discount` or `pause` row that covers some month's last day all count
  on those days, so they can move a month that they aren't in force at the end of. If 100 ends on
  20 March, and is renewed from 10 April with 25% off until 30 April, March closes at 75. If the first
  week is made free by a price of 0 and a `change`, March closes at 0.
- Such a `change` can raise a month too. If 100 is split into 60 from 15 March and 100 from 10 April,
  and the 60 starts at a price of 0, all of the old 100 waits for the second part, and March closes
  at 160. So write a few free days as a `discount` row.
- A contract that spans no month end isn't seen by itself, but counts in a gap if it renews another or is
  renewed. One week at 100 a week is shown as nothing, but one such week in every month is 433.33 a month.

### The tables
- `--csv customers` and `--csv retention` don't have the provisional mark.
- A customer who pays nothing in the earlier month is outside the base, so if they leave during a
  pause that covers that month, the row's churn doesn't count them.
- Since each rate is rounded by itself, gross retention and churn can add up to 100.1%.
- With `--round`, each row is rounded from its own exact amounts, so a quarter's movement needn't be the
  sum of its rounded months'. A starting group's revenue can be one away from its month's `New`.

### Size and speed
- A file whose amounts are too large to add up is refused.
- A file of 1.3 million rows, for 250,000 customers over ten years, takes about 4 seconds for a CSV table
  or 6 for the report, and 1.2 GB.
- Each customer is followed from their own first contract, so a very early start costs time only for
  that customer. It's noticed if they have thousands of contracts: a start in the year 226 adds
  0.2 seconds beside 1,000 of them, and 45 seconds beside 100,000.

## What's proved and what's tested
The main calculations are proved: what a contract is worth, when a customer is new, lost or returning,
and the rates. It's proved that the movements add up from opening to closing revenue, to the cent and
when they're rounded, that nobody is lost in a gap that's within the grace period, and that a row that's
read as a fee adds nothing.

Reading the file and the options, telling which rows belong to one customer, choosing between rival
renewals, and putting the figures into the tables are only tested, apart from what's under "Proved of the
file". The main tests compare the command's output for generated files with a simple model's. The proofs
assume that no amount overflows, and the check that refuses such a file is only tested too.

`stet prove` checks the proofs, and `stet test --scripts` runs the tests. The rest of this section gives
each in full.

**Proved of a contract and its renewals**

- On any day, a contract is worth its latest price times its latest seats, less that day's discounts,
  spread over its period, to the nearest cent. Outside its term and in a pause it's worth nothing. Here
  the discounts and pauses leave out the rows that cover no month's last day.
- It counts in full until it ends or a renewal starts. It never counts for more than its own value,
  or after its end, for more than its last value.
- It's only ever renewed by one of the customer's contracts that starts later, ends later, and is
  within the grace period.
- If only one contract could renew it, and that one could renew no other, the two have no rival, and
  are paired. In an overlap, the larger counts.
- If just one contract names it in `replaces`, and starts within the grace period, those two are paired,
  and nothing else renews it.
- In a gap between two that are paired in either way, the smaller counts: the old one's value on its
  last day, or the new one's on its first.
- A customer's revenue is the sum of what their contracts count for. Something is taken off that sum
  only while a contract overlaps its renewal.

**Proved of the months**

- Opening revenue plus the movements equals closing revenue to the cent. Closing revenue is the sum
  over all customers, and the next month opens with it.
- Each of the five columns is the sum of the customers' changes of that kind, and the count of
  customers is of those who pay something.
- A customer is followed through just the months from their own first contract's, and pays nothing before.
- A customer is new in the first month that they pay, and in no other.
- A customer has left if they have no contract on a month's last day, unless that day is in a gap between
  two contracts that's no longer than the grace period. They bring in nothing while they're gone.
- A customer who has paid is lost in the month that they leave, and at no other time. They can't be lost
  again until they've paid again.
- A customer is returning when they first pay after being lost, and at no other time.
- A starting group's revenue is that of the customers who first paid in its month, and the groups add
  up to the closing revenue.
- A month is provisional until the grace period after its last day is over. After that, adding
  contracts that start today or later doesn't change who had left by its end, if the other contracts
  keep their dates. That says nothing of its amounts.

**Proved of quarters, years and rates**

- Each row's months follow straight on from those of the row before. Given the report's months, the
  rows are cut where the financial year says, and nowhere else but at the two ends.
- Every row adds up from opening to closing, to the cent, and opens with what the one before closed
  with. Each movement is the sum of its months'. Opening is its first month's, and closing and customers
  are its last month's.
- Each amount and count of the rates is the sum of the customers' shares, as the table above gives them.
  Base plus expanded, reduced, lost and others equals that month's closing revenue, to the cent.
- Each rate is its ratio to the nearest tenth of a percent, halves up, and is missing just when there's
  no base. Gross retention is never above 100% or above net, and churn is never above 100%.
- Over the same months, adding a customer who paid nothing in the earlier month changes no rate.

**Proved of rounding**

- A rounded row of movements or of rates still adds up.
- Opening, closing, base and a starting group's revenue go to the nearest, with a half going away from
  zero.
- No rounded amount is as much as one unit, or one thousand, from the exact amount. A movement of
  nothing stays 0, and none changes from a gain to a loss, or back.
- If a row's nearest amounts add up, they're the ones that it gets.

**Proved of the file**

- A row that's read as a fee adds nothing to what the report is worked out from.
- A row of any kind is refused if its `end` is read as a day before its `start`.
- If a row is refused, the command exits with 1 and prints no report. That every row is looked at, and
  that good rows are accepted, is only tested.
- A contract replaces the one that it names, or if that one never began, whatever that one was to
  replace. If none began, it replaces nothing.
- A contract's term ends before the start of any that replaces it and does begin. `replaces` cuts no
  term shorter than that takes.
- A `discount` or `pause` row whose dates are read as covering no month's last day leaves its contract
  just as it was. That it's still checked, and that the other rows do count, is only tested.
- The check of cancellations refuses just those that are too late, and no file gives a report without
  passing it. Reading their dates, and which replacement the error names, are only tested.

**Only tested**

- Generated files with every kind of row are compared with a simple model, in the report and in all four
  CSV tables. That's the check on reading the rows, putting each with its contract and customer, ending a
  contract by `cancel`, and passing on the terms and the named renewals to be counted. It also covers
  choosing the months, how far back the first quarter or year goes, which month's rates go with each row,
  a group's count of customers, the groups' percentages and the printing.
- The model also checks that the tables show the rounded amounts that the proofs are about, which
  movements are rounded the other way, and that `--round` changes no percentage and no count.
- The whole report is the same whether a contract names one that never began or the one that it was to
  replace, and only one of a run of replacements counts on any day.
- When there are rivals, the model checks which contract renews which, and what they then count for. It
  follows the same rules for that as the code, so it would catch a slip, but not a bad rule. Apart from the
  model, generated files check that a renewal stands in for no more than it's worth, that the larger
  side of a merge or a split counts, and that subscriptions don't affect each other if their renewals
  are named and within the grace period.
- A longer run of renewals within the grace period, at the same value, moves nothing, if each uses
  `replaces` or each contract lasts over three grace periods.
- The other bad rows are refused, and the error names the right line. Each kind of bad row is put at
  random places in generated files, and so are stray quotes and notes of several lines.
- The provisional mark is printed on the right months, and a new contract with no rival changes no other
  month.

Every run checks that a contract replaces at most one other, and starts after it.
