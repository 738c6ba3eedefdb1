# Notes

## Open questions about the spec
The spec leaves these open. Each has the answer that the program uses today.

- **How long is the grace period?** 30 days without a contract, unless `--grace` says otherwise.
- **Is a customer who pays nothing but still has a contract lost?** No. A pause, a full discount or
  a free plan is *reduced* revenue, and paying again is *expanded*. If they then leave, they're lost
  with an amount of 0.00, since the revenue had already gone.
- **When is a customer lost who doesn't renew?** At the first month end without a contract, and not
  when the grace period runs out. So a late renewal can change a month that was already reported,
  and the report says which months are still provisional.
- **When does a cancellation count?** When the service ends, and not when notice is given.

## Rules that must always hold
1. Opening revenue plus the movements equals closing revenue, to the cent, every month, and each
   month opens with what the one before closed with.
2. A one-time fee never counts as recurring revenue.
3. A customer who renews within the grace period is never reported as lost, and nobody is new twice.
4. A renewal that merely replaces a contract, at the same monthly value, moves nothing.
5. The starting groups in the retention table add up to the closing revenue, every month.
6. A file with a mistake in it gives an error that names the line, and never a report.
