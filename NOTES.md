# Notes

## Rules that must always hold

1. A bank is blamed only when enough attempts through both gateways show trouble, at most 30 minutes
   apart, with neither route seen working in between.
2. Silence or thin traffic never counts as recovery.
3. Each fetched attempt is counted once, as succeeded, failed or pending, even when its minute is
   later revised. Each pending one is counted as either waiting or stuck.
4. Nobody is blamed for customers' mistakes, or for results that are still waiting. Nor is a gateway
   blamed just because its healthy banks have results waiting.
5. A connection that shows trouble is never left off the timeline.
6. We're never told that a route works unless payments were seen to succeed on it.
7. A gateway that couldn't be read never looks like good news, and the exit code is never 0 unless both
   gateways reported attempts.
8. A stuck result is never better news than a fault. Revising it to a fault changes no incident's
   cause or times, no route and no exit code.
9. A stuck payment is never shown as failed. "It failed through both gateways" and "Last seen
   failing" speak of a bank, a gateway or a connection, and not of any payment.
10. The short form is exactly one line, whatever names the gateways send. It has the report's calls in
    the same order, all of its warnings and the same exit code.

## Other rules

Wherever one of these judges faults, stuck results count with them.

### Reading the gateways

- The minute that's still running is left out. `--until` can't be in the future.
- Spaces around a gateway's limit are ignored. If `--stuck-after` is given twice, the last one stands,
  and both have to be valid.
- A request is tried up to three times. Each try may take a third of `--timeout`, or 10 seconds if
  that's more. A bad row spoils its page and ends that gateway's reading, but the pages before it are
  kept. The period is fetched before its history.
- Attempts that were revised away don't count as having been reported.

### Judging a connection

- The usual level needs three hours with 20 successes, faults and stuck results each, or else 5% is
  assumed. It's never over 25%, so a connection that's always far worse than that is always an incident.
- A pool of good minutes can begin at any minute, so `--last` doesn't change which ones work. It closes
  as soon as it shows health. From a failing minute until there are five working ones within ten, each
  minute is in just one pool.
- A working minute offers no route, and doesn't speak for its gateway, if a thin minute since then was
  at least half faults.
- A thin minute starts no incident if its pool only shows trouble because of another one's faults.

### Whom to blame

- Faults aren't held against a bank if they came through a gateway that was down, or while its other
  route worked. Nor are those that a thin minute is pooled with across a working minute of either
  route, unless the other route was failing as they came.
- A bank's 30 minutes run from one connection's failing minute to the other's, even if those were judged
  in pools. A thin connection's last few faults aren't failing minutes unless they fill a pool.
- A moved bank stops counting against its new gateway from its first failure there until either route
  recovers. That takes the same 30-minute link as blaming it, from a gateway that didn't look down.
- Both gateways can be blamed at once. Trouble in a switch that they share would look like that.
- A gateway's or a bank's incident also explains its connections' failures for up to five minutes on
  either side, but not a new one on a connection that has worked more than five minutes after the cause
  was last seen failing. A connection that fails for longer gets its own incident. So does one that
  began to fail while the other route worked, if its bank was then blamed for failures in different
  minutes.

### What's printed

- An outage from the history is shown unless it was seen to end. One that was failing in the history's
  first minute is "since 12:00 or earlier".
- A gateway's or a bank's incident names the connections that it explains, lists those that lag behind
  its recovery, and stays on the timeline while any of them is still down.
- An incident's figures, and so the short form's shares, count what's waiting and leave out customer
  mistakes, which are in the table of totals. A gateway's figures have all of its banks. Faults and stuck
  results each get a share only if there are some.
- An open incident ends by saying not to resend the pending results in its figures, if there are any.
- A past incident's other route "worked" if it was never down, and was working for half of the time.
- A connection's incident says that it could be the bank unless the other route works, so it does if
  that has hung.
- A bank has the name that gateway A gives it, or gateway B's if that's missing or blank.
- The report lists any unknown response codes.
- The short form says `INCOMPLETE` before any call, and leaves the reason to the report.

### Warnings

Each gateway's come in this order.

- There's one if a gateway that was read in full has no attempts in the last five minutes.
- There's one if a connection has 20 or more stuck results in minutes that are mostly stuck, and in
  which it wasn't down. That looks at the period, or at the gateway's limit and ten minutes more if
  that's longer.
- The one about a gateway's last 15 minutes counts waiting results among its attempts, so a thin hang
  gets none if the gateway's limit is over seven minutes.
