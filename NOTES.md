# Notes

## Open questions

- **Should a gateway be cleared if the banks that you move off it fail elsewhere too?** Say that Beta
  carries only 033 and 058, both fail, and they then fail through an Alpha that otherwise works. Beta
  stays blamed, and Alpha is called about each bank. The ticket only covers moving them to a standby.

## Rules that must always hold

1. A bank is blamed only when enough attempts through both gateways show trouble, at most 30 minutes
   apart, with neither route seen working in between.
2. Silence or thin traffic never counts as recovery.
3. Each fetched attempt is counted once, as succeeded, failed or pending, even when its minute is
   later revised. Each pending one is counted as either waiting or stuck.
4. Nobody is blamed for customers' mistakes, or for results that are still waiting. Nor is a gateway
   blamed just because its healthy banks have results waiting.
5. A connection that shows trouble is never left off the timeline.
6. We're never told that a route works unless payments were seen to succeed on it.
7. A gateway that couldn't be read never looks like good news.
8. The exit code is never 0 unless both gateways reported attempts.
9. A stuck result is never better news than a fault. Revising it to a fault changes no incident's
   cause or times, no route and no exit code.
10. A stuck payment is never shown as failed. "It failed through both gateways" and "Last seen
    failing" speak of a bank, a gateway or a connection, and not of any payment.
11. The short form is exactly one line, whatever names the gateways send.
12. It makes the same calls as the report, in the same order, and has the same exit code.
13. It has every warning that the report has.

## Other rules

- The minute that's still running is left out. `--until` can't be in the future.
- The 24 hours before the period are judged too, so an outage from then is shown unless it was seen
  to end.
- A gateway has reported attempts only if some are left in its latest revisions, for the period or the
  24 hours before. Rows from other times don't count.
- An unknown response code counts as a fault, and the report lists it.
- Of two rows with the same minute, bank and revision, the one fetched later stands.
- A call is tried up to three times. Each try may take a third of `--timeout`, or 10 seconds if that's
  more. A bad row spoils its page and ends that gateway's reading, but the pages before it are kept.
  The period is fetched before its history.
- A pending result is stuck if its minute ended at least its gateway's limit before the period's end,
  in the history too. Wherever a rule below judges faults, stuck results count with them.
- Spaces around a gateway's limit are ignored, so one that's only spaces is unset. If `--stuck-after`
  is given twice, the last one stands, and both have to be valid.
- The usual level needs three hours with 20 successes, faults and stuck results each, or else 5% is
  assumed. It's never over 25%, so a connection that's always far worse than that is always an incident.
- An incident's figures leave out customer mistakes. The table of totals has them.
- An open incident ends by saying not to resend the pending results in its figures, if there are any.
  A gateway's figures have all of its banks.
- Faults aren't held against a bank if they came through a gateway that was down, or while its other
  route worked. Nor are those that a thin minute is pooled with across a working minute of either
  route, unless the other route was failing as they came.
- The 30 minutes run from one connection's failing minute to the other's, even if those were judged
  in pools. A thin connection's last few faults aren't failing minutes unless they fill a pool. A
  single working minute breaks the link, though it's no recovery.
- A pool of good minutes can begin at any minute, so `--last` doesn't change which ones work. It closes
  as soon as it shows health. While a connection is down, each minute is in just one pool.
- A working minute offers no route, and doesn't speak for its gateway, if a thin minute since then was
  at least half faults.
- A thin minute starts no incident if its pool only shows trouble because of another one's faults.
- A moved bank stops counting against its new gateway from its first failure there until either route
  recovers. That takes the same 30-minute link as blaming it, from a gateway that didn't look down.
- Both gateways can be blamed at once. Trouble in a switch that they share would look like that.
- Waiting results speak for a gateway, but don't end an incident that it already has.
- A bank has recovered when either route works. A gateway has when at least as many of its
  connections work as are still down. Connections that lag behind are listed under the incident.
- A gateway's or a bank's incident also explains its connections' failures for up to five minutes on
  either side. It names those connections, and stays on the timeline while any of them is still
  down. A connection that fails for longer gets its own incident. So does one that began to fail
  while the other route worked, if its bank was then blamed for failures in different minutes.
- An incident doesn't explain a new failure on a connection that has worked more than five minutes
  after the cause was last seen failing.
- A past incident's other route "worked" if it was never down, and was working for half of the time.
- A route isn't offered, or counted as working, if 20 or more of its attempts since its last working
  minute are waiting, and that's over half. That leaves out mistakes and the period's last minute. It
  changes no incident's cause, but a connection's incident then says that it could be the bank.
- There's a warning if a gateway has no attempts in the last five minutes, whatever its limit.
- There's one if a connection has 20 or more stuck results in minutes that are mostly stuck, and in
  which it wasn't down. That looks at the period, or at the gateway's limit and ten minutes more if
  that's longer. Warnings don't change the exit code.
- The warning about a gateway's last 15 minutes counts waiting results among its attempts, so a thin
  hang gets none if the gateway's limit is over seven minutes. It follows that gateway's other warnings.
- The short form's shares are of all the attempts in the incident's figures, so they count what's
  waiting, and leave out customer mistakes. Faults and stuck results each get a share, if there are any.
- An incident that was failing in the first minute of the history is "since 12:00 or earlier".
- The short form says `INCOMPLETE` before any call, and leaves the reason to the report.
