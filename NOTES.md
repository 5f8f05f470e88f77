# Notes

## Open questions

- **What do the real gateways' APIs look like?** SPEC.md doesn't say. The program expects both to
  serve the same small API, with ISO 8583 / NIP response codes and the same bank codes.
- **How many attempts are "enough", and how bad is "trouble"?** SPEC.md gives no numbers. Ours
  haven't been tried on real traffic.

## Rules that must always hold

1. A bank is blamed only when enough attempts through both gateways show trouble.
2. Silence or thin traffic never counts as recovery.
3. Each fetched attempt is counted once, as succeeded, failed or pending, even when its minute is
   later revised.
4. Nobody is blamed for customers' mistakes, or for results that are still pending.
5. A connection that shows trouble is never left off the timeline.
6. We're never told that a route works unless payments were seen to succeed on it.
7. A gateway that couldn't be read never looks like good news.
