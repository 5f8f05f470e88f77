# Reviews

## 2027-01-08, of commit 5d0df4b

One bug was found. Every case below was run through the built program, on fake gateways Alpha and
Beta, with `--until 2027-01-07T15:00:00+01:00`. Times are WAT. A good minute has 100 of code 00, and a
bad one has 90 of code 91 and 10 of code 00. Any minute that a case doesn't mention is good, for all 27
hours.

### Bug: results that are only waiting get a gateway blamed, in place of the banks that are down

**Input.** There are ten banks: 011, 033, 035, 044, 057, 058, 070, 215, 232 and 301. From 14:50, 033,
044 and 058 are bad through both gateways. Both gateways settle slowly, so from 14:45 each minute
that isn't bad, for all ten banks, has 90 of code 00 and 10 of code 09. The run has
`--short --stuck-after 15m`, so nothing is stuck.

**Right answer.** Call the three banks, and neither gateway. The other seven banks have no faults, and
90% of their payments have already succeeded. SPEC.md says that the command allows for results still
pending, and rule 4 in NOTES.md that nobody is blamed for results that are still waiting. With
successes in place of the waiting results, the program does print:

    15:00 WAT: Call 033 (since 14:50, 90.0% failed). Call 044 (since 14:50, 90.0% failed). Call 058 (since 14:50, 90.0% failed).

**What it did.** It blamed both gateways and no bank, and so did the report, whose only incidents are
"14:50, OPEN: gateway Alpha" and "14:50, OPEN: gateway Beta". Six waiting in each 100 do the same.

    15:00 WAT: Call Alpha (since 14:50, 27.0% failed). Call Beta (since 14:50, 27.0% failed).

Two more inputs show it, with the same ten banks:

- **The default limit.** The same three banks are bad, and the other minutes have 10 waiting from 14:55
  only. After the three right calls it adds `Call Alpha (since 14:59, 27.0% failed). Call Beta (since
  14:59, 27.0% failed).`
- **One slow gateway.** `GATEWAY_A_STUCK_AFTER=15m`. From 14:50, 044 is bad through both gateways, and
  033 and 058 through Alpha alone. Alpha's other minutes have 10 waiting from 14:45. The right calls,
  which it makes once those succeed, are "044", "Alpha, about 033" and "Alpha, about 058". It printed
  `Call Alpha (since 14:50, 27.0% failed). Call Beta, about 044 (since 14:50, 90.0% failed).` So Beta
  is blamed for a bank's outage.

### For the owner to decide

Each of these follows README.md or NOTES.md, but could hurt. Unless it says otherwise, a case has banks
011, 033, 044 and 058.

**`--short` says "All clear.", with exit 0, while payments aren't going through:**

1. Thirty banks each have one attempt a minute, and all 5,400 through Alpha since 12:00 have failed.
   Thin connections are never judged, even together, so a gateway can be down all night.
2. Every attempt through Alpha since 12:00 has code 57, which counts as a customer's mistake.
3. With `--stuck-after 15m`, every attempt through both gateways since 14:45 is waiting.
4. Alpha has had 30% faults for 16 hours, which now looks usual. At 15 hours it said "Call Alpha", so
   the channel sees the outage end though nothing has changed.
5. Bank 058 has had no attempts through either gateway since 12:00. Only a whole gateway's silence
   gets a warning.
6. Alpha to 058 was bad until 27 hours ago, and has been silent since. It's forgotten.
7. Alpha to 058 was bad from 14:00 to 14:49, and has had just two successes a minute since, in place
   of its usual 100.
8. Bank 058 hung from 14:20 to 14:39, and 3,800 payments are still stuck. The incident is over, so the
   report doesn't say not to resend them either.

**A call may be to the wrong party, or leave something out:**

9. Of ten banks, three are bad through both gateways from 14:20, and the other seven have one success a
   minute through each. It calls both gateways and no bank. At two a minute, it calls the three banks.
10. Alpha to 058 is bad from 14:46 to 14:49, and then silent. Beta to 058, with a limit of 15m, has 90
    successes and 10 waiting a minute from 14:46, and is bad from 14:56. It calls the bank, but calls
    the two gateways once the waiting results succeed.
11. Alpha to 058 is bad from 14:30, and Beta has 90 successes and 10 waiting a minute from 14:55. Beta
    isn't offered as a route. A gateway that always settles so slowly would never be.
12. Alpha to 058 is bad from 14:30, and Beta has reported nothing since 13:00. The short line has the
    call, but not the warning about Beta, nor "It could be the bank".
13. Alpha to 058 is bad from 14:30, and both URLs are Alpha's, with two tokens. It calls the bank.

**A call goes on long after the trouble:**

14. Alpha to 058 carries a batch every third minute. It was bad from 09:00 to 09:09, and all 300 in each
    batch have succeeded since. It never has five working minutes in ten, so the line is still
    `Call Alpha, about 058 (since 09:00, 1.0% failed).`
15. Alpha was bad from 09:00 to 09:09, and has since carried only 011, with no faults. The line is
    `Call Alpha (since 09:00, 9.2% failed).`, and doesn't say that the last failure was six hours ago.

### What else was tried, with no bug found

- 1,200 random runs, with noise, thin traffic, hangs, silence and up to five outages. The short line
  always had the report's calls and exit code, and the totals added up. Adding mistakes while revising
  stuck results to faults changed no incident or route, and swapping the gateways changed no incident.
  Each of the 600 runs with one clear outage named just its cause.
- Pages that were cut short, malformed, repeated, endless, circular, slow, redirected or refused, or
  just at and over 16 MiB; duplicate keys; the largest count; odd cursors; and calls that work on the
  third try. Whatever couldn't be read gave `INCOMPLETE` and exit 3.
- Names with line breaks, Unicode separators, escapes and accents; and odd options, times and settings.
- 30 days of 60 banks, with flapping, silence or thin failures, took 8 to 17 seconds of CPU.
