# Reviews

## 2027-01-08, of commit 5d0df4b

One bug was found. Every case below was run through the built program, on fake gateways Alpha and
Beta, with `--until 2027-01-07T15:00:00+01:00`. Times are WAT. A good minute has 100 of code 00, and a
bad one has 90 of code 91 and 10 of code 00. Any minute that a case doesn't mention is good, for all 27
hours.

### Bug: results that are only waiting get a gateway blamed, in place of the banks that are down

**Input.** There are ten banks: 011, 033, 035, 044, 057, 058, 070, 215, 232 and 301. From 14:50, 033,
044 and 058 are bad through both gateways. Both gateways settle slowly, so from 14:45 each minute
that isn't bad, for all ten banks, has 90 of code 00 and 10 of code 09. The run has
`--short --stuck-after 15m`, so nothing is stuck.

**Right answer.** Call the three banks, and neither gateway. The other seven banks have no faults, and
90% of their payments have already succeeded. SPEC.md says that the command allows for results still
pending, and rule 4 in NOTES.md that nobody is blamed for results that are still waiting. With
successes in place of the waiting results, the program does print:

    15:00 WAT: Call 033 (since 14:50, 90.0% failed). Call 044 (since 14:50, 90.0% failed). Call 058 (since 14:50, 90.0% failed).

**What it did.** It blamed both gateways and no bank, and so did the report, whose only incidents are
"14:50, OPEN: gateway Alpha" and "14:50, OPEN: gateway Beta". Six waiting in each 100 do the same.

    15:00 WAT: Call Alpha (since 14:50, 27.0% failed). Call Beta (since 14:50, 27.0% failed).

Two more inputs show it, with the same ten banks:

- **The default limit.** The same three banks are bad, and the other minutes have 10 waiting from 14:55
  only. After the three right calls it adds `Call Alpha (since 14:59, 27.0% failed). Call Beta (since
  14:59, 27.0% failed).`
- **One slow gateway.** `GATEWAY_A_STUCK_AFTER=15m`. From 14:50, 044 is bad through both gateways, and
  033 and 058 through Alpha alone. Alpha's other minutes have 10 waiting from 14:45. The right calls,
  which it makes once those succeed, are "044", "Alpha, about 033" and "Alpha, about 058". It printed
  `Call Alpha (since 14:50, 27.0% failed). Call Beta, about 044 (since 14:50, 90.0% failed).` So Beta
  is blamed for a bank's outage.

### For the owner to decide

Each of these follows README.md or NOTES.md, but could hurt. Unless it says otherwise, a case has banks
011, 033, 044 and 058.

**`--short` says "All clear.", with exit 0, while payments aren't going through:**

1. Thirty banks each have one attempt a minute, and all 5,400 through Alpha since 12:00 have failed.
   Thin connections are never judged, even together, so a gateway can be down all night.
2. Every attempt through Alpha since 12:00 has code 57, which counts as a customer's mistake.
3. With `--stuck-after 15m`, every attempt through both gateways since 14:45 is waiting.
4. Alpha has had 30% faults for 16 hours, which now looks usual. At 15 hours it said "Call Alpha", so
   the channel sees the outage end though nothing has changed.
5. Bank 058 has had no attempts through either gateway since 12:00. Only a whole gateway's silence
   gets a warning.
6. Alpha to 058 was bad until 27 hours ago, and has been silent since. It's forgotten.
7. Alpha to 058 was bad from 14:00 to 14:49, and has had just two successes a minute since, in place
   of its usual 100.
8. Bank 058 hung from 14:20 to 14:39, and 3,800 payments are still stuck. The incident is over, so the
   report doesn't say not to resend them either.

**A call may be to the wrong party, or leave something out:**

9. Of ten banks, three are bad through both gateways from 14:20, and the other seven have one success a
   minute through each. It calls both gateways and no bank. At two a minute, it calls the three banks.
10. Alpha to 058 is bad from 14:46 to 14:49, and then silent. Beta to 058, with a limit of 15m, has 90
    successes and 10 waiting a minute from 14:46, and is bad from 14:56. It calls the bank, but calls
    the two gateways once the waiting results succeed.
11. Alpha to 058 is bad from 14:30, and Beta has 90 successes and 10 waiting a minute from 14:55. Beta
    isn't offered as a route. A gateway that always settles so slowly would never be.
12. Alpha to 058 is bad from 14:30, and Beta has reported nothing since 13:00. The short line has the
    call, but not the warning about Beta, nor "It could be the bank".
13. Alpha to 058 is bad from 14:30, and both URLs are Alpha's, with two tokens. It calls the bank.

**A call goes on long after the trouble:**

14. Alpha to 058 carries a batch every third minute. It was bad from 09:00 to 09:09, and all 300 in each
    batch have succeeded since. It never has five working minutes in ten, so the line is still
    `Call Alpha, about 058 (since 09:00, 1.0% failed).`
15. Alpha was bad from 09:00 to 09:09, and has since carried only 011, with no faults. The line is
    `Call Alpha (since 09:00, 9.2% failed).`, and doesn't say that the last failure was six hours ago.

### What else was tried, with no bug found

- 1,200 random runs, with noise, thin traffic, hangs, silence and up to five outages. The short line
  always had the report's calls and exit code, and the totals added up. Adding mistakes while revising
  stuck results to faults changed no incident or route, and swapping the gateways changed no incident.
  Each of the 600 runs with one clear outage named just its cause.
- Pages that were cut short, malformed, repeated, endless, circular, slow, redirected or refused, or
  just at and over 16 MiB; duplicate keys; the largest count; odd cursors; and calls that work on the
  third try. Whatever couldn't be read gave `INCOMPLETE` and exit 3.
- Names with line breaks, Unicode separators, escapes and accents; and odd options, times and settings.
- 30 days of 60 banks, with flapping, silence or thin failures, took 8 to 17 seconds of CPU.

## 2027-01-08, a second look, of commit 850bfb4

Three more bugs were found, and the one above isn't fixed yet. The setup is as above, with the same ten
banks, and each run has `--short` unless it quotes the report.

### Bug 1: moving two failing banks to a standby gateway gets both gateways called, and neither bank

**Input.** Alpha carries all ten banks, and Beta is a standby with no rows until 14:30. Banks 033 and
058 are bad through Alpha from 14:20 to 14:29, and then have no rows there. From 14:30 they're bad
through Beta.

**Right answer.** Call 033 and 058, since 14:20. SPEC.md asks for the simplest explanation, and README.md
says that a gateway is blamed "when that takes fewer assumptions than blaming its banks one by one", and
that a bank is "still found after you move its traffic". Two banks explain every failure, and the
program gives three causes. It does call the bank if only 058 is down and moved. It also calls just the
two banks if they go on failing through Alpha, so it's the move that loses them.

**What it did.**

    15:00 WAT: Call Alpha, about 033 (since 14:20, 90.0% failed). Call Alpha, about 058 (since 14:20, 90.0% failed). Call Beta (since 14:30, 90.0% failed).

Three more inputs show it:

- **The banks come back.** If both are good through Beta from 14:40, there's nobody to call, but it goes
  on making the two calls to Alpha, and the timeline has a past outage of Beta's.
- **Beta is seen to work.** Beta carries good minutes to 011 throughout, and 033, 044 and 058 fail and
  are moved as above. It calls Alpha about each of the three, and Beta, and no bank.
- **The outages are over an hour apart.** 033 is bad from 13:00 and moved at 13:10, and 058 is as above.
  It calls "033", "Alpha, about 058" and "Beta", where the right calls are the two banks.

### Bug 2: with thin but healthy banks, whom to call depends on `--last`, or on a minute hours ago

**Input.** Banks 033, 044 and 058 are bad through both gateways from 14:56. The other seven have two
successes a minute through each gateway, and nothing else, from 06:01, and no rows before that.

**Right answer.** Call the three banks, and neither gateway. Each of the other 14 connections has 20
successes and no faults in every ten minutes, which README.md calls enough. If their traffic begins at
06:00 in place of 06:01, the program does print:

    15:00 WAT: Call 033 (since 14:56, 90.0% failed). Call 044 (since 14:56, 90.0% failed). Call 058 (since 14:56, 90.0% failed).

**What it did.** It blamed both gateways and no bank. Nothing is waiting, so this isn't the first
review's bug.

    15:00 WAT: Call Alpha (since 14:56, 86.0% failed). Call Beta (since 14:56, 86.0% failed).

With that thin traffic going back before the history, the same rows get different answers by `--last`:

- The default gives the right line, and `--last 49m` the wrong one.
- With the three banks bad from 14:20, `--last 45m`, `15m` and `5m` add calls to Alpha and Beta, "since
  14:59", and `3h`, `1h` and `40m` don't. At three successes a minute, `2h` adds them and `3h` doesn't.
  So case 9 above is right about two a minute only for some values of `--last`.
- With four banks, Alpha to 058 is bad from 14:30, and Beta to 058 has two successes a minute. The
  report has `Route: Beta works for 058.` by default, but "Can't tell" and "It could be the bank" with
  `--last 45m`.

### Bug 3: waiting results can overturn a verdict, which README.md says is proved impossible

**Input.** There are four banks. Through each gateway, 058 has no rows from 14:49 to 14:58, and at 14:59
has 9 of code 91 and 11 of code 09. In a second run, those 11 have turned out to be code 51.

**Right answer.** The same call both times, by README.md: "A set that's failing or working stays so,
however its waiting results turn out." The claim behind it leaves out waiting results that turn into
customer mistakes, so it may be the sentence that's wrong. This review didn't change README.md.

**What it did.** It printed `Call 058 (since 14:59, 45.0% failed).`, and then `All clear.` A recovery can
be undone too. Alpha to 058 is bad from 14:30, and from 14:55 has 19 successes and one waiting a minute.
That's "All clear.", but it's "Call Alpha, about 058" once the waiting ones are code 51.

### For the owner to decide

These follow README.md or NOTES.md, but could hurt. Unless it says otherwise, a case has four banks.

16. Beta never carried 058 until it was moved there at 09:55, and 30% have been faults ever since. At
    14:55 the line is "Call Beta, about 058", and at 15:00 it's "All clear." So on a standby route an
    outage looks usual after five hours, and not the 16 of README.md's example.
17. Since 12:00, 90 of the 1,000 attempts a minute to each bank through Alpha have stayed pending. That's
    63,000 stuck payments, and it's "All clear.", with no warning.
18. Of ten banks, Alpha to 058 is bad from 14:30. From 14:56 Beta is bad for the other nine, and has no
    rows for 058. The report says both "Call Beta" and `Route: Beta works for 058.`
19. Of ten banks, all were bad through Alpha from 09:00 to 09:09. Only four were moved back, at 10:00,
    and they've worked since. Bank 058 is bad through Beta from 14:20, and through Alpha from 14:30. It
    calls Alpha "since 09:00" and "Beta, about 058", and never the bank.
20. Bank 058 is bad through both gateways from 14:26, and Alpha is bad for every bank from 14:30. It
    calls "Beta, about 058" and Alpha, though the bank failed both ways while Alpha was working.
21. Alpha is bad for all ten banks from 14:00, but each bank's payments go in one batch every ten
    minutes, in a minute of its own. The line has ten calls to Alpha, and none about the whole gateway.
22. Alpha was bad from 09:00 to 09:09, and has had 6% faults since, against a usual 0%. That's too few to
    begin an incident, but the line is still `Call Alpha (since 09:00, 8.3% failed).`
23. Alpha's first page has each minute as it first stood, all pending, and the page of revisions can't
    be read. After `INCOMPLETE`, the line says `Call Alpha (since 12:00, 97.2% stuck).`
24. Bank 058 is bad through both gateways, but Beta writes its code as 58. It calls both gateways, with
    no warning that they have no bank code in common.
25. A bank whose `bank_name` changed at 12:00 is still called by its old name.

### What else was tried, with no bug found

- 800 random outages of a bank, two banks, a gateway or a connection, with noise, thin traffic, hangs
  and traffic moved partway through, each at three values of `--last`. None crashed. A single outage got
  the right call, unless its gateway carried only one bank. Of 152 with two banks, 22 got wrong calls,
  and the 13 of those that were read all looked like bug 1. The calls weren't checked in 33 runs where a
  bank had only just come back.
- Pages with gzip, a byte order mark, extra fields, offsets, times with no zone and counts like `95.0`;
  statuses 204, 206 and 401, and a `Retry-After` of an hour; and errors that echo the token, which was
  never printed.
- URLs with a query, a trailing slash or a password; one gateway given twice, with stray spaces or
  `HTTP://`; another `TZ`; no `--until`; and a period that ends at midnight.
- 900 banks took 4 seconds of CPU and 635 MB. A gateway's incident that stayed open for 30 days, with one
  of eleven banks failing throughout, took 3 seconds.
