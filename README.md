# Whose Outage Is It

When payments start failing, this command tells you whom to call. It reads minute-by-minute counts of
outcomes from two payment gateways, which are the companies that carry your payments to the banks, and
prints a timeline of incidents. It blames each on a gateway, a bank or one **connection**, which is the
path through one gateway to one bank. It also names any route that still works, which is that bank's
connection through the other gateway.

## Trying it

You need `stet` and Python 3. These commands build the program, and run it against two made-up
gateways on your own machine.

    stet build
    python3 demo/gateways.py tmp/main --until 2026-06-01T12:00:00+01:00

The second one prints this, and exits with 1 because an incident is still open. Times are in West
Africa Time.

    Payments from 2026-06-01 09:00 to 2026-06-01 12:00 WAT

    Call Alpha, about UBA (033) (incident 3).
    Connections at 12:00: 17 working, 1 not recovered, 2 unclear.

    1. 09:30 to 09:55 (25 minutes): bank Zenith (057)
       It failed through both gateways.
       Through Alpha: 1,517 faults and 7 stuck in 1,697 attempts (89.8%). Usually 2.4%.
       Through Beta: 1,402 faults and 4 stuck in 1,572 attempts (89.4%). Usually 2.3%.
       No route was known to work.

    2. 10:25 to 10:40 (15 minutes): gateway Beta
       9 of 10 banks failed through it: First Bank (011), UBA (033), Wema (035), Access (044), Zenith (057), GTBank (058), Fidelity (070), Unity (215), Sterling (232).
       Through Beta: 4,237 faults and 12 stuck in 6,061 attempts (70.1%).
       Route: Alpha worked for First Bank (011), UBA (033), Wema (035), Access (044), Zenith (057), GTBank (058), Fidelity (070), Unity (215), Sterling (232).

    3. 11:38, OPEN: connection from Alpha to UBA (033)
       Through Alpha: 490 faults and 4 stuck in 993 attempts (49.7%), 19 waiting. Usually 6.2%.
       Still failing as of 11:59.
       Route: Beta works for UBA (033).
       Don't resend what's pending (23): it may still go through.

           attempts  succeeded  failed: customer  failed: fault  pending: waiting  pending: stuck
    Alpha    78,621     67,862             6,101          4,277               142             239
    Beta     80,098     65,594             6,402          7,800               107             195

A **fault** is a payment that the systems failed to carry, and not a customer's mistake such as a wrong
account number. A pending payment is **waiting** at first, and **stuck** once it has taken too long. A
connection is **down** from a minute in which it's failing until it's seen to recover, even if it has
no traffic in between. The report counts those as "not recovered".

## Running it on real gateways

Give it each gateway's URL and token. The names are optional, and are "Gateway A" and "Gateway B" by
default. Each gateway has to answer as "What a gateway has to serve" describes below.

    GATEWAY_A_NAME=Alpha GATEWAY_A_URL=https://alpha.example/v1 GATEWAY_A_TOKEN=alphas-token \
    GATEWAY_B_NAME=Beta GATEWAY_B_URL=https://beta.example/v1 GATEWAY_B_TOKEN=betas-token \
    tmp/main --last 45m

That reports on the last 45 minutes, which are called the **period**. It also reads the 24 hours before
them, which are the **history**, to learn what's usual.

The settings are refused if the two URLs are the same, apart from trailing slashes, and so are the two
tokens. Two different addresses for one gateway can't be detected, and nor can two tokens for it. Its
word alone would then be enough to blame a bank.

| Option | Default | Meaning |
|-|-|-|
| `--last 45m` | 3h | How far back to look |
| `--until 2027-01-07T14:00:00+01:00` | now | When to look back from |
| `--stuck-after 15m` | each gateway's limit | How long a result may be pending |
| `--timeout 5m` | 1m | How long to spend reading the gateways |
| `--short` | off | Print one line in place of the report |

It exits with 0 if it found no open trouble, 1 if an incident is open or a connection hasn't
recovered, 2 for a bad option or setting, and 3 if a gateway couldn't be read in full. In that last
case it still reports on what it got, under a line that says `INCOMPLETE`. A gateway with no attempts
at all, in the period and the history, counts as not read in full. The report may also warn of what it
can't judge, such as a gateway that has gone silent, but warnings don't change the exit code.

## One line for a chat channel

`--short` prints the period's end, and a sentence for each of the report's calls, in the same order.
The exit code is the same too. Each share is of all of the incident's figures together, and stuck
results get their own, since they haven't failed.

    15:00 WAT: All clear.
    15:00 WAT: Call Alpha, about 058 (since 14:10, 90.0% failed). Call 033 (since 14:40, 50.0% failed).
    15:00 WAT: Call Beta (since 14:20, 10.0% failed, 39.4% stuck).

It always says if a gateway couldn't be read in full. After any calls, it gives the connections that
haven't recovered and that no call covers, and then the report's warnings. A call covers the
connections of the gateway, bank or connection that it blames. It's only "All clear." with none of these.

    15:00 WAT: INCOMPLETE: couldn't read all of Beta's counts.
    15:00 WAT: Not seen to recover: Alpha to 058.
    15:00 WAT: Call 058 (since 14:10, 90.0% failed). Warning: Beta has reported no attempts after 14:20.

## Waiting and stuck

Each gateway has a limit, five minutes by default. A pending result is **stuck** if its minute ended at
least that long before the period's end, and otherwise it's **waiting**. For a gateway that settles
slowly, set `GATEWAY_A_STUCK_AFTER` or `GATEWAY_B_STUCK_AFTER`, as in `15m`. A blank one is unset, and
`--stuck-after` overrides both. A limit is one or more whole minutes, and anything else is refused,
even if it's overridden.

A stuck result is judged just as a fault is, and nobody is blamed for a waiting one. But either may
still go through, so they're shown apart from the faults, and sending one again can pay twice.
**An incident disappears from later runs if its stuck results turn into successes,** since only a
minute's latest revision counts.

## What a gateway has to serve

The command sends `GET /outcomes?from=TIME&to=TIME`, with the token as a bearer token. The times are
RFC 3339, and `to` is left out of the range. While `next` is set, it asks again with `&cursor=NEXT`.

    {"rows": [{"minute": "2027-01-07T12:05:00Z", "bank": "058", "bank_name": "GTBank",
               "revision": 2, "outcomes": {"00": 95, "51": 3, "91": 1, "09": 1}}],
     "next": null}

A row has all the attempts that began in that minute, by response code, and its highest revision
stands. Of two with the same revision, the one fetched later does. Both gateways have to use the same
bank codes, and `bank_name` is optional. The table in src/tally.stet sorts the response codes into
successes, customer mistakes, faults and pending.
A page can have up to 16 MiB, and a row up to 4,294,967,295 attempts.

## How it decides

It begins by judging each connection, a minute at a time.

- A connection's **usual** level is its median hourly share of faults and stuck results in the history.
- It takes 20 attempts to have **enough** to judge, not counting customer mistakes. A minute with fewer
  is **thin**. Thin minutes are **pooled**, which means that up to ten in a row are added up and judged
  together.
- Given enough attempts, a minute or a pool is **failing** if its share is 10 points or more above
  usual, and far beyond chance, even if all of its waiting results succeed.
- Given enough, it's **working** if its share is at most 5 points above usual, even if all of its
  waiting results fail. Anything else is unclear.
- A connection has **recovered** when it has five working minutes within ten, with no failing one among
  them. A bank has recovered when either route works, and a gateway when at least as many of its
  connections work as are still down.

Then it decides whom to blame, in this order.

- **A gateway** is blamed when that takes fewer assumptions than blaming its banks one by one. Banks
  that were already failing through the other gateway, and would be blamed anyway, don't count against
  it. So a standby isn't blamed for the failing banks that you move to it.
- A connection **speaks for its gateway**, and so counts against blaming it, if it isn't down and had a
  working minute in the last five. However thin it is, it also does if those five minutes have a
  success, and no fault or stuck result. For this alone, waiting results count as successes, so they
  can't tip the blame onto a gateway.
- **A bank** is blamed for other failures, when one of its connections is failing, the other was
  failing in that minute or at most 30 minutes before, and neither had a working minute in between.
  So it's still found after you move its traffic. Its incident begins with the earliest such failure
  since either route last had a working minute, and ends when either recovers.
- **A connection** is blamed for what's left, such as failing while the bank's other route worked.

Last, it offers **a route** if that had a working minute in the last five, unless it's down or has hung
since. It has hung if 20 or more of those attempts are waiting, and that's over half, not counting
customer mistakes or the period's last minute. That makes it unclear, and changes nobody's blame.

## Its limits

- **Check the response codes** in src/tally.stet against your gateways' own. The table mixes ISO 8583
  and NIP, which may disagree on 06 and 08. A code that it lacks, such as 01 or 05, counts as a fault.
- **The thresholds are fixed,** and haven't been tried on real traffic. A connection with under two
  attempts a minute is never judged, and a gateway that loses only a quarter of its payments is
  sometimes shown as several connections.
- **A gateway with only thin connections gets a warning, and no call.** That takes 20 or more faults and
  stuck results in the last 15 minutes, whatever `--last` is, and they have to be over half of its
  attempts. Customer mistakes are left out, and so are the minutes in which a connection was down. So
  a gateway with one attempt a minute in all, or that loses only half, can still be "All clear." There's
  no such warning while the whole gateway is being called, and it leaves the exit code alone.
- **One success in five minutes is the least that speaks for a gateway.** If its healthy banks are
  quieter than that, a few busy banks that are down can get it blamed. And if it does go down, each
  quiet bank speaks for it until its first fault. So the call can be some minutes late, and a partial
  outage can be shown as several connections.
- **A gateway stays blamed if the banks that you move off it fail elsewhere too.** Say that Beta carries
  only 033 and 058, both fail, and they then fail through an Alpha that otherwise works. You're told to
  call Beta, and to call Alpha about each bank.
- **"Enough" is a fixed count,** so that a little test traffic can show that a route is back. 20
  successes in ten minutes can end an outage, however busy the connection usually is.
- **Nothing is saved between runs.** An outage that went silent before the history, which begins 27
  hours back by default, is forgotten, and the command can exit with 0. One that fills over half of the
  history can look usual, as 16 hours at 30% faults do. Both need a longer `--last`.
- **A hang is only an incident once it's past the limit,** so a longer limit means a later call. Until
  then the exit code can be 0, and the banks that hang still speak for their gateway. Stuck results
  that are too thin to judge get a warning if a connection has 20, in minutes that are mostly stuck, or
  by the rule above for a whole gateway.
- **Waiting results can still change a call,** since they can't show a recovery, or that a bank's other
  route works.
- **Some trouble gets no warning.** One bank's silence gets none, and nor does a gateway with nothing but
  customer mistakes. Nor do stuck results under the threshold, and an incident that's over doesn't say
  not to resend them.
- **A call can outlast the trouble,** if traffic comes in batches, isn't moved back, or stays a little
  worse than usual.
- **On a route with no history, an outage can look usual after five hours.**
- **A route can be offered through a gateway that has just gone down** for its other banks.
- **A long period takes a lot of memory.** 30 days of 60 banks were measured at 1.5 GB.

## What's proved

`stet prove --thorough` proves these rules for every input. The proofs run from the pages that the HTTP
client returns to the report's list of incidents and the exit code. Apart from the short form, they
stop short of the text. They're about runs that finish, and don't rule out a panic, or running out of
memory.

- **Judging minutes.** A minute is marked as failing or working only on the evidence that "How it
  decides" asks for, and it always is if it has that evidence by itself. The rules below speak of
  minutes as they were marked.
- **Counting.** No fetched minute is lost, and each is counted from one row, with the highest revision
  that was fetched for that bank and minute. A period's total counts each attempt once, under the
  outcome that the table gives its code. A pending one is stuck if its minute is past the limit, and
  otherwise waiting.
- **Connections.** Every bank that has a row in the period or the history is judged, once. Each of its
  connections is judged on its own minutes, with its own gateway's limit. Its usual level is the median
  of its own history, with the ceiling and the fallback in NOTES.md.
- **Blaming a bank.** A bank is blamed only if its two connections were failing at most 30 minutes
  apart, with no working minute on either in between. Each needs enough attempts of its own, with nine
  or more faults and stuck results that came while the other wasn't working. The incident begins with
  such a failure, and neither connection works from then until the bank is blamed.
- **Blaming a gateway.** A gateway is blamed only if, in the same minute, it had at least two more
  failing connections than untroubled ones. One is untroubled if it isn't down, and its last five
  minutes have a success or a waiting result, and no fault or stuck result.
- **Recovery.** A connection is down from a failing minute until its first recovery, and at no other
  time. An incident ends only in a minute when its cause was working, as it was in five of the ten
  minutes from then. For a bank, that takes one working connection. For a gateway, it takes at least
  one, and as many as are still down. A working minute has a success, and enough attempts with no
  failing minute among them. So neither silence nor fewer than 20 attempts in ten minutes can end
  anything. This is about one run, which doesn't know of an outage from before its history.
- **Mistakes and pending results.** Whether one set of attempts is failing or working doesn't depend on
  customer mistakes, or on revising stuck results to faults. A set that's failing or working stays so,
  whichever of its waiting results succeed, become faults or get stuck, though not if they turn out to
  be mistakes.
- **No failure is left out.** If up to ten minutes in a row of a connection's attempts add up to
  failing, at least one of them is marked as failing. Each failing minute in the period is in, or
  within five minutes of, a listed incident for that connection, its bank or its gateway. For thin
  minutes that were pooled, that's proved of one failing minute in the pool. A connection that's down
  at any time in the period has such an incident at some point in that outage.
- **Routes.** A route is judged to work only if payments succeeded on it: in the last five minutes for
  an open incident, or during one that's over. For an open one, it also hasn't hung since its last
  working minute.
- **The exit code.** A gateway counts as read in full only if every page came, from the first to one
  with no `next`, for both the period and its history, and it has an attempt in one of those. A run
  that makes a report exits with 3 unless both were. Otherwise it exits with 0 if every incident has
  ended and no connection is down, and with 1 if not. That's so with `--short` too.
- **The short form.** No name can put a line feed or a carriage return in the line. There's a list of
  bad news for it, which is never empty if a gateway wasn't read in full, an incident is open or a
  connection is down, and which has each gateway's warnings.

## What's checked as it runs

The options and settings are checked before any request. Each page's fields and ranges are checked as
it's read.

## What's only tested

`stet test --thorough --scripts` tests the rest, with fake gateways and never a real one. Nothing in
this list is proved.

- **Options and settings.** Good ones are accepted, and one gateway's are refused if they're given
  twice. Each gateway gets the right limit from them.
- **Reading the gateways.** The requests have the right URLs and tokens, are tried again and keep to the
  time limit, and their JSON is read correctly. The table of response codes, which the proofs take on
  trust, is as intended. The later of two rows with the same revision stands, across a whole run.
- **Judging minutes.** Thin minutes of successes get marked as working, by pooling them.
- **Choosing a cause.** The right one of several possible causes is chosen. An incident ends once it
  should, and old ones are dropped.
- **Blaming a bank.** A bank is blamed whenever it should be, from its earliest failure, and never for
  faults through a gateway that was down.
- **Blaming a gateway.** Its healthy connections count in its favor even if they have a few faults, and
  banks that were moved to it don't count against it. A blamed gateway would still be blamed if its
  waiting results succeeded.
- **Mistakes and stuck results, in whole incidents.** Mistakes change no incident. Revising stuck results
  to faults changes no incident, route or exit code.
- **Routes.** A route that works is offered, and the report asks about the right one and prints the
  answer.
- **The report.** All that it prints is right, including whom to call, the banks' names, the figures,
  the line about resending, the warnings and the `INCOMPLETE` line. Its totals are for the right period,
  with the right gateway's limit.
- **The short form.** It makes the report's calls, in order, and the rest of its list of bad news is
  right. The line prints that list, and says "All clear." only when it's empty. Unicode's other line
  breaks are replaced, and nothing else is printed.
