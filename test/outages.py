#!/usr/bin/env python3
# Runs the built program, $PROGRAM, on the owner's examples, with all 27 hours of their traffic.
import datetime
import os
import pathlib
import re
import sys

sys.dont_write_bytecode = True
sys.path.insert(0, str(pathlib.Path(__file__).resolve().parent.parent / "demo"))
import gateways

UNTIL = "2027-01-07T15:00:00+01:00"
END = gateways.minute_of(UNTIL)
BANKS = ["011", "033", "044", "058"]
GOOD = {"00": 100}
BAD = {"91": 90, "00": 10}


def minute_at(time):
    return gateways.minute_of(f"2027-01-07T{time}:00+01:00")


def usual_traffic():
    """Every minute is good, except that Beta carries nothing to 058."""
    return {
        (gateway, bank, minute): GOOD
        for gateway in ("alpha", "beta")
        for bank in BANKS
        for minute in range(END - 27 * 60, END)
        if (gateway, bank) != ("beta", "058")
    }


def traffic_with(*changes):
    """A change is a gateway, a bank, a time, and its outcomes from then on, or None for no rows."""
    traffic = usual_traffic()
    for gateway, bank, time, outcomes in changes:
        traffic.update({(gateway, bank, minute): outcomes for minute in range(minute_at(time), END)})
    return traffic


def run(traffic):
    served = gateways.Gateways()
    served.rows = lambda asked, start, end: [
        {
            "minute": datetime.datetime.fromtimestamp(minute * 60, datetime.timezone.utc).isoformat(),
            "bank": bank,
            "revision": 1,
            "outcomes": outcomes,
        }
        for (gateway, bank, minute), outcomes in traffic.items()
        if gateway == asked and start <= minute < end and outcomes
    ]
    return served.run([os.environ["PROGRAM"], "--until", UNTIL], capture_output=True, text=True)


def check(changes, incidents, calls):
    result = run(traffic_with(*changes))
    assert re.findall(r"^\d+\. (.*)", result.stdout, re.MULTILINE) == incidents, result.stdout
    assert re.findall(r"^Call (.*) \(incident", result.stdout, re.MULTILINE) == calls, result.stdout
    assert result.returncode == 1, result
    return result.stdout


def alpha_fails(start, moved, banks=("058",)):
    return [("alpha", bank, *change) for bank in banks for change in ((start, BAD), (moved, None))]


def beta(time, outcomes):
    return [("beta", "058", time, outcomes)]


def check_failovers():
    moved = alpha_fails("14:20", "14:30")
    both = ["Alpha, about 058", "Beta, about 058"]
    check(moved + beta("14:30", BAD), ["14:20, OPEN: bank 058"], ["058"])

    text = check(moved + beta("14:30", BAD) + beta("14:40", GOOD), ["14:20 to 14:40 (20 minutes): bank 058"], [])
    assert "Alpha to 058 hasn't been seen to recover." in text, text

    check(
        moved + beta("14:30", GOOD) + beta("14:40", BAD),
        ["14:20, OPEN: connection from Alpha to 058", "14:40, OPEN: connection from Beta to 058"],
        both,
    )

    moved_early = alpha_fails("14:00", "14:10")
    check(moved_early + beta("14:39", BAD), ["14:00, OPEN: bank 058"], ["058"])
    check(
        moved_early + beta("14:40", BAD),
        ["14:00, OPEN: connection from Alpha to 058", "14:40, OPEN: connection from Beta to 058"],
        both,
    )

    check(
        alpha_fails("14:20", "14:30", BANKS) + beta("14:30", BAD),
        ["14:20, OPEN: gateway Alpha", "14:30, OPEN: connection from Beta to 058"],
        ["Alpha", "Beta, about 058"],
    )

    check(
        moved + beta("14:30", {"91": 19}) + beta("14:31", None),
        ["14:20, OPEN: connection from Alpha to 058"],
        ["Alpha, about 058"],
    )
    check(moved + beta("14:30", {"91": 20}) + beta("14:31", None), ["14:20, OPEN: bank 058"], ["058"])


def check_an_empty_gateway():
    traffic = {row: outcomes for row, outcomes in usual_traffic().items() if row[0] == "alpha"}
    result = run(traffic)
    assert result.returncode == 3 and "Warning" not in result.stdout, result
    assert re.search(r"^INCOMPLETE: .*Beta.*no attempts", result.stdout, re.MULTILINE), result.stdout
    assert re.search(r"^Alpha +72,000 ", result.stdout, re.MULTILINE), result.stdout

    result = run({**traffic, ("beta", "058", minute_at("19:00") - 24 * 60): {"00": 1}})
    assert result.returncode == 0 and "INCOMPLETE" not in result.stdout, result
    assert "Warning: Beta has reported no attempts after 2027-01-06 19:00." in result.stdout, result.stdout


def check_a_doubled_gateway():
    served, calls = gateways.Gateways(), []
    served.page = calls.append
    doubled = 'GATEWAY_B_URL=$GATEWAY_A_URL/ GATEWAY_B_TOKEN=$GATEWAY_A_TOKEN "$PROGRAM"'
    result = served.run(["sh", "-c", doubled], capture_output=True, text=True)
    assert (result.returncode, result.stdout, calls) == (2, "", []), result
    assert "GATEWAY_B_TOKEN" in result.stderr and "placeholder" not in result.stderr, result


check_failovers()
check_an_empty_gateway()
check_a_doubled_gateway()
