"""Runs the built program, $PROGRAM, on the owner's examples, with all 27 hours of their traffic.

Traffic is a list of changes, each of which overrides those before it. A change is some gateways, some
banks, a time, and each minute's outcomes from then on.
"""
import datetime
import functools
import os
import pathlib
import re
import sys

sys.path.insert(0, str(pathlib.Path(__file__).resolve().parent.parent / "demo"))
import gateways

UNTIL = "2027-01-07T15:00:00+01:00"

ALPHA, BETA, BOTH = ["alpha"], ["beta"], ["alpha", "beta"]

THREE = ["033", "044", "058"]
FOUR = ["011", *THREE]
SEVEN = ["011", "035", "057", "070", "215", "232", "301"]
TEN = THREE + SEVEN

# A time is in WAT, on the last day unless it has a date.
ALWAYS = "2027-01-06 12:00"

GOOD = {"00": 100}
BAD = {"91": 90, "00": 10}
NO_ROWS = None

FOUR_GOOD = (BOTH, FOUR, ALWAYS, GOOD)
TEN_GOOD = (BOTH, TEN, ALWAYS, GOOD)


def minute_at(time):
    date, _, of_day = time.rpartition(" ")
    return gateways.minute_of(f"{date or '2027-01-07'}T{of_day}:00+01:00")


def outcomes_by_minute(changes):
    return {
        (gateway, bank, minute): outcomes
        for through, banks, time, outcomes in changes
        for gateway in through
        for bank in banks
        for minute in range(minute_at(time), gateways.minute_of(UNTIL))
    }


def run(changes, *options, settings=(), revised=(), names=None, status=None):
    """`revised` has changes that are also sent, at a higher revision. `names` is by gateway and bank.

    `status` is a function that chooses each request's status from its URL.
    """
    revisions = {2: outcomes_by_minute(revised), 1: outcomes_by_minute(changes)}
    served = gateways.Gateways()
    served.status = status or served.status
    served.rows = functools.cache(lambda asked, start, end: [
        {
            "minute": datetime.datetime.fromtimestamp(minute * 60, datetime.timezone.utc).isoformat(),
            "bank": bank,
            **({"bank_name": names[gateway, bank]} if (gateway, bank) in (names or {}) else {}),
            "revision": revision,
            "outcomes": outcomes,
        }
        for revision, minutes in revisions.items()
        for (gateway, bank, minute), outcomes in minutes.items()
        if gateway == asked and start <= minute < end and outcomes is not NO_ROWS
    ])
    command = ["env", *settings, os.environ["PROGRAM"], "--until", UNTIL, *options]
    return served.run(command, capture_output=True, text=True)


def expect_report(result, exit_code, incidents, *lines):
    """The report has just these incidents, each of these lines, and no other warning."""
    assert re.findall(r"^\d+\. (.*)", result.stdout, re.MULTILINE) == incidents, result.stdout
    assert result.returncode == exit_code, result
    printed = [" ".join(line.split()) for line in result.stdout.splitlines()]
    assert all(line in printed for line in lines), result.stdout
    assert all(line in lines for line in printed if line.startswith("Warning")), result.stdout


def expect_short_line(changes, exit_code, news, *options, **setup):
    result = run(changes, "--short", *options, **setup)
    assert (result.returncode, result.stdout, result.stderr) == (exit_code, f"15:00 WAT: {news}\n", ""), result


def calls(whom, since):
    """Returns the short line's sentences for incidents whose minutes are all bad."""
    return " ".join(f"Call {each} (since {since}, 90.0% failed)." for each in whom)
