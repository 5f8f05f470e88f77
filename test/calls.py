#!/usr/bin/env python3
# Runs the built program, $PROGRAM, on the owner's examples of whom to call among ten or more banks.
import datetime
import functools
import os
import pathlib
import sys

sys.dont_write_bytecode = True
sys.path.insert(0, str(pathlib.Path(__file__).resolve().parent.parent / "demo"))
import gateways

UNTIL = "2027-01-07T15:00:00+01:00"
END = gateways.minute_of(UNTIL)
ALPHA, BETA, BOTH = ["alpha"], ["beta"], ["alpha", "beta"]
THREE = ["033", "044", "058"]
SEVEN = ["011", "035", "057", "070", "215", "232", "301"]
TEN = THREE + SEVEN
GOOD = {"00": 100}
BAD = {"91": 90, "00": 10}
ALWAYS = None
ALL_GOOD = (BOTH, TEN, ALWAYS, GOOD)


def run(changes, *options, settings=()):
    """A change is some gateways, some banks, a time, and their outcomes from then on, or None for no rows."""
    traffic = {}
    for names, banks, time, outcomes in changes:
        first = gateways.minute_of(f"2027-01-07T{time}:00+01:00") if time else END - 27 * 60
        traffic.update({(name, bank, minute): outcomes for name in names for bank in banks for minute in range(first, END)})

    served = gateways.Gateways()
    served.rows = functools.cache(lambda asked, start, end: [
        {
            "minute": datetime.datetime.fromtimestamp(minute * 60, datetime.timezone.utc).isoformat(),
            "bank": bank,
            "revision": 1,
            "outcomes": outcomes,
        }
        for (name, bank, minute), outcomes in traffic.items()
        if name == asked and start <= minute < end and outcomes
    ])
    command = ["env", *settings, os.environ["PROGRAM"], "--until", UNTIL, *options]
    return served.run(command, capture_output=True, text=True)


def expect(changes, news, *options, exit_code=1, settings=()):
    result = run(changes, "--short", *options, settings=settings)
    assert (result.returncode, result.stdout, result.stderr) == (exit_code, f"15:00 WAT: {news}\n", ""), result


def calls(whom, since):
    return " ".join(f"Call {each} (since {since}, 90.0% failed)." for each in whom)


def check_bad_news_beside_a_call():
    failing = [ALL_GOOD, (ALPHA, ["058"], "14:30", BAD)]
    call = calls(["Alpha, about 058"], "14:30")
    expect(failing + [(BETA, TEN, "13:00", None)], f"{call} Warning: Beta has reported no attempts after 12:59.")

    half_back = [(BOTH, ["044"], "13:00", BAD), (ALPHA, ["044"], "13:20", None), (BETA, ["044"], "13:20", GOOD)]
    expect(failing + half_back, f"{call} Not seen to recover: Alpha to 044.")


def moved(banks, start, time):
    return [(ALPHA, banks, start, BAD), (ALPHA, banks, time, None), (BETA, banks, time, BAD)]


def check_moving_banks_to_a_standby():
    idle_beta, two = [(ALPHA, TEN, ALWAYS, GOOD)], ["033", "058"]
    expect(idle_beta + moved(two, "14:20", "14:30"), calls(two, "14:20"))
    expect(idle_beta + moved(two, "12:20", "12:30"), calls(two, "12:20"))
    expect(
        idle_beta + moved(two, "14:20", "14:30") + [(BETA, two, "14:40", GOOD)],
        "Not seen to recover: Alpha to 033, Alpha to 058.",
    )
    expect(
        idle_beta + moved(["033"], "13:00", "13:10") + moved(["058"], "14:20", "14:30"),
        calls(["033"], "13:00") + " " + calls(["058"], "14:20"),
    )
    expect(idle_beta + [(BETA, ["011"], ALWAYS, GOOD)] + moved(THREE, "14:20", "14:30"), calls(THREE, "14:20"))
    expect(
        idle_beta + moved(TEN, "14:20", "14:30"),
        f"{calls(['Alpha'], '14:20')} {calls(['Beta'], '14:30')} Warning: Alpha has reported no attempts after 14:29.",
    )


def check_a_gateway_whose_connections_are_all_thin():
    banks = [f"{code:03}" for code in range(1, 31)]
    warning = "Warning: Alpha has {} faults in 450 attempts in the last 15 minutes, outside any incident."
    for time, options, news in [
        ("12:00", [], warning.format(450)),
        ("12:00", ["--last", "5m"], warning.format(450)),
        ("14:52", [], warning.format(240)),
        ("14:53", [], "All clear."),
    ]:
        expect([(BOTH, banks, ALWAYS, {"00": 1}), (ALPHA, banks, time, {"91": 1})], news, *options, exit_code=0)


def check_quiet_healthy_banks():
    failing, banks = [ALL_GOOD, (BOTH, THREE, "14:56", BAD)], calls(THREE, "14:56")
    expect(failing + [(BOTH, SEVEN, ALWAYS, None), (BOTH, SEVEN, "06:01", {"00": 2})], banks)
    expect(failing + [(BOTH, SEVEN, ALWAYS, {"00": 2})], banks, "--last", "49m")
    expect(failing + [(BOTH, SEVEN, ALWAYS, {"00": 1})], banks)

    expect(
        [ALL_GOOD, (BOTH, SEVEN, ALWAYS, {"00": 1}), (ALPHA, SEVEN, "14:56", {"91": 1}), (ALPHA, THREE, "14:56", BAD)],
        "Call Alpha (since 14:56, 90.2% failed).",
    )

    for options in ([], ["--last", "45m"]):
        result = run([ALL_GOOD, (ALPHA, ["058"], "14:30", BAD), (BETA, ["058"], ALWAYS, {"00": 2})], *options)
        assert result.returncode == 1 and "   Route: Beta works for 058.\n" in result.stdout, result


def check_healthy_banks_with_results_waiting():
    slow = {"00": 90, "09": 10}
    failing, banks = [(BOTH, THREE, "14:50", BAD)], calls(THREE, "14:50")
    expect([ALL_GOOD, (BOTH, TEN, "14:45", slow)] + failing, banks, "--stuck-after", "15m")
    expect([ALL_GOOD, (BOTH, TEN, "14:55", slow)] + failing, banks)
    expect(
        [ALL_GOOD, (ALPHA, TEN, "14:45", slow), (ALPHA, THREE, "14:50", BAD), (BETA, ["044"], "14:50", BAD)],
        calls(["044", "Alpha, about 033", "Alpha, about 058"], "14:50"),
        settings=["GATEWAY_A_STUCK_AFTER=15m"],
    )


check_bad_news_beside_a_call()
check_moving_banks_to_a_standby()
check_a_gateway_whose_connections_are_all_thin()
check_quiet_healthy_banks()
check_healthy_banks_with_results_waiting()
