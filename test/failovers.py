#!/usr/bin/env python3
# Whom to call when failing traffic is moved from one gateway to the other.
import re
import sys

sys.dont_write_bytecode = True
from cases import (
    ALPHA, ALWAYS, BAD, BETA, FOUR, FOUR_GOOD, GOOD, NO_ROWS, TEN, THREE,
    calls, expect_report, expect_short_line, run,
)

TWO = ["033", "058"]
IDLE_BETA = [(ALPHA, TEN, ALWAYS, GOOD)]


def fails_until(gateway, banks, start, silent):
    return [(gateway, banks, start, BAD), (gateway, banks, silent, NO_ROWS)]


def moved_to_beta(banks, start, time):
    return fails_until(ALPHA, banks, start, time) + [(BETA, banks, time, BAD)]


def beta(time, outcomes):
    return [(BETA, ["058"], time, outcomes)]


def expect_after_moving_058(changes, incidents, whom, *lines):
    """There are four banks, and Beta carries nothing to 058 until a change says so."""
    result = run([FOUR_GOOD] + beta(ALWAYS, NO_ROWS) + changes)
    expect_report(result, 1, incidents, *lines)
    assert re.findall(r"^Call (.*) \(incident", result.stdout, re.MULTILINE) == whom, result.stdout


def check_moving_one_bank():
    left = fails_until(ALPHA, ["058"], "14:20", "14:30")
    both = ["Alpha, about 058", "Beta, about 058"]
    expect_after_moving_058(left + beta("14:30", BAD), ["14:20, OPEN: bank 058"], ["058"])
    expect_after_moving_058(
        left + beta("14:30", BAD) + beta("14:40", GOOD),
        ["14:20 to 14:40 (20 minutes): bank 058"],
        [],
        "Alpha to 058 hasn't been seen to recover.",
    )
    expect_after_moving_058(
        left + beta("14:30", GOOD) + beta("14:40", BAD),
        ["14:20, OPEN: connection from Alpha to 058", "14:40, OPEN: connection from Beta to 058"],
        both,
    )

    left_early = fails_until(ALPHA, ["058"], "14:00", "14:10")
    expect_after_moving_058(left_early + beta("14:39", BAD), ["14:00, OPEN: bank 058"], ["058"])
    expect_after_moving_058(
        left_early + beta("14:40", BAD),
        ["14:00, OPEN: connection from Alpha to 058", "14:40, OPEN: connection from Beta to 058"],
        both,
    )

    expect_after_moving_058(
        fails_until(ALPHA, FOUR, "14:20", "14:30") + beta("14:30", BAD),
        ["14:20, OPEN: gateway Alpha", "14:30, OPEN: connection from Beta to 058"],
        ["Alpha", "Beta, about 058"],
        "Warning: Alpha has reported no attempts after 14:29.",
    )

    expect_after_moving_058(
        left + beta("14:30", {"91": 19}) + beta("14:31", NO_ROWS),
        ["14:20, OPEN: connection from Alpha to 058"],
        ["Alpha, about 058"],
    )
    expect_after_moving_058(
        left + beta("14:30", {"91": 20}) + beta("14:31", NO_ROWS), ["14:20, OPEN: bank 058"], ["058"]
    )


def check_moving_banks_to_a_standby():
    for changes, news in [
        (moved_to_beta(TWO, "14:20", "14:30"), calls(TWO, "14:20")),
        (moved_to_beta(TWO, "12:20", "12:30"), calls(TWO, "12:20")),
        (
            moved_to_beta(TWO, "14:20", "14:30") + [(BETA, TWO, "14:40", GOOD)],
            "Not seen to recover: Alpha to 033, Alpha to 058.",
        ),
        (
            moved_to_beta(["033"], "13:00", "13:10") + moved_to_beta(["058"], "14:20", "14:30"),
            calls(["033"], "13:00") + " " + calls(["058"], "14:20"),
        ),
        ([(BETA, ["011"], ALWAYS, GOOD)] + moved_to_beta(THREE, "14:20", "14:30"), calls(THREE, "14:20")),
        (
            moved_to_beta(TEN, "14:20", "14:30"),
            f"{calls(['Alpha'], '14:20')} {calls(['Beta'], '14:30')} Warning: Alpha has reported no attempts after 14:29.",
        ),
    ]:
        expect_short_line(IDLE_BETA + changes, 1, news)


def check_that_a_standby_is_excused_for_30_minutes():
    left = IDLE_BETA + fails_until(ALPHA, TWO, "14:00", "14:10")
    expect_short_line(left + [(BETA, TWO, "14:39", BAD)], 1, calls(TWO, "14:00"))
    expect_short_line(
        left + [(BETA, TWO, "14:40", BAD)],
        1,
        calls(["Alpha, about 033", "Alpha, about 058"], "14:00") + " " + calls(["Beta"], "14:40"),
    )


def check_that_a_gateway_stays_blamed_once_its_only_banks_are_moved():
    only_on_beta = [(ALPHA, TEN, ALWAYS, GOOD), (ALPHA, TWO, ALWAYS, NO_ROWS), (BETA, TWO, ALWAYS, GOOD)]
    expect_short_line(
        only_on_beta + fails_until(BETA, TWO, "14:20", "14:30") + [(ALPHA, TWO, "14:30", BAD)],
        1,
        f"{calls(['Beta'], '14:20')} {calls(['Alpha, about 033', 'Alpha, about 058'], '14:30')}"
        " Warning: Beta has reported no attempts after 14:29.",
    )


check_moving_one_bank()
check_moving_banks_to_a_standby()
check_that_a_standby_is_excused_for_30_minutes()
check_that_a_gateway_stays_blamed_once_its_only_banks_are_moved()
