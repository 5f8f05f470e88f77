#!/usr/bin/env python3
# Gateways that are silent, or whose trouble is too thin to judge.
import re
import sys

sys.dont_write_bytecode = True
from cases import (
    ALPHA, ALWAYS, BAD, BETA, BOTH, FOUR, FOUR_GOOD, GOOD, NO_ROWS, TEN, TEN_GOOD,
    expect_report, expect_short_line, run,
)

THIRTY = [f"{code:03}" for code in range(1, 31)]


def check_an_empty_gateway():
    only_alpha = [(ALPHA, FOUR, ALWAYS, GOOD)]
    result = run(only_alpha)
    assert result.returncode == 3 and "Warning" not in result.stdout, result
    assert re.search(r"^INCOMPLETE: .*Beta.*no attempts", result.stdout, re.MULTILINE), result.stdout
    assert re.search(r"^Alpha +72,000 ", result.stdout, re.MULTILINE), result.stdout

    one_attempt = [(BETA, ["058"], "2027-01-06 19:00", {"00": 1}), (BETA, ["058"], "2027-01-06 19:01", NO_ROWS)]
    result = run(only_alpha + one_attempt)
    assert result.returncode == 0 and "INCOMPLETE" not in result.stdout, result
    assert "Warning: Beta has reported no attempts after 2027-01-06 19:00." in result.stdout, result.stdout


def check_a_thin_hang():
    thin = [FOUR_GOOD, (ALPHA, ["058"], "14:20", {"09": 1})]
    expect_report(run(thin), 0, [], "Warning: Alpha has 35 results stuck pending from 14:20 to 14:54, for 058.")
    later = run(thin, "--stuck-after", "10m")
    expect_report(later, 0, [], "Warning: Alpha has 30 results stuck pending from 14:20 to 14:49, for 058.")


def check_a_gateway_whose_connections_are_all_thin():
    warning = "Warning: Alpha has {} faults in 450 attempts in the last 15 minutes, outside any incident."
    for time, options, news in [
        ("12:00", [], warning.format(450)),
        ("12:00", ["--last", "5m"], warning.format(450)),
        ("14:52", [], warning.format(240)),
        ("14:53", [], "All clear."),
    ]:
        expect_short_line([(BOTH, THIRTY, ALWAYS, {"00": 1}), (ALPHA, THIRTY, time, {"91": 1})], 0, news, *options)


def check_a_thin_gateway_that_hangs():
    hung = [(BOTH, THIRTY, ALWAYS, {"00": 1}), (ALPHA, THIRTY, "14:45", {"09": 1})]
    warning = "Warning: Alpha has 0 faults and 240 stuck in 450 attempts in the last 15 minutes, outside any incident."
    expect_short_line(hung, 0, warning, "--stuck-after", "7m")
    expect_short_line(hung, 0, "All clear.", "--stuck-after", "8m")


def check_thin_failures_beside_a_connections_incident():
    expect_short_line(
        [
            TEN_GOOD,
            (ALPHA, TEN, ALWAYS, {"00": 1}),
            (ALPHA, TEN, "14:40", {"91": 1}),
            (ALPHA, ["058"], ALWAYS, GOOD),
            (ALPHA, ["058"], "14:30", BAD),
        ],
        1,
        "Call Alpha, about 058 (since 14:30, 90.0% failed)."
        " Warning: Alpha has 135 faults in 135 attempts in the last 15 minutes, outside any incident.",
    )


def check_all_three_warnings_at_once():
    banks = ["011", "033", "044"]
    expect_short_line(
        [(BOTH, banks, ALWAYS, {"00": 1}), (ALPHA, banks, "14:00", {"09": 1}), (ALPHA, banks, "14:55", NO_ROWS)],
        0,
        "Warning: Alpha has reported no attempts after 14:54."
        " Warning: Alpha has 165 results stuck pending from 14:00 to 14:54, for 011, 033, 044."
        " Warning: Alpha has 0 faults and 30 stuck in 30 attempts in the last 15 minutes, outside any incident.",
    )


check_an_empty_gateway()
check_a_thin_hang()
check_a_gateway_whose_connections_are_all_thin()
check_a_thin_gateway_that_hangs()
check_thin_failures_beside_a_connections_incident()
check_all_three_warnings_at_once()
