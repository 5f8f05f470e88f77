#!/usr/bin/env python3
# Gateways that are silent, or whose trouble is too thin to judge.
import re
import sys

sys.dont_write_bytecode = True
from cases import ALPHA, ALWAYS, BETA, BOTH, FOUR, FOUR_GOOD, GOOD, NO_ROWS, expect_report, expect_short_line, run

THIRTY = [f"{code:03}" for code in range(1, 31)]


def check_an_empty_gateway():
    only_alpha = [(ALPHA, FOUR, ALWAYS, GOOD)]
    result = run(only_alpha)
    assert result.returncode == 3 and "Warning" not in result.stdout, result
    assert re.search(r"^INCOMPLETE: .*Beta.*no attempts", result.stdout, re.MULTILINE), result.stdout
    assert re.search(r"^Alpha +72,000 ", result.stdout, re.MULTILINE), result.stdout

    one_attempt = [(BETA, ["058"], "2027-01-06 19:00", {"00": 1}), (BETA, ["058"], "2027-01-06 19:01", NO_ROWS)]
    result = run(only_alpha + one_attempt)
    assert result.returncode == 0 and "INCOMPLETE" not in result.stdout, result
    assert "Warning: Beta has reported no attempts after 2027-01-06 19:00." in result.stdout, result.stdout


def check_a_thin_hang():
    thin = [FOUR_GOOD, (ALPHA, ["058"], "14:20", {"09": 1})]
    expect_report(run(thin), 0, [], "Warning: Alpha has 35 results stuck pending from 14:20 to 14:54, for 058.")
    later = run(thin, "--stuck-after", "10m")
    expect_report(later, 0, [], "Warning: Alpha has 30 results stuck pending from 14:20 to 14:49, for 058.")


def check_a_gateway_whose_connections_are_all_thin():
    warning = "Warning: Alpha has {} faults in 450 attempts in the last 15 minutes, outside any incident."
    for time, options, news in [
        ("12:00", [], warning.format(450)),
        ("12:00", ["--last", "5m"], warning.format(450)),
        ("14:52", [], warning.format(240)),
        ("14:53", [], "All clear."),
    ]:
        expect_short_line([(BOTH, THIRTY, ALWAYS, {"00": 1}), (ALPHA, THIRTY, time, {"91": 1})], 0, news, *options)


check_an_empty_gateway()
check_a_thin_hang()
check_a_gateway_whose_connections_are_all_thin()
