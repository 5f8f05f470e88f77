#!/usr/bin/env python3
# Healthy banks speak for their gateways, even if they're quiet or their results are waiting.
import sys

sys.dont_write_bytecode = True
from cases import ALPHA, ALWAYS, BAD, BETA, BOTH, NO_ROWS, SEVEN, TEN, TEN_GOOD, THREE, calls, expect_short_line, run


def check_quiet_healthy_banks():
    failing, banks = [TEN_GOOD, (BOTH, THREE, "14:56", BAD)], calls(THREE, "14:56")
    expect_short_line(failing + [(BOTH, SEVEN, ALWAYS, NO_ROWS), (BOTH, SEVEN, "06:01", {"00": 2})], 1, banks)
    expect_short_line(failing + [(BOTH, SEVEN, ALWAYS, {"00": 2})], 1, banks, "--last", "49m")
    expect_short_line(failing + [(BOTH, SEVEN, ALWAYS, {"00": 1})], 1, banks)

    expect_short_line(
        [TEN_GOOD, (BOTH, SEVEN, ALWAYS, {"00": 1}), (ALPHA, SEVEN, "14:56", {"91": 1}), (ALPHA, THREE, "14:56", BAD)],
        1,
        "Call Alpha (since 14:56, 90.2% failed).",
    )


def check_that_a_success_speaks_for_five_minutes():
    quiet = [TEN_GOOD, (BOTH, THREE, "14:56", BAD), (BOTH, SEVEN, ALWAYS, {"00": 1})]
    expect_short_line(quiet + [(BOTH, SEVEN, "14:56", NO_ROWS)], 1, calls(THREE, "14:56"))
    expect_short_line(quiet + [(BOTH, SEVEN, "14:55", NO_ROWS)], 1, calls(["Alpha", "Beta"], "14:59"))


def check_a_quiet_route():
    for options in ([], ["--last", "45m"]):
        result = run([TEN_GOOD, (ALPHA, ["058"], "14:30", BAD), (BETA, ["058"], ALWAYS, {"00": 2})], *options)
        assert result.returncode == 1 and "   Route: Beta works for 058.\n" in result.stdout, result


def check_healthy_banks_with_results_waiting():
    slow = {"00": 90, "09": 10}
    failing, banks = [(BOTH, THREE, "14:50", BAD)], calls(THREE, "14:50")
    expect_short_line([TEN_GOOD, (BOTH, TEN, "14:45", slow)] + failing, 1, banks, "--stuck-after", "15m")
    expect_short_line([TEN_GOOD, (BOTH, TEN, "14:55", slow)] + failing, 1, banks)
    expect_short_line(
        [TEN_GOOD, (ALPHA, TEN, "14:45", slow), (ALPHA, THREE, "14:50", BAD), (BETA, ["044"], "14:50", BAD)],
        1,
        calls(["044", "Alpha, about 033", "Alpha, about 058"], "14:50"),
        settings=["GATEWAY_A_STUCK_AFTER=15m"],
    )


check_quiet_healthy_banks()
check_that_a_success_speaks_for_five_minutes()
check_a_quiet_route()
check_healthy_banks_with_results_waiting()
