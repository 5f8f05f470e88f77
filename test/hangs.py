#!/usr/bin/env python3
# Banks, gateways and routes that leave their results pending.
import sys

sys.dont_write_bytecode = True
from cases import ALPHA, ALWAYS, BAD, BETA, BOTH, FOUR, FOUR_GOOD, GOOD, NO_ROWS, expect_report, run

CANT_TELL = "Can't tell: the results through Beta are too few or too mixed for 058."


def totals(counts):
    return [f"{gateway} {counts}" for gateway in ("Alpha", "Beta")]


def figures(text):
    return [f"Through {gateway}: {text}" for gateway in ("Alpha", "Beta")]


def hung_from(time):
    return [FOUR_GOOD, (BOTH, ["058"], time, {"09": 95, "00": 5})]


def check_a_hung_bank():
    hung, bank = hung_from("14:20"), ["14:20, OPEN: bank 058"]
    result = run(hung)
    expect_report(
        result,
        1,
        bank,
        *figures("0 faults and 3,325 stuck in 4,000 attempts (83.1%), 475 waiting. Usually 0.0%."),
        "attempts succeeded failed: customer failed: fault pending: waiting pending: stuck",
        *totals("72,000 68,200 0 0 475 3,325"),
    )
    assert "   Don't resend what's pending (7,600): it may still go through.\n\n" in result.stdout, result.stdout

    expect_report(run(hung, "--stuck-after", "39m"), 1, bank, *totals("72,000 68,200 0 0 3,705 95"))
    expect_report(run(hung, "--stuck-after", "40m"), 0, [])
    slow_beta = ["GATEWAY_B_STUCK_AFTER=1h"]
    expect_report(run(hung, settings=slow_beta), 1, ["14:20, OPEN: connection from Alpha to 058"], CANT_TELL)
    assert run(hung, "--stuck-after", "5m", settings=slow_beta).stdout == result.stdout

    expect_report(run(hung, revised=[(BOTH, ["058"], "14:20", GOOD)]), 0, [])
    failed = run(hung, revised=[(BOTH, ["058"], "14:20", {"91": 95, "00": 5})])
    expect_report(failed, 1, bank, *figures("3,800 faults in 4,000 attempts (95.0%). Usually 0.0%."))
    assert "resend" not in failed.stdout, failed.stdout

    expect_report(run(hung_from("14:54")), 1, ["14:54, OPEN: bank 058"])
    expect_report(run(hung_from("14:55")), 0, [], *totals("72,000 71,525 0 0 475 0"))


def check_a_hung_gateway():
    expect_report(
        run([FOUR_GOOD, (ALPHA, FOUR, "14:20", {"00": 55, "09": 45})]),
        1,
        ["14:20, OPEN: gateway Alpha"],
        "Through Alpha: 0 faults and 6,300 stuck in 16,000 attempts (39.4%), 900 waiting.",
        "Route: Beta works for 011, 033, 044, 058.",
    )


def check_a_hung_route():
    offered = ["Route: Beta works for 058.", "Connections at 15:00: 7 working, 1 not recovered, 0 unclear."]
    unclear = [CANT_TELL, "Connections at 15:00: 6 working, 1 not recovered, 1 unclear."]
    for changes, lines in [
        ([(BETA, ["058"], "14:56", {"09": 100})], unclear),
        ([(BETA, ["058"], "14:59", {"09": 100})], offered),
        ([(BETA, ["058"], "14:58", {"09": 19}), (BETA, ["058"], "14:59", NO_ROWS)], offered),
        ([(BETA, ["058"], "14:58", {"09": 20}), (BETA, ["058"], "14:59", NO_ROWS)], unclear),
    ]:
        result = run([FOUR_GOOD, (ALPHA, ["058"], "14:40", BAD), *changes])
        expect_report(result, 1, ["14:40, OPEN: connection from Alpha to 058"], *lines)


def check_a_bank_that_always_leaves_some_pending():
    slow = {"00": 92, "09": 8}
    expect_report(
        run([FOUR_GOOD, (BOTH, ["058"], ALWAYS, slow), (BOTH, ["058"], "13:00", BAD), (BOTH, ["058"], "13:20", slow)]),
        0,
        ["13:00 to 13:20 (20 minutes): bank 058"],
        *figures("1,800 faults in 2,000 attempts (90.0%). Usually 8.0%."),
        "Connections at 15:00: 8 working, 0 not recovered, 0 unclear.",
    )


check_a_hung_bank()
check_a_hung_gateway()
check_a_hung_route()
check_a_bank_that_always_leaves_some_pending()
