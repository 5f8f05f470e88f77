#!/usr/bin/env python3
# What the short line says, and in which order.
import sys

sys.dont_write_bytecode = True
from cases import ALPHA, BAD, BETA, BOTH, FOUR, FOUR_GOOD, GOOD, NO_ROWS, TEN, TEN_GOOD, calls, expect_short_line, run

HALF_BACK = [(BOTH, ["044"], "13:00", BAD), (ALPHA, ["044"], "13:20", NO_ROWS), (BETA, ["044"], "13:20", GOOD)]


def check_the_calls():
    expect_short_line([FOUR_GOOD], 0, "All clear.")
    expect_short_line([FOUR_GOOD, (ALPHA, FOUR, "14:30", BAD)], 1, "Call Alpha (since 14:30, 90.0% failed).")

    uneven = [FOUR_GOOD, (ALPHA, ["058"], "14:20", BAD), (BETA, ["058"], "14:20", {"91": 150, "00": 150})]
    for options in ([], ["--last", "10m"]):
        expect_short_line(uneven, 1, "Call 058 (since 14:20, 60.0% failed).", *options)

    over = [FOUR_GOOD, (BOTH, ["044"], "13:00", BAD), (BOTH, ["044"], "13:20", GOOD)]
    expect_short_line(over, 0, "All clear.")
    expect_short_line(
        over + [(ALPHA, ["058"], "14:10", BAD), (BOTH, ["033"], "14:40", {"91": 50, "00": 50, "51": 25})],
        1,
        "Call Alpha, about 058 (since 14:10, 90.0% failed). Call 033 (since 14:40, 50.0% failed).",
    )

    expect_short_line(
        [FOUR_GOOD, (BETA, ["058"], "2027-01-06 23:30", BAD)],
        1,
        "Call Beta, about GTBank (058) (since 2027-01-06 23:30, 90.0% failed).",
        names={("alpha", "058"): "GTBank", ("beta", "058"): "GTBank"},
    )


def check_bad_news_beside_a_call():
    failing = [TEN_GOOD, (ALPHA, ["058"], "14:30", BAD)]
    call = calls(["Alpha, about 058"], "14:30")
    silent = [(BETA, TEN, "13:00", NO_ROWS)]
    expect_short_line(failing + silent, 1, f"{call} Warning: Beta has reported no attempts after 12:59.")
    expect_short_line(failing + HALF_BACK, 1, f"{call} Not seen to recover: Alpha to 044.")


def check_a_bank_with_two_names():
    for alphas_name, shown in [("GTBank", "GTBank"), ("  ", "Guaranty Trust")]:
        expect_short_line(
            [TEN_GOOD, (BETA, ["058"], "14:30", BAD)],
            1,
            calls([f"Beta, about {shown} (058)"], "14:30"),
            names={("alpha", "058"): alphas_name, ("beta", "058"): "Guaranty Trust"},
        )


def check_a_gateway_that_refuses_its_history():
    def status(url):
        return 401 if url.path.startswith("/beta") and "from=2027-01-06" in url.query else 200

    changes = [TEN_GOOD, (ALPHA, ["058"], "14:30", BAD)] + HALF_BACK
    expect_short_line(
        changes,
        3,
        "INCOMPLETE: couldn't read all of Beta's counts."
        " Call Alpha, about 058 (since 14:30, 90.0% failed). Not seen to recover: Alpha to 044.",
        status=status,
    )
    result = run(changes, status=status)
    assert result.returncode == 3 and "   Route: Beta works for 058.\n" in result.stdout, result


check_the_calls()
check_bad_news_beside_a_call()
check_a_bank_with_two_names()
check_a_gateway_that_refuses_its_history()
