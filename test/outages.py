#!/usr/bin/env python3
# Runs the built program, $PROGRAM, on the owner's examples, with all 27 hours of their traffic.
import datetime
import os
import pathlib
import re
import sys

sys.dont_write_bytecode = True
sys.path.insert(0, str(pathlib.Path(__file__).resolve().parent.parent / "demo"))
import gateways

UNTIL = "2027-01-07T15:00:00+01:00"
END = gateways.minute_of(UNTIL)
BANKS = ["011", "033", "044", "058"]
GOOD = {"00": 100}
BAD = {"91": 90, "00": 10}
HUNG = {"09": 95, "00": 5}
CANT_TELL = "Can't tell: the results through Beta are too few or too mixed for 058."


def minute_at(time):
    return gateways.minute_of(f"2027-01-07T{time}:00+01:00")


def usual_traffic():
    """Every minute is good, except that Beta carries nothing to 058."""
    return {
        (gateway, bank, minute): GOOD
        for gateway in ("alpha", "beta")
        for bank in BANKS
        for minute in range(END - 27 * 60, END)
        if (gateway, bank) != ("beta", "058")
    }


def traffic_with(*changes):
    """A change is a gateway, a bank, a time, and its outcomes from then on, or None for no rows."""
    traffic = usual_traffic()
    for gateway, bank, time, outcomes in changes:
        traffic.update({(gateway, bank, minute): outcomes for minute in range(minute_at(time), END)})
    return traffic


def run(traffic, *options, settings=(), revised=None, names=None):
    """`revised` has the outcomes of the minutes that are also sent at a higher revision."""
    served = gateways.Gateways()
    served.rows = lambda asked, start, end: [
        {
            "minute": datetime.datetime.fromtimestamp(minute * 60, datetime.timezone.utc).isoformat(),
            "bank": bank,
            **({"bank_name": names[bank]} if bank in (names or {}) else {}),
            "revision": revision,
            "outcomes": outcomes,
        }
        for revision, rows in ((2, revised or {}), (1, traffic))
        for (gateway, bank, minute), outcomes in rows.items()
        if gateway == asked and start <= minute < end and outcomes
    ]
    command = ["env", *settings, os.environ["PROGRAM"], "--until", UNTIL, *options]
    return served.run(command, capture_output=True, text=True)


def check(changes, incidents, calls):
    result = run(traffic_with(*changes))
    assert re.findall(r"^\d+\. (.*)", result.stdout, re.MULTILINE) == incidents, result.stdout
    assert re.findall(r"^Call (.*) \(incident", result.stdout, re.MULTILINE) == calls, result.stdout
    assert result.returncode == 1, result
    return result.stdout


def alpha_fails(start, moved, banks=("058",)):
    return [("alpha", bank, *change) for bank in banks for change in ((start, BAD), (moved, None))]


def beta(time, outcomes):
    return [("beta", "058", time, outcomes)]


def check_failovers():
    moved = alpha_fails("14:20", "14:30")
    both = ["Alpha, about 058", "Beta, about 058"]
    check(moved + beta("14:30", BAD), ["14:20, OPEN: bank 058"], ["058"])

    text = check(moved + beta("14:30", BAD) + beta("14:40", GOOD), ["14:20 to 14:40 (20 minutes): bank 058"], [])
    assert "Alpha to 058 hasn't been seen to recover." in text, text

    check(
        moved + beta("14:30", GOOD) + beta("14:40", BAD),
        ["14:20, OPEN: connection from Alpha to 058", "14:40, OPEN: connection from Beta to 058"],
        both,
    )

    moved_early = alpha_fails("14:00", "14:10")
    check(moved_early + beta("14:39", BAD), ["14:00, OPEN: bank 058"], ["058"])
    check(
        moved_early + beta("14:40", BAD),
        ["14:00, OPEN: connection from Alpha to 058", "14:40, OPEN: connection from Beta to 058"],
        both,
    )

    check(
        alpha_fails("14:20", "14:30", BANKS) + beta("14:30", BAD),
        ["14:20, OPEN: gateway Alpha", "14:30, OPEN: connection from Beta to 058"],
        ["Alpha", "Beta, about 058"],
    )

    check(
        moved + beta("14:30", {"91": 19}) + beta("14:31", None),
        ["14:20, OPEN: connection from Alpha to 058"],
        ["Alpha, about 058"],
    )
    check(moved + beta("14:30", {"91": 20}) + beta("14:31", None), ["14:20, OPEN: bank 058"], ["058"])


def check_an_empty_gateway():
    traffic = {row: outcomes for row, outcomes in usual_traffic().items() if row[0] == "alpha"}
    result = run(traffic)
    assert result.returncode == 3 and "Warning" not in result.stdout, result
    assert re.search(r"^INCOMPLETE: .*Beta.*no attempts", result.stdout, re.MULTILINE), result.stdout
    assert re.search(r"^Alpha +72,000 ", result.stdout, re.MULTILINE), result.stdout

    result = run({**traffic, ("beta", "058", minute_at("19:00") - 24 * 60): {"00": 1}})
    assert result.returncode == 0 and "INCOMPLETE" not in result.stdout, result
    assert "Warning: Beta has reported no attempts after 2027-01-06 19:00." in result.stdout, result.stdout


def check_a_doubled_gateway():
    served, calls = gateways.Gateways(), []
    served.page = calls.append
    doubled = 'GATEWAY_B_URL=$GATEWAY_A_URL/ GATEWAY_B_TOKEN=$GATEWAY_A_TOKEN "$PROGRAM"'
    result = served.run(["sh", "-c", doubled], capture_output=True, text=True)
    assert (result.returncode, result.stdout, calls) == (2, "", []), result
    assert "GATEWAY_B_TOKEN" in result.stderr and "placeholder" not in result.stderr, result


def all_traffic_with(*changes):
    """Here Beta carries good minutes to 058 too."""
    beta_058 = {("beta", "058", minute): GOOD for minute in range(END - 27 * 60, END)}
    return {**beta_058, **traffic_with(*changes)}


def both_gateways(time, outcomes):
    return [(gateway, "058", time, outcomes) for gateway in ("alpha", "beta")]


def expect(result, exit_code, incidents, *lines):
    assert re.findall(r"^\d+\. (.*)", result.stdout, re.MULTILINE) == incidents, result.stdout
    assert result.returncode == exit_code, result
    printed = [" ".join(line.split()) for line in result.stdout.splitlines()]
    assert all(line in printed for line in lines), result.stdout
    warnings = [line for line in printed if line.startswith("Warning")]
    assert all(line in lines for line in warnings), result.stdout
    return result.stdout


def totals(counts):
    return [f"{gateway} {counts}" for gateway in ("Alpha", "Beta")]


def figures(text):
    return [f"Through {gateway}: {text}" for gateway in ("Alpha", "Beta")]


def check_a_hung_bank():
    hung = all_traffic_with(*both_gateways("14:20", HUNG))
    bank = ["14:20, OPEN: bank 058"]
    text = expect(
        run(hung),
        1,
        bank,
        *figures("0 faults and 3,325 stuck in 4,000 attempts (83.1%), 475 waiting. Usually 0.0%."),
        "attempts succeeded failed: customer failed: fault pending: waiting pending: stuck",
        *totals("72,000 68,200 0 0 475 3,325"),
    )
    assert "   Don't resend what's pending (7,600): it may still go through.\n\n" in text, text

    expect(run(hung, "--stuck-after", "39m"), 1, bank, *totals("72,000 68,200 0 0 3,705 95"))
    expect(run(hung, "--stuck-after", "40m"), 0, [])
    slow_beta = ["GATEWAY_B_STUCK_AFTER=1h"]
    expect(run(hung, settings=slow_beta), 1, ["14:20, OPEN: connection from Alpha to 058"], CANT_TELL)
    assert run(hung, "--stuck-after", "5m", settings=slow_beta).stdout == text

    rows = [row for row, outcomes in hung.items() if outcomes == HUNG]
    expect(run(hung, revised=dict.fromkeys(rows, GOOD)), 0, [])
    failed = run(hung, revised=dict.fromkeys(rows, {"91": 95, "00": 5}))
    expect(failed, 1, bank, *figures("3,800 faults in 4,000 attempts (95.0%). Usually 0.0%."))
    assert "resend" not in failed.stdout, failed.stdout

    expect(run(all_traffic_with(*both_gateways("14:54", HUNG))), 1, ["14:54, OPEN: bank 058"])
    expect(run(all_traffic_with(*both_gateways("14:55", HUNG))), 0, [], *totals("72,000 71,525 0 0 475 0"))


def check_a_hung_gateway():
    expect(
        run(all_traffic_with(*[("alpha", bank, "14:20", {"00": 55, "09": 45}) for bank in BANKS])),
        1,
        ["14:20, OPEN: gateway Alpha"],
        "Through Alpha: 0 faults and 6,300 stuck in 16,000 attempts (39.4%), 900 waiting.",
        "Route: Beta works for 011, 033, 044, 058.",
    )


def check_bad_options():
    for given, name in [
        ('"$PROGRAM" --stuck-after 0m', "--stuck-after"),
        ('"$PROGRAM" --stuck-after 90s', "--stuck-after"),
        ('GATEWAY_A_STUCK_AFTER=soon "$PROGRAM"', "GATEWAY_A_STUCK_AFTER"),
        (f'"$PROGRAM" --short --until {UNTIL} --last 0m', "--last"),
    ]:
        served, calls = gateways.Gateways(), []
        served.page = calls.append
        result = served.run(["sh", "-c", given], capture_output=True, text=True)
        assert (result.returncode, result.stdout, calls) == (2, "", []) and name in result.stderr, result


def check_a_hung_route():
    offered = ["Route: Beta works for 058.", "Connections at 15:00: 7 working, 1 not recovered, 0 unclear."]
    unclear = [CANT_TELL, "Connections at 15:00: 6 working, 1 not recovered, 1 unclear."]
    for changes, lines in [
        (beta("14:56", {"09": 100}), unclear),
        (beta("14:59", {"09": 100}), offered),
        (beta("14:58", {"09": 19}) + beta("14:59", None), offered),
        (beta("14:58", {"09": 20}) + beta("14:59", None), unclear),
    ]:
        result = run(all_traffic_with(("alpha", "058", "14:40", BAD), *changes))
        expect(result, 1, ["14:40, OPEN: connection from Alpha to 058"], *lines)


def check_a_bank_that_always_leaves_some_pending():
    slow = {"00": 92, "09": 8}
    traffic = {row: slow if row[1] == "058" else GOOD for row in all_traffic_with()}
    traffic.update({row: BAD for row in traffic if row[1] == "058" and 0 <= row[2] - minute_at("13:00") < 20})
    expect(
        run(traffic),
        0,
        ["13:00 to 13:20 (20 minutes): bank 058"],
        *figures("1,800 faults in 2,000 attempts (90.0%). Usually 8.0%."),
        "Connections at 15:00: 8 working, 0 not recovered, 0 unclear.",
    )


def check_a_thin_hang():
    thin = all_traffic_with(("alpha", "058", "14:20", {"09": 1}))
    expect(run(thin), 0, [], "Warning: Alpha has 35 results stuck pending from 14:20 to 14:54, for 058.")
    later = run(thin, "--stuck-after", "10m")
    expect(later, 0, [], "Warning: Alpha has 30 results stuck pending from 14:20 to 14:49, for 058.")


def expect_short(traffic, exit_code, news, *options, names=None):
    result = run(traffic, "--short", *options, names=names)
    assert (result.returncode, result.stdout, result.stderr) == (exit_code, f"15:00 WAT: {news}\n", ""), result


def check_the_short_form():
    expect_short(all_traffic_with(), 0, "All clear.")

    gateway = all_traffic_with(*[("alpha", bank, "14:30", BAD) for bank in BANKS])
    expect_short(gateway, 1, "Call Alpha (since 14:30, 90.0% failed).")

    uneven = all_traffic_with(("alpha", "058", "14:20", BAD), *beta("14:20", {"91": 150, "00": 150}))
    for options in ([], ["--last", "10m"]):
        expect_short(uneven, 1, "Call 058 (since 14:20, 60.0% failed).", *options)

    over = [(name, "044", *change) for name in ("alpha", "beta") for change in (("13:00", BAD), ("13:20", GOOD))]
    expect_short(all_traffic_with(*over), 0, "All clear.")

    half = [(name, "033", "14:40", {"91": 50, "00": 50, "51": 25}) for name in ("alpha", "beta")]
    expect_short(
        all_traffic_with(*over, ("alpha", "058", "14:10", BAD), *half),
        1,
        "Call Alpha, about 058 (since 14:10, 90.0% failed). Call 033 (since 14:40, 50.0% failed).",
    )

    overnight = {("beta", "058", minute): BAD for minute in range(minute_at("23:30") - 24 * 60, END)}
    expect_short(
        {**all_traffic_with(), **overnight},
        1,
        "Call Beta, about GTBank (058) (since 2027-01-06 23:30, 90.0% failed).",
        names={"058": "GTBank"},
    )


check_failovers()
check_an_empty_gateway()
check_a_doubled_gateway()
check_a_hung_bank()
check_a_hung_gateway()
check_bad_options()
check_a_hung_route()
check_a_bank_that_always_leaves_some_pending()
check_a_thin_hang()
check_the_short_form()
