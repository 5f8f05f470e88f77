#!/usr/bin/env python3
# Runs the built program, $PROGRAM, over real sockets against the demo's noisy traffic.
import os
import pathlib
import re
import shlex
import subprocess
import sys
import textwrap

sys.dont_write_bytecode = True
PROJECT = pathlib.Path(__file__).resolve().parent.parent
sys.path.insert(0, str(PROJECT / "demo"))
import gateways

PROGRAM = os.environ["PROGRAM"]
NOON = "2026-06-01T12:00:00+01:00"


def run(*arguments, **traffic):
    served = gateways.Gateways(**traffic)
    served.now = gateways.minute_of(NOON)
    command = [PROGRAM, "--until", NOON, "--timeout", "5m", *arguments]
    return served, served.run(command, capture_output=True, text=True)


def incidents(result):
    return re.findall(r"^\d+\. (.*)", result.stdout, re.MULTILINE)


def check_demo():
    _, result = run()
    assert result.returncode == 1, result
    assert incidents(result) == [
        "09:30 to 09:55 (25 minutes): bank Zenith (057)",
        "10:25 to 10:40 (15 minutes): gateway Beta",
        "11:38, OPEN: connection from Alpha to UBA (033)",
    ], result.stdout
    assert "Route: Beta works for UBA (033)." in result.stdout, result.stdout


def check_the_example_in_the_readme():
    readme = (PROJECT / "README.md").read_text()
    words = shlex.split(re.search(r"^    (python3 demo/.*)", readme, re.MULTILINE)[1])
    command = [PROGRAM if word == "tmp/main" else word for word in words]
    result = subprocess.run(command, cwd=PROJECT, capture_output=True, text=True)
    assert result.returncode == 1 and result.stdout, result
    assert f"\n\n{textwrap.indent(result.stdout, '    ')}\n" in readme, result.stdout


def check_a_large_calm_day():
    banks = [(f"{code:03}", f"Bank {code}", 1 + code * 2) for code in range(40)]
    served, result = run("--last", "24h", banks=banks, outages=[])
    assert result.returncode == 0 and incidents(result) == [], result

    rows = served.rows("alpha", served.now - 24 * 60, served.now)
    latest = [row["outcomes"] for row in rows if row["revision"] == 2]
    counts = [sum(outcomes[code] for outcomes in latest) for code in ("00", "51", "91")]
    newest = 5 * len(banks)
    counts += [sum(outcomes["09"] for outcomes in part) for part in (latest[-newest:], latest[:-newest])]
    expected = ["Alpha"] + [f"{count:,}" for count in [sum(counts)] + counts]
    assert expected in [line.split() for line in result.stdout.splitlines()], result.stdout


def check_a_row_of_absurd_counts():
    served = gateways.Gateways()
    outcomes = {f"X{code}": 2**32 - 1 for code in range(400_000)}
    row = {"minute": "2026-06-01T11:59:00+01:00", "bank": "058", "revision": 1, "outcomes": outcomes}
    served.page = lambda url: {"rows": [row] if "alpha" in url.path else []}
    result = served.run([PROGRAM, "--until", NOON], capture_output=True, text=True)
    assert result.returncode == 3 and "all of Alpha's counts" in result.stdout, result.stderr


def check_usage():
    usage = subprocess.check_output([PROGRAM, "--help"], text=True)
    assert "GATEWAY_A_URL" in usage and "--short" in usage, usage
    settings = {name: value for name, value in os.environ.items() if name != "GATEWAY_A_URL"}
    result = subprocess.run([PROGRAM], env=settings, capture_output=True, text=True)
    assert result.returncode == 2 and "GATEWAY_A_URL" in result.stderr, result


check_demo()
check_the_example_in_the_readme()
check_a_large_calm_day()
check_a_row_of_absurd_counts()
check_usage()
