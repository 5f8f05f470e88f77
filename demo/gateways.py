"""Two made-up gateways, for trying the command without real ones.

    python3 demo/gateways.py COMMAND [ARGUMENT...]

serves them on this machine, runs the command against them, and stops. Their outages come just before
the command's `--until TIME`, or before now if it has none, so a given time always gets the same rows.
"""
import datetime
import functools
import http.server
import json
import os
import random
import subprocess
import sys
import threading
import time
import urllib.parse

# Each bank's code and name, and its attempts a minute through each gateway.
BANKS = [
    ("011", "First Bank", 60), ("033", "UBA", 45), ("035", "Wema", 8), ("044", "Access", 90),
    ("057", "Zenith", 70), ("058", "GTBank", 120), ("070", "Fidelity", 15), ("215", "Unity", 4),
    ("232", "Sterling", 25), ("301", "Jaiz", 1),
]

# The gateway and the bank that an outage hits (None is all), how many minutes ago it began and
# ended, and its share of faults.
OUTAGES = [(None, "057", 150, 125, 0.9), ("beta", None, 95, 80, 0.7), ("alpha", "033", 22, 0, 0.5)]

PAGE_SIZE = 2000


class Gateways:
    def __init__(self, banks=BANKS, outages=OUTAGES, seed=0):
        self.banks, self.outages, self.seed = banks, outages, seed
        self.now = int(time.time()) // 60

    def fault_share(self, gateway, bank, minute):
        for hit_gateway, hit_bank, began, ended, share in self.outages:
            is_hit = hit_gateway in (None, gateway) and hit_bank in (None, bank)
            if is_hit and ended < self.now - minute <= began:
                return share
        return 0.01 + int(bank) % 7 / 100

    def row(self, gateway, bank, name, rate, minute):
        rng = random.Random(f"{self.seed} {gateway} {bank} {minute}")
        faults = self.fault_share(gateway, bank, minute)
        pending = 0.3 if self.now - minute <= 1 else 0.003
        settled = 0.92 * (1 - pending)
        shares = {"00": settled * (1 - faults), "91": settled * faults, "09": 0.92 * pending, "51": 0.08}
        codes = rng.choices(list(shares), shares.values(), k=rng.randint(rate // 2, rate * 3 // 2))
        return {
            "minute": datetime.datetime.fromtimestamp(minute * 60, datetime.timezone.utc).isoformat(),
            "bank": bank,
            "bank_name": name,
            "revision": 2,
            "outcomes": {code: codes.count(code) for code in shares},
        }

    @functools.cache
    def rows(self, gateway, start, end):
        rows = [self.row(gateway, *bank, minute) for minute in range(start, end) for bank in self.banks]
        # Some minutes are also sent as they first stood, with everything pending.
        early = [{**row, "revision": 1, "outcomes": {"09": sum(row["outcomes"].values())}} for row in rows[::50]]
        return early[::2] + rows + early[1::2]

    def page(self, url):
        query = dict(urllib.parse.parse_qsl(url.query))
        start, end = (minute_of(query[name]) for name in ("from", "to"))
        rows = self.rows(url.path.split("/")[1], start, end)
        first = int(query.get("cursor", 0))
        after = first + PAGE_SIZE
        return {"rows": rows[first:after], "next": str(after) if after < len(rows) else None}

    def status(self, url):
        return 200

    def run(self, command, **options):
        gateways = self

        class Handler(http.server.BaseHTTPRequestHandler):
            def do_GET(self):
                url = urllib.parse.urlsplit(self.path)
                body = json.dumps(gateways.page(url)).encode()
                self.send_response(gateways.status(url))
                self.send_header("Content-Length", str(len(body)))
                self.end_headers()
                self.wfile.write(body)

            def log_message(self, *_):
                pass

        with http.server.ThreadingHTTPServer(("127.0.0.1", 0), Handler) as server:
            threading.Thread(target=server.serve_forever, daemon=True).start()
            settings = dict(os.environ)
            for letter, name in (("A", "alpha"), ("B", "beta")):
                settings[f"GATEWAY_{letter}_NAME"] = name.title()
                settings[f"GATEWAY_{letter}_URL"] = f"http://127.0.0.1:{server.server_port}/{name}"
                settings[f"GATEWAY_{letter}_TOKEN"] = "placeholder-token"
            try:
                return subprocess.run(command, env=settings, **options)
            finally:
                server.shutdown()


def minute_of(text):
    return int(datetime.datetime.fromisoformat(text.replace("Z", "+00:00")).timestamp()) // 60


if __name__ == "__main__":
    if len(sys.argv) < 2:
        sys.exit(__doc__)
    served, command = Gateways(), sys.argv[1:]
    if "--until" in command[:-1]:
        served.now = minute_of(command[command.index("--until") + 1])
    sys.exit(served.run(command).returncode)
