#!/usr/bin/env python3
# Bad options and settings are named, and refused before any call.
import sys

sys.dont_write_bytecode = True
from cases import UNTIL, gateways

for command, name in [
    ('"$PROGRAM" --stuck-after 0m', "--stuck-after"),
    ('"$PROGRAM" --stuck-after 90s', "--stuck-after"),
    ('GATEWAY_A_STUCK_AFTER=soon "$PROGRAM"', "GATEWAY_A_STUCK_AFTER"),
    (f'"$PROGRAM" --short --until {UNTIL} --last 0m', "--last"),
    ('GATEWAY_B_URL=$GATEWAY_A_URL/ GATEWAY_B_TOKEN=$GATEWAY_A_TOKEN "$PROGRAM"', "GATEWAY_B_TOKEN"),
]:
    served, requests = gateways.Gateways(), []
    served.page = requests.append
    result = served.run(["sh", "-c", command], capture_output=True, text=True)
    assert (result.returncode, result.stdout, requests) == (2, "", []), result
    assert name in result.stderr and "placeholder" not in result.stderr, result
