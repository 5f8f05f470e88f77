#!/bin/sh
# Tests that the built program, $PROGRAM, explains how to start it.
set -eu

"$PROGRAM" --help | grep -q GATEWAY_A_URL

code=0
env -u GATEWAY_A_URL "$PROGRAM" 2> err || code=$?
test "$code" = 2
grep -q GATEWAY_A_URL err
