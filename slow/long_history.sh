#!/bin/sh
# Takes over a minute, so the gate doesn't run it. Run `stet build` first.
cd "$(dirname "$0")/.." || exit
exec python3 -B test/support/long_history.py "${PROGRAM:-tmp/main}"
