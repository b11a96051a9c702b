#!/bin/sh
# Times each screen of the built server, on a crowded neighborhood that has a greatest distance.
exec python3 -B "$(dirname "$0")/support/near_study.py" "$PROGRAM"
