#!/bin/sh
# Runs a study far larger than we expect through the built server.
exec python3 -B "$(dirname "$0")/support/large_study.py" "$PROGRAM"
