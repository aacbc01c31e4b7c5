#!/bin/sh
# Runs test/largest.py with 10,000 claims superseded by one list of verdicts. Logging their failures
# takes minutes, so the gate supersedes fewer. Run `stet build` first, and this from the project's top.
DATA=$(mktemp -d) || exit 2
trap 'rm -rf "$DATA"' EXIT
DATA=$DATA PORT=${PORT:-18100} PROGRAM=tmp/main SUPERSEDED=10000 kit/bin/with-database test/largest.py
