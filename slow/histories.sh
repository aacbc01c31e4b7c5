#!/bin/sh
# Runs all of test/stalls.py, of which the gate runs a part, and test/histories.py with more histories
# and full lists. Run `stet build` first, and this from the project's top.
DATA=$(mktemp -d) || exit 2
trap 'rm -rf "$DATA"' EXIT
export DATA PORT=${PORT:-18100} PROGRAM=tmp/main SLOW=1
kit/bin/with-database test/stalls.py && kit/bin/with-database test/histories.py
