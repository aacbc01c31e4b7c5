#!/bin/sh
# Runs test/largest.py with every failure logged by a request, and with a receipt of three full lists
# that's recorded and voided while others write, with its prices corrected in between. Run
# `stet build` first, and this from the project's top.
DATA=$(mktemp -d) || exit 2
trap 'rm -rf "$DATA"' EXIT
DATA=$DATA PORT=${PORT:-18100} PROGRAM=tmp/main SLOW=1 kit/bin/with-database test/largest.py
