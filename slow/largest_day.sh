#!/bin/sh
# Checks the built program, $PROGRAM, at a quota of 100. That takes about a minute and 1.6 GB.
set -eu
exec python3 "$(dirname "$0")/../test/busy_day.py" 100
