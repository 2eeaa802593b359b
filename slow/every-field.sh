#!/bin/sh
# All 9,999 fields still have their pinned tracks. This takes about two minutes on four cores.
# A saved match names its field by number, so if this fails, mend the code and not the pins.
set -eu
cd "$(dirname "$0")/.."

stet build slow/census.stet -o tmp/census
tmp/census 1 | diff slow/pinned-fields.txt -
echo "Every field has kept its tracks."
