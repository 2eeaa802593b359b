#!/bin/sh
# A tenth of the fields still have their pinned tracks. slow/every-field.sh checks them all.
set -eu

stet build slow/census.stet -o tmp/census
tmp/census 10 > tmp/some-fields.txt
awk 'NR % 10 == 1' slow/pinned-fields.txt | diff - tmp/some-fields.txt
