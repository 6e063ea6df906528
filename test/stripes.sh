#!/bin/sh
# A script in Stet isn't optimized, so this builds the benchmark to time it.
set -e
stet build bench/stripes.stet -o tmp/stripes
tmp/stripes
