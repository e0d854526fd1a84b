#!/bin/sh
# Checks 50 copies of the slowest maze that's been found, which takes minutes.
# Run `stet build` first.
set -e
cd "$(dirname "$0")/.."
refused=$(for _ in $(seq 50); do cat test/slowest.txt; done |
  tmp/main --check /dev/stdin | grep -c 'Slowest: refused, no way out')
test "$refused" = 50
