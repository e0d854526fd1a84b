#!/bin/sh
# Checks 50 copies of each of the two mazes that are slow to check, which takes minutes.
# Run `stet build` first.
set -e
cd "$(dirname "$0")/.."

# Fails unless every copy of the file that's given first gets the verdict that's given second.
check_fifty() {
  began=$(date +%s)
  count=$(for _ in $(seq 50); do cat "$1"; done | tmp/main --check /dev/stdin | grep -c "$2")
  test "$count" = 50
  echo "50 copies of $1 took $(($(date +%s) - began)) s"
}

check_fifty test/slow-to-pass.txt 'Slow to Pass: par 7, 19968 positions, 0 lost'
check_fifty test/slow-to-refuse.txt 'Slow to Refuse: refused, no way out'
