#!/bin/sh
# Runs the built game on maze files: the one that comes with it, and some that nobody would write.
set -e
project=$(dirname "$0")/..
shipped=$project/mazes/three-more.txt

# README.md shows just what --check prints for the three mazes.
"$PROGRAM" --check "$shipped" > checked
grep -A 3 '\$ tmp/main --check' "$project/README.md" | tail -n 3 | cut -c 5- | cmp - checked

# Playing the routes that it gives wins each of them in par.
sed 's/.*lost: //; s/$/,next/' checked | tr ',' '\n' | "$PROGRAM" --file "$shipped" > played
test "$(grep -c 'right on par!' played)" = 3
grep -q "You've solved every maze." played

# README.md's maze with gates that begin open passes.
sed -n '/name: Left Ajar/,/^$/p' "$project/README.md" | cut -c 5- > ajar.txt
"$PROGRAM" --check ajar.txt | grep -q 'open 1, close 2, close 3, pump C B'

# Fifty copies of it, each with a byte-order mark, can be joined and then won in par.
for _ in $(seq 50); do printf '\357\273\277'; cat ajar.txt; done > joined.txt
"$PROGRAM" --check joined.txt | sed 's/.*lost: //; s/$/,next/' | tr ',' '\n' |
  "$PROGRAM" --file joined.txt > played
test "$(grep -c 'free in 4 moves, right on par!' played)" = 50

# Runs the game, and fails unless it soon ends with the exit code that's given first.
ends_with() {
  expected=$1
  shift
  status=0
  timeout 300 "$PROGRAM" "$@" 2> complaint || status=$?
  test "$status" = "$expected"
}

# A file that never ends is given up at its first mistake.
ends_with 2 --check /dev/zero
grep -q 'line 1:' complaint
{ echo 'name: Tall'; yes '###'; } | ends_with 2 --check /dev/stdin
grep -q 'line 22:' complaint
ends_with 2 --file .

# Any number of blank lines and trailing spaces is ignored.
{
  yes '' | head -n 5000000
  head -c 20000000 /dev/zero | tr '\0' ' '
  echo
  cat "$shipped"
} | ends_with 0 --check /dev/stdin > padded
cmp padded checked

ends_with 101 --check "$shipped" > /dev/full

# The slowest mazes to check that are known: of those that pass, and of those that are refused.
# slow/fifty.sh checks a whole file of each.
ends_with 0 --check "$project/test/slow-to-pass.txt" > checked
route='pump A B, pump B C, pump A B, pump B C, pump A B, pump B C, pump C A'
test "$(cat checked)" = "1 Slow to Pass: par 7, 19968 positions, 0 lost: $route"

ends_with 1 --check "$project/test/slow-to-refuse.txt" > checked
test "$(cat checked)" = '1 Slow to Refuse: refused, no way out'
