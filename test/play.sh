#!/bin/sh
# Plays the built game: through every maze, over a pair of pipes, with input that no player would
# type, and with output that can't be written.
set -e

# These solutions were worked out apart from the program's own search.
tr ',' '\n' > solutions <<'END'
1,1,cb,next
1,2,bd,3,2,bc,next
ab,ba,ab,bc,1,1,bc,next
1,bc,2,ec,2,bc,3,next
3,ad,1,2,3,4,4,ce,next
3,ad,ba,ad,1,1,ba,2,3,ad,next
1,bc,1,2,2,1,bc,2,3,de,bc,3,4
END
"$PROGRAM" < solutions > played
test "$(grep -c 'right on par!' played)" = 7
tail -n 1 played | grep -q "You've solved every maze."

# README.md's example, which wins the first maze, prints just what's shown below it.
sed -n '/^    \$ printf/,/^$/s/^    //p' "$(dirname "$0")/../README.md" > example
mkdir tmp
ln -s "$PROGRAM" tmp/main
head -n 1 example | cut -c 3- | sh > played
tail -n +2 example | cmp - played
grep -q 'right on par!' played

# An answer arrives while the input is still open.
mkfifo typed shown
"$PROGRAM" < typed > shown &
exec 3> typed 4< shown
echo hint >&3
timeout 30 grep -q -m 1 'The ball can be out in 3 moves' <&4
exec 3>&-
wait $!

# A line of 20 MB and a line that isn't UTF-8 are both turned down, and the game goes on.
{ head -c 20000000 /dev/zero | tr '\0' x; printf '\n\377\376\n1\n'; } | "$PROGRAM" > played
test "$(grep -c "That isn't a command" played)" = 2
grep -q '^Moves  1, par 3' played

# The game ends once its answers can't be written, though its input is still open: with a message
# if the disk is full, and quietly if the reader has gone.
timeout 10 "$PROGRAM" < typed > /dev/full 2> complaint &
exec 3> typed
wait $! || echo $? > status
exec 3>&-
test "$(cat status)" = 101
grep -q 'standard output' complaint
yes look | { timeout 10 "$PROGRAM" 2> complaint || echo $? > status; } | head -n 1 > played
test "$(cat status)" = 141
test ! -s complaint

# A very long game keeps its count and its water.
{ yes 1 | head -n 50000; echo cb; } | "$PROGRAM" | tail -n 7 > played
grep -q '^Water  A 0/12   B 30/30   C 0/18' played
grep -q 'free in 50,001 moves, 49,998 over par' played
