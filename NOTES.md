# Notes

## Rules that must always hold
These hold in every maze that's played, whether it's built in or from a file.
1. No water appears or vanishes, even at a way out, and no chamber holds more than fits.
2. Connected pools settle by one rule: while any bucket of water can get lower through open gates,
   the highest such bucket runs to the lowest place that it can reach. A closed gate holds it back,
   and it never climbs above where it began. A tie between chambers goes to the first letter.
3. The ball never passes through a wall, a slope or a closed gate, and no gate closes on it.
4. The ball only rises while it's under water, only falls while it's dry, and always comes to rest.
5. A maze can be solved in the par shown and no fewer, and never without both a rise and a fall.
6. Every legal move is accepted, and works no gate but the one that it names. Only a move that
   changes something is counted.
7. Whenever a maze begins or begins again, just the gates on its `open:` line, if any, are open, the
   count is 0, and there's no move to take back.

These hold for maze files.

8. No file crashes the game or keeps it checking forever.
9. `--check` never exits with 0 unless every file that was named has been checked and has passed.
10. Good files that each end with a line end can be joined, up to 50 mazes. Each maze then checks
    and plays as it did alone, but for its place in the list.

## Other rules
### Water and the ball
- Water moves in whole buckets, and one stays put if it would end no lower. So joined pools can end
  up to a bucket apart.
- Gates hold no water themselves. The ball can rest in an open one.

### Ending
- The end of the input ends the game with exit code 0, and input that can't be read ends it with 1.
- The game and `--check` both end at once if they can't write, with exit code 101. If the reader of
  their output has gone, they end quietly with 141.

### What's shown
- A path that turns back is told a leg at a time, as in "falls 7 and rolls 3 right, then rolls 2
  left". A dry ball on anything solid, even a closed hatch, is said to be aground.
- Arrows mark the ball's last path, except in gates. A chamber's letter steps aside for them, and
  takes an arrow's place only if the path has covered the whole chamber. The ball hides the letter
  of a chamber that has just one square.
- The maze is in color only on a terminal that has color, and not if NO_COLOR has a value.
- A gauge with no entries says `none`. One that's too long for 80 columns carries on below its first
  entry, and splits no entry. The sentences below the gauges aren't wrapped.
- A maze with no tip has no line for it.
- `mazes` lines up the numbers and the pars on the right. Pars are as wide as the longest in the
  list, and never under two columns. Names are padded to 18 characters, however wide those look.
- `--check` prints each line as soon as it's known.

### Maze files
- A maze file may be a pipe, which is read until it ends or has a mistake.
- Spaces around a name, a tip or an entry don't matter, and two mazes may have the same name. An
  empty `water:` or `pumps:` line is a mistake.
- A character in a name or a tip is one Unicode code point. Line separators and the marks that turn
  text around count as control characters.
- A line's trailing spaces don't count toward its 1,000 bytes, but a byte-order mark does.
- A gate on an `open:` line is numbered as in a command, so `02` is gate 2.
- Only one mistake in a file is reported, and it comes before any refusal: the whole file is read,
  and `--maze` is compared with it, before any maze is checked.
- In a maze, a mistake that shows in one line alone is reported first. Then come a row of the wrong
  width, a wrong square, a skipped letter, a skipped number, a missing ball and a missing way out.
  Last are `water:`, `pumps:` and `open:` lines that don't fit the picture, in that order.
- A mistake about a whole chamber is reported at its letter, or at its first square if it has none.
  Of two different letters in one chamber, the later in the alphabet is the wrong one.
