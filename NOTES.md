# Notes

## Open questions
SPEC.md is a short brief, so these were decided here. The owner may want them otherwise.
- Can any chamber be pumped into any other? No. Each maze has a few one-way pumps, since free
  pumping would leave little to puzzle over.
- Does the ball move while the water does? No. It waits until the water has settled, which is the
  order that SPEC.md gives.
- When does a pump stop, if its water can run back through open gates? At the first bucket that
  leaves all the water where it was, so its source needn't be dry or its target full.
- Does a dry ball roll down a slope into a full row? No. It stops at the water's edge, though
  SPEC.md says only that it "rolls down slanted floors when dry". That happens just at gate 2 of
  maze 6, as after the moves 3, ad, ba, ad, 1, 1, 3, ba, 3, 3, 2. Letting it roll in would change no
  maze's par.
- What is par? The fewest moves that free the ball.

## Rules that must always hold
1. No water appears or vanishes, and no chamber holds more than fits.
2. Connected pools settle by one rule: while any bucket of water can get lower through open gates,
   the highest such bucket runs to the lowest place that it can reach. A closed gate holds it back,
   and it never climbs above where it began. A tie between chambers goes to the first letter.
3. The ball never passes through a wall, a slope or a closed gate, and no gate closes on it.
4. The ball only rises while it's under water, only falls while it's dry, and always comes to rest.
5. Every maze can be solved in par and no fewer, and never without both a rise and a fall.
6. Every legal move is accepted, and works no gate but the one that it names. Only a move that
   changes something is counted.

## Other rules
- Water moves in whole buckets, so joined pools can end up to a bucket apart. A bucket stays put if
  it would end no lower.
- A pump never moves more buckets in one go than the maze has, in case the water goes round and
  round. That limit cuts no pump short in the seven mazes.
- A pump that would leave all the water where it was is refused.
- All gates begin closed, and hold no water themselves. The ball can rest in an open one.
- A path that turns back is told a leg at a time, as in "falls 7 and rolls 3 right, then rolls 2
  left". A dry ball on anything solid, even a closed hatch, is said to be aground.
- Arrows mark the ball's last path, except in gates. A chamber's letter steps aside for them, and
  takes an arrow's place only if the path has covered the whole chamber.
- Undo takes a move off the count, and hints cost nothing.
- Any maze can be played at any time, and going to one starts it afresh. Scores aren't saved.
- A blank line draws the maze again, and the end of the input ends the game with exit code 0.
- The game ends at once if it can't read, with exit code 1, or can't write, with 101. If the reader
  of its output has gone, it ends quietly with 141.
- The maze is in color only on a terminal that has color, and not if NO_COLOR has a value.
