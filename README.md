# Let the Beach Ball Up

A water level puzzle for the terminal. A beach ball is trapped in a maze of pool chambers, and you
can't touch it. Open gates and pump water, so that it floats up slanted ceilings and rolls down
slanted floors until it's out. There are seven mazes, with pars from 3 to 13.

    stet build
    tmp/main              # begins with the first maze
    tmp/main --maze 4

Type one command on each line: `open 1`, `close 1` or `pump C B`, or for short `1` and `cb`. There
are also `undo`, `restart`, `hint`, `look`, `mazes`, `maze 3`, `next`, `rules`, `help` and `quit`.
Here is the first maze after `open 1`:

    ███████████████████████████████████████OUT███
    ███~C~~~~~~~~~~~~~~~~~~~~~~~~~██████/// B ███
    ███~~~~~~~~~~~~~~~~~~~~~~~~~~~███///      ███
    ██████████████████████████████///         ███
    ███ A  >  v    ███████████████            ███
    ███\\\\\\ v    ███████████████            ███
    █████████ >  >  >  >  >  > :1:(o)         ███
    █████████\\\\\\\\\\\\\\\\\\\\\~~~~~~~~~~~~███
    ██████████████████████████████~~~~~~~~~~~~███
    ██████████████████████████████~~~~~~~~~~~~███
    █████████████████████████████████████████████
    Water  A 0/12   B 12/30   C 18/18
    Gates  1 open
    Pumps  C to B
    Moves  1, par 3
    Gate 1 opens. A loses 12 and B gains 12.
    The ball falls 2 and rolls 8 right. It's afloat in B.

## The rules
- **Water.** A square holds one bucket, and a chamber fills from the bottom up. While any bucket can
  get lower through open gates, the highest such bucket runs to the lowest place that it can reach.
  It never climbs above where it began, and only crosses a chamber that's filled to the next gate.
  In a tie, the chamber with the first letter gives or gets it.
- **Pumps** run one way, a bucket at a time, and the water settles after each. A pump stops when its
  source is dry, when its target is full, or when a bucket runs straight back through open gates.
- **The ball** moves once the water has settled. It rises if it's in a full row (`~~~`), and
  otherwise falls until it lands or floats. A slope sends a rising ball to its high side, and a
  falling ball to its low side. Where two slopes face each other, it stops in the notch. In a gate,
  it's dry unless there's water right up to both sides, and a dry ball stops beside a full row.
- **Par** is the fewest moves that free the ball.

To add a maze, draw it in src/designs.stet. The tests refuse one that fails the check below.

## What's proved, checked and tested
Proved, for any maze and any moves:
- **Water.** The total never changes, and no chamber holds more than fits. Settling always ends, and
  gives just what the rule above does, bucket by bucket. Afterward no bucket can get lower by any
  route, however many filled chambers it crosses. Settling never leaves more water above any height
  than there was, and never siphons any into or out of a chamber whose open gates are above all the
  water. A chamber whose gates are all closed keeps its water, unless it's pumped.
- **Pumps.** A pump stops just when the rule above says, or once it has moved as many buckets as the
  maze has. If all the gates at either end are closed, it runs until the source is dry or the target
  is full.
- **The ball** goes one square at a time, and never into a wall, a slope or a closed gate. No gate
  closes on it. It only rises from under water, only falls when it's dry, and takes each slope to
  the side that the rule gives. It always stops, and not before the rule says: it's never left under
  water with nothing above it, or in the air with nothing below it.
- **Moves.** A move is accepted just if the ball isn't out yet and it opens a closed gate, closes an
  open one that the ball isn't in, or runs one of the maze's pumps and so moves some water. It works
  no gate but the one that it names. A refused move changes nothing. An accepted one changes
  something and adds one to the count, and undo brings back the state and the count before it.
- **The search,** which gives the hints, returns a way out that works, and none is shorter. If it
  finds none, there is none. No game is won in fewer moves than par.

Checked each time that a maze is opened: the ball begins at rest under water, the maze can be solved
in par and no fewer, and there's no escape without a rise, and none without a fall. It's proved that
a maze which passes has all of that, with the par and the water that it was given, and every gate
closed. That these seven do pass is tested.

Where the proofs stop:
- They begin with a maze's squares, gates and water levels. Reading those from its picture is only
  tested.
- They end with the game's state. Reading the commands, passing them to the game, the scorecard and
  all that's printed are only tested. For the sentence about the ball, it's proved that its legs add
  up to all the squares that the ball went in each direction. Their order and words are only tested.
- They say nothing of a call that panics, or that the search ends.

The tests make every move that can be made in the seven mazes, about 106,000 in all. None panics,
the water always agrees with a slow model whose pumps have no limit, and the arrows and the sentence
about the ball agree with its path. Whatever stops the ball or breaks a tie is named in `rules`.
test/play.sh plays each maze through the built program.
