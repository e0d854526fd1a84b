# Let the Beach Ball Up

A water level puzzle for the terminal. A beach ball is trapped in a maze of pool chambers, and you
can't touch it. Open gates and pump water, so that it floats up slanted ceilings and rolls down
slanted floors until it's out. There are seven mazes, with pars from 3 to 13.

    stet build
    tmp/main              # begins with the first maze
    tmp/main --maze 4

Type one command on each line: `open 1`, `close 1` or `pump C B`, or for short `1` and `cb`. There
are also `undo`, `restart`, `hint`, `look`, `mazes`, `maze 3`, `next`, `rules`, `help` and `quit`.
Here is the first maze after `open 1`:

    ███████████████████████████████████████OUT███
    ███~C~~~~~~~~~~~~~~~~~~~~~~~~~██████/// B ███
    ███~~~~~~~~~~~~~~~~~~~~~~~~~~~███///      ███
    ██████████████████████████████///         ███
    ███ A  >  v    ███████████████            ███
    ███\\\\\\ v    ███████████████            ███
    █████████ >  >  >  >  >  > :1:(o)         ███
    █████████\\\\\\\\\\\\\\\\\\\\\~~~~~~~~~~~~███
    ██████████████████████████████~~~~~~~~~~~~███
    ██████████████████████████████~~~~~~~~~~~~███
    █████████████████████████████████████████████
    Water  A 0/12   B 12/30   C 18/18
    Gates  1 open
    Pumps  C to B
    Moves  1, par 3
    Gate 1 opens. A loses 12 and B gains 12.
    The ball falls 2 and rolls 8 right. It's afloat in B.

## The rules
- **Water.** A square holds one bucket, and a chamber fills from the bottom up. While any bucket can
  get lower through open gates, the highest such bucket runs to the lowest place that it can reach.
  It never climbs above where it began, and only crosses a chamber that's filled to the next gate.
- **Pumps** run one way, a bucket at a time, and the water settles after each. A pump stops when its
  source is dry, when its target is full, or when a bucket runs straight back through open gates.
- **The ball** moves once the water has settled. It rises if it's in a full row (`~~~`), and
  otherwise falls until it lands or floats. A slope sends a rising ball to its high side, and a
  falling ball to its low side.
- **Par** is the fewest moves that free the ball.

To add a maze, draw it in src/designs.stet. The tests refuse one that fails the check below.

## What's proved, checked and tested
Proved, for any maze and any moves:
- The total amount of water never changes, and no chamber holds more than fits.
- Settling always ends. Afterward, no open gate has water above its sill on one side that could get
  lower on the other. A chamber whose gates are all closed keeps its water, unless it's pumped.
- The ball goes one square at a time, and never into a wall, a slope or a closed gate. No gate closes
  on it. It only rises from under water, only falls when it's dry, and always stops.
- A refused move changes nothing, a counted one changes something, and undo brings back the state
  before the last move.
- If the search finds no way out, there is none. Hints and the check below rely on this.

Checked each time that a maze is opened, by that search: the ball begins trapped under water, par is
the length of the search's escape, and there's no escape without a rise, and none without a fall.

Only tested: which bucket runs first and how far it can reach (against a slow model), how much a
pump moves, which way slopes send the ball and where it stops, that legal moves are accepted, and
that the search's escape works and is the shortest. So are reading the mazes' pictures into squares
and water levels, the commands, and all that's printed.
