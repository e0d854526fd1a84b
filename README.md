# Let the Beach Ball Up

This is a water level puzzle for the terminal. A beach ball is trapped in a maze of pool chambers,
seen from the side, and you can't touch it. You open gates and pump water, so that it floats up
slanted ceilings and rolls down slanted floors until it's out. The aim is to match par, which is the
fewest moves that free the ball. There are seven mazes, with pars from 3 to 13, and you can
[draw your own](#drawing-your-own-mazes).

## Building and playing
The game is written in Stet. Build it in this folder, and then start it in one of three ways:

    stet build
    tmp/main                              # begins with the first maze
    tmp/main --maze 4                     # begins with the fourth
    tmp/main --file mazes/three-more.txt  # plays the mazes in a file

Type one command on each line. After each move, the game draws the maze and says what happened.
Here is the first maze after `open 1`:

    ███████████████████████████████████████OUT███
    ███~C~~~~~~~~~~~~~~~~~~~~~~~~~██████/// B ███
    ███~~~~~~~~~~~~~~~~~~~~~~~~~~~███///      ███
    ██████████████████████████████///         ███
    ███ A  >  v    ███████████████            ███
    ███\\\\\\ v    ███████████████            ███
    █████████ >  >  >  >  >  > :1:(o)         ███
    █████████\\\\\\\\\\\\\\\\\\\\\~~~~~~~~~~~~███
    ██████████████████████████████~~~~~~~~~~~~███
    ██████████████████████████████~~~~~~~~~~~~███
    █████████████████████████████████████████████
    Water  A 0/12   B 12/30   C 18/18
    Gates  1 open
    Pumps  C to B
    Moves  1, par 3
    Gate 1 opens. A loses 12 and B gains 12.
    The ball falls 2 and rolls 8 right. It's afloat in B.

| In the picture | What it is |
|-|-|
| `(o)` | the ball |
| `^` `v` `<` `>` | the path that the ball took in the last move |
| `OUT` | a way out |
| `███` | a wall |
| `///` `\\\` | a slope |
| `[1]` and `:1:` | gate 1 when it's closed, and when it's open |
| `A`, `B`, `C` | the names of the chambers |
| `~~~` and `___` | a full row of water, and a partly filled one |

Below the picture, `B 12/30` says that chamber B has 12 buckets of water, and can hold 30.

| Command | What it does |
|-|-|
| `open 1`, `close 1` | Opens or closes gate 1. Just `1` does whichever is possible. |
| `pump C B` | Runs the pump from C to B, if the maze has one. `cb` is short for it. |
| `undo` | Takes back the last move, and takes it off the count. |
| `restart` | Begins the maze again. |
| `hint` | Gives the next move of a shortest way out, or says that there's none. It costs nothing. |
| `look` | Draws the maze again, as a blank line does. |
| `mazes` | Lists the mazes, with their pars and your best scores. Scores aren't saved. |
| `maze 3`, `next` | Starts maze 3, or the next one, afresh. You can play any maze at any time. |
| `rules` | Explains the picture, and how the water and the ball move. |
| `help` | Lists the commands. |
| `quit` | Ends the game. |

To win the first maze, open the gate, close it behind the ball, and pump C into B. This types those
three moves for you, and shows the last screen:

    $ printf 'open 1\nclose 1\npump C B\n' | tmp/main | tail -n 19
    Maze 1 of 7: The Shallow End
    ███████████████████████████████████████(o)███
    ███ C                         ██████///~^~███
    ███                           ███///~>~~^~███
    ██████████████████████████████///~>~~^~~B~███
    ███ A          ███████████████~>~~^~~~~~~~███
    ███\\\\\\      ███████████████~^~~~~~~~~~~███
    █████████                  [1]~^~~~~~~~~~~███
    █████████\\\\\\\\\\\\\\\\\\\\\~~~~~~~~~~~~███
    ██████████████████████████████~~~~~~~~~~~~███
    ██████████████████████████████~~~~~~~~~~~~███
    █████████████████████████████████████████████
    Water  A 0/12   B 30/30   C 0/18
    Gates  1 closed
    Pumps  C to B
    Moves  3, par 3
    The pump runs. B gains 18 and C loses 18.
    The ball rises 6 and rolls 3 right. It's out.
    The ball is free in 3 moves, right on par! Type `next` to go on.

## The rules
- **Water.** A square holds one bucket, and a chamber fills from the bottom up. While any bucket can
  get lower through open gates, the highest such bucket runs to the lowest place that it can reach.
  It never climbs above where it began, and only crosses a chamber that's filled to the next gate.
  In a tie, the chamber with the first letter gives or gets it.
- **Pumps** run one way, a bucket at a time, and the water settles after each. A pump stops when its
  source is dry, when its target is full, or when a bucket runs straight back through open gates.
  In case the water goes round and round, it never moves more buckets in one go than the maze has.
- **The ball** moves once the water has settled. It rises if it's in a full row (`~~~`), and
  otherwise falls until it lands or floats. A slope sends a rising ball to its high side, and a
  falling ball to its low side. Where two slopes face each other, it stops in the notch. In a gate,
  it's dry unless there's water right up to both sides, and a dry ball stops beside a full row.

## Drawing your own mazes
A maze file is plain text, with 1 to 50 mazes. [mazes/three-more.txt](mazes/three-more.txt) has
three to copy from. Pull the Plug has its way out in the floor, Two Jugs has no gates, and Downhill
Only has no pumps. This is the first:

    name: Pull the Plug
    tip: The way out is in the floor, and a floating ball can't sink to it.
    water: A 19, B 4, C 8
    pumps: B to C

    ##############
    #C       #####
    #        #####
    ####1#########
    #### ###///###
    #o## ##/  2 B#
    #A        #  #
    #\\\\\\   #  #
    #######   3  #
    ###########  #
    ###########\ #
    ############*#

A maze begins with its `name:`, of 1 to 18 characters. The other four lines are optional, in any
order and once at most, and come before the picture.
- `tip:` is shown below the maze. It has 1 to 78 characters. Neither it nor the name may have
  control characters, or be blank: nothing but Unicode white space, U+200B to U+200D, U+2060 and
  U+FEFF. No other invisible characters are caught, so a name that's just a soft hyphen passes.
- `water:` gives each chamber's buckets, once at most. A square holds one, so A above has room for
  20. A chamber that isn't listed is dry.
- `pumps:` lists up to nine different pumps, with commas between them. Each runs one way, from one
  chamber to another, and the two needn't touch.
- `open:` lists the gates that begin open, as in `open: 3, 2`: one or more of the picture's, in any
  order and once each, with commas between them. The others begin closed, as all do without this
  line. It costs no move, and `restart` or going to the maze again brings them back open.

Blank lines, trailing spaces and Windows line ends are ignored. So is a byte-order mark at the start
of any line, which isn't counted as a column. The file is UTF-8, and no line may be over 1,000
bytes. Good files that each end with a line end can be joined into one, of up to 50 mazes.

### The picture
| Square | What it is |
|-|-|
| `#` | a wall |
| `/` `\` | a slope, which is solid. `/` is high on the right, and `\` on the left |
| a space | a square of a chamber |
| `A` to `Z` | a square of a chamber, which also names it |
| `o` | a square of a chamber, with the ball in it |
| `1` to `9` | a gate, which begins closed unless `open:` lists it |
| `*` | a way out |

1. The picture is a rectangle, at most 26 squares wide and 20 high, of just those characters.
2. Every square on its edge is `#` or `*`. There's at least one `*`, on any edge, and none inside.
   No water leaks out there, which is why the ball above floats until B is pumped dry.
3. There's exactly one ball.
4. Squares of a chamber that touch at a side, not just at a corner, are one chamber. Each chamber
   has exactly one letter, in any of its squares.
5. Letters begin at A and gates at 1, and none is skipped or repeated.
6. A chamber has one water level, so no ridge may divide its floor: cut it off at any height, and
   what's below has to be one piece. Its ceiling may be any shape. A above has three pockets in it.
7. A gate joins two different chambers. They're to its left and right, as at gates 2 and 3, or above
   and below it, as at gate 1. Its other two sides are walls or slopes.

### Gates that begin open
The water has to be at rest with the `open:` gates open, so that a maze begins with just the water
that it was given. In this maze, gates 2 and 3 have to be shut in time. Gate 1 couldn't begin open,
since A would drain through it.

    name: Left Ajar
    water: A 9, B 3, C 18
    pumps: C to B
    open: 3, 2
    #############*####
    #C        ##/B####
    #         #/  ####
    ##########/   2D #
    #Ao  #####    #  #
    #\\  #####    #  #
    ###   1E 3    #  #
    ###\\\\\\\    #  #
    ##########    #  #
    ##########    #  #
    ##################

### Checking and playing
    $ tmp/main --check mazes/three-more.txt
    1 Pull the Plug: par 7, 279 positions, 0 lost: open 2, open 3, pump B C, open 1, close 1, close 3, pump B C
    2 Two Jugs: par 7, 26 positions, 10 lost: pump A B, pump B C, pump C A, pump B C, pump A B, pump B A, pump C A
    3 Downhill Only: par 7, 1274 positions, 1146 lost: open 1, close 1, open 2, open 3, open 4, close 4, open 5

The game works out par. A position is the ball's square, the water in each chamber and which gates
are open. All that moves can reach are counted, including the start and the wins, and a lost one has
no way out. The route is a shortest one. In a tie, the first move that differs decides: gates by
number, then pumps as listed.

A maze that fails gets `refused, ` and the first of these that applies:

| Reason | What to try |
|-|-|
| `the ball isn't at rest under water` | Fill the ball's row, and put it under a flat ceiling, a closed gate or a notch. |
| `the water isn't at rest` | It would run through a gate that begins open. Close that gate, or give each chamber the water that it would end with. |
| `more than 20000 positions` | Use fewer gates or pumps, or less water. |
| `no way out` | Look for a ceiling or a floor that needs a slope, or for too much or too little water. |
| `out without a rise: ROUTE` | Block that route. It's the shortest such, even if it's longer than par. |
| `out without a fall: ROUTE` | The same. |

`--file FILE` plays the file's mazes in place of the seven, and `--maze N` then counts within it. If
any is refused, nothing is played, and the refused lines go to standard error.

The exit code is 1 if a maze is refused. It's 2, with just a message, if the file can't be read, has
no maze or is badly written, if `--maze` is beyond its mazes, if an option is given twice (`-m` is
`--maze`), or if `--check` comes with `--file`, `--maze` or `--help`.

The message for a badly written file gives the line, and for a square the column. Something missing
is reported at the maze's name. So is a skipped letter or number, but only if the picture has no
mistake that's reported at a square, such as a stray capital or a chamber with no letter.

Most checks are instant: the three mazes above take under 0.01 s. The slowest known is that of
[test/slow-to-pass.txt](test/slow-to-pass.txt), which takes **3.8 s** on one core of an AMD EPYC
server. A file of 50 copies takes **187 s** and 20 MB. A slower maze may exist. `--file` makes the
same check before it plays.

## What's proved, checked and tested
The following is proved, for any maze and any moves.
- **Water.** The total never changes, and no chamber holds more than fits. Settling always ends, and
  gives just what the rule above does, bucket by bucket. Afterward no bucket can get lower by any
  route, however many filled chambers it crosses. Settling never leaves more water above any height
  than there was, and never siphons any into or out of a chamber whose open gates are above all the
  water. A chamber whose gates are all closed keeps its water, unless it's pumped.
- **Pumps.** A pump stops just when the rule above says, or once it has moved as many buckets as the
  maze has. If its source or its target has no open gate, it runs until the source is dry or the
  target is full.
- **The ball** goes one square at a time, and never into a wall, a slope or a closed gate. No gate
  closes on it. It only rises from under water, only falls when it's dry, and takes each slope to
  the side that the rule gives. It always stops, and not before the rule says: it's never left under
  water with nothing above it, or in the air with nothing below it.
- **Moves.** Until the ball is out, you can open any closed gate, close any open one that the ball
  isn't in, or run any of the maze's pumps that would move some water. Any other move is refused,
  and changes nothing. An accepted move changes something, adds one to the count, and works no gate
  but the one that it names. Undo brings back the position and the count before it.
- **The search,** which the hints and the check use, finds a way out that works, and none is
  shorter. If it finds none, there is none. The same holds when it looks for a way out with no rise,
  or with no fall. It always ends. No game is won in fewer moves than par.
- **The check** of a maze from a file always ends. Its test for water at rest only fails if some
  gate begins open and some bucket could get lower.
- **Beginning.** At the start, after `restart` and on going to a maze, the count is 0, and the same
  gates are open as when that maze was checked. In the seven, they're all closed, or the game won't
  build. That the water and the ball go back to their places too is only tested.

Every maze is checked before it's played, whether it's built in or from a file. The water begins at
rest, and so does the ball, under water. The maze can be solved in par and no fewer, and there's no
escape without a rise, and none without a fall. It's proved that a maze which passes has all of
that, with just the water and the open gates that it was given, and that its route frees the ball in
par. That the seven and the three in mazes/ do pass is tested.

The proofs have limits.
- They begin with a maze's squares, gates and water levels. Reading those from its picture or its
  file is only tested, as are reading the `open:` line and that the reading ends.
- It's only tested that a good maze passes the check, and that a refusal gives the right reason and
  route. The search and the test for water at rest are proved, but not the step that turns their
  answers into a refusal.
- The counts of positions and lost ones, the limit of 20000 and the choice among equally short
  routes are only tested.
- The proofs end with the game's state. Reading the options and the commands, passing them to the
  game, the scorecard, the exit code and all that's printed are only tested. The distances worked
  out for a sentence like "falls 2 and rolls 8 right" are proved to add up to how far the ball went
  in each direction. Their order and words are only tested.
- They say nothing of a call that panics, or of how long a check takes.

The tests make every possible move in the ten mazes that come with the game, and in 125 random ones.
They compare the water with a slow model whose pumps have no limit, and what's drawn and said with
the ball's path. Others play whole games, and try wrong options and badly written files.

## Working on the code
`stet prove` checks the proofs, and `stet test --scripts` runs the tests. A module's tests are
beside it in src/. Those of the whole game are in src/end_to_end/, by subject, and the scripts in
test/ and slow/ run the built program. Run slow/fifty.sh by hand, since it takes minutes. The seven
mazes are maze files in src/designs/, which src/designs.stet lists with their pars.
