LET THE BEACH BALL UP
The ball (o) is trapped under water, and you can't touch it. Open gates and
run pumps until it floats OUT. Type `help` for the commands, or `rules`.

Maze 1 of 7: The Shallow End
███████████████████████████████████████OUT███
███~C~~~~~~~~~~~~~~~~~~~~~~~~~██████/// B ███
███~~~~~~~~~~~~~~~~~~~~~~~~~~~███///      ███
██████████████████████████████///         ███
███~A~(o)~~~~~~███████████████            ███
███\\\\\\~~~~~~███████████████            ███
█████████~~~~~~~~~~~~~~~~~~[1]            ███
█████████\\\\\\\\\\\\\\\\\\\\\            ███
██████████████████████████████            ███
██████████████████████████████            ███
█████████████████████████████████████████████
Water  A 12/12   B 0/30   C 18/18
Gates  1 closed
Pumps  C to B
Moves  0, par 3
Try `open 1`, and watch the ball. Then find it enough water to float out.
That isn't a command. Type `help` to see them.
This maze has no such gate.
This maze has no such pump. Each pump only runs one way.
That gate is already closed.
There's no move to take back.

Maze 1 of 7: The Shallow End
███████████████████████████████████████OUT███
███ C                         ██████/// B ███
███                           ███///      ███
██████████████████████████████///         ███
███~A~(o)~~~~~~███████████████            ███
███\\\\\\~~~~~~███████████████____________███
█████████~~~~~~~~~~~~~~~~~~[1]~~~~~~~~~~~~███
█████████\\\\\\\\\\\\\\\\\\\\\~~~~~~~~~~~~███
██████████████████████████████~~~~~~~~~~~~███
██████████████████████████████~~~~~~~~~~~~███
█████████████████████████████████████████████
Water  A 12/12   B 18/30   C 0/18
Gates  1 closed
Pumps  C to B
Moves  1, par 3
The pump runs. B gains 18 and C loses 18.
The ball doesn't move. It's under water in A.
There's no water in C to pump.
There's no way out from here. Type `undo` or `restart`.

Maze 1 of 7: The Shallow End
███████████████████████████████████████OUT███
███~C~~~~~~~~~~~~~~~~~~~~~~~~~██████/// B ███
███~~~~~~~~~~~~~~~~~~~~~~~~~~~███///      ███
██████████████████████████████///         ███
███~A~(o)~~~~~~███████████████            ███
███\\\\\\~~~~~~███████████████            ███
█████████~~~~~~~~~~~~~~~~~~[1]            ███
█████████\\\\\\\\\\\\\\\\\\\\\            ███
██████████████████████████████            ███
██████████████████████████████            ███
█████████████████████████████████████████████
Water  A 12/12   B 0/30   C 18/18
Gates  1 closed
Pumps  C to B
Moves  0, par 3
You take back a move.

Maze 1 of 7: The Shallow End
███████████████████████████████████████OUT███
███~C~~~~~~~~~~~~~~~~~~~~~~~~~██████/// B ███
███~~~~~~~~~~~~~~~~~~~~~~~~~~~███///      ███
██████████████████████████████///         ███
███ A  >  v    ███████████████            ███
███\\\\\\ v    ███████████████            ███
█████████ >  >  >  >  >  > :1:(o)         ███
█████████\\\\\\\\\\\\\\\\\\\\\~~~~~~~~~~~~███
██████████████████████████████~~~~~~~~~~~~███
██████████████████████████████~~~~~~~~~~~~███
█████████████████████████████████████████████
Water  A 0/12   B 12/30   C 18/18
Gates  1 open
Pumps  C to B
Moves  1, par 3
Gate 1 opens. A loses 12 and B gains 12.
The ball falls 2 and rolls 8 right. It's afloat in B.

Maze 1 of 7: The Shallow End
███████████████████████████████████████OUT███
███~C~~~~~~~~~~~~~~~~~~~~~~~~~██████/// B ███
███~~~~~~~~~~~~~~~~~~~~~~~~~~~███///      ███
██████████████████████████████///         ███
███ A          ███████████████            ███
███\\\\\\      ███████████████            ███
█████████                  [1](o)         ███
█████████\\\\\\\\\\\\\\\\\\\\\~~~~~~~~~~~~███
██████████████████████████████~~~~~~~~~~~~███
██████████████████████████████~~~~~~~~~~~~███
█████████████████████████████████████████████
Water  A 0/12   B 12/30   C 18/18
Gates  1 closed
Pumps  C to B
Moves  2, par 3
Gate 1 closes. No water moves.
The ball doesn't move. It's afloat in B.

Maze 1 of 7: The Shallow End
███████████████████████████████████████(o)███
███ C                         ██████///~^~███
███                           ███///~>~~^~███
██████████████████████████████///~>~~^~~B~███
███ A          ███████████████~>~~^~~~~~~~███
███\\\\\\      ███████████████~^~~~~~~~~~~███
█████████                  [1]~^~~~~~~~~~~███
█████████\\\\\\\\\\\\\\\\\\\\\~~~~~~~~~~~~███
██████████████████████████████~~~~~~~~~~~~███
██████████████████████████████~~~~~~~~~~~~███
█████████████████████████████████████████████
Water  A 0/12   B 30/30   C 0/18
Gates  1 closed
Pumps  C to B
Moves  3, par 3
The pump runs. B gains 18 and C loses 18.
The ball rises 6 and rolls 3 right. It's out.
The ball is free in 3 moves, right on par! Type `next` to go on.
The ball is already out. Type `next`, `restart` or `undo`.
> 1  The Shallow End    par  3   3 moves, right on par
  2  The U-Bend         par  6
  3  Turn of the Tide   par  7
  4  The Lock Stairs    par  7
  5  The Flume          par  8
  6  Half Measures      par 10
  7  The Deep End       par 13
