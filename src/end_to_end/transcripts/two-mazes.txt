LET THE BEACH BALL UP
The ball (o) is trapped under water, and you can't touch it. Open gates and
run pumps until it floats OUT. Type `help` for the commands, or `rules`.

Maze 1 of 2: Paddling Pool
███████████████████████████OUT███
███~C~~~~~~~~~~~~~~~~███/// B ███
███~~~~~~~~~~~~~~~~~~███      ███
████████████████████████      ███
███~A~(o)~~~████████████      ███
███\\\\\\~~~████████████      ███
█████████~~~~~~~~~~~~[1]      ███
█████████\\\\\\\\\\\\\\\      ███
████████████████████████      ███
████████████████████████      ███
████████████████████████      ███
█████████████████████████████████
Water  A 8/8   B 0/19   C 12/12
Gates  1 closed
Pumps  C to B
Moves  0, par 3
Keep the water on the ball's side.
Try `open 1`. The ball can be out in 3 moves.

Maze 1 of 2: Paddling Pool
███████████████████████████OUT███
███~C~~~~~~~~~~~~~~~~███/// B ███
███~~~~~~~~~~~~~~~~~~███      ███
████████████████████████      ███
███ A  >  v ████████████      ███
███\\\\\\ v ████████████      ███
█████████ >  >  >  > :1:(o)   ███
█████████\\\\\\\\\\\\\\\~~~~~~███
████████████████████████~~~~~~███
████████████████████████~~~~~~███
████████████████████████~~~~~~███
█████████████████████████████████
Water  A 0/8   B 8/19   C 12/12
Gates  1 open
Pumps  C to B
Moves  1, par 3
Gate 1 opens. A loses 8 and B gains 8.
The ball falls 2 and rolls 6 right. It's afloat in B.

Maze 1 of 2: Paddling Pool
███████████████████████████OUT███
███~C~~~~~~~~~~~~~~~~███/// B ███
███~~~~~~~~~~~~~~~~~~███      ███
████████████████████████      ███
███ A       ████████████      ███
███\\\\\\   ████████████      ███
█████████            [1](o)   ███
█████████\\\\\\\\\\\\\\\~~~~~~███
████████████████████████~~~~~~███
████████████████████████~~~~~~███
████████████████████████~~~~~~███
█████████████████████████████████
Water  A 0/8   B 8/19   C 12/12
Gates  1 closed
Pumps  C to B
Moves  2, par 3
Gate 1 closes. No water moves.
The ball doesn't move. It's afloat in B.

Maze 1 of 2: Paddling Pool
███████████████████████████(o)███
███ C                ███///~^~███
███__________________███~>~~^~███
████████████████████████~^~~B~███
███ A       ████████████~^~~~~███
███\\\\\\   ████████████~^~~~~███
█████████            [1]~^~~~~███
█████████\\\\\\\\\\\\\\\~~~~~~███
████████████████████████~~~~~~███
████████████████████████~~~~~~███
████████████████████████~~~~~~███
█████████████████████████████████
Water  A 0/8   B 19/19   C 1/12
Gates  1 closed
Pumps  C to B
Moves  3, par 3
The pump runs. B gains 11 and C loses 11.
The ball rises 6 and rolls 1 right. It's out.
The ball is free in 3 moves, right on par! Type `next` to go on.
> 1  Paddling Pool      par  3   3 moves, right on par
  2  Old Friend         par  3
The mazes go from 1 to 2.

Maze 2 of 2: Old Friend
███████████████████████████████████████OUT███
███~C~~~~~~~~~~~~~~~~~~~~~~~~~██████/// B ███
███~~~~~~~~~~~~~~~~~~~~~~~~~~~███///      ███
██████████████████████████████///         ███
███~A~(o)~~~~~~███████████████            ███
███\\\\\\~~~~~~███████████████            ███
█████████~~~~~~~~~~~~~~~~~~[1]            ███
█████████\\\\\\\\\\\\\\\\\\\\\            ███
██████████████████████████████            ███
██████████████████████████████            ███
█████████████████████████████████████████████
Water  A 12/12   B 0/30   C 18/18
Gates  1 closed
Pumps  C to B
Moves  0, par 3
This is the last maze. Type `mazes` to see them all.
Mind the wet floor.
