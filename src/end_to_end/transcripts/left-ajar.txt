LET THE BEACH BALL UP
The ball (o) is trapped under water, and you can't touch it. Open gates and
run pumps until it floats OUT. Type `help` for the commands, or `rules`.

Maze 1 of 1: Left Ajar
███████████████████████████████████████OUT████████████
███~C~~~~~~~~~~~~~~~~~~~~~~~~~██████/// B ████████████
███~~~~~~~~~~~~~~~~~~~~~~~~~~~███///      ████████████
██████████████████████████████///         :2: D    ███
███~A~(o)~~~~~~███████████████            ███      ███
███\\\\\\~~~~~~███████████████            ███      ███
█████████~~~~~~~~~[1] E    :3:            ███      ███
█████████\\\\\\\\\\\\\\\\\\\\\            ███      ███
██████████████████████████████            ███      ███
██████████████████████████████____________███      ███
██████████████████████████████████████████████████████
Water  A 9/9   B 3/30   C 18/18   D 0/14   E 0/2
Gates  1 closed   2 open   3 open
Pumps  C to B
Moves  0, par 4
There's no move to take back.
That gate is already open.
Try `open 1`. The ball can be out in 4 moves.

Maze 1 of 1: Left Ajar
███████████████████████████████████████OUT████████████
███~C~~~~~~~~~~~~~~~~~~~~~~~~~██████/// B ████████████
███~~~~~~~~~~~~~~~~~~~~~~~~~~~███///      ████████████
██████████████████████████████///         :2: D    ███
███ A  >  v    ███████████████            ███      ███
███\\\\\\ v    ███████████████            ███      ███
█████████ >  >  > :1: E  > :3:(o)         ███      ███
█████████\\\\\\\\\\\\\\\\\\\\\~~~~~~~~~~~~███      ███
██████████████████████████████~~~~~~~~~~~~███      ███
██████████████████████████████~~~~~~~~~~~~███      ███
██████████████████████████████████████████████████████
Water  A 0/9   B 12/30   C 18/18   D 0/14   E 0/2
Gates  1 open   2 open   3 open
Pumps  C to B
Moves  1, par 4
Gate 1 opens. A loses 9 and B gains 9.
The ball falls 2 and rolls 8 right. It's afloat in B.

Maze 1 of 1: Left Ajar
███████████████████████████████████████OUT████████████
███~C~~~~~~~~~~~~~~~~~~~~~~~~~██████/// B ████████████
███~~~~~~~~~~~~~~~~~~~~~~~~~~~███///      ████████████
██████████████████████████████///         :2: D    ███
███ A          ███████████████            ███      ███
███\\\\\\      ███████████████            ███      ███
█████████         :1: E    [3](o)         ███      ███
█████████\\\\\\\\\\\\\\\\\\\\\~~~~~~~~~~~~███      ███
██████████████████████████████~~~~~~~~~~~~███      ███
██████████████████████████████~~~~~~~~~~~~███      ███
██████████████████████████████████████████████████████
Water  A 0/9   B 12/30   C 18/18   D 0/14   E 0/2
Gates  1 open   2 open   3 closed
Pumps  C to B
Moves  2, par 4
Gate 3 closes. No water moves.
The ball doesn't move. It's afloat in B.

Maze 1 of 1: Left Ajar
███████████████████████████████████████OUT████████████
███~C~~~~~~~~~~~~~~~~~~~~~~~~~██████/// B ████████████
███~~~~~~~~~~~~~~~~~~~~~~~~~~~███///      ████████████
██████████████████████████████///         [2] D    ███
███ A          ███████████████            ███      ███
███\\\\\\      ███████████████            ███      ███
█████████         :1: E    [3](o)         ███      ███
█████████\\\\\\\\\\\\\\\\\\\\\~~~~~~~~~~~~███      ███
██████████████████████████████~~~~~~~~~~~~███      ███
██████████████████████████████~~~~~~~~~~~~███      ███
██████████████████████████████████████████████████████
Water  A 0/9   B 12/30   C 18/18   D 0/14   E 0/2
Gates  1 open   2 closed   3 closed
Pumps  C to B
Moves  3, par 4
Gate 2 closes. No water moves.
The ball doesn't move. It's afloat in B.

Maze 1 of 1: Left Ajar
███████████████████████████████████████(o)████████████
███ C                         ██████///~^~████████████
███                           ███///~>~~^~████████████
██████████████████████████████///~>~~^~~B~[2] D    ███
███ A          ███████████████~>~~^~~~~~~~███      ███
███\\\\\\      ███████████████~^~~~~~~~~~~███      ███
█████████         :1: E    [3]~^~~~~~~~~~~███      ███
█████████\\\\\\\\\\\\\\\\\\\\\~~~~~~~~~~~~███      ███
██████████████████████████████~~~~~~~~~~~~███      ███
██████████████████████████████~~~~~~~~~~~~███      ███
██████████████████████████████████████████████████████
Water  A 0/9   B 30/30   C 0/18   D 0/14   E 0/2
Gates  1 open   2 closed   3 closed
Pumps  C to B
Moves  4, par 4
The pump runs. B gains 18 and C loses 18.
The ball rises 6 and rolls 3 right. It's out.
The ball is free in 4 moves, right on par! You've solved every maze.
