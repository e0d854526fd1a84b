Maze 1 of 1: Level Pools
████████████████████████████████████████████████OUT███
████████████~C~~~~~~~~~~~~~~~~~~~~~~~~~██████/// B ███
████████████~~~~~~~~~~~~~~~~~~~~~~~~~~~███///      ███
███████████████████████████████████████///         ███
███~D~~~~:2:~A~(o)~~~~~~███████████████            ███
████████████\\\\\\~~~~~~███████████████            ███
██████████████████~~~~~~~~~~~~~~~~~~[1]            ███
██████████████████\\\\\\\\\\\\\\\\\\\\\            ███
███████████████████████████████████████            ███
███████████████████████████████████████            ███
██████████████████████████████████████████████████████
Water  A 12/12   B 0/30   C 18/18   D 2/2
Gates  1 closed   2 open
Pumps  C to B
Moves  0, par 3
