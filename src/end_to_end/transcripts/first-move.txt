
Maze 1 of 7: The Shallow End
███████████████████████████████████████OUT███
███~C~~~~~~~~~~~~~~~~~~~~~~~~~██████/// B ███
███~~~~~~~~~~~~~~~~~~~~~~~~~~~███///      ███
██████████████████████████████///         ███
███ A  >  v    ███████████████            ███
███\\\\\\ v    ███████████████            ███
█████████ >  >  >  >  >  > :1:(o)         ███
█████████\\\\\\\\\\\\\\\\\\\\\~~~~~~~~~~~~███
██████████████████████████████~~~~~~~~~~~~███
██████████████████████████████~~~~~~~~~~~~███
█████████████████████████████████████████████
Water  A 0/12   B 12/30   C 18/18
Gates  1 open
Pumps  C to B
Moves  1, par 3
Gate 1 opens. A loses 12 and B gains 12.
The ball falls 2 and rolls 8 right. It's afloat in B.
