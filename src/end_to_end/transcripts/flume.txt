LET THE BEACH BALL UP
The ball (o) is trapped under water, and you can't touch it. Open gates and
run pumps until it floats OUT. Type `help` for the commands, or `rules`.

Maze 5 of 7: The Flume
██████OUT█████████████████████████████████████████████████████████
██████ E \\\████████████///~A~(o)~~~\\\███████████████       D ███
██████~~~~~~\\\█████████~~~~~~~~~~~~~~~███████████████         ███
██████~~~~~~~~~\\\██████~~~~~~~~~~~~~~~███████████████         ███
██████\\\~~~~~~///██████\\\~~~~~~~~~///███████████████         ███
█████████\\\~~~████████████\\\~~~///██████████████████\\\   ///███
████████████[4]███████████████[1]████████████████████████[2]██████
████████████   \\\\\\█████████      //////////////////    B ██████
████████████         \\\██████\\\                           ██████
████████████ C          \\\██████\\\\\\                  ///██████
███████████████               [3]                     ///█████████
███████████████         //////////////////////////////████████████
██████████████████████████████████████████████████████████████████
Water  A 17/17   B 0/26   C 0/16   D 0/13   E 8/9
Gates  1 closed   2 closed   3 closed   4 closed
Pumps  A to D   C to E
Moves  0, par 8
Put the water away before you drop the ball, and fetch it when you need it.

Maze 5 of 7: The Flume
██████OUT█████████████████████████████████████████████████████████
██████ E \\\████████████/// A  v    \\\███████████████~~~~~~~D~███
██████~~~~~~\\\█████████       v       ███████████████~~~~~~~~~███
██████~~~~~~~~~\\\██████      (o)      ███████████████~~~~~~~~~███
██████\\\~~~~~~///██████\\\~~~~~~~~~///███████████████~~~~~~~~~███
█████████\\\~~~████████████\\\~~~///██████████████████\\\~~~///███
████████████[4]███████████████[1]████████████████████████[2]██████
████████████   \\\\\\█████████      //////////////////    B ██████
████████████         \\\██████\\\                           ██████
████████████ C          \\\██████\\\\\\                  ///██████
███████████████               [3]                     ///█████████
███████████████         //////////////////////////////████████████
██████████████████████████████████████████████████████████████████
Water  A 4/17   B 0/26   C 0/16   D 13/13   E 8/9
Gates  1 closed   2 closed   3 closed   4 closed
Pumps  A to D   C to E
Moves  1, par 8
The pump runs. A loses 13 and D gains 13.
The ball falls 2. It's afloat in A.
D is full.

Maze 5 of 7: The Flume
██████OUT█████████████████████████████████████████████████████████
██████ E \\\████████████/// A       \\\███████████████~~~~~~~D~███
██████~~~~~~\\\█████████               ███████████████~~~~~~~~~███
██████~~~~~~~~~\\\██████       v       ███████████████~~~~~~~~~███
██████\\\~~~~~~///██████\\\    v    ///███████████████~~~~~~~~~███
█████████\\\~~~████████████\\\ v ///██████████████████\\\~~~///███
████████████[4]███████████████:1:████████████████████████[2]██████
████████████   \\\\\\█████████ >  v //////////////////    B ██████
████████████         \\\██████\\\ >  >  v                   ██████
████████████ C          \\\██████\\\\\\ v                ///██████
███████████████               [3](o)_<__<_____________///█████████
███████████████         //////////////////////////////████████████
██████████████████████████████████████████████████████████████████
Water  A 0/17   B 4/26   C 0/16   D 13/13   E 8/9
Gates  1 open   2 closed   3 closed   4 closed
Pumps  A to D   C to E
Moves  2, par 8
Gate 1 opens. A loses 4 and B gains 4.
The ball falls 7 and rolls 3 right, then rolls 2 left. It's aground in B.

Maze 5 of 7: The Flume
██████OUT█████████████████████████████████████████████████████████
██████ E \\\████████████/// A       \\\███████████████       D ███
██████~~~~~~\\\█████████               ███████████████         ███
██████~~~~~~~~~\\\██████               ███████████████         ███
██████\\\~~~~~~///██████\\\         ///███████████████         ███
█████████\\\~~~████████████\\\   ///██████████████████\\\   ///███
████████████[4]███████████████:1:████████████████████████:2:██████
████████████   \\\\\\█████████      //////////////////    B ██████
████████████         \\\██████\\\___________________________██████
████████████ C          \\\██████\\\\\\~~~~~~~~~~~~~~~~~~///██████
███████████████               [3](o)~~~~~~~~~~~~~~~~~~///█████████
███████████████         //////////////////////////////████████████
██████████████████████████████████████████████████████████████████
Water  A 0/17   B 17/26   C 0/16   D 0/13   E 8/9
Gates  1 open   2 open   3 closed   4 closed
Pumps  A to D   C to E
Moves  3, par 8
Gate 2 opens. B gains 13 and D loses 13.
The ball doesn't move. It's under water in B.

Maze 5 of 7: The Flume
██████OUT█████████████████████████████████████████████████████████
██████ E \\\████████████/// A       \\\███████████████       D ███
██████~~~~~~\\\█████████               ███████████████         ███
██████~~~~~~~~~\\\██████               ███████████████         ███
██████\\\~~~~~~///██████\\\         ///███████████████         ███
█████████\\\~~~████████████\\\   ///██████████████████\\\   ///███
████████████[4]███████████████:1:████████████████████████:2:██████
████████████   \\\\\\█████████      //////////////////    B ██████
████████████         \\\██████\\\                           ██████
████████████_C__________\\\██████\\\\\\__________________///██████
███████████████~~~~~~~~~~~~~~~(o)~<~~~~~~~~~~~~~~~~~~~///█████████
███████████████~~~~~~~~~//////////////////////////////████████████
██████████████████████████████████████████████████████████████████
Water  A 0/17   B 8/26   C 9/16   D 0/13   E 8/9
Gates  1 open   2 open   3 open   4 closed
Pumps  A to D   C to E
Moves  4, par 8
Gate 3 opens. B loses 9 and C gains 9.
The ball rolls 1 left. It's in gate 3.
The ball is in the way.
