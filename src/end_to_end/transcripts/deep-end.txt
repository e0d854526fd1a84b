LET THE BEACH BALL UP
The ball (o) is trapped under water, and you can't touch it. Open gates and
run pumps until it floats OUT. Type `help` for the commands, or `rules`.

Maze 7 of 7: The Deep End
███████████████████████████████████████████████████████████████OUT███
█████████████████████████████████/// C █████████████████████/// E ███
██████████████████████████████///      ██████████████████///      ███
████████████████████████//////         ██████████████████\\\   ///███
███~A~(o)~~~████████████                  ██████████████████   ██████
███~~~~~~~~~████████████[2]██████\\\         ███████████████[4]██████
███~~~~~~~~~████████████~~~█████████\\\         █████████///   ██████
███\\\~~~~~~█████████///~~~████████████\\\      ██████///      ██████
██████\\\~~~██████///~~~~B~███████████████\\\   [3]       D    ██████
█████████[1]███///~~~~~~~~~██████████████████\\\\\\\\\\\\\\\   ██████
█████████~~~~~~~~~~~~███████████████████████████████████████   ██████
█████████\\\\\\██████████████████████████████████████████████████████
█████████████████████████████████████████████████████████████████████
Water  A 12/12   B 11/11   C 0/21   D 0/9   E 0/5
Gates  1 closed   2 closed   3 closed   4 closed
Pumps  B to C   D to E
Moves  0, par 13
Down, up, down and up again, with hardly a bucket to spare.

Maze 7 of 7: The Deep End
███████████████████████████████████████████████████████████████OUT███
█████████████████████████████████/// C █████████████████████/// E ███
██████████████████████████████///      ██████████████████///      ███
████████████████████████//////         ██████████████████\\\   ///███
███~A~(o)~~~████████████                  ██████████████████   ██████
███~~~~~~~~~████████████:2:██████\\\         ███████████████[4]██████
███~~~~~~~~~████████████~~~█████████\\\         █████████///   ██████
███\\\~~~~~~█████████///~~~████████████\\\      ██████///      ██████
██████\\\~~~██████///~~~~B~███████████████\\\   [3]       D    ██████
█████████[1]███///~~~~~~~~~██████████████████\\\\\\\\\\\\\\\   ██████
█████████~~~~~~~~~~~~███████████████████████████████████████   ██████
█████████\\\\\\██████████████████████████████████████████████████████
█████████████████████████████████████████████████████████████████████
Water  A 12/12   B 11/11   C 0/21   D 0/9   E 0/5
Gates  1 closed   2 open   3 closed   4 closed
Pumps  B to C   D to E
Moves  1, par 13
Gate 2 opens. No water moves.
The ball doesn't move. It's under water in A.

Maze 7 of 7: The Deep End
███████████████████████████████████████████████████████████████OUT███
█████████████████████████████████/// C █████████████████████/// E ███
██████████████████████████████///      ██████████████████///      ███
████████████████████████//////         ██████████████████\\\   ///███
███~A~(o)~~~████████████                  ██████████████████   ██████
███~~~~~~~~~████████████:2:██████\\\~~~~~~~~~███████████████[4]██████
███~~~~~~~~~████████████   █████████\\\~~~~~~~~~█████████///   ██████
███\\\~~~~~~█████████///   ████████████\\\~~~~~~██████///      ██████
██████\\\~~~██████///    B ███████████████\\\~~~[3]       D    ██████
█████████[1]███///         ██████████████████\\\\\\\\\\\\\\\   ██████
█████████____________███████████████████████████████████████   ██████
█████████\\\\\\██████████████████████████████████████████████████████
█████████████████████████████████████████████████████████████████████
Water  A 12/12   B 2/11   C 9/21   D 0/9   E 0/5
Gates  1 closed   2 open   3 closed   4 closed
Pumps  B to C   D to E
Moves  2, par 13
The pump runs. B loses 9 and C gains 9.
The ball doesn't move. It's under water in A.
The water would run straight back through the open gates.
This is the last maze. Type `mazes` to see them all.
The mazes go from 1 to 7.
open 1, close 1   work a gate, or just type 1
pump A B          pump chamber A into B, or just type ab
undo, restart     take back a move, or all of them
hint              get the next move of a shortest way out
look              draw the maze again
mazes             list the mazes and your scores
maze 3, next      go to another maze
rules             see how the water and the ball move
quit              leave the pool
(o) ball   [1] closed gate   :1: open gate   /// slope   ^ v < > its path
~~~ a full row of water      ___ a partly filled row

Water   A square holds one bucket, and a chamber fills from the bottom up.
        While any bucket can get lower through open gates, the highest such
        bucket runs to the lowest place it can reach. It never climbs above
        where it began, and only crosses a chamber that's filled to the next
        gate. In a tie, the chamber with the first letter gives or gets it.
        So joined pools find one level, to a bucket. No water is ever lost.
Pumps   A pump runs one way, until its source is dry, its target is full, or
        the water that it moves runs straight back through open gates.
Ball    Once the water has settled, the ball rises if it's in a full row, and
        otherwise falls until it lands or floats. A slope above a rising ball
        sends it to the high side, and one below a falling ball sends it to
        the low side. Walls, flat ceilings, flat floors, closed gates and the
        notch between two slopes stop it. In a gate, it's dry unless there's
        water right up to both sides, and a dry ball stops beside a full row.
Par     Each gate or pump that you work is a move. Par is the fewest that can
        free the ball, and every maze takes both a fall and a rise.
Mind the wet floor.
