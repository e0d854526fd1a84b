# Reviews

## 2027-01-07, at 675da91
**No bug was found.**

### What was tried, on the built program
- About 115,000 random mazes, of up to 8 chambers, 6 gates, 4 pumps and 3,000 positions, many with
  gates that begin open. Every `--check` line and exit code matched a separate model in exact
  arithmetic. Only 115 of them passed. Each of those was played for 150 commands, with `undo`,
  `restart` and `maze 1`, and every screen had the model's ball, water, gates and count.
- The seven mazes. The model gives the same pars, and its routes win in par.
- 27 odd `open:` lines, slips in a picture, names in other scripts or that look like other lines,
  and odd options and commands.
- A file cut short at every byte, joined to itself, emptied during play, and reached by a link or a
  pipe. Also 50 and 51 mazes, other line ends and encodings, the game piped into itself, output that
  can't be written, and color on a terminal.
- The limit on a pump's buckets, which NOTES.md names. It cut short none of 19 million runs in the
  model, and no pump in the mazes above.
- A short search for a slower check. Nothing beat test/slowest.txt, which took 2.5 s.

### For the owner to decide
None of these breaks a stated rule.
- **A stray capital or digit is reported as a different mistake.** In README.md's Left Ajar, type
  the ball as `O`. The message is `line 1: this maze has no chamber F, and letters can't be
  skipped`, though the slip is at line 9, column 3. NOTES.md allows this, but it sends the author
  looking for the wrong thing.
- **Two good files can't be joined if the second begins with a byte-order mark.** Its `name:` line
  gets `column 1: a square has to be one of …`, and nothing wrong can be seen there.
- **Input that never ends isn't always given up.** `yes '' | tmp/main --check /dev/stdin` reads
  until it's stopped, as NOTES.md says of a pipe. A typed command has no limit on its length, and
  one of 500 MB took 1.5 GB of memory. Neither could come of ordinary play.

## 2027-01-07, at a5c8302, a second look
**No bug was found.** This review looked where the first didn't.

### What was tried, on the built program
- All that's printed in play. 18,850 mazes were bred from the ten that are shipped, by small changes,
  and 10,663 of them passed, with pars up to 20 and ways out in the top, the sides and the floor.
  Those were played in files of many mazes, for 2.2 million commands. Every line matched a separate
  model: the pictures, arrows, gauges, sentences, refused moves, hints and scorecards. So did each
  `--check` line, and what `--file` says of refused mazes. 781 badly written mazes all gave code 2.
- Exactly 20,000 positions, which is allowed, and 20,001, which isn't. A maze with a par of 273,
  played to its end, and a refusal with a route of nearly 3,000 bytes.
- Every Unicode character in a name. Each is printed back unchanged or refused. The refused ones are
  those that NOTES.md gives, and a few for private use, from U+10FE80 to U+10FEFF.
- Waits of 400 s: for a player, for a maze file's pipe, and for a reader of the output. Ctrl-C,
  Ctrl-D, a hang-up, and stopping and resuming on a terminal. Closed input and output.
- 16 odd file names, `..` after a link, odd options, and variables that force color.
- Mazes designed to be slow to check, since README.md says that a slower one may exist. One does.

### For the owner to decide
None of these breaks a stated rule.
- **A second `--check` silently replaces the first.** `--check bad.txt --check good.txt` reports on
  good.txt alone and exits with 0, so a script would take both for good. `--check bad.txt good.txt`
  is refused.
- **A name can be invisible.** One that's just a zero-width space (U+200B) is accepted.
- **A par of 100 or more** pushes its line in `mazes` one column out of step.
- **The maze below takes 4.4 s to check,** where test/slowest.txt takes 2.5 s on the same machine. It
  passes, with 19,968 positions, so `--file` on 50 copies printed nothing for 220 s and then began to
  play. It was built to be slow, and README.md warns of waits of about that length.

The slower maze:

    name: Slower
    water: A 6, B 0, C 0, D 1, E 1, F 1, G 1, H 1, I 1, J 1, K 1, L 1, M 1, N 1, O 1, P 1, Q 1, R 1, S 1, T 98, U 0, V 0
    pumps: A to B, B to C, C to A, T to U, T to V, U to T, U to V, V to T, V to U
    ###*######################
    #o# #B#C  ####N6O#P7Q9R8S#
    #A  ######################
    #\\ #D1E#F2G#H3I#J4K#L5M##
    ##########################
    #T      #U      #V      ##
    #       #       #       ##
    #       #       #       ##
    #       #       #       ##
    #       #       #       ##
    #       #       #       ##
    #       #       #       ##
    #       #       #       ##
    #       #       #       ##
    #       #       #       ##
    #       #       #       ##
    #       #       #       ##
    #       #       #       ##
    #       #       #       ##
    ##########################
