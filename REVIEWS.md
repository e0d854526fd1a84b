# Reviews

## 2027-01-07, at 675da91
**No bug was found.**

### What was tried, on the built program
- About 115,000 random mazes, of up to 8 chambers, 6 gates, 4 pumps and 3,000 positions, many with
  gates that begin open. Every `--check` line and exit code matched a separate model in exact
  arithmetic. Only 115 of them passed. Each of those was played for 150 commands, with `undo`,
  `restart` and `maze 1`, and every screen had the model's ball, water, gates and count.
- The seven mazes. The model gives the same pars, and its routes win in par.
- 27 odd `open:` lines, slips in a picture, names in other scripts or that look like other lines,
  and odd options and commands.
- A file cut short at every byte, joined to itself, emptied during play, and reached by a link or a
  pipe. Also 50 and 51 mazes, other line ends and encodings, the game piped into itself, output that
  can't be written, and color on a terminal.
- The limit on a pump's buckets, which NOTES.md names. It cut short none of 19 million runs in the
  model, and no pump in the mazes above.
- A short search for a slower check. Nothing beat test/slowest.txt, which took 2.5 s.

### For the owner to decide
None of these breaks a stated rule.
- **A stray capital or digit is reported as a different mistake.** In README.md's Left Ajar, type
  the ball as `O`. The message is `line 1: this maze has no chamber F, and letters can't be
  skipped`, though the slip is at line 9, column 3. NOTES.md allows this, but it sends the author
  looking for the wrong thing.
- **Two good files can't be joined if the second begins with a byte-order mark.** Its `name:` line
  gets `column 1: a square has to be one of …`, and nothing wrong can be seen there.
- **Input that never ends isn't always given up.** `yes '' | tmp/main --check /dev/stdin` reads
  until it's stopped, as NOTES.md says of a pipe. A typed command has no limit on its length, and
  one of 500 MB took 1.5 GB of memory. Neither could come of ordinary play.
