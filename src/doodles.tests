// Draws odd mazes at random, with ways out on every edge. Few of them could be played, but the
// water and the ball have to obey their rules in all of them.
import random { Rng }
import ./maze { chamber_name }
import ./maze_file { Sketch }
import ./puzzle

// The maze is well written, its water is at rest, and so is its ball, under water. Each bit of
// `open_bits` opens a gate.
pub fn doodle(seed: Int, open_bits: Int) -> Sketch {
  var rng = random.new(seed)
  loop {
    sketch = maze_file.mazes_in(scribble(edit rng))[0] catch _ { continue }
    water = sketch.maze.chambers.map(chamber => {
      if rng.chance(0.3) { chamber.capacity() } else { rng.below(chamber.capacity() + 1) }
    })

    is_open = List.filled_by(sketch.maze.gates.size, gate => ((open_bits >> gate) & 1) == 1)
    filled = Sketch { ..sketch, water, is_open }
    _ = puzzle.starting_state(filled) catch _ { continue }
    return filled
  }
}

// Two rows of two chambers, in which any square may be solid.
fn scribble(edit rng: Rng) -> Text {
  middle_row = 2 + rng.below(4)
  middle_column = 2 + rng.below(4)
  height = middle_row + 3 + rng.below(4)
  width = middle_column + 3 + rng.below(4)
  var rows = List.filled_by(height, row => {
    List.filled_by(width, column => {
      is_edge = not (0 < row < height - 1 and 0 < column < width - 1)
      is_solid = row == middle_row or column == middle_column or rng.chance(0.15)
      choices = if is_edge { "#####*" } else if is_solid { `#/\` } else { " " }
      choices[rng.below(choices.size)]
    })
  })

  rows[middle_row - 1][middle_column - 1] = 'A'
  rows[middle_row - 1][middle_column + 1] = 'B'
  rows[middle_row + 1][middle_column - 1] = 'C'
  rows[middle_row + 1][middle_column + 1] = 'D'
  rows[1 + rng.below(middle_row - 1)][middle_column] = '1'
  rows[middle_row][1 + rng.below(middle_column - 1)] = '2'
  rows[middle_row][width - 2 - rng.below(width - middle_column - 2)] = '3'
  rows[height - 2 - rng.below(height - middle_row - 2)][middle_column] = '4'
  rows[1 + rng.below(height - 2)][1 + rng.below(width - 2)] = 'o'

  pumps = List.filled_by(2, _ => "{chamber_name(rng.below(4))} to {chamber_name(rng.below(4))}")
  "name: Doodle\npumps: {pumps.join(", ")}\n{rows.map(row => row.utf8_lossy()).join("\n")}"
}
