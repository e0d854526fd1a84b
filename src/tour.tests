// The mazes are small enough that a test can try all that a player could ever do in them.
import ./ball { State }
import ./designs
import ./doodles
import ./maze { Maze }
import ./maze_file
import ./moves { Action, Move }
import ./puzzle
import ./samples

pub data Turn { maze: read Maze, before: read State, action: Action, move: read Move }

const shipped_count = 3
const closed_doodle_count = 80

// Three for each way in which some of a doodle's four gates can begin open.
const open_doodle_count = 3 * 15

// Checks each move that can be made from each state that a player can get to: in the seven mazes,
// in the three that come in a file, and in some that are drawn at random.
pub fn for_every_turn(check: fn(Turn)) {
  closed_count = designs.all.size + shipped_count + closed_doodle_count
  index = each(0..closed_count + open_doodle_count)
  if index < designs.all.size {
    opened = designs.all[index].check()
    expect visit(opened.maze, opened.start, check) >= opened.par
    return
  }

  open_bits = if index < closed_count { 0 } else { 1 + index % 15 }
  sketch = maze_file.mazes_in(samples.shipped).get(index - designs.all.size)
    else doodles.doodle(index, open_bits)
  start = puzzle.starting_state(sketch)
  expect visit(sketch.maze, start, check) > 1
}

// Returns the number of states.
fn visit(maze: Maze, start: State, check: fn(Turn)) -> Size {
  var waiting: List<State> = [start], seen = Set.of(waiting)
  while waiting.pop() is some(before) {
    for action in moves.all_actions(maze, before) {
      move = moves.act(maze, before, action) catch moves.Refusal(_) { continue }
      check(Turn { maze, before, action, move })
      if moves.is_out(maze, move.state) or seen.has(move.state) { continue }
      seen.add(move.state)
      waiting.push(move.state)
    }
  }

  seen.size
}
