// The mazes are small enough that a test can try all that a player could ever do in them.
import ./ball { State }
import ./designs
import ./maze { Maze }
import ./moves { Action, Move }
import ./puzzle { Puzzle }

pub data Turn { maze: read Maze, before: read State, action: Action, move: read Move }

// Checks each move that can be made from each state that a player can get to, in each maze.
pub fn for_every_turn(check: fn(Turn)) {
  opened = Puzzle(designs.all[each(0..designs.all.size)])
  var waiting: List<State> = [opened.start], seen = Set.of(waiting)
  while waiting.pop() is some(before) {
    for action in moves.all_actions(opened.maze, before) {
      move = moves.act(opened.maze, before, action) catch moves.Refusal(_) { continue }
      check(Turn { maze: opened.maze, before, action, move })
      if moves.is_out(opened.maze, move.state) or seen.has(move.state) { continue }
      seen.add(move.state)
      waiting.push(move.state)
    }
  }

  expect seen.size >= opened.par
}
