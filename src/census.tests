import ./maze_file { Sketch }
import ./puzzle
import ./samples { dip_picture }
import ./search

test "counts the start, the wins and the lost positions, up to the limit and no further" {
  sketch = maze_file.mazes_in(samples.paddling_pool)[0]
  start = puzzle.starting_state(sketch)
  expect Census.of(sketch.maze, start, each(9, 10)) == Census { positions: 9, lost: 5 }
  expect Census.of(sketch.maze, start, each(0..9)) is none
}

// Makes every move from every state that's known, again and again, until there's nothing new.
fn model_positions(maze: Maze, start: State) -> List<State> {
  var known: List<State> = [start]
  loop {
    before = copy known
    for state in before.filter(each => maze.tile(each.ball) is not :exit) {
      for action in moves.all_actions(maze, state) {
        move = moves.act(maze, state, action) catch _ { continue }
        known.push_unique(move.state)
      }
    }

    if known == before { return known }
  }
}

test "the positions are those of a slow model, and a lost one is one that has no hint" {
  pumps = each("", "D to B", "D to B, B to D, A to C", "D to A, B to C", "B to D, D to C")
  buckets = [2, each(0, 3, 7), each(0, 1), each(0, 3, 6)]
  sketch = Sketch { ..samples.sketch_of(dip_picture, pumps), water: buckets }
  maze = sketch.maze
  start = puzzle.starting_state(sketch)
  states = model_positions(maze, start)
  lost = states.count(state => {
    not moves.is_out(maze, state) and search.shortest_escape(maze, state) is none
  })

  expect Census.of(maze, start, states.size) == Census { positions: states.size, lost }
  expect Census.of(maze, start, states.size - 1) is none
}
