import ./maze { Pump }
import ./samples { dip_picture }

fn start(buckets: [Int]) -> State {
  State { ball: samples.sketch_of(dip_picture).ball, water: buckets, is_open: [false, false] }
}

test "finds the escape, and none where there's too little water or a fall is banned" {
  maze = samples.sketch_of(dip_picture, "D to B").maze
  expect shortest_escape(maze, start([2, 0, 1, 6]))
    == [:open(0), :close(0), :pump(Pump { from: 3, to: 1 }), :open(1)]
  expect shortest_escape(maze, start([2, 0, 1, 3])) is none
  expect shortest_escape(maze, start([2, 0, 1, 6]), each(Direction.all)) is none
}

// Tries every sequence of moves, and remembers nothing.
fn escapes_within(maze: Maze, state: State, limit: Int) -> Bool {
  if moves.is_out(maze, state) { return true }
  limit > 0 and moves.all_actions(maze, state).any(action => {
    move = moves.act(maze, state, action) catch _ { return false }
    escapes_within(maze, move.state, limit - 1)
  })
}

test "the escape works, and no shorter one does" {
  pumps = each("D to B", "D to B, B to D, A to C", "D to A, B to C", "B to D, D to C")
  maze = samples.sketch_of(dip_picture, pumps).maze
  first = start([2, each(0..=7), each(0, 1), each(0, 3, 6)])
  actions = shortest_escape(maze, first) else {
    expect not escapes_within(maze, first, 6)
    return
  }

  var state = first
  for action in actions { state = moves.act(maze, state, action).state }
  expect moves.is_out(maze, state)
  expect not escapes_within(maze, first, actions.size - 1)
}

// Tries every sequence of just that many moves, gates by number and then pumps as listed.
fn first_escape(maze: Maze, state: State, banned: Direction?, length: Int) -> List<Action>? {
  if moves.is_out(maze, state) { return [] }
  if length == 0 { return none }

  flips = List.filled_by(maze.gates.size, gate => {
    if state.is_open[gate] { Action.close(gate) } else { Action.open(gate) }
  })

  for action in flips + maze.pumps.map(pump => Action.pump(pump)) {
    move = moves.act(maze, state, action) catch _ { continue }
    if banned is some(direction) and move.goes(direction) { continue }
    if first_escape(maze, move.state, banned, length - 1) is some(rest) { return [action] + rest }
  }

  none
}

test "in a tie, the first move that differs decides: gates by number, then pumps as listed" {
  pumps = each(
    "D to B, C to B",
    "C to B, D to B",
    "D to C, D to B, A to B",
    "A to B, B to D, D to B, D to C",
  )
  maze = samples.sketch_of(dip_picture, pumps).maze
  first = start([2, each(0..=7), each(0, 1), each(0, 3, 6)])
  banned = each<Direction?>(none, :up, :down)
  actions = shortest_escape(maze, first, banned) else return
  expect first_escape(maze, first, banned, actions.size) == actions
}
