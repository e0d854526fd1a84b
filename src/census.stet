// Counts the positions that moves can reach in a maze, and those that have no way out.
import ./ball { State }
import ./maze { Maze }
import ./moves

// `positions` includes the start and the wins.
pub data Census { positions: Size, lost: Size }

// A state, and the positions from which one move leads to it.
data Position { state: State, sources: List<Size> }

// Returns none if there are more than `limit` positions.
pub fn Census.of(maze: Maze, start: State, limit: Size) -> Census? {
  proved require moves.is_sound(maze, start)
  claim terminates

  positions = try explore(maze, start, limit)
  Census { positions: positions.size, lost: count_lost(maze, positions) }
}

fn explore(maze: Maze, start: State, limit: Size) -> List<Position>? {
  proved require moves.is_sound(maze, start)

  var found: List<Position> = [Position { state: start, sources: [] }]
  var numbers = Map<State, Size>(), next = 0
  numbers[start] = 0
  while next < found.size {
    invariant every position in found { moves.is_sound(maze, position.state) }
    decreases max(limit - next, 0)

    if found.size > limit { return none }
    for state in successors(maze, found[next].state) {
      if numbers.get(state) is some(known) {
        found[known].sources.push(next)
      } else {
        numbers[state] = found.size
        found.push(Position { state, sources: [next] })
      }
    }

    next += 1
  }

  found
}

// Play ends when the ball is out.
fn successors(maze: Maze, state: State) -> List<State> {
  proved require moves.is_sound(maze, state)
  claim every after in result { moves.is_sound(maze, after) }

  var states = List<State>()
  if moves.is_out(maze, state) { return states }
  for action in moves.all_actions(maze, state) {
    move = moves.act(maze, state, action) catch moves.Refusal(_) { continue }
    states.push(move.state)
  }

  states
}

// Works back from the wins. What's never come to is lost.
fn count_lost(maze: Maze, positions: [Position]) -> Size {
  var can_win = positions.map(position => moves.is_out(maze, position.state))
  var waiting = List<Size>()
  for at, is_win in can_win {
    if is_win { waiting.push(at) }
  }

  while waiting.pop() is some(at) {
    decreases can_win.count(can => not can) + waiting.size

    spec work_left = can_win.count(can => not can) + waiting.size
    for source in positions[at].sources {
      invariant can_win.count(can => not can) + waiting.size == work_left

      if can_win[source] { continue }
      can_win[source] = true
      waiting.push(source)
    }
  }

  can_win.count(can => not can)
}
