// How the ball moves, once the water has settled.
part proofs/ball

import ./maze { Maze, Spot, row_height }
import ./water { surface }

// Everything that a move can change.
pub data State { ball: Spot, water: List<Int>, is_open: List<Bool> }

pub table Direction | rows: Int {
  up                | -1
  down              | 1
}

// The square isn't a wall, a slope or a closed gate.
pub spec fn is_passable(maze: Maze, is_open: [Bool], spot: Spot) -> Bool {
  match maze.tile(spot) {
    :wall | :slope(_) => false
    :gate(number) => is_open.get(number) == true
    :room(_) | :exit => true
  }
}

// A square is wet only if its whole row of the chamber is full. A gate holds no water of its own,
// and is wet if there's water right up to it on both sides.
pub spec fn is_wet(maze: Maze, state: State, spot: Spot) -> Bool {
  top = (maze.tiles.size - spot.row) * row_height
  match maze.tile(spot) {
    :room(chamber) => surface(maze, state.water, chamber) >= top
    :gate(number) => maze.gates.get(number) is some(gate) and match gate.kind {
      :door => surface(maze, state.water, gate.first) >= top
        and surface(maze, state.water, gate.second) >= top
      :hatch => surface(maze, state.water, gate.first) > gate.sill
        and surface(maze, state.water, gate.second) >= top - row_height
    }
    :wall | :slope(_) | :exit => false
  }
}

// The ball goes one square to a passable one, never across a corner. It only goes up from a wet
// square, and only goes down from one dry square to another.
pub spec fn is_fair_step(maze: Maze, state: State, from: Spot, to: Spot) -> Bool {
  (to.row - from.row).abs() + (to.column - from.column).abs() == 1
    and is_passable(maze, state.is_open, to)
    and (to.row >= from.row or is_wet(maze, state, from))
    and (to.row <= from.row or not (is_wet(maze, state, from) or is_wet(maze, state, to)))
}

pub spec fn is_fair_path(maze: Maze, state: State, path: [Spot]) -> Bool {
  path.first() == state.ball
    and every at in 1..path.size { is_fair_step(maze, state, path[at - 1], path[at]) }
}

// Returns each square that the ball visits, from where it is to where it comes to rest. A falling
// ball stops on top of any water, so it never has to rise again.
pub fn trace_path(maze: Maze, state: State) -> List<Spot> {
  claim is_fair_path(maze, state, result)
  claim every direction: Direction {
    step(maze, state, result[result.size - 1], direction) is none
  }

  claim terminates

  var path: List<Spot> = [state.ball]
  drift(maze, state, :up, edit path)
  drift(maze, state, :down, edit path)
  path
}

fn drift(maze: Maze, state: State, direction: Direction, edit path: List<Spot>) {
  var spot = path[path.size - 1]
  while step(maze, state, spot, direction) is some(next) {
    invariant path.last() == spot
    decreases (rows_ahead(maze, spot, direction), columns_ahead(maze, spot, direction))

    path.push(next)
    spot = next
  }
}

// Where the ball goes next, if it's being pushed in that direction and isn't blocked.
fn step(maze: Maze, state: State, from: Spot, direction: Direction) -> Spot? {
  if maze.tile(from) is :exit or is_submerged(maze, state, from) != (direction is :up) {
    return none
  }

  sideways = deflection(maze, from, direction)
  to = if sideways == 0 { from.shifted(direction.rows, 0) } else { from.shifted(0, sideways) }

  // Where two slopes face each other, the ball stops in the notch.
  if sideways != 0 and deflection(maze, to, direction) == -sideways { return none }
  if direction is :down and is_submerged(maze, state, to) { return none }
  match maze.tile(to) {
    :room(_) | :exit => to
    :gate(number) if state.is_open[number] => to
    else => none
  }
}

// A slope sends a rising ball toward its high side, and a falling ball toward its low side.
fn deflection(maze: Maze, spot: Spot, direction: Direction) -> Int {
  match maze.tile(spot.shifted(direction.rows, 0)) {
    :slope(:right) => -direction.rows
    :slope(:left) => direction.rows
    else => 0
  }
}

pub fn is_submerged(maze: Maze, state: State, spot: Spot) -> Bool {
  claim result == is_wet(maze, state, spot)

  match maze.tile(spot) {
    :room(chamber) => water.level(maze, state.water, chamber) >= maze.ceiling_of(spot)
    :gate(number) => {
      gate = maze.gates[number]
      first = water.level(maze, state.water, gate.first)
      second = water.level(maze, state.water, gate.second)
      match gate.kind {
        :door => min(first, second) >= maze.ceiling_of(spot)
        :hatch => first > gate.sill and second >= maze.floor_of(spot)
      }
    }
    :wall | :slope(_) | :exit => false
  }
}
