// How the ball moves, once the water has settled.
part proofs/ball

import ./maze { Maze, Side, Spot, row_height }
import ./water { surface }

// Everything that a move can change.
pub data State { ball: Spot, water: List<Int>, is_open: List<Bool> }

pub table Direction | rows: Int {
  up                | -1
  down              | 1
}

// The square isn't a wall, a slope or a closed gate.
pub spec fn is_passable(maze: Maze, is_open: [Bool], spot: Spot) -> Bool {
  match maze.tile(spot) {
    :wall | :slope(_) => false
    :gate(number) => is_open.get(number) == true
    :room(_) | :exit => true
  }
}

// A square is wet only if its whole row of the chamber is full. A gate holds no water of its own,
// and is wet if there's water right up to it on both sides.
pub spec fn is_wet(maze: Maze, state: State, spot: Spot) -> Bool {
  top = (maze.tiles.size - spot.row) * row_height
  match maze.tile(spot) {
    :room(chamber) => surface(maze, state.water, chamber) >= top
    :gate(number) => maze.gates.get(number) is some(gate) and match gate.kind {
      :door => surface(maze, state.water, gate.first) >= top
        and surface(maze, state.water, gate.second) >= top
      :hatch => surface(maze, state.water, gate.first) > gate.sill
        and surface(maze, state.water, gate.second) >= top - row_height
    }
    :wall | :slope(_) | :exit => false
  }
}

// The ball goes one square to a passable one, never across a corner. It only goes up from a wet
// square, and only goes down from one dry square to another.
pub spec fn is_fair_step(maze: Maze, state: State, from: Spot, to: Spot) -> Bool {
  (to.row - from.row).abs() + (to.column - from.column).abs() == 1
    and is_passable(maze, state.is_open, to)
    and (to.row >= from.row or is_wet(maze, state, from))
    and (to.row <= from.row or not (is_wet(maze, state, from) or is_wet(maze, state, to)))
}

pub spec fn is_fair_path(maze: Maze, state: State, path: [Spot]) -> Bool {
  path.first() == state.ball
    and every at in 1..path.size { is_fair_step(maze, state, path[at - 1], path[at]) }
}

// If there's a slope in that square, the side on which it's higher.
spec fn high_side(maze: Maze, row: Int, column: Int) -> Side? {
  if maze.tiles.get(row) is some(tiles) and tiles.get(column) is some(:slope(side)) {
    side
  } else {
    none
  }
}

spec fn is_offset(from: Spot, to: Spot, rows: Int, columns: Int) -> Bool {
  to.row == from.row + rows and to.column == from.column + columns
}

// A rising ball goes straight up, or else to the high side of the slope above it. It doesn't go on
// under a slope that would send it back.
spec fn rises_to(maze: Maze, from: Spot, to: Spot) -> Bool {
  next_slope = high_side(maze, to.row - 1, to.column)
  match high_side(maze, from.row - 1, from.column) {
    none => is_offset(from, to, -1, 0)
    some(:left) => is_offset(from, to, 0, -1) and next_slope is not some(:right)
    some(:right) => is_offset(from, to, 0, 1) and next_slope is not some(:left)
  }
}

// A falling ball goes straight down, or else to the low side of the slope below it. It doesn't go
// on over a slope that would send it back.
spec fn falls_to(maze: Maze, from: Spot, to: Spot) -> Bool {
  next_slope = high_side(maze, to.row + 1, to.column)
  match high_side(maze, from.row + 1, from.column) {
    none => is_offset(from, to, 1, 0)
    some(:left) => is_offset(from, to, 0, 1) and next_slope is not some(:right)
    some(:right) => is_offset(from, to, 0, -1) and next_slope is not some(:left)
  }
}

// The ball's rule: until it's out or blocked, it rises if it's wet, and otherwise falls until it
// lands or floats.
spec fn must_go(maze: Maze, state: State, from: Spot, to: Spot) -> Bool {
  maze.tile(from) is not :exit
    and is_passable(maze, state.is_open, to)
    and if is_wet(maze, state, from) {
      rises_to(maze, from, to)
    } else {
      falls_to(maze, from, to) and not is_wet(maze, state, to)
    }
}

pub spec fn is_at_rest(maze: Maze, state: State, spot: Spot) -> Bool {
  every to: Spot { not must_go(maze, state, spot, to) }
}

spec fn follows_rule(maze: Maze, state: State, path: [Spot]) -> Bool {
  path.first() == state.ball
    and every at in 1..path.size { must_go(maze, state, path[at - 1], path[at]) }
}

// The path begins at the ball, and goes by that rule for as long as it applies.
pub spec fn is_whole_path(maze: Maze, state: State, path: [Spot]) -> Bool {
  follows_rule(maze, state, path) and is_at_rest(maze, state, path[path.size - 1])
}

pub proof fn has_one_path(maze: Maze, state: State, one: [Spot], other: [Spot]) {
  require is_whole_path(maze, state, one), is_whole_path(maze, state, other)
  claim one == other

  spec common = min(one.size, other.size)
  agree_up_to(maze, state, one, other, common - 1)
}

// A ball at rest isn't under water with nothing above it, or in the air with nothing below it.
pub proof fn never_hangs(maze: Maze, state: State, spot: Spot, beside: Spot) {
  require is_at_rest(maze, state, spot), maze.tile(spot) is not :exit
  require beside.column == spot.column, is_passable(maze, state.is_open, beside)
  claim if beside.row == spot.row - 1 { not is_wet(maze, state, spot) }
  claim if beside.row == spot.row + 1 { is_wet(maze, state, spot) or is_wet(maze, state, beside) }
}

// Returns each square that the ball visits, from where it is to where it comes to rest. A falling
// ball stops on top of any water, so it never has to rise again.
pub fn trace_path(maze: Maze, state: State) -> List<Spot> {
  claim is_fair_path(maze, state, result)
  claim is_whole_path(maze, state, result)
  claim terminates

  var path: List<Spot> = [state.ball]
  drift(maze, state, :up, edit path)
  drift(maze, state, :down, edit path)
  path
}

fn drift(maze: Maze, state: State, direction: Direction, edit path: List<Spot>) {
  proved require follows_rule(maze, state, path)
  claim follows_rule(maze, state, path)
  claim if is_wet(maze, state, path[path.size - 1]) == (direction is :up) {
    is_at_rest(maze, state, path[path.size - 1])
  }

  // A falling ball stays dry.
  claim direction is :up
    or path.last() == (old path).last()
    or not is_wet(maze, state, path[path.size - 1])

  var spot = path[path.size - 1]
  while step(maze, state, spot, direction) is some(next) {
    invariant path.last() == spot
    decreases (rows_ahead(maze, spot, direction), columns_ahead(maze, spot, direction))

    path.push(next)
    spot = next
  }
}

// Where the ball goes next, if it's being pushed in that direction and isn't blocked.
fn step(maze: Maze, state: State, from: Spot, direction: Direction) -> Spot? {
  claim every to: Spot {
    (result == to)
      == (must_go(maze, state, from, to) and is_wet(maze, state, from) == (direction is :up))
  }

  if maze.tile(from) is :exit or is_submerged(maze, state, from) != (direction is :up) {
    return none
  }

  sideways = deflection(maze, from, direction)
  to = if sideways == 0 { from.shifted(direction.rows, 0) } else { from.shifted(0, sideways) }

  // Where two slopes face each other, the ball stops in the notch.
  if sideways != 0 and deflection(maze, to, direction) == -sideways { return none }
  if direction is :down and is_submerged(maze, state, to) { return none }
  match maze.tile(to) {
    :room(_) | :exit => to
    :gate(number) if state.is_open[number] => to
    else => none
  }
}

// A slope sends a rising ball toward its high side, and a falling ball toward its low side.
fn deflection(maze: Maze, spot: Spot, direction: Direction) -> Int {
  match maze.tile(spot.shifted(direction.rows, 0)) {
    :slope(:right) => -direction.rows
    :slope(:left) => direction.rows
    else => 0
  }
}

pub fn is_submerged(maze: Maze, state: State, spot: Spot) -> Bool {
  claim result == is_wet(maze, state, spot)

  match maze.tile(spot) {
    :room(chamber) => water.level(maze, state.water, chamber) >= maze.ceiling_of(spot)
    :gate(number) => {
      gate = maze.gates[number]
      first = water.level(maze, state.water, gate.first)
      second = water.level(maze, state.water, gate.second)
      match gate.kind {
        :door => min(first, second) >= maze.ceiling_of(spot)
        :hatch => first > gate.sill and second >= maze.floor_of(spot)
      }
    }
    :wall | :slope(_) | :exit => false
  }
}
