// Terms and lemmas that only the proofs inside ball.stet need.
part of ball

// Why the ball comes to rest: each step leaves it fewer rows to cross, or else fewer columns in the
// direction that its slope sends it.
spec fn rows_ahead(maze: Maze, spot: Spot, direction: Direction) -> Int {
  max(if direction is :up { spot.row + 1 } else { maze.tiles.size - spot.row }, 0)
}

spec fn columns_ahead(maze: Maze, spot: Spot, direction: Direction) -> Int {
  row = maze.tiles.get(spot.row) else return 0
  slopes = maze.tiles.get(spot.row + direction.rows) else return 0
  :slope(high) = slopes.get(spot.column) else return 0
  is_going_right = (high is :right) == (direction is :up)
  max(if is_going_right { row.size - spot.column } else { spot.column + 1 }, 0)
}

proof fn agree_up_to(maze: Maze, state: State, one: [Spot], other: [Spot], last: Int) {
  require follows_rule(maze, state, one), follows_rule(maze, state, other)
  require 0 <= last < min(one.size, other.size)
  claim every at in 0..=last { one[at] == other[at] }

  if last > 0 { agree_up_to(maze, state, one, other, last - 1) }
}
