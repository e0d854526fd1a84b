// Why the ball comes to rest: each step leaves it fewer rows to cross, or else fewer columns in the
// direction that its slope sends it.
part of ball

spec fn rows_ahead(maze: Maze, spot: Spot, direction: Direction) -> Int {
  max(if direction is :up { spot.row + 1 } else { maze.tiles.size - spot.row }, 0)
}

spec fn columns_ahead(maze: Maze, spot: Spot, direction: Direction) -> Int {
  row = maze.tiles.get(spot.row) else return 0
  slopes = maze.tiles.get(spot.row + direction.rows) else return 0
  :slope(high) = slopes.get(spot.column) else return 0
  is_going_right = (high is :right) == (direction is :up)
  max(if is_going_right { row.size - spot.column } else { spot.column + 1 }, 0)
}
