import ./ball { State }
import ./maze { Maze, Spot }
import ./moves
import ./tour

// What can hold the ball still, and the words in which `rules` says so.
table Stop     | words: Str {
  flat_ceiling | "flat ceilings"
  flat_floor   | "flat floors"
  wall         | "walls"
  closed_gate  | "closed gates"
  notch        | "notch"
  water_below  | "floats"
  water_beside | "beside a full row"
}

// How far sideways a slope sends a ball that's going this many rows down.
fn sideways(maze: Maze, spot: Spot, rows: Int) -> Int {
  match maze.tile(spot.shifted(rows, 0)) {
    :slope(:left) => rows
    :slope(:right) => -rows
    else => 0
  }
}

fn what_stops(maze: Maze, state: State) -> Stop? {
  is_wet = ball.is_submerged(maze, state, state.ball)
  rows = if is_wet { -1 } else { 1 }
  columns = sideways(maze, state.ball, rows)
  next = state.ball.shifted(if columns == 0 { rows } else { 0 }, columns)
  match maze.tile(next) {
    :wall | :slope(_) if columns != 0 => :wall
    :wall => if is_wet { :flat_ceiling } else { :flat_floor }
    :gate(gate) if not state.is_open[gate] => :closed_gate
    _ if not is_wet and ball.is_submerged(maze, state, next) => if columns == 0 {
      :water_below
    } else {
      :water_beside
    }
    _ if columns != 0 and sideways(maze, next, rows) == -columns => :notch
    else => none
  }
}

test "after any move, the ball is out, or held by something that the rules tell of" {
  set_time_limit(120s)
  page = rules.lower_ascii().words().list().join(" ")
  tour.for_every_turn(turn => {
    if moves.is_out(turn.maze, turn.move.state) { return }
    expect what_stops(turn.maze, turn.move.state) is some(stop) and page.contains(stop.words)
  })
}
