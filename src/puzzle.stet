// A puzzle is a maze and its starting state, once they've passed the check.
import ./ball { Direction, State }
import ./maze { Maze }
import ./maze_file { Sketch }
import ./moves { Action }
import ./search
import ./water

pub type Flaw =
  | ball_not_submerged
  | ball_not_trapped
  | water_not_settled
  | no_escape
  | escapes_without_going(Direction, route: List<Action>)

pub type Puzzle {
  pub readonly maze: Maze,
  pub readonly start: State,
  pub readonly par: Int,
  pub readonly route: List<Action>,
}
  claim moves.is_sound(@maze, @start)

  // The ball begins under water, and can't get anywhere by itself.
  claim ball.is_wet(@maze, @start, @start.ball) and ball.is_at_rest(@maze, @start, @start.ball)

  // It can be solved in par, and in no fewer.
  claim search.takes_exactly(@maze, @start, none, @par)
  claim search.is_escape(@maze, @start, none, @route) and @route.size == @par

  // Every way out takes both a rise and a fall.
  claim search.is_trapped(@maze, @start, Direction.up)
  claim search.is_trapped(@maze, @start, Direction.down)

pub spec fn is_fair_start(maze: Maze, start: State) -> Bool {
  moves.is_sound(maze, start)
    and ball.is_wet(maze, start, start.ball)
    and ball.is_at_rest(maze, start, start.ball)
}

pub fn starting_state(sketch: Sketch) -> State {
  claim if succeeds { is_fair_start(sketch.maze, result) }
  claim if succeeds {
    result.ball == sketch.ball and result.water == sketch.water and result.is_open == sketch.is_open
  }

  // Water is only refused if it would run, which it never does with every gate closed.
  claim if fails Flaw.water_not_settled {
    not water.is_settled(sketch.maze, sketch.is_open, sketch.water) and sketch.is_open.has(true)
  }

  maze = sketch.maze
  start = State { ball: sketch.ball, water: sketch.water, is_open: sketch.is_open }
  if maze.tile(start.ball) is not :room(_) or not ball.is_submerged(maze, start, start.ball) {
    fail Flaw.ball_not_submerged
  }

  if ball.trace_path(maze, start).size > 1 { fail Flaw.ball_not_trapped }
  if not water.is_still(maze, start.is_open, start.water) { fail Flaw.water_not_settled }
  start
}

// Works out par, and checks that every way out takes both a rise and a fall.
pub fn solve(maze: Maze, start: State) -> Puzzle {
  proved require is_fair_start(maze, start)
  claim if succeeds { result.maze == maze and result.start == start }

  // A maze is only refused for the first flaw that it really has, and with a shortest route.
  claim if fails flaw {
    match flaw {
      :no_escape => search.is_trapped(maze, start, none)
      :escapes_without_going(direction, route) => search.is_escape(maze, start, direction, route)
        and search.takes_exactly(maze, start, direction, route.size)
        and (direction is :up or search.is_trapped(maze, start, Direction.up))
      else => false
    }
  }

  route = search.shortest_escape(maze, start) else fail Flaw.no_escape
  if search.shortest_escape(maze, start, :up) is some(without_rise) {
    fail Flaw.escapes_without_going(:up, without_rise)
  }

  if search.shortest_escape(maze, start, :down) is some(without_fall) {
    fail Flaw.escapes_without_going(:down, without_fall)
  }

  Puzzle { maze, start, par: route.size, route }
}
