// One move: the player acts, the water settles, and then the ball goes where it will.
import ./ball { Direction, State }
import ./maze { Maze, Pump, Spot }
import ./water

pub type Action = open(gate: Size) | close(gate: Size) | pump(Pump)

pub type Refusal =
  | no_such_gate
  | no_such_pump
  | already_open
  | already_closed
  | ball_in_gate
  | source_dry(chamber: Size)
  | target_full(chamber: Size)
  | runs_back

// `path` begins where the ball was, and ends where it is in `state`.
pub data Move { state: State, path: List<Spot> }

// The water fits and has settled, and the ball isn't inside anything solid.
pub spec fn is_sound(maze: Maze, state: State) -> Bool {
  water.fits(maze.chambers, state.water)
    and water.is_settled(maze, state.is_open, state.water)
    and ball.is_passable(maze, state.is_open, state.ball)
}

// The action names a gate or a pump that exists.
pub spec fn is_on_offer(maze: Maze, state: State, action: Action) -> Bool {
  match action {
    :open(gate) | :close(gate) => gate < state.is_open.size
    :pump(pump) => maze.pumps.has(pump)
  }
}

spec fn gates_after(before: State, action: Action) -> [Bool] {
  match action {
    :open(gate) if gate < before.is_open.size => before.is_open.with_item_at(gate, true)
    :close(gate) if gate < before.is_open.size => before.is_open.with_item_at(gate, false)
    else => before.is_open
  }
}

spec fn water_after(maze: Maze, before: State, action: Action) -> [Int] {
  match action {
    :open(_) | :close(_) => water.settled(maze, gates_after(before, action), before.water)
    :pump(pump) => water.pumped(maze, before.is_open, pump, before.water, before.water.sum())
  }
}

// A closed gate can be opened, and an open one closed unless the ball is in it. A pump can be run
// if that would move any water.
pub spec fn is_legal(maze: Maze, before: State, action: Action) -> Bool {
  match action {
    :open(gate) => before.is_open.get(gate) == false
    :close(gate) => before.is_open.get(gate) == true and maze.tile(before.ball) != :gate(gate)
    :pump(pump) => maze.pumps.has(pump) and water_after(maze, before, action) != before.water
  }
}

// The action is legal, and this is what the rules say comes of it.
pub spec fn is_move(maze: Maze, before: State, action: Action, move: Move) -> Bool {
  opaque

  is_legal(maze, before, action)
    and move.state.is_open == gates_after(before, action)
    and move.state.water == water_after(maze, before, action)
    and ball.is_whole_path(maze, State { ..move.state, ball: before.ball }, move.path)
    and move.path.last() == move.state.ball
}

// The rules leave nothing open, so claims that use `is_move` say all that a move does.
pub proof fn has_one_outcome(maze: Maze, before: State, action: Action, one: Move, other: Move) {
  require is_move(maze, before, action, one), is_move(maze, before, action, other)
  claim one == other

  ball.has_one_path(maze, State { ..one.state, ball: before.ball }, one.path, other.path)
}

pub fn all_actions(maze: Maze, state: State) -> List<Action> {
  claim every action: Action {
    if is_on_offer(maze, state, action) { result.has(action) }
  }

  var actions = List<Action>()
  for gate in 0..state.is_open.size {
    actions.push(:open(gate))
    actions.push(:close(gate))
  }

  actions + maze.pumps.map(pump => Action.pump(pump))
}

pub fn act(maze: Maze, before: State, action: Action) -> Move {
  proved require is_sound(maze, before)
  claim succeeds == is_legal(maze, before, action)
  claim if succeeds { is_move(maze, before, action, result) }

  // No gate moves but the one that's named.
  claim if succeeds {
    result.state.is_open.size == before.is_open.size and every gate in 0..before.is_open.size {
      is_named = action is :open(named) | :close(named) and named == gate
      is_named == (result.state.is_open[gate] != before.is_open[gate])
    }
  }

  claim if succeeds { is_sound(maze, result.state) }
  claim if succeeds { result.state.water.sum() == before.water.sum() }
  claim if succeeds {
    ball.is_fair_path(maze, State { ..result.state, ball: before.ball }, result.path)
      and result.path.last() == result.state.ball
  }

  claim if succeeds { ball.is_at_rest(maze, result.state, result.state.ball) }
  claim if succeeds { ball.is_passable(maze, result.state.is_open, before.ball) }
  claim if succeeds {
    every chamber in 0..before.water.size {
      is_pumped = action is :pump(pump) and (chamber == pump.from or chamber == pump.to)
      is_pumped
        or not water.is_sealed(maze, result.state.is_open, chamber)
        or result.state.water[chamber] == before.water[chamber]
    }
  }

  claim if succeeds { result.state != before }
  claim if succeeds { is_on_offer(maze, before, action) }
  claim terminates

  var state = before
  match action {
    :open(gate) => set_gate(maze, edit state, gate, true)
    :close(gate) => set_gate(maze, edit state, gate, false)
    :pump(pump) => work_pump(maze, edit state, pump)
  }

  path = ball.trace_path(maze, state)
  state.ball = path[path.size - 1]
  Move { state, path }
}

fn set_gate(maze: Maze, edit state: State, gate: Size, is_open: Bool) {
  proved require is_sound(maze, state)

  was_open = state.is_open.get(gate) else fail Refusal.no_such_gate
  if was_open and is_open { fail Refusal.already_open }
  if not was_open and not is_open { fail Refusal.already_closed }
  if maze.tile(state.ball) == :gate(gate) { fail Refusal.ball_in_gate }

  state.is_open[gate] = is_open
  water.settle(maze, state.is_open, edit state.water)
}

fn work_pump(maze: Maze, edit state: State, pump: Pump) {
  proved require is_sound(maze, state)

  if not maze.pumps.has(pump) { fail Refusal.no_such_pump }
  if state.water[pump.from] == 0 { fail Refusal.source_dry(pump.from) }
  if water.is_full(maze, state.water, pump.to) { fail Refusal.target_full(pump.to) }

  before = copy state.water
  water.run_pump(maze, state.is_open, pump, edit state.water)
  if state.water == before { fail Refusal.runs_back }
}

pub fn is_out(maze: Maze, state: State) -> Bool { maze.tile(state.ball) is :exit }

// The ball rose, or fell, at some point in the move.
pub spec fn has_gone(move: Move, direction: Direction) -> Bool {
  any at in 1..move.path.size {
    if direction is :up {
      move.path[at].row < move.path[at - 1].row
    } else {
      move.path[at].row > move.path[at - 1].row
    }
  }
}

pub fn Move.goes(self, direction: Direction) -> Bool {
  claim result == has_gone(self, direction)

  for at in 1..@path.size {
    if (@path[at].row - @path[at - 1].row).sign() == direction.rows { return true }
  }

  false
}
