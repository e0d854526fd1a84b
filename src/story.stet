// Puts what happened into words.
import ./ball { State }
import ./maze { Maze, Spot, chamber_name, gate_name }
import ./moves { Action, Refusal }

// What the action did, and which chambers gained and lost water.
pub fn tell_water(action: Action, before: State, after: State) -> Text {
  opening = match action {
    :open(gate) => "Gate {gate_name(gate)} opens."
    :close(gate) => "Gate {gate_name(gate)} closes."
    :pump(_) => "The pump runs."
  }

  var changes = List<Text>()
  for chamber, buckets in after.water {
    gain = buckets - before.water[chamber]
    verb = if gain > 0 { "gains" } else { "loses" }
    if gain != 0 { changes.push("{chamber_name(chamber)} {verb} {gain.abs()}") }
  }

  if changes.is_empty() { "{opening} No water moves." } else { "{opening} {in_series(changes)}." }
}

// `path` ends where the ball is.
pub fn tell_ball(maze: Maze, state: State, path: [Spot]) -> Text {
  rise = path[0].row - state.ball.row
  shift = state.ball.column - path[0].column
  var events = List<Text>()
  if rise > 0 { events.push("rises {rise}") }
  if rise < 0 { events.push("falls {-rise}") }
  if shift > 0 { events.push("rolls {shift} right") }
  if shift < 0 { events.push("rolls {-shift} left") }

  place = resting_place(maze, state)
  if events.is_empty() {
    "The ball doesn't move. It's {place}."
  } else {
    "The ball {in_series(events)}. It's {place}."
  }
}

fn resting_place(maze: Maze, state: State) -> Text {
  match maze.tile(state.ball) {
    :exit => "out"
    :gate(gate) => "in gate {gate_name(gate)}"
    :room(chamber) if ball.is_submerged(maze, state, state.ball) =>
      "under water in {chamber_name(chamber)}"
    :room(chamber) if ball.is_submerged(maze, state, state.ball.shifted(1, 0)) =>
      "afloat in {chamber_name(chamber)}"
    :room(chamber) => "aground in {chamber_name(chamber)}"
    :wall | :slope(_) => panic("the ball is never inside anything solid")
  }
}

pub fn tell_refusal(refusal: Refusal) -> Text {
  match refusal {
    :no_such_gate => "This maze has no such gate."
    :no_such_pump => "This maze has no such pump. Each pump only runs one way."
    :already_open => "That gate is already open."
    :already_closed => "That gate is already closed."
    :ball_in_gate => "The ball is in the way."
    :source_dry(chamber) => "There's no water in {chamber_name(chamber)} to pump."
    :target_full(chamber) => "{chamber_name(chamber)} is full."
    :runs_back => "The water would run straight back through the open gates."
  }
}

pub fn tell_score(move_count: Size, par: Int) -> Text {
  moves = move_count.with_noun("move", "moves")
  if move_count == par {
    "{moves}, right on par"
  } else {
    "{moves}, {(move_count - par).with_commas()} over par"
  }
}

// Joins one or more items, as in "a, b and c".
fn in_series(items: [Text]) -> Text {
  last = items[items.size - 1]
  if items.size == 1 { last } else { "{items[..items.size - 1].join(", ")} and {last}" }
}
