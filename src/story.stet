// Puts what happened into words.
import ./ball { State }
import ./maze { Maze, Spot, chamber_name, gate_name }
import ./moves { Action, Refusal }

// What the action did, and which chambers gained and lost water.
pub fn tell_water(action: Action, before: State, after: State) -> Text {
  opening = match action {
    :open(gate) => "Gate {gate_name(gate)} opens."
    :close(gate) => "Gate {gate_name(gate)} closes."
    :pump(_) => "The pump runs."
  }

  var changes = List<Text>()
  for chamber, buckets in after.water {
    gain = buckets - before.water[chamber]
    verb = if gain > 0 { "gains" } else { "loses" }
    if gain != 0 { changes.push("{chamber_name(chamber)} {verb} {gain.abs()}") }
  }

  if changes.is_empty() { "{opening} No water moves." } else { "{opening} {in_series(changes)}." }
}

// `path` ends where the ball is.
pub fn tell_ball(maze: Maze, state: State, path: [Spot]) -> Text {
  travel = if path.size == 1 { "doesn't move" } else { legs(path).map(tell_leg).join(", then ") }
  "The ball {travel}. It's {resting_place(maze, state)}."
}

// A stretch of the ball's path in which it doesn't turn back, measured down and to the right.
data Leg { rows: Int, columns: Int }

type Way = up | down | left | right

spec fn squares_going(way: Way, rows: Int, columns: Int) -> Int {
  match way {
    :up => max(-rows, 0)
    :down => max(rows, 0)
    :left => max(-columns, 0)
    :right => max(columns, 0)
  }
}

spec fn squares_along(way: Way, path: [Spot]) -> Int {
  range_list(1, path.size).sum(at => {
    squares_going(way, path[at].row - path[at - 1].row, path[at].column - path[at - 1].column)
  })
}

fn legs(path: [Spot]) -> List<Leg> {
  // A square that the ball went one way is never canceled by one that it went back.
  claim every way: Way {
    result.sum(leg => squares_going(way, leg.rows, leg.columns)) == squares_along(way, path)
  }

  var legs = List<Leg>()
  for at in 1..path.size {
    rows = path[at].row - path[at - 1].row
    columns = path[at].column - path[at - 1].column
    if legs.last() is some(leg) and not leg.is_turned_back_by(rows, columns) {
      legs[legs.size - 1] = Leg { rows: leg.rows + rows, columns: leg.columns + columns }
    } else {
      legs.push(Leg { rows, columns })
    }
  }

  legs
}

fn Leg.is_turned_back_by(self, rows: Int, columns: Int) -> Bool {
  are_opposed(@rows, rows) or are_opposed(@columns, columns)
}

fn are_opposed(a: Int, b: Int) -> Bool { a < 0 < b or b < 0 < a }

fn tell_leg(leg: Leg) -> Text {
  var events = List<Text>()
  if leg.rows < 0 { events.push("rises {-leg.rows}") }
  if leg.rows > 0 { events.push("falls {leg.rows}") }
  if leg.columns > 0 { events.push("rolls {leg.columns} right") }
  if leg.columns < 0 { events.push("rolls {-leg.columns} left") }
  in_series(events)
}

fn resting_place(maze: Maze, state: State) -> Text {
  match maze.tile(state.ball) {
    :exit => "out"
    :gate(gate) => "in gate {gate_name(gate)}"
    :room(chamber) if ball.is_submerged(maze, state, state.ball) =>
      "under water in {chamber_name(chamber)}"
    :room(chamber) if is_afloat(maze, state) => "afloat in {chamber_name(chamber)}"
    :room(chamber) => "aground in {chamber_name(chamber)}"
    :wall | :slope(_) => panic("the ball is never inside anything solid")
  }
}

// A closed hatch holds the ball up, even if there's water on both sides of it.
fn is_afloat(maze: Maze, state: State) -> Bool {
  below = state.ball.shifted(1, 0)
  if maze.tile(below) is :gate(gate) and not state.is_open[gate] { return false }
  ball.is_submerged(maze, state, below)
}

pub fn tell_refusal(refusal: Refusal) -> Text {
  match refusal {
    :no_such_gate => "This maze has no such gate."
    :no_such_pump => "This maze has no such pump. Each pump only runs one way."
    :already_open => "That gate is already open."
    :already_closed => "That gate is already closed."
    :ball_in_gate => "The ball is in the way."
    :source_dry(chamber) => "There's no water in {chamber_name(chamber)} to pump."
    :target_full(chamber) => "{chamber_name(chamber)} is full."
    :runs_back => "The water would run straight back through the open gates."
  }
}

pub fn tell_score(move_count: Size, par: Int) -> Text {
  moves = move_count.with_noun("move", "moves")
  if move_count == par {
    "{moves}, right on par"
  } else {
    "{moves}, {(move_count - par).with_commas()} over par"
  }
}

// Joins one or more items, as in "a, b and c".
fn in_series(items: [Text]) -> Text {
  last = items[items.size - 1]
  if items.size == 1 { last } else { "{items[..items.size - 1].join(", ")} and {last}" }
}
