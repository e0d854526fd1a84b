import ./samples

const tanks = `
  #######*#
  #A ####C#
  #o #### #
  #1##### #
  # B  2  #
  #########
  `

// A holds 4 buckets, B holds 4 and C holds 5.
fn play(buckets: [Int], actions: [Action]) -> Move {
  sketch = samples.sketch_of(tanks, "A to B, A to C, C to A, B to A")
  state = State { ball: sketch.ball, water: buckets, is_open: [false, false] }
  var last = Move { state, path: [] }
  for action in actions { last = act(sketch.maze, last.state, action) }
  last
}

fn pump(from: Size, to: Size) -> Action { :pump(Pump { from, to }) }

test "opening a gate settles the water, and then moves the ball" {
  move = play([3, 0, 0], [:open(0)])
  expect move.state
    == State { ball: Spot { row: 4, column: 1 }, water: [0, 3, 0], is_open: [true, false] }
  expect move.path.map(spot => spot.row) == [2, 3, 4]
  expect move.goes(:down) and not move.goes(:up)
}

test "a pump runs until its source is dry or its target is full" {
  expect play([4, 0, 0], [pump(0, 2)]).state.water == [0, 0, 4]
  expect play([4, 0, 3], [pump(0, 2)]).state.water == [2, 0, 5]
}

test "a pump keeps running while open gates feed its source or drain its target" {
  expect play([4, 4, 0], [:open(0), pump(0, 2)]).state.water == [0, 4, 4]
  expect play([0, 4, 2], [:open(1), pump(2, 0)]).state.water == [4, 2, 0]
  expect play([4, 0, 2], [:open(1), pump(0, 2)]).state.water == [0, 4, 2]
}

test "a move that can't be made, or would change nothing, is refused" {
  expect play([4, 0, 0], [:open(2)]) fails :no_such_gate
  expect play([4, 0, 0], [pump(1, 2)]) fails :no_such_pump
  expect play([4, 0, 0], [:open(1), :open(1)]) fails :already_open
  expect play([4, 0, 0], [:close(1)]) fails :already_closed
  expect play([4, 0, 0], [pump(2, 0)]) fails :source_dry(2)
  expect play([4, 0, 5], [pump(0, 2)]) fails :target_full(2)
  expect play([0, 2, 0], [:open(0), pump(1, 0)]) fails :runs_back
}

test "a gate can't be closed on the ball" {
  expect play([4, 0, 0], [:open(0)]).state.ball == Spot { row: 3, column: 1 }
  expect play([4, 0, 0], [:open(0), :close(0)]) fails :ball_in_gate
}
