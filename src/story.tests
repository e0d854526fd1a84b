import ./maze { Pump }
import ./picture

fn holding(water: [Int]) -> State {
  State { ball: Spot { row: 0, column: 0 }, water, is_open: [] }
}

test "tells which chambers gained and lost water" {
  pump: Action = :pump(Pump { from: 0, to: 2 })
  expect tell_water(:close(1), holding([4, 0]), holding([4, 0])) == "Gate 2 closes. No water moves."
  expect tell_water(:open(0), holding([4, 0]), holding([1, 3]))
    == "Gate 1 opens. A loses 3 and B gains 3."
  expect tell_water(pump, holding([4, 0, 0, 7]), holding([0, 1, 3, 7]))
    == "The pump runs. A loses 4, B gains 1 and C gains 3."
}

const pool = `
  ###*#
  #A  #
  #   #
  #1###
  #B###
  #####
  `

fn told(buckets: Int, from: (Int, Int), to: (Int, Int)) -> Text {
  ball = Spot { row: to.0, column: to.1 }
  state = State { ball, water: [buckets, 1], is_open: [true] }
  tell_ball(picture.read_maze(pool, ""), state, [Spot { row: from.0, column: from.1 }, ball])
}

test "tells how far the ball went, and where it is" {
  expect told(6, (1, 1), (1, 1)) == "The ball doesn't move. It's under water in A."
  expect told(3, (2, 2), (1, 1)) == "The ball rises 1 and rolls 1 left. It's afloat in A."
  expect told(2, (1, 1), (2, 3)) == "The ball falls 1 and rolls 2 right. It's aground in A."
  expect told(0, (1, 1), (3, 1)) == "The ball falls 2. It's in gate 1."
  expect told(6, (2, 3), (0, 3)) == "The ball rises 2. It's out."
}

expect tell_score(3, 3) == "3 moves, right on par"
expect tell_score(5, 3) == "5 moves, 2 over par"
