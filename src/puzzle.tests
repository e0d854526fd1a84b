import ./maze { Pump }
import ./samples { dip_picture }

const only_up = `
  #*#
  #A#
  #1#
  #o#
  #B#
  ###
  `

const only_down = `
  ######
  #oA###
  #1####
  #B   #
  #*####
  `

const adrift = `
  #*#
  #A#
  #o#
  ###
  `

fn check(drawn: Str, buckets: [Int], pumps: Str) -> Puzzle {
  sketch = Sketch { ..samples.sketch_of(drawn, pumps), water: buckets }
  solve(sketch.maze, starting_state(sketch))
}

test "a maze that takes a fall and a rise passes" {
  found = check(dip_picture, [2, 0, 1, 6], "D to B")
  expect found.par == 4
  expect found.route == [:open(0), :close(0), :pump(Pump { from: 3, to: 1 }), :open(1)]
}

test "a maze is refused if the ball can get out without a fall, or without a rise" {
  expect check(only_up, [1, 2], "") fails Flaw.escapes_without_going(:down, [:open(0)])
  expect check(only_down, [2, 0], "") fails Flaw.escapes_without_going(:up, [:open(0)])
}

test "a maze is refused if its ball isn't at rest under water, or it has no way out" {
  expect check(dip_picture, [1, 0, 1, 6], "D to B") fails Flaw.ball_not_submerged
  expect check(adrift, [2], "") fails Flaw.ball_not_trapped
  expect check(dip_picture, [2, 0, 1, 6], "") fails Flaw.no_escape
}

fn begin(drawn: Str, buckets: [Int], is_open: [Bool]) -> State {
  starting_state(Sketch { ..samples.sketch_of(drawn), water: buckets, is_open })
}

const locks = `
  ######*#
  #oA#B#C#
  ## # # #
  ## 1 2 #
  ########
  `

test "a gate can begin open between pools that are dry, level or a bucket apart" {
  (left, right) = each((0, 0), (2, 2), (3, 3), (1, 0), (2, 3))
  start = begin(locks, [4, left, right], [false, true])
  expect start.is_open == [false, true] and start.water == [4, left, right]
}

test "a maze is refused if its water would run through a gate that begins open" {
  expect begin(locks, [4, 2, 0], [false, true]) fails Flaw.water_not_settled
  expect begin(locks, [4, 1, 3], [false, true]) fails Flaw.water_not_settled
  expect begin(dip_picture, [2, 0, 1, 6], [false, true]) fails Flaw.water_not_settled
}

test "water that's at rest at each gate alone is refused if it would run through both" {
  is_first_open = each(false, true)
  expect begin(locks, [4, 2, 1], [is_first_open, not is_first_open]).water == [4, 2, 1]
  expect begin(locks, [4, 2, 1], [true, true]) fails Flaw.water_not_settled
}

test "a ball under a hatch that begins open isn't at rest, even if it's dry above" {
  expect begin(only_up, [each(0, 1), 2], [true]) fails Flaw.ball_not_trapped
}

test "a flaw of the ball is reported before water that would run" {
  expect begin(locks, [3, 0, 0], [true, false]) fails Flaw.ball_not_submerged
}
