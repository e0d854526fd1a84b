import ./maze { Pump }

const dip = `
  ######*########
  #oA###C#D     #
  #1####2########
  # B    ########
  #\\\\\ ########
  ###############
  `

const only_up = `
  #*#
  #A#
  #1#
  #o#
  #B#
  ###
  `

const only_down = `
  ######
  #oA###
  #1####
  #B   #
  #*####
  `

const adrift = `
  #*#
  #A#
  #o#
  ###
  `

fn check(picture: Str, water: [Int], pumps: Str, par: Int) -> Puzzle {
  Puzzle(Design { name: "", tip: "", picture, water, pumps, par })
}

test "a maze that takes a fall and a rise passes" {
  found = check(dip, [2, 0, 1, 6], "DB", 4)
  expect found.par == 4
  expect found.route == [:open(0), :close(0), :pump(Pump { from: 3, to: 1 }), :open(1)]
}

test "a maze is refused if the ball can get out without a fall, or without a rise" {
  expect check(only_up, [1, 2], "", 1) fails Flaw.escapes_without_going(:down, [:open(0)])
  expect check(only_down, [2, 0], "", 1) fails Flaw.escapes_without_going(:up, [:open(0)])
}

test "a maze is refused if its water, its ball or its par is wrong" {
  expect check(dip, [each(-1, 3), 0, 1, 6], "DB", 4) fails Flaw.water_does_not_fit
  expect check(dip, [2, 0, 1], "DB", 4) fails Flaw.water_does_not_fit
  expect check(dip, [1, 0, 1, 6], "DB", 4) fails Flaw.ball_not_submerged
  expect check(adrift, [2], "", 1) fails Flaw.ball_not_trapped
  expect check(dip, [2, 0, 1, 6], "", 4) fails Flaw.no_escape
  expect check(dip, [2, 0, 1, 6], "DB", each(3, 5)) fails Flaw.wrong_par(4)
}
