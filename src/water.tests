import ./designs
import ./picture
import ./tour
import ./water_model

// Every picture needs a ball and a way out, but the water takes no notice of either.
fn settle_in(text: Str, is_open: [Bool], start: [Int]) -> List<Int> {
  var water = copy start
  settle(picture.read_layout(text).maze, is_open, edit water)
  water
}

const wide_and_narrow = `
  *######
  #Ao #B#
  #   # #
  #   # #
  #   1 #
  #######
  `

test "joined pools find one level, whichever side the water is on" {
  in_a = each(4..=8)
  expect settle_in(wide_and_narrow, [true], [in_a, 8 - in_a]) == [6, 2]
}

test "a closed gate holds water back" {
  expect settle_in(wide_and_narrow, [false], [12, 0]) == [12, 0]
}

test "a bucket stays put if it would end no lower" {
  expect settle_in(wide_and_narrow, [true], [3, 0]) == [3, 0]
  expect settle_in(wide_and_narrow, [true], [2, 1]) == [2, 1]
}

test "water only fits if each chamber has an amount, from none to all that it holds" {
  maze = picture.read_layout(wide_and_narrow).maze
  expect all_water_fits(maze, [each(0, 12), 4])
  expect not all_water_fits(maze, [each(-1, 13), 4])
  expect not all_water_fits(maze, [12])
}

const weirs = `
  *#########
  #Ao#######
  #  #######
  #  1B 2C #
  #  #  #  #
  #  #  #  #
  #######  #
  ##########
  `

test "water spills only down to the sill, and fills one basin before it runs on to a deeper one" {
  expect settle_in(weirs, [true, true], [7, 0, 0]) == [4, 3, 0]
  expect settle_in(weirs, [true, true], [10, 0, 0]) == [4, 4, 2]
}

const u_bend = `
  *######
  #A###C#
  # ### #
  # ### #
  # ### #
  #1###2#
  #Bo   #
  #######
  `

test "water is pushed up through a full chamber, but not through one that has room" {
  expect settle_in(u_bend, [true, true], [4, 5, 0]) == [2, 5, 2]
  expect settle_in(u_bend, [true, true], [4, 3, 0]) == [1, 5, 1]
  expect settle_in(u_bend, [true, true], [4, 0, 0]) == [0, 4, 0]
}

const arch = `
  *######
  #Bo   #
  #1###2#
  #A###C#
  # ### #
  # ### #
  #######
  `

test "water doesn't siphon over an arch" {
  expect settle_in(arch, [true, true], [3, 0, 0]) == [3, 0, 0]
}

const fork = `
  *######
  #Ao   #
  #1###2#
  #B###C#
  # ### #
  ##### #
  #######
  `

test "falling water takes the lowest place, and the first letter in a tie" {
  expect settle_in(fork, [true, true], [1, 0, 0]) == [0, 0, 1]
  expect settle_in(fork, [true, true], [2, 0, 0]) == [0, 1, 1]
}

const two_tanks = `
  *######
  #####C#
  #B### #
  #1###2#
  #Ao   #
  #######
  `

test "the highest water runs first, and the first letter in a tie" {
  expect settle_in(two_tanks, [true, true], [4, 1, 2]) == [5, 1, 1]
  expect settle_in(two_tanks, [true, true], [4, 1, 1]) == [5, 0, 1]
}

test "water settles as the model says, in every maze" (
  amounts: [u8; 5],
  gates: [Bool; 4],
  choice: u8,
) {
  maze = designs.all[Int(choice) % designs.all.size].sketch.maze
  is_open = gates[..maze.gates.size]
  start =
    List.filled_by(maze.chambers.size, at => Int(amounts[at]) % (maze.chambers[at].capacity() + 1))

  var pools = copy start
  settle(maze, is_open, edit pools)
  expect pools == water_model.settle(maze, is_open, start)
  expect is_still(maze, is_open, start) == water_model.is_still(maze, is_open, start)
}

test "after any move, the water is where the model says" {
  set_time_limit(120s)
  tour.for_every_turn(turn => {
    after = turn.move.state
    expect after.water == match turn.action {
      :open(_) | :close(_) => water_model.settle(turn.maze, after.is_open, turn.before.water)
      :pump(pump) => water_model.run_pump(turn.maze, after.is_open, pump, turn.before.water)
    }
  })
}
