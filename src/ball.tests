import ./picture

// Spells the ball's path with ^, v, < and >.
fn route(text: Str, buckets: [Int], is_open: [Bool] = []) -> Text {
  layout = picture.read_layout(text)
  state = State { ball: layout.ball, water: buckets, is_open }
  path = trace_path(layout.maze, state)
  var arrows = ""
  for at in 1..path.size {
    arrows.add(match (path[at].row - path[at - 1].row, path[at].column - path[at - 1].column) {
      (-1, 0) => "^"
      (1, 0) => "v"
      (0, -1) => "<"
      (0, 1) => ">"
      else => "?"
    })
  }

  arrows
}

// Every picture needs a way out. One in a corner is out of the ball's reach.
const leaning_right = `
  *######
  ###/ A#
  ##/   #
  # o   #
  ##\   #
  ###\  #
  #######
  `

const leaning_left = `
  *######
  #A \###
  #   \##
  #   o #
  #   /##
  #  /###
  #######
  `

test "a submerged ball climbs a slanted ceiling" {
  expect route(leaning_right, [15]) == ">^>^"
  expect route(leaning_left, [15]) == "<^<^"
}

test "a dry ball rolls down a slanted floor" {
  expect route(leaning_right, [0]) == ">v>v"
  expect route(leaning_left, [0]) == "<v<v"
}

test "the ball floats on the highest full row, and a part of a row doesn't lift it" {
  expect route(leaning_right, [each(10..=12)]) == ">^"
  expect route(leaning_right, [each(5..=9)]) == ">"
  expect route(leaning_right, [each(2..=4)]) == ">v>"
}

const notches = `
  *######
  #///\\#
  #o   A#
  #\\\\/#
  #######
  `

test "the ball follows a row of slopes, and stops where they face each other" {
  expect route(notches, [5]) == ">>"
  expect route(notches, [0]) == ">>>"
}

const gated = `
  #####*#
  #####C#
  #####2#
  #////B#
  #oA1  #
  #######
  `

test "the ball waits at a closed gate, and goes through an open one" {
  expect route(gated, [2, 3, 1], [false, true]) == ">"
  expect route(gated, [2, 3, 1], [true, false]) == ">>>>^"
  expect route(gated, [2, 3, 1], [true, true]) == ">>>>^^^^"
}

test "the ball floats in a hatch that has no water above it" {
  expect route(gated, [2, 3, 0], [true, true]) == ">>>>^^"
}
