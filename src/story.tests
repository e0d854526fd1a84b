import ./maze { Pump }
import ./picture
import ./tour

fn holding(water: [Int]) -> State {
  State { ball: Spot { row: 0, column: 0 }, water, is_open: [] }
}

test "tells which chambers gained and lost water" {
  pump: Action = :pump(Pump { from: 0, to: 2 })
  expect tell_water(:close(1), holding([4, 0]), holding([4, 0])) == "Gate 2 closes. No water moves."
  expect tell_water(:open(0), holding([4, 0]), holding([1, 3]))
    == "Gate 1 opens. A loses 3 and B gains 3."
  expect tell_water(pump, holding([4, 0, 0, 7]), holding([0, 1, 3, 7]))
    == "The pump runs. A loses 4, B gains 1 and C gains 3."
}

const pool = `
  ###*#
  #Ao #
  #   #
  #1###
  #B###
  #####
  `

// `arrows` spells the ball's path with ^, v, < and >.
fn told(buckets: Int, from: (Int, Int), arrows: Str) -> Text {
  var path: List<Spot> = [Spot { row: from.0, column: from.1 }]
  for arrow in arrows.bytes {
    last = path[path.size - 1]
    path.push(match arrow {
      '^' => last.shifted(-1, 0)
      'v' => last.shifted(1, 0)
      '<' => last.shifted(0, -1)
      else => last.shifted(0, 1)
    })
  }

  state = State { ball: path[path.size - 1], water: [buckets, 1], is_open: [true] }
  tell_ball(picture.read_layout(pool).maze, state, path)
}

test "tells how far the ball went, and where it is" {
  expect told(6, (1, 1), "") == "The ball doesn't move. It's under water in A."
  expect told(3, (2, 2), "<^") == "The ball rises 1 and rolls 1 left. It's afloat in A."
  expect told(2, (1, 1), ">v>") == "The ball falls 1 and rolls 2 right. It's aground in A."
  expect told(0, (1, 1), "vv") == "The ball falls 2. It's in gate 1."
  expect told(6, (2, 3), "^^") == "The ball rises 2. It's out."
}

test "a path that turns back is told a leg at a time" {
  expect told(0, (1, 1), ">>v<<")
    == "The ball falls 1 and rolls 2 right, then rolls 2 left. It's aground in A."
  expect told(0, (2, 1), "^>>v")
    == "The ball rises 1 and rolls 2 right, then falls 1. It's aground in A."
  expect told(0, (1, 1), ">v<v")
    == "The ball falls 1 and rolls 1 right, then falls 1 and rolls 1 left. It's in gate 1."
}

// Reads the sentence back, as the squares that the ball went up, down, left and right.
fn squares_told(sentence: Str) -> List<Int> {
  words = sentence.words().map(word => "{word.trim_chars(ascii_set(".,"))}")
  var squares = List.filled(4, 0)
  for at, word in words {
    count = word.to_int() else continue
    match [words[at - 1][..], words[at + 1][..]] {
      ["rises", _] => squares[0] += count
      ["falls", _] => squares[1] += count
      ["rolls", "left"] => squares[2] += count
      ["rolls", "right"] => squares[3] += count
      else => panic("a number that isn't a distance")
    }
  }

  squares
}

test "after any move, the sentence tells every square of the ball's path" {
  set_time_limit(120s)
  tour.for_every_turn(turn => {
    path = turn.move.path
    steps = List.filled_by(path.size - 1, at => {
      (path[at + 1].row - path[at].row, path[at + 1].column - path[at].column)
    })

    squares = [(-1, 0), (1, 0), (0, -1), (0, 1)].map(way => steps.count(step => step == way))
    expect squares_told(tell_ball(turn.maze, turn.move.state, path).cut_text(" gate").0) == squares
  })
}

test "a ball that lies on a closed hatch is aground, even with water on both sides of the hatch" {
  maze = picture.read_layout(pool).maze
  state = State { ball: Spot { row: 2, column: 1 }, water: [1, 1], is_open: [false] }
  expect resting_place(maze, state) == "aground in A"
  expect resting_place(maze, State { ..state, is_open: [true] }) == "afloat in A"
}

test "after any move, a ball above the water is aground just if it's on something solid" {
  set_time_limit(120s)
  tour.for_every_turn(turn => {
    state = turn.move.state
    place = resting_place(turn.maze, state)
    is_on_solid = match turn.maze.tile(state.ball.shifted(1, 0)) {
      :wall | :slope(_) => true
      :gate(gate) => not state.is_open[gate]
      :room(_) | :exit => false
    }

    expect not place.starts_with(if is_on_solid { "afloat" } else { "aground" })
  })
}

test "after any move, the sentence ends with the chamber or gate that the ball is in" {
  set_time_limit(120s)
  tour.for_every_turn(turn => {
    state = turn.move.state
    sentence = tell_ball(turn.maze, state, turn.move.path)
    expect match turn.maze.tile(state.ball) {
      :room(chamber) => sentence.ends_with(" in {chamber_name(chamber)}.")
        and sentence.contains("under water") == ball.is_submerged(turn.maze, state, state.ball)
      :gate(gate) => sentence.ends_with("It's in gate {gate + 1}.")
      :exit => sentence.ends_with("It's out.")
      :wall | :slope(_) => false
    }
  })
}

test "after any move, each sentence fits on a line of 80 columns" {
  set_time_limit(120s)
  tour.for_every_turn(turn => {
    expect tell_water(turn.action, turn.before, turn.move.state).size <= 80
    expect tell_ball(turn.maze, turn.move.state, turn.move.path).size <= 80
  })
}

expect tell_score(3, 3) == "3 moves, right on par"
expect tell_score(5, 3) == "5 moves, 2 over par"
