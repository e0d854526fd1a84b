// Why the search ends. A state can be written as a number of fixed length, in a large enough base,
// so there are only so many.
part of search

spec fn is_possible(maze: Maze, gate_count: Int, state: State) -> Bool {
  moves.is_sound(maze, state) and state.is_open.size == gate_count
}

spec fn are_possible(maze: Maze, gate_count: Int, states: Set<State>) -> Bool {
  every state in states { is_possible(maze, gate_count, state) }
}

spec fn digits_of(state: State) -> [Int] {
  [state.ball.row, state.ball.column]
    + state.water
    + state.is_open.map(is_open => if is_open { 1 } else { 0 })
}

spec fn base_of(maze: Maze) -> Int {
  2
    + maze.tiles.size
    + maze.tiles.sum(row => row.size)
    + maze.chambers.sum(chamber => chamber.levels.size)
}

spec fn are_digits(digits: [Int], base: Int) -> Bool {
  every digit in digits { 0 <= digit < base }
}

spec fn value_of(digits: [Int], base: Int) -> Int {
  last = digits.last() else return 0
  value_of(digits[..digits.size - 1], base) * base + last
}

spec fn power(base: Int, exponent: Int) -> Int {
  if exponent <= 0 { 1 } else { power(base, exponent - 1) * base }
}

spec fn state_bound(maze: Maze, gate_count: Int) -> Int {
  opaque

  power(base_of(maze), 2 + maze.chambers.size + gate_count)
}

proof fn value_is_bounded(digits: [Int], base: Int) {
  require are_digits(digits, base)
  claim 0 <= value_of(digits, base) < power(base, digits.size)

  if digits.size > 0 { value_is_bounded(digits[..digits.size - 1], base) }
}

proof fn value_gives_digits(one: [Int], other: [Int], base: Int) {
  require are_digits(one, base), are_digits(other, base), one.size == other.size
  require value_of(one, base) == value_of(other, base)
  claim one == other

  if one.size > 0 {
    value_gives_digits(one[..one.size - 1], other[..other.size - 1], base)
  }
}

spec fn number_of(maze: Maze, state: State) -> Int {
  opaque

  value_of(digits_of(state), base_of(maze))
}

proof fn has_digits(maze: Maze, gate_count: Int, state: State) {
  require is_possible(maze, gate_count, state)
  claim are_digits(digits_of(state), base_of(maze))
  claim 0 <= number_of(maze, state) < state_bound(maze, gate_count)

  value_is_bounded(digits_of(state), base_of(maze))
}

proof fn number_gives_state(maze: Maze, gate_count: Int, one: State, other: State) {
  require is_possible(maze, gate_count, one), is_possible(maze, gate_count, other)
  claim if number_of(maze, one) == number_of(maze, other) { one == other }

  if number_of(maze, one) == number_of(maze, other) {
    value_gives_digits(digits_of(one), digits_of(other), base_of(maze))
  }
}

proof fn are_few(maze: Maze, gate_count: Int, states: Set<State>) {
  require are_possible(maze, gate_count, states), states.size > 0
  claim states.size <= state_bound(maze, gate_count)

  spec all = states.keys()
  prove every state in all { 0 <= number_of(maze, state) < state_bound(maze, gate_count) } by {
    has_digits(maze, gate_count, state)
  }

  prove every one in all {
    every other in all {
      if number_of(maze, one) == number_of(maze, other) { one == other }
    }
  } by {
    number_gives_state(maze, gate_count, one, other)
  }

  pigeonhole_in_range(all, state => number_of(maze, state), 0, state_bound(maze, gate_count))
}
