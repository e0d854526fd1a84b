// Terms and lemmas that only the proofs inside water.stet need.
part of water

spec fn is_downhill(maze: Maze, is_open: [Bool], water: [Int], from: Int, to: Int) -> Bool {
  would_run(maze, water, from, to, -1)
    and not is_sealed(maze, is_open, from)
    and not is_sealed(maze, is_open, to)
}

// If the gate lets water out of `from`, the chamber beyond it has been reached.
spec fn is_followed(
  maze: Maze,
  is_open: [Bool],
  water: [Int],
  from: Int,
  reached: [Bool],
  number: Int,
) -> Bool {
  if maze.gates.get(number) is some(gate)
      and is_open.get(number) == true
      and maze.chambers.get(from)?.levels.get(water.get(from) else 0) is some(height)
      and height > gate.sill {
    (gate.first != from or reached.get(gate.second) != false)
      and (gate.second != from or reached.get(gate.first) != false)
  } else {
    true
  }
}

// The heights of all the buckets, added up. Each flow lowers it, which is why settling ends.
spec fn energy(chambers: [Chamber], water: [Int]) -> Int {
  range_list(0, water.size).sum(at => chamber_energy(chambers, water, at))
}

spec fn chamber_energy(chambers: [Chamber], water: [Int], at: Int) -> Int {
  claim result >= 0

  if chambers.get(at) is some(chamber)
      and water.get(at) is some(buckets)
      and 0 <= buckets < chamber.levels.size {
    chamber.levels[..buckets + 1].sum()
  } else {
    0
  }
}

proof fn energy_changes(chambers: [Chamber], before: [Int], after: [Int], at: Int) {
  require 0 <= at < before.size == after.size
  require every other in 0..before.size { other == at or before[other] == after[other] }
  claim energy(chambers, after) - energy(chambers, before)
    == chamber_energy(chambers, after, at) - chamber_energy(chambers, before, at)

  sum_differs_at(
    range_list(0, before.size),
    at,
    each => chamber_energy(chambers, before, each),
    each => chamber_energy(chambers, after, each),
  )
}
