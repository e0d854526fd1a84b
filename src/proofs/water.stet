// Terms and lemmas that only the proofs inside water.stet need.
part of water

proof fn reaches_itself(maze: Maze, is_open: [Bool], water: [Int], from: Int) {
  claim can_reach(maze, is_open, water, from, from)

  prove is_route(maze, is_open, water, Route { chambers: [from] }, from, from)
}

proof fn reaches_further(
  maze: Maze,
  is_open: [Bool],
  water: [Int],
  from: Int,
  near: Int,
  far: Int,
) {
  require can_reach(maze, is_open, water, from, near)
  require can_cross(maze, is_open, water, from, near, far)
  claim can_reach(maze, is_open, water, from, far)

  prove every route: Route {
    if is_route(maze, is_open, water, route, from, near) {
      can_reach(maze, is_open, water, from, far)
    }
  } by {
    prove is_route(maze, is_open, water, Route { chambers: route.chambers + [far] }, from, far)
  }
}

spec fn has_gate_below(maze: Maze, is_open: [Bool], chamber: Int, height: Int) -> Bool {
  any number, gate in maze.gates {
    is_open.get(number) == true
      and (gate.first == chamber or gate.second == chamber)
      and gate.sill < height
  }
}

proof fn route_has_open_ends(maze: Maze, is_open: [Bool], water: [Int], from: Int, to: Int) {
  require from != to, can_reach(maze, is_open, water, from, to)
  claim has_gate_below(maze, is_open, from, surface(maze, water, from))
    and has_gate_below(maze, is_open, to, surface(maze, water, from))
}

spec fn are_reachable(
  maze: Maze,
  is_open: [Bool],
  water: [Int],
  from: Int,
  reached: [Bool],
) -> Bool {
  every to in 0..reached.size {
    if reached[to] { can_reach(maze, is_open, water, from, to) }
  }
}

// If the gate lets the top bucket of `from` out of a chamber that's been reached, then the chamber
// beyond it has been reached too.
spec fn is_followed(
  maze: Maze,
  is_open: [Bool],
  water: [Int],
  from: Int,
  reached: [Bool],
  number: Int,
) -> Bool {
  gate = maze.gates.get(number) else return true
  if is_open.get(number) != true or surface(maze, water, from) <= gate.sill { return true }
  leads_on(maze, water, reached, gate.first, gate.second, gate.sill)
    and leads_on(maze, water, reached, gate.second, gate.first, gate.sill)
}

spec fn leads_on(
  maze: Maze,
  water: [Int],
  reached: [Bool],
  near: Int,
  far: Int,
  sill: Int,
) -> Bool {
  reached.get(near) != true
    or reached.get(far) == true
    or surface(maze, water, near) < sill and can_take_bucket(maze, water, near)
}

// Once every gate has been followed, no route leads out of the chambers that have been reached.
proof fn nothing_is_missed(maze: Maze, is_open: [Bool], water: [Int], from: Int, reached: [Bool]) {
  require reached.get(from) == true
  require every number in 0..maze.gates.size {
    is_followed(maze, is_open, water, from, reached, number)
  }

  claim every to in 0..reached.size {
    if can_reach(maze, is_open, water, from, to) { reached[to] }
  }

  prove every to in 0..reached.size {
    every route: Route {
      if is_route(maze, is_open, water, route, from, to) { reached[to] }
    }
  } by {
    stays_reached(maze, is_open, water, from, reached, route.chambers)
  }
}

proof fn stays_reached(
  maze: Maze,
  is_open: [Bool],
  water: [Int],
  from: Int,
  reached: [Bool],
  chambers: [Int],
) {
  require chambers.size >= 1, reached.get(chambers[0]) == true
  require every at in 1..chambers.size {
    can_cross(maze, is_open, water, from, chambers[at - 1], chambers[at])
  }

  require every number in 0..maze.gates.size {
    is_followed(maze, is_open, water, from, reached, number)
  }

  claim reached.get(chambers[chambers.size - 1]) == true

  spec last = chambers.size - 1
  if last > 0 {
    stays_reached(maze, is_open, water, from, reached, chambers[..last])
  }
}

// The heights of all the buckets, added up. Each flow lowers it, which is why settling ends.
spec fn energy(chambers: [Chamber], water: [Int]) -> Int {
  range_list(0, water.size).sum(at => chamber_energy(chambers, water, at))
}

spec fn chamber_energy(chambers: [Chamber], water: [Int], at: Int) -> Int {
  claim result >= 0

  if chambers.get(at) is some(chamber)
      and water.get(at) is some(buckets)
      and 0 <= buckets < chamber.levels.size {
    chamber.levels[..buckets + 1].sum()
  } else {
    0
  }
}

proof fn energy_changes(chambers: [Chamber], before: [Int], after: [Int], at: Int) {
  require 0 <= at < before.size == after.size
  require every other in 0..before.size { other == at or before[other] == after[other] }
  claim energy(chambers, after) - energy(chambers, before)
    == chamber_energy(chambers, after, at) - chamber_energy(chambers, before, at)

  sum_differs_at(
    range_list(0, before.size),
    at,
    each => chamber_energy(chambers, before, each),
    each => chamber_energy(chambers, after, each),
  )
}

proof fn energy_falls(maze: Maze, is_open: [Bool], water: [Int], from: Int, to: Int) {
  require fits(maze.chambers, water), can_run(maze, is_open, water, from, to)
  claim energy(maze.chambers, with_bucket_moved(water, from, to)) < energy(maze.chambers, water)

  spec lifted = water.with_item_at(from, water[from] - 1)
  energy_changes(maze.chambers, water, lifted, from)
  energy_changes(maze.chambers, lifted, with_bucket_moved(water, from, to), to)
}

// Only one flow is the next, so that's the one that `settled` makes.
proof fn settles_by(maze: Maze, is_open: [Bool], water: [Int], from: Int, to: Int) {
  require fits(maze.chambers, water)
  require runs_first(maze, is_open, water, from), is_lowest(maze, is_open, water, from, to)
  claim settled(maze, is_open, water) == settled(maze, is_open, with_bucket_moved(water, from, to))

  spec chambers = range_list(0, water.size)
  prove chambers[from] == from and chambers[to] == to
  prove chambers.find_where(one => runs_first(maze, is_open, water, one)) == from
  prove chambers.find_where(one => is_lowest(maze, is_open, water, from, one)) == to
}

proof fn flow_never_climbs(
  maze: Maze,
  is_open: [Bool],
  water: [Int],
  from: Int,
  to: Int,
  height: Int,
) {
  require fits(maze.chambers, water), can_run(maze, is_open, water, from, to)
  claim 0
    <= buckets_above(maze, with_bucket_moved(water, from, to), height)
    <= buckets_above(maze, water, height)

  spec lifted = water.with_item_at(from, water[from] - 1)
  one_more_bucket(maze, lifted, water, from, height)
  one_more_bucket(maze, lifted, with_bucket_moved(water, from, to), to, height)
}

proof fn surface_is_counted(maze: Maze, water: [Int], at: Int, height: Int) {
  require fits(maze.chambers, water), 0 <= at < water.size, water[at] > 0
  claim surface(maze, water, at) <= height or buckets_above(maze, water, height) > 0

  one_more_bucket(maze, water.with_item_at(at, water[at] - 1), water, at, height)
}

proof fn one_more_bucket(maze: Maze, less: [Int], more: [Int], at: Int, height: Int) {
  require fits(maze.chambers, less), fits(maze.chambers, more), 0 <= at < less.size
  require every other in 0..less.size {
    more[other] == less[other] + if other == at { 1 } else { 0 }
  }

  claim buckets_above(maze, less, height) >= 0
  claim buckets_above(maze, more, height)
    == buckets_above(maze, less, height) + if surface(maze, more, at) > height { 1 } else { 0 }

  sum_differs_at(
    range_list(0, less.size),
    at,
    one => buckets_above_in(maze.chambers, less, height, one),
    one => buckets_above_in(maze.chambers, more, height, one),
  )
}
