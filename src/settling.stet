// The water's rule, stated for claims. None of this runs: water.stet is proved to follow it.
part of water

// Every chamber has an amount of water that it can hold.
pub spec fn fits(chambers: [Chamber], water: [Int]) -> Bool {
  water.size == chambers.size
    and every at in 0..water.size { 0 <= water[at] < chambers[at].levels.size }
}

// How high the water stands in a chamber.
pub spec fn surface(maze: Maze, water: [Int], chamber: Int) -> Int {
  if maze.chambers.get(chamber) is some(found) and water.get(chamber) is some(buckets) {
    found.levels.get(buckets) else 0
  } else {
    0
  }
}

// How high it would stand with one more bucket.
spec fn landing(maze: Maze, water: [Int], chamber: Int) -> Int {
  if maze.chambers.get(chamber) is some(found) and water.get(chamber) is some(buckets) {
    found.levels.get(buckets + 1) else 0
  } else {
    0
  }
}

pub spec fn can_take_bucket(maze: Maze, water: [Int], chamber: Int) -> Bool {
  maze.chambers.get(chamber) is some(found)
    and water.get(chamber) is some(buckets)
    and buckets + 1 < found.levels.size
}

// All of the chamber's gates are closed.
pub spec fn is_sealed(maze: Maze, is_open: [Bool], chamber: Int) -> Bool {
  every number, gate in maze.gates {
    if gate.first == chamber or gate.second == chamber { is_open.get(number) != true }
  }
}

// The top bucket of `from`, having got as far as `near`, can go on to `far`. That takes an open
// gate that's lower than where it began, and `near` has to be filled up to that gate.
spec fn can_cross(
  maze: Maze,
  is_open: [Bool],
  water: [Int],
  from: Int,
  near: Int,
  far: Int,
) -> Bool {
  any number, gate in maze.gates {
    is_open.get(number) == true
      and (gate.first == near and gate.second == far or gate.second == near and gate.first == far)
      and gate.sill < surface(maze, water, from)
      and (surface(maze, water, near) >= gate.sill or not can_take_bucket(maze, water, near))
  }
}

spec data Route { chambers: List<Int> }

// The top bucket of `from` can go through the route's chambers in turn, and the last is `to`.
spec fn is_route(
  maze: Maze,
  is_open: [Bool],
  water: [Int],
  route: Route,
  from: Int,
  to: Int,
) -> Bool {
  route.chambers.first() == from
    and route.chambers.last() == to
    and every at in 1..route.chambers.size {
      can_cross(maze, is_open, water, from, route.chambers[at - 1], route.chambers[at])
    }
}

spec fn can_reach(maze: Maze, is_open: [Bool], water: [Int], from: Int, to: Int) -> Bool {
  opaque

  any route: Route { is_route(maze, is_open, water, route, from, to) }
}

// The top bucket of `from` can get to `to`, by a route of any length, and would end lower there.
spec fn can_run(maze: Maze, is_open: [Bool], water: [Int], from: Int, to: Int) -> Bool {
  from != to
    and 0 <= from < water.size
    and water[from] > 0
    and can_take_bucket(maze, water, to)
    and landing(maze, water, to) < surface(maze, water, from)
    and can_reach(maze, is_open, water, from, to)
}

spec fn can_drain(maze: Maze, is_open: [Bool], water: [Int], from: Int) -> Bool {
  any to in 0..water.size { can_run(maze, is_open, water, from, to) }
}

// No bucket can get lower.
pub spec fn is_settled(maze: Maze, is_open: [Bool], water: [Int]) -> Bool {
  every from in 0..water.size { not can_drain(maze, is_open, water, from) }
}

// No bucket that can get lower is higher than the top one of `from`. The first letter wins a tie.
spec fn runs_first(maze: Maze, is_open: [Bool], water: [Int], from: Int) -> Bool {
  can_drain(maze, is_open, water, from) and every other in 0..water.size {
    if can_drain(maze, is_open, water, other) {
      surface(maze, water, other) <= surface(maze, water, from)
        and (other >= from or surface(maze, water, other) < surface(maze, water, from))
    }
  }
}

// That bucket can get to no place lower than `to`. The first letter wins a tie here too.
spec fn is_lowest(maze: Maze, is_open: [Bool], water: [Int], from: Int, to: Int) -> Bool {
  can_run(maze, is_open, water, from, to) and every other in 0..water.size {
    if can_run(maze, is_open, water, from, other) {
      landing(maze, water, other) >= landing(maze, water, to)
        and (other >= to or landing(maze, water, other) > landing(maze, water, to))
    }
  }
}

spec fn with_bucket_moved(water: [Int], from: Int, to: Int) -> [Int] {
  if not (0 <= from < water.size and 0 <= to < water.size) { return water }
  lifted = water.with_item_at(from, water[from] - 1)
  lifted.with_item_at(to, lifted[to] + 1)
}

// The one rule: while any bucket can get lower through open gates, the highest such bucket runs to
// the lowest place that it can reach.
pub spec fn settled(maze: Maze, is_open: [Bool], water: [Int]) -> [Int] {
  opaque

  decreases energy(maze.chambers, water)

  if not fits(maze.chambers, water) { return water }
  chambers = range_list(0, water.size)
  from = chambers.find_where(one => runs_first(maze, is_open, water, one)) else return water
  to = chambers.find_where(one => is_lowest(maze, is_open, water, from, one)) else return water
  proof energy_falls(maze, is_open, water, from, to)
  settled(maze, is_open, with_bucket_moved(water, from, to))
}

// What being settled means at a single gate: if water stands above its sill on one side, a bucket
// of it would end no lower on the other.
pub proof fn is_level_at_each_gate(
  maze: Maze,
  is_open: [Bool],
  water: [Int],
  number: Int,
  from: Int,
  to: Int,
) {
  require fits(maze.chambers, water), is_settled(maze, is_open, water)
  require 0 <= number < maze.gates.size, is_open.get(number) == true

  spec gate = maze.gates[number]

  require gate.first == from and gate.second == to or gate.second == from and gate.first == to
  require from != to, water.get(from) is some(buckets) and buckets > 0
  require surface(maze, water, from) > gate.sill, can_take_bucket(maze, water, to)

  claim landing(maze, water, to) >= surface(maze, water, from)

  reaches_itself(maze, is_open, water, from)
  reaches_further(maze, is_open, water, from, from, to)
}

// How many of a chamber's buckets come above the height.
spec fn buckets_above_in(chambers: [Chamber], water: [Int], height: Int, at: Int) -> Int {
  claim result >= 0

  if chambers.get(at) is some(chamber)
      and water.get(at) is some(buckets)
      and 0 <= buckets < chamber.levels.size {
    chamber.levels[1..buckets + 1].count(top => top > height)
  } else {
    0
  }
}

spec fn buckets_above(maze: Maze, water: [Int], height: Int) -> Int {
  range_list(0, water.size).sum(at => buckets_above_in(maze.chambers, water, height, at))
}

// Water never climbs: whatever the height, settling leaves no more water above it than there was.
pub proof fn never_climbs(maze: Maze, is_open: [Bool], water: [Int], height: Int) {
  require fits(maze.chambers, water)
  claim buckets_above(maze, settled(maze, is_open, water), height)
    <= buckets_above(maze, water, height)
  decreases energy(maze.chambers, water)

  spec chambers = range_list(0, water.size)
  if chambers.find_where(one => runs_first(maze, is_open, water, one)) is some(from)
      and chambers.find_where(one => is_lowest(maze, is_open, water, from, one)) is some(to) {
    energy_falls(maze, is_open, water, from, to)
    flow_never_climbs(maze, is_open, water, from, to, height)
    never_climbs(maze, is_open, with_bucket_moved(water, from, to), height)
  }
}

// There are no siphons. If no water is above the height, none gets into or out of a chamber whose
// open gates are all at least that high.
pub proof fn never_siphons(maze: Maze, is_open: [Bool], water: [Int], height: Int, chamber: Int) {
  require fits(maze.chambers, water), buckets_above(maze, water, height) == 0
  require every number, gate in maze.gates {
    if is_open.get(number) == true and (gate.first == chamber or gate.second == chamber) {
      gate.sill >= height
    }
  }

  claim settled(maze, is_open, water).get(chamber) == water.get(chamber)
  decreases energy(maze.chambers, water)

  spec chambers = range_list(0, water.size)
  if chambers.find_where(one => runs_first(maze, is_open, water, one)) is some(from)
      and chambers.find_where(one => is_lowest(maze, is_open, water, from, one)) is some(to) {
    energy_falls(maze, is_open, water, from, to)
    flow_never_climbs(maze, is_open, water, from, to, height)
    surface_is_counted(maze, water, from, height)
    route_has_open_ends(maze, is_open, water, from, to)
    never_siphons(maze, is_open, with_bucket_moved(water, from, to), height, chamber)
  }
}

// A pump moves a bucket at a time, and the water settles after each. It stops when its source is
// dry, when its target is full, when a bucket runs straight back, or after `limit` buckets.
pub spec fn pumped(maze: Maze, is_open: [Bool], pump: Pump, water: [Int], limit: Int) -> [Int] {
  opaque

  decreases max(limit, 0)

  if limit <= 0 or not can_pump(maze, pump, water) { return water }
  next = settled(maze, is_open, with_bucket_moved(water, pump.from, pump.to))
  if next == water { water } else { pumped(maze, is_open, pump, next, limit - 1) }
}

pub spec fn can_pump(maze: Maze, pump: Pump, water: [Int]) -> Bool {
  water.get(pump.from) is some(buckets) and buckets > 0 and can_take_bucket(maze, water, pump.to)
}
