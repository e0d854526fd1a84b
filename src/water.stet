// How water moves. `water` gives the buckets in each chamber, and `is_open` the state of each gate.
part settling, proofs/water

import ./maze { Chamber, Gate, Height, Maze, Pump }

data Flow { from: Size, to: Size }

// Runs buckets downhill, one at a time, by the rule in settling.stet.
pub fn settle(maze: Maze, is_open: [Bool], edit water: List<Int>) {
  proved require fits(maze.chambers, water)
  claim water == settled(maze, is_open, old water)
  claim water.sum() == (old water).sum()
  claim fits(maze.chambers, water)
  claim terminates
  claim is_settled(maze, is_open, water)
  claim every chamber in 0..water.size {
    if is_sealed(maze, is_open, chamber) { water[chamber] == (old water)[chamber] }
  }

  while next_flow(maze, is_open, water) is some(flow) {
    invariant settled(maze, is_open, water) == settled(maze, is_open, old water)
    decreases energy(maze.chambers, water)

    proof route_has_open_ends(maze, is_open, water, flow.from, flow.to)
    proof energy_falls(maze, is_open, water, flow.from, flow.to)
    proof settles_by(maze, is_open, water, flow.from, flow.to)
    water[flow.from] -= 1
    water[flow.to] += 1
  }
}

// A pump moves a bucket at a time, and the water settles after each. It stops when its source is
// dry or its target is full. Water that runs back through open gates could keep it going forever,
// so it also stops when a bucket runs straight back, or it has moved as many as the whole maze has.
pub fn run_pump(maze: Maze, is_open: [Bool], pump: Pump, edit water: List<Int>) {
  proved require fits(maze.chambers, water) and is_settled(maze, is_open, water)
  claim water == pumped(maze, is_open, pump, old water, (old water).sum())
  claim water.sum() == (old water).sum()
  claim fits(maze.chambers, water) and is_settled(maze, is_open, water)
  claim every chamber in 0..water.size {
    if is_sealed(maze, is_open, chamber) and chamber != pump.from and chamber != pump.to {
      water[chamber] == (old water)[chamber]
    }
  }

  // Nothing can run back if either end is sealed, so then the pump never stops early.
  claim if pump.from != pump.to
      and (is_sealed(maze, is_open, pump.from) or is_sealed(maze, is_open, pump.to)) {
    not can_pump(maze, pump, water)
  }

  claim terminates

  total = water.sum()
  for moved in 0..total {
    invariant pumped(maze, is_open, pump, water, total - moved)
      == pumped(maze, is_open, pump, old water, total)
    invariant fits(maze.chambers, water) and water.sum() == total
    invariant if pump.from != pump.to and is_sealed(maze, is_open, pump.from) {
      water.get(pump.from) is not some(left) or left <= total - moved
    }

    invariant if pump.from != pump.to and is_sealed(maze, is_open, pump.to) {
      water.get(pump.to) is not some(filled) or filled >= moved
    }

    if water[pump.from] == 0 or is_full(maze, water, pump.to) { return }
    before = copy water
    water[pump.from] -= 1
    water[pump.to] += 1
    prove water == with_bucket_moved(before, pump.from, pump.to)
    settle(maze, is_open, edit water)

    // If this bucket ran straight back, so would all the rest.
    if water == before { return }
  }
}

// A tie goes to the chamber whose letter is first.
fn next_flow(maze: Maze, is_open: [Bool], water: [Int]) -> Flow? {
  proved require fits(maze.chambers, water)
  claim if result is some(flow) {
    runs_first(maze, is_open, water, flow.from)
      and is_lowest(maze, is_open, water, flow.from, flow.to)
  } else {
    is_settled(maze, is_open, water)
  }

  var best: Flow? = none
  for from in 0..water.size {
    invariant if best is some(flow) {
      flow.from < from and is_lowest(maze, is_open, water, flow.from, flow.to)
    }

    invariant every earlier in 0..from {
      if can_drain(maze, is_open, water, earlier) {
        best is some(flow)
          and surface(maze, water, earlier) <= surface(maze, water, flow.from)
          and (earlier >= flow.from
            or surface(maze, water, earlier) < surface(maze, water, flow.from))
      }
    }

    if best is some(flow) and level(maze, water, from) <= level(maze, water, flow.from) { continue }
    if lowest_place(maze, is_open, water, from) is some(to) { best = Flow { from, to } }
  }

  best
}

// Where the top bucket of a chamber would run to, if it can get any lower.
fn lowest_place(maze: Maze, is_open: [Bool], water: [Int], from: Size) -> Size? {
  proved require fits(maze.chambers, water) and from < water.size
  claim if result is some(to) {
    is_lowest(maze, is_open, water, from, to)
  } else {
    not can_drain(maze, is_open, water, from)
  }

  if water[from] == 0 { return none }

  // In a maze with many chambers, most have no way to spill, and this is much quicker than `reach`.
  if not has_outlet(maze, is_open, from, level(maze, water, from)) { return none }

  reached = reach(maze, is_open, water, from)
  var lowest: Size? = none, height = level(maze, water, from)
  for to, chamber in maze.chambers {
    invariant if lowest is some(found) {
      found < to
        and can_run(maze, is_open, water, from, found)
        and height == landing(maze, water, found)
    } else {
      height == surface(maze, water, from)
    }

    invariant every earlier in 0..to {
      if can_run(maze, is_open, water, from, earlier) {
        lowest is some(found)
          and landing(maze, water, earlier) >= height
          and (earlier >= found or landing(maze, water, earlier) > height)
      }
    }

    if to == from or not reached[to] { continue }
    if chamber.levels.get(water[to] + 1) is some(raised) and raised < height {
      lowest = to
      height = raised
    }
  }

  lowest
}

fn has_outlet(maze: Maze, is_open: [Bool], chamber: Size, height: Height) -> Bool {
  claim result == has_gate_below(maze, is_open, chamber, height)

  for number, gate in maze.gates {
    is_here = gate.first == chamber or gate.second == chamber
    if is_here and is_open[number] and gate.sill < height { return true }
  }

  false
}

// Which chambers the top bucket of `from` can get into. It never climbs above where it started, so
// there are no siphons, and it only crosses a chamber that's already filled up to the next gate.
fn reach(maze: Maze, is_open: [Bool], water: [Int], from: Size) -> List<Bool> {
  proved require fits(maze.chambers, water) and from < water.size
  claim result.size == water.size
  claim every to in 0..water.size { result[to] == can_reach(maze, is_open, water, from, to) }

  height = level(maze, water, from)
  var reached = List.filled(water.size, false)
  reached[from] = true
  proof reaches_itself(maze, is_open, water, from)
  loop {
    invariant are_reachable(maze, is_open, water, from, reached)
    decreases reached.count(is_reached => not is_reached)

    spec before = reached
    var is_complete = true
    for number, gate in maze.gates {
      invariant if is_complete {
        reached == before and every earlier in 0..number {
          is_followed(maze, is_open, water, from, reached, earlier)
        }
      } else {
        reached.count(is_reached => not is_reached) < before.count(is_reached => not is_reached)
      }

      if not is_open[number] or height <= gate.sill { continue }
      if reached[gate.first] == reached[gate.second] { continue }
      (near, far) = if reached[gate.first] {
        (gate.first, gate.second)
      } else {
        (gate.second, gate.first)
      }

      if is_filled_to(maze, water, near, gate.sill) {
        proof reaches_further(maze, is_open, water, from, near, far)
        reached[far] = true
        is_complete = false
      }
    }

    if is_complete {
      proof nothing_is_missed(maze, is_open, water, from, reached)
      return reached
    }
  }
}

pub fn all_water_fits(maze: Maze, water: [Int]) -> Bool {
  claim result == fits(maze.chambers, water)

  if water.size != maze.chambers.size { return false }
  for at, chamber in maze.chambers {
    if not 0 <= water[at] <= chamber.capacity() { return false }
  }

  true
}

pub fn is_still(maze: Maze, is_open: [Bool], water: [Int]) -> Bool {
  proved require fits(maze.chambers, water)
  claim result == is_settled(maze, is_open, water)

  next_flow(maze, is_open, water) is none
}

pub fn level(maze: Maze, water: [Int], chamber: Size) -> Height {
  maze.chambers[chamber].levels[water[chamber]]
}

pub fn is_full(maze: Maze, water: [Int], chamber: Size) -> Bool {
  water[chamber] == maze.chambers[chamber].capacity()
}

// A full chamber is filled up to a hatch in its ceiling, though the sill is a square higher.
fn is_filled_to(maze: Maze, water: [Int], chamber: Size, height: Height) -> Bool {
  level(maze, water, chamber) >= height or is_full(maze, water, chamber)
}
