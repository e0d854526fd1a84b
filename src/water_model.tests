// A slow model of the water's rule, for water.tests. It works from the squares, in exact fractions,
// and has to share no code with water.stet or settling.stet.
import ./maze { Maze, Pump }
import ./pages

data Fraction { top: Int, bottom: Int }

fn Fraction.is_below(self, other: Fraction) -> Bool { @top * other.bottom < other.top * @bottom }

// The height of a chamber's surface in rows, or none if it can't hold that much.
fn surface(maze: Maze, chamber: Size, buckets: Int) -> Fraction? {
  var left = buckets
  for rows_below, row in maze.tiles.reversed() {
    width = row.count(tile => tile == :room(chamber))
    if width > 0 and left <= width {
      return Fraction { top: rows_below * width + left, bottom: width }
    }

    left -= width
  }

  none
}

// The chambers that a bucket at this height can get to, beginning in the last chamber of `route`.
fn places(
  maze: Maze,
  is_open: [Bool],
  pools: [Int],
  height: Fraction,
  route: [Size],
) -> List<Size> {
  here = route[route.size - 1]
  var found: List<Size> = [here]
  for number, gate in maze.gates {
    there = if gate.first == here { gate.second } else { gate.first }
    if not is_open[number] or (gate.first != here and gate.second != here) or route.has(there) {
      continue
    }

    sill = Fraction {
      top: maze.tiles.size - gate.spot.row - if gate.kind is :door { 1 } else { 0 },
      bottom: 1,
    }

    has_room_below_sill =
      surface(maze, here, pools[here] + 1) is some(next) and not sill.is_below(next)
    if sill.is_below(height) and not has_room_below_sill {
      found.extend(places(maze, is_open, pools, height, route + [there]))
    }
  }

  found
}

data Run { from: Size, to: Size, height: Fraction, landing: Fraction }

// Every way in which a bucket can get lower.
fn runs(maze: Maze, is_open: [Bool], pools: [Int]) -> List<Run> {
  var found = List<Run>()
  for from in 0..pools.size {
    height = surface(maze, from, pools[from]) else panic("the water fits")
    for to in places(maze, is_open, pools, height, [from]) {
      landing = surface(maze, to, pools[to] + 1) else continue
      if pools[from] > 0 and landing.is_below(height) {
        found.push(Run { from, to, height, landing })
      }
    }
  }

  found
}

pub fn is_still(maze: Maze, is_open: [Bool], pools: [Int]) -> Bool {
  runs(maze, is_open, pools).is_empty()
}

// The model may only choose between chambers in a way that the player has been told of.
fn choose(chambers: [Size]) -> Size {
  first = chambers.min() else panic("some chamber is the highest, and some place the lowest")
  expect chambers.all(chamber => chamber == first) or pages.rules.contains("first letter")
  first
}

pub fn settle(maze: Maze, is_open: [Bool], start: [Int]) -> List<Int> {
  var pools = copy start
  loop {
    possible = runs(maze, is_open, pools)
    if possible.is_empty() { return pools }

    highest = possible.filter(run => not possible.any(other => run.height.is_below(other.height)))
    from = choose(highest.map(run => run.from))
    ways = highest.filter(run => run.from == from)
    lowest = ways.filter(run => not ways.any(other => other.landing.is_below(run.landing)))
    to = choose(lowest.map(run => run.to))
    pools[from] -= 1
    pools[to] += 1
  }
}

// The pump as README.md gives it, with no limit on how many buckets it moves.
pub fn run_pump(maze: Maze, is_open: [Bool], pump: Pump, start: [Int]) -> List<Int> {
  var pools = copy start
  while pools[pump.from] > 0 and surface(maze, pump.to, pools[pump.to] + 1) is not none {
    var lifted = copy pools
    lifted[pump.from] -= 1
    lifted[pump.to] += 1
    next = settle(maze, is_open, lifted)
    if next == pools { break }
    pools = next
  }

  pools
}
