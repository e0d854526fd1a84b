import ./ball { State }
import ./draw
import ./maze { Maze, Pump, Spot }
import ./pages
import ./samples
import ./tour
import ./water

test "every maze passes the check" {
  set_time_limit(120s)
  design = all[each(0..all.size)]
  expect design.check().par == design.par
}

test "a maze fails the check if its listed par is too low or too high" {
  expect Design { ..all[0], par: each(2, 4) }.check() fails WrongPar { fewest_moves: 3 }
}

// The proofs take a maze's squares, gates and levels as given. These tests tie them to its picture.
test "each maze is drawn with the walls, slopes, gates and ball of its picture" {
  (_, file) = files[each(0..files.size)]
  design = all.first_where(listed => file.starts_with("name: {listed.sketch.name}\n"))
    else panic("every file is listed")
  opened = design.check()
  drawn = draw.draw(opened.maze, opened.start, [opened.start.ball])
  rows = samples.picture_of(file).lines()
  expect drawn.size == rows.size
  for row, line in rows {
    shown = drawn[row].char_list()
    expect shown.size == 3 * line.size
    for column, mark in line.char_list() {
      middle = shown[3 * column + 1]
      expect match mark {
        '#' => middle == '█'
        '*' => middle == 'U'
        ' ' => middle is ' ' | '~' | '_'
        else => middle == mark
      }
    }
  }
}

test "a square is under water just when its row and those below it are full" {
  design = all[each(0..all.size)]
  walls = design.sketch.maze
  for row, tiles in walls.tiles {
    for column, tile in tiles {
      :room(chamber) = tile else continue
      spot = Spot { row, column }
      needed = walls.tiles[row..].sum(line => line.count(other => other == tile))
      capacity = walls.tiles.sum(line => line.count(other => other == tile))
      expect walls.chambers[chamber].capacity() == capacity
      for buckets in 0..=capacity {
        state = State { ball: spot, water: List.filled(walls.chambers.size, buckets), is_open: [] }
        expect ball.is_submerged(walls, state, spot) == (buckets >= needed)
      }
    }
  }
}

test "two chambers touch only at a gate, which joins just those two" {
  design = all[each(0..all.size)]
  walls = design.sketch.maze
  for row, tiles in walls.tiles {
    for column, tile in tiles {
      spot = Spot { row, column }
      rooms = [(-1, 0), (0, -1), (0, 1), (1, 0)]
        .map(((rows, columns)) => walls.tile(spot.shifted(rows, columns)))
        .filter(other => other is :room(_))

      if tile is :room(_) { expect rooms.all(other => other == tile) }
      if tile is :gate(number) {
        gate = walls.gates[number]
        expect gate.spot == spot and rooms == [:room(gate.first), :room(gate.second)]
        expect (gate.kind is :hatch) == (walls.tile(spot.shifted(1, 0)) is :room(_))
      }
    }
  }
}

// What follows is a slow model of the water's rule. It works from the squares, in exact fractions.
data Fraction { top: Int, bottom: Int }

fn Fraction.is_below(self, other: Fraction) -> Bool { @top * other.bottom < other.top * @bottom }

// The height of a chamber's surface in rows, or none if it can't hold that much.
fn surface(walls: Maze, chamber: Size, buckets: Int) -> Fraction? {
  var left = buckets
  for rows_below, row in walls.tiles.reversed() {
    width = row.count(tile => tile == :room(chamber))
    if width > 0 and left <= width {
      return Fraction { top: rows_below * width + left, bottom: width }
    }

    left -= width
  }

  none
}

// The chambers that a bucket at this height can get to, beginning in the last chamber of `route`.
fn places(
  walls: Maze,
  is_open: [Bool],
  pools: [Int],
  height: Fraction,
  route: [Size],
) -> List<Size> {
  here = route[route.size - 1]
  var found: List<Size> = [here]
  for number, gate in walls.gates {
    there = if gate.first == here { gate.second } else { gate.first }
    if not is_open[number] or (gate.first != here and gate.second != here) or route.has(there) {
      continue
    }

    sill = Fraction {
      top: walls.tiles.size - gate.spot.row - if gate.kind is :door { 1 } else { 0 },
      bottom: 1,
    }

    has_room_below_sill =
      surface(walls, here, pools[here] + 1) is some(next) and not sill.is_below(next)
    if sill.is_below(height) and not has_room_below_sill {
      found.extend(places(walls, is_open, pools, height, route + [there]))
    }
  }

  found
}

data Run { from: Size, to: Size, height: Fraction, landing: Fraction }

// Every way in which a bucket can get lower.
fn runs(walls: Maze, is_open: [Bool], pools: [Int]) -> List<Run> {
  var found = List<Run>()
  for from in 0..pools.size {
    height = surface(walls, from, pools[from]) else panic("the water fits")
    for to in places(walls, is_open, pools, height, [from]) {
      landing = surface(walls, to, pools[to] + 1) else continue
      if pools[from] > 0 and landing.is_below(height) {
        found.push(Run { from, to, height, landing })
      }
    }
  }

  found
}

// The model may only choose between chambers in a way that the player has been told of.
fn choose(chambers: [Size]) -> Size {
  first = chambers.min() else panic("some chamber is the highest, and some place the lowest")
  expect chambers.all(chamber => chamber == first) or pages.rules.contains("first letter")
  first
}

fn model_settle(walls: Maze, is_open: [Bool], start: [Int]) -> List<Int> {
  var pools = copy start
  loop {
    possible = runs(walls, is_open, pools)
    if possible.is_empty() { return pools }

    highest = possible.filter(run => not possible.any(other => run.height.is_below(other.height)))
    from = choose(highest.map(run => run.from))
    ways = highest.filter(run => run.from == from)
    lowest = ways.filter(run => not ways.any(other => other.landing.is_below(run.landing)))
    to = choose(lowest.map(run => run.to))
    pools[from] -= 1
    pools[to] += 1
  }
}

test "water settles as the model says, in every maze" (
  amounts: [u8; 5],
  gates: [Bool; 4],
  choice: u8,
) {
  design = all[Int(choice) % all.size]
  walls = design.sketch.maze
  is_open = gates[..walls.gates.size]
  start = List.filled_by(
    walls.chambers.size,
    at => Int(amounts[at]) % (walls.chambers[at].capacity() + 1),
  )

  var pools = copy start
  water.settle(walls, is_open, edit pools)
  expect pools == model_settle(walls, is_open, start)
  expect water.is_still(walls, is_open, start) == runs(walls, is_open, start).is_empty()
}

// The pump as README.md gives it, with no limit on how many buckets it moves.
fn model_pump(walls: Maze, is_open: [Bool], pump: Pump, start: [Int]) -> List<Int> {
  var pools = copy start
  while pools[pump.from] > 0 and surface(walls, pump.to, pools[pump.to] + 1) is not none {
    var lifted = copy pools
    lifted[pump.from] -= 1
    lifted[pump.to] += 1
    next = model_settle(walls, is_open, lifted)
    if next == pools { break }
    pools = next
  }

  pools
}

test "after any move, the water is where the model says" {
  set_time_limit(120s)
  tour.for_every_turn(turn => {
    after = turn.move.state
    expect after.water == match turn.action {
      :open(_) | :close(_) => model_settle(turn.maze, after.is_open, turn.before.water)
      :pump(pump) => model_pump(turn.maze, after.is_open, pump, turn.before.water)
    }
  })
}
