// Reads a maze from a picture, which has one character for each square:
//
//     #       a wall                      1 to 9   a gate
//     / \     a slope                     A to Z   a square that names its chamber
//     *       a way out                   o        the ball
//
// A blank is any other square of a chamber.
import ./maze { Chamber, Gate, GateKind, Height, Maze, Spot, Tile }

// What can be wrong at one square. A fault of a whole chamber is put at its letter, if it has one.
pub table Fault   | message: Str {
  unknown_square  | `a square has to be one of # / \ * o, a space, 1 to 9 or A to Z`
  open_edge       | "a square on the edge has to be a wall (#) or a way out (*)"
  inner_exit      | "a way out has to be on the edge"
  repeated        | "this is already in the picture, and can only be there once"
  unnamed_chamber | "this chamber has no letter"
  two_names       | "this chamber already has another letter"
  two_basins      | "a ridge divides this chamber's floor, so it would need two water levels"
  misplaced_gate  | "a gate has to be between two chambers, with walls or slopes on its other sides"
}

pub type PictureError = at(Spot, Fault) | ragged(row: Size) | missing(Char)

type Picture { rows: List<Text> }

pub fn read_maze(text: Str) -> Maze {
  picture = Picture.of(text)
  areas = picture.chamber_areas()
  tiles = List.filled_by(picture.rows.size, row => {
    List.filled_by(picture.rows[row].size, column => picture.tile(Spot { row, column }, areas))
  })

  var maze = Maze { tiles, chambers: [], gates: [], pumps: [] }
  for area in areas {
    maze.chambers.push(Chamber { label: area[0], levels: levels(area, tiles.size) })
  }

  for spot in picture.series('1', '9') { maze.gates.push(read_gate(maze, spot)) }
  _ = picture.ball()  // A second ball is a wrong square too.

  // A stray letter or digit looks like a skip, so skips wait until no square is wrong.
  picture.require_no_skip('A', maze.chambers.size)
  picture.require_no_skip('1', maze.gates.size)
  maze
}

pub fn find_ball(text: Str) -> Spot { Picture.of(text).ball() else fail PictureError.missing('o') }

fn Picture.of(text: Str) -> Picture {
  picture = Picture { rows: text.lines().map(line => "{line}") }
  for row, line in picture.rows {
    if line.size != picture.rows[0].size { fail PictureError.ragged(row) }
  }

  for spot in picture.spots() {
    if fault_of(picture.square(spot), picture.is_edge(spot)) is some(fault) {
      fail PictureError.at(spot, fault)
    }
  }

  picture
}

pub fn is_in_key(mark: u8) -> Bool { mark is '#' | '/' | '\\' | '*' | '1'..='9' or is_room(mark) }

fn is_room(mark: u8) -> Bool { mark is ' ' | 'o' | 'A'..='Z' }

fn fault_of(mark: u8, is_on_edge: Bool) -> Fault? {
  match mark {
    '#' => none
    '*' => if is_on_edge { none } else { :inner_exit }
    _ if not is_in_key(mark) => :unknown_square
    else => if is_on_edge { :open_edge } else { none }
  }
}

fn Picture.square(self, spot: Spot) -> u8 { @rows[spot.row][spot.column] }

fn Picture.is_edge(self, spot: Spot) -> Bool {
  not (0 < spot.row < @rows.size - 1 and 0 < spot.column < @rows[spot.row].size - 1)
}

fn Picture.spots(self) -> List<Spot> {
  var spots = List<Spot>()
  for row, line in @rows {
    for column in 0..line.size { spots.push(Spot { row, column }) }
  }

  spots
}

// Finds the marks from `first` to `last` that the picture has, in that order. None may be repeated.
fn Picture.series(self, first: u8, last: u8) -> List<Spot> {
  spots = @spots().filter(spot => first <= @square(spot) <= last).sorted_by(spot => @square(spot))
  for at in 1..spots.size {
    if @square(spots[at]) == @square(spots[at - 1]) { fail PictureError.at(spots[at], :repeated) }
  }

  spots
}

fn Picture.ball(self) -> Spot? { @series('o', 'o').first() }

fn Picture.require_no_skip(self, first: u8, count: Size) {
  for mark in first..first + u8(count) {
    if not @rows.any(row => row.bytes.has(mark)) { fail PictureError.missing(Char(mark)) }
  }
}

// Returns the squares of each chamber, beginning with the one that names it.
fn Picture.chamber_areas(self) -> List<List<Spot>> {
  var areas = List<List<Spot>>()
  for label in @series('A', 'Z') {
    if areas.any(area => area.has(label)) { fail PictureError.at(label, :two_names) }
    area = flood(label, spot => is_room(@square(spot)))
    if not is_one_basin(area) { fail PictureError.at(label, :two_basins) }
    areas.push(area)
  }

  areas
}

fn Picture.tile(self, spot: Spot, areas: [List<Spot>]) -> Tile {
  match @square(spot) {
    '#' => :wall
    '/' => :slope(:right)
    '\\' => :slope(:left)
    '*' => :exit
    '1'..='9' => :gate(Int(@square(spot) - '1'))
    else => {
      chamber = areas.find_where(area => area.has(spot))
      :room(chamber else fail PictureError.at(spot, :unnamed_chamber))
    }
  }
}

fn flood(start: Spot, is_inside: fn(Spot) -> Bool) -> List<Spot> {
  var found: List<Spot> = [start], next = 0
  while next < found.size {
    for (rows, columns) in [(-1, 0), (1, 0), (0, -1), (0, 1)] {
      neighbor = found[next].shifted(rows, columns)
      if is_inside(neighbor) { found.push_unique(neighbor) }
    }

    next += 1
  }

  found
}

// A chamber has a single water level, which would look wrong if a ridge divided its floor.
fn is_one_basin(area: [Spot]) -> Bool {
  area.all(top => {
    below = area.filter(spot => spot.row >= top.row)
    flood(top, spot => below.has(spot)).size == below.size
  })
}

fn levels(area: [Spot], row_count: Int) -> List<Height> {
  var levels = List<Height>()
  for row in reverse 0..row_count {
    width = area.count(spot => spot.row == row)
    floor = maze.floor_height(row, row_count)
    if width > 0 and levels.is_empty() { levels.push(floor) }
    for buckets in 1..=width { levels.push(floor + buckets * maze.row_height / width) }
  }

  levels
}

fn read_gate(walls: Maze, spot: Spot) -> Gate {
  above = spot.shifted(-1, 0)
  sides = (
    walls.tile(spot.shifted(0, -1)),
    walls.tile(spot.shifted(0, 1)),
    walls.tile(above),
    walls.tile(spot.shifted(1, 0)),
  )

  match sides {
    (:room(first), :room(second), :wall | :slope(_), :wall | :slope(_)) if first != second => Gate {
      spot,
      kind: :door,
      first,
      second,
      sill: walls.floor_of(spot),
    }
    (:wall | :slope(_), :wall | :slope(_), :room(first), :room(second)) if first != second => Gate {
      spot,
      kind: :hatch,
      first,
      second,
      sill: walls.floor_of(above),
    }
    else => fail PictureError.at(spot, :misplaced_gate)
  }
}
