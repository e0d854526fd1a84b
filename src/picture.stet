// Reads a maze from a picture, which has one character for each square:
//
//     #       a wall                      1 to 9   a gate
//     / \     a slope                     A to Z   a square that names its chamber
//     *       the way out                 o        the ball
//
// A blank is any other square of a chamber.
import ./maze { Chamber, Gate, GateKind, Height, Maze, Pump, Spot, Tile }

pub type PictureError =
  | ragged
  | open_edge(Spot)
  | unknown_square(Spot)
  | not_one_of(Char)
  | unnamed_chamber(Spot)
  | two_names(Char)
  | two_basins(Char)
  | misplaced_gate(Char)
  | bad_pump(Text)

type Picture { rows: List<Text> }

// `pumps` names the two ends of each pump, as in "AB CA".
pub fn read_maze(text: Str, pumps: Str) -> Maze {
  picture = Picture.of(text)
  areas = picture.chamber_areas()
  tiles = List.filled_by(picture.rows.size, row => {
    List.filled_by(picture.rows[row].size, column => picture.tile(Spot { row, column }, areas))
  })

  var maze = Maze { tiles, chambers: [], gates: [], pumps: [] }
  for area in areas {
    maze.chambers.push(Chamber { label: area[0], levels: levels(area, tiles.size) })
  }

  for index, spot in picture.series('1', '9') { maze.gates.push(read_gate(maze, spot, index)) }
  for word in pumps.words() { maze.pumps.push(read_pump(word, areas.size)) }
  maze
}

pub fn find_ball(text: Str) -> Spot { Picture.of(text).only('o') }

fn Picture.of(text: Str) -> Picture {
  picture = Picture { rows: text.lines().map(line => "{line}") }
  if picture.rows.any(row => row.size != picture.rows[0].size) { fail PictureError.ragged }
  for spot in picture.spots() {
    if picture.is_edge(spot) and picture.square(spot) is not '#' | '*' {
      fail PictureError.open_edge(spot)
    }
  }

  picture
}

fn Picture.square(self, spot: Spot) -> u8 { @rows[spot.row][spot.column] }

fn Picture.is_edge(self, spot: Spot) -> Bool {
  not (0 < spot.row < @rows.size - 1 and 0 < spot.column < @rows[spot.row].size - 1)
}

fn Picture.is_room(self, spot: Spot) -> Bool { @square(spot) is ' ' | 'o' | 'A'..='Z' }

fn Picture.spots(self) -> List<Spot> {
  var spots = List<Spot>()
  for row, line in @rows {
    for column in 0..line.size { spots.push(Spot { row, column }) }
  }

  spots
}

fn Picture.only(self, mark: u8) -> Spot {
  [spot] =
    @spots().filter(each => @square(each) == mark) else fail PictureError.not_one_of(Char(mark))

  spot
}

// Finds the marks from `first` onward, of which none may be skipped or repeated.
fn Picture.series(self, first: u8, last: u8) -> List<Spot> {
  count = @spots().count(spot => first <= @square(spot) <= last)
  var spots = List<Spot>()
  for index in 0..count { spots.push(@only(first + u8(index))) }
  spots
}

// Returns the squares of each chamber, beginning with the one that names it.
fn Picture.chamber_areas(self) -> List<List<Spot>> {
  var areas = List<List<Spot>>()
  for label in @series('A', 'Z') {
    name = Char(@square(label))
    if areas.any(area => area.has(label)) { fail PictureError.two_names(name) }
    area = flood(label, spot => @is_room(spot))
    if not is_one_basin(area) { fail PictureError.two_basins(name) }
    areas.push(area)
  }

  areas
}

fn Picture.tile(self, spot: Spot, areas: [List<Spot>]) -> Tile {
  match @square(spot) {
    '#' => :wall
    '/' => :slope(:right)
    '\\' => :slope(:left)
    '*' => :exit
    '1'..='9' => :gate(Int(@square(spot) - '1'))
    else => {
      if not @is_room(spot) { fail PictureError.unknown_square(spot) }
      :room(areas.find_where(area => area.has(spot)) else fail PictureError.unnamed_chamber(spot))
    }
  }
}

fn flood(start: Spot, is_inside: fn(Spot) -> Bool) -> List<Spot> {
  var found: List<Spot> = [start], next = 0
  while next < found.size {
    for (rows, columns) in [(-1, 0), (1, 0), (0, -1), (0, 1)] {
      neighbor = found[next].shifted(rows, columns)
      if is_inside(neighbor) { found.push_unique(neighbor) }
    }

    next += 1
  }

  found
}

// A chamber has a single water level, which would look wrong if a ridge divided its floor.
fn is_one_basin(area: [Spot]) -> Bool {
  area.all(top => {
    below = area.filter(spot => spot.row >= top.row)
    flood(top, spot => below.has(spot)).size == below.size
  })
}

fn levels(area: [Spot], row_count: Int) -> List<Height> {
  var levels = List<Height>()
  for row in reverse 0..row_count {
    width = area.count(spot => spot.row == row)
    floor = maze.floor_height(row, row_count)
    if width > 0 and levels.is_empty() { levels.push(floor) }
    for buckets in 1..=width { levels.push(floor + buckets * maze.row_height / width) }
  }

  levels
}

fn read_gate(walls: Maze, spot: Spot, index: Size) -> Gate {
  above = spot.shifted(-1, 0)
  sides = (
    walls.tile(spot.shifted(0, -1)),
    walls.tile(spot.shifted(0, 1)),
    walls.tile(above),
    walls.tile(spot.shifted(1, 0)),
  )

  match sides {
    (:room(first), :room(second), :wall | :slope(_), :wall | :slope(_)) if first != second => Gate {
      spot,
      kind: :door,
      first,
      second,
      sill: walls.floor_of(spot),
    }
    (:wall | :slope(_), :wall | :slope(_), :room(first), :room(second)) if first != second => Gate {
      spot,
      kind: :hatch,
      first,
      second,
      sill: walls.floor_of(above),
    }
    else => fail PictureError.misplaced_gate(Char('1' + u8(index)))
  }
}

fn read_pump(word: Str, chamber_count: Int) -> Pump {
  ends = word.bytes.map(letter => Int(letter) - Int('A'))
  [from, to] = ends else fail PictureError.bad_pump(word)
  if from == to or not ends.all(end => 0 <= end < chamber_count) {
    fail PictureError.bad_pump(word)
  }

  Pump { from, to }
}
