// Reads a maze from a picture, which has one character for each square:
//
//     #       a wall                      1 to 9   a gate
//     / \     a slope                     A to Z   a square that names its chamber
//     *       a way out                   o        the ball
//
// A blank is any other square of a chamber.
import ./maze { Chamber, Gate, GateKind, Height, Maze, Spot, Tile }

// What can be wrong at one square. A fault of a whole chamber is put at its letter, if it has one.
pub table Fault   | message: Str {
  unknown_square  | `a square has to be one of # / \ * o, a space, 1 to 9 or A to Z`
  open_edge       | "a square on the edge has to be a wall (#) or a way out (*)"
  inner_exit      | "a way out has to be on the edge"
  repeated        | "this is already in the picture, and can only be there once"
  unnamed_chamber | "this chamber has no letter"
  two_names       | "this chamber already has another letter"
  two_basins      | "a ridge divides this chamber's floor, so it would need two water levels"
  misplaced_gate  | "a gate has to be between two chambers, with walls or slopes on its other sides"
}

pub type PictureError =
  | ragged(row: Size)
  | at(Spot, Fault)
  | skipped_letter(Char)
  | skipped_number(Char)
  | no_ball
  | no_exit

// All that a picture shows. The maze has no pumps yet.
pub data Layout { maze: Maze, ball: Spot }

type Picture { rows: List<Text> }

// Only a picture's first mistake is reported, so the order of these steps is the order of mistakes.
pub fn read_layout(text: Str) -> Layout {
  picture = Picture { rows: text.lines().map(line => "{line}") }
  picture.require_rectangle()

  // A square can be wrong by itself, or as part of a chamber, or as a gate, or as a second ball.
  picture.require_allowed_squares()

  letters = picture.find_marks(mark => mark is 'A'..='Z')
  picture.require_no_repeat(letters)
  areas = picture.chamber_areas(letters)  // Fails if a chamber has two letters, or two basins.
  tiles = picture.tiles(areas)            // Fails if a chamber has no letter.
  chambers = areas.map(area => Chamber { label: area[0], levels: levels(area, tiles.size) })
  var maze = Maze { tiles, chambers, gates: [], pumps: [] }

  numbers = picture.find_marks(mark => mark is '1'..='9')
  picture.require_no_repeat(numbers)
  for spot in numbers { maze.gates.push(read_gate(maze, spot)) }

  balls = picture.find_marks(mark => mark == 'o')
  picture.require_no_repeat(balls)

  // A stray letter or digit looks like a skip, so what's missing waits until no square is wrong.
  if picture.first_skip('A', letters) is some(letter) { fail PictureError.skipped_letter(letter) }
  if picture.first_skip('1', numbers) is some(number) { fail PictureError.skipped_number(number) }
  ball = balls.first() else fail PictureError.no_ball
  if not maze.tiles.any(row => row.has(:exit)) { fail PictureError.no_exit }

  Layout { maze, ball }
}

fn Picture.require_rectangle(self) {
  for row, line in @rows {
    if line.size != @rows[0].size { fail PictureError.ragged(row) }
  }
}

fn Picture.require_allowed_squares(self) {
  for spot in @spots() {
    if fault_of(@square(spot), @is_edge(spot)) is some(fault) { fail PictureError.at(spot, fault) }
  }
}

pub fn is_in_key(mark: u8) -> Bool { mark is '#' | '/' | '\\' | '*' | '1'..='9' or is_room(mark) }

fn is_room(mark: u8) -> Bool { mark is ' ' | 'o' | 'A'..='Z' }

fn fault_of(mark: u8, is_on_edge: Bool) -> Fault? {
  match mark {
    '#' => none
    '*' => if is_on_edge { none } else { :inner_exit }
    _ if not is_in_key(mark) => :unknown_square
    else => if is_on_edge { :open_edge } else { none }
  }
}

fn Picture.square(self, spot: Spot) -> u8 { @rows[spot.row][spot.column] }

fn Picture.is_edge(self, spot: Spot) -> Bool {
  not (0 < spot.row < @rows.size - 1 and 0 < spot.column < @rows[spot.row].size - 1)
}

fn Picture.spots(self) -> List<Spot> {
  var spots = List<Spot>()
  for row, line in @rows {
    for column in 0..line.size { spots.push(Spot { row, column }) }
  }

  spots
}

// Returns the squares in the order of their marks, and those with the same mark in reading order.
fn Picture.find_marks(self, is_wanted: fn(u8) -> Bool) -> List<Spot> {
  @spots().filter(spot => is_wanted(@square(spot))).sorted_by(spot => @square(spot))
}

// `found` is a result of `find_marks`, here and in `first_skip`.
fn Picture.require_no_repeat(self, found: [Spot]) {
  for at in 1..found.size {
    if @square(found[at]) == @square(found[at - 1]) { fail PictureError.at(found[at], :repeated) }
  }
}

// The first mark that's left out, of those that should count up from `first`.
fn Picture.first_skip(self, first: u8, found: [Spot]) -> Char? {
  for at, spot in found {
    expected = first + u8(at)
    if @square(spot) != expected { return Char(expected) }
  }

  none
}

// Returns the squares of each chamber, beginning with the one that names it.
fn Picture.chamber_areas(self, labels: [Spot]) -> List<List<Spot>> {
  var areas = List<List<Spot>>()
  for label in labels {
    if areas.any(area => area.has(label)) { fail PictureError.at(label, :two_names) }
    area = flood(label, spot => is_room(@square(spot)))
    if not is_one_basin(area) { fail PictureError.at(label, :two_basins) }
    areas.push(area)
  }

  areas
}

fn Picture.tiles(self, areas: [List<Spot>]) -> List<List<Tile>> {
  List.filled_by(@rows.size, row => {
    List.filled_by(@rows[row].size, column => @tile(Spot { row, column }, areas))
  })
}

fn Picture.tile(self, spot: Spot, areas: [List<Spot>]) -> Tile {
  match @square(spot) {
    '#' => :wall
    '/' => :slope(:right)
    '\\' => :slope(:left)
    '*' => :exit
    '1'..='9' => :gate(Int(@square(spot) - '1'))
    else => {
      chamber = areas.find_where(area => area.has(spot))
      :room(chamber else fail PictureError.at(spot, :unnamed_chamber))
    }
  }
}

fn flood(start: Spot, is_inside: fn(Spot) -> Bool) -> List<Spot> {
  var found: List<Spot> = [start], next = 0
  while next < found.size {
    for (rows, columns) in [(-1, 0), (1, 0), (0, -1), (0, 1)] {
      neighbor = found[next].shifted(rows, columns)
      if is_inside(neighbor) { found.push_unique(neighbor) }
    }

    next += 1
  }

  found
}

// A chamber has a single water level, which would look wrong if a ridge divided its floor.
fn is_one_basin(area: [Spot]) -> Bool {
  area.all(top => {
    below = area.filter(spot => spot.row >= top.row)
    flood(top, spot => below.has(spot)).size == below.size
  })
}

fn levels(area: [Spot], row_count: Int) -> List<Height> {
  var levels = List<Height>()
  for row in reverse 0..row_count {
    width = area.count(spot => spot.row == row)
    floor = maze.floor_height(row, row_count)
    if width > 0 and levels.is_empty() { levels.push(floor) }
    for buckets in 1..=width { levels.push(floor + buckets * maze.row_height / width) }
  }

  levels
}

fn read_gate(maze: Maze, spot: Spot) -> Gate {
  above = spot.shifted(-1, 0)
  sides = (
    maze.tile(spot.shifted(0, -1)),
    maze.tile(spot.shifted(0, 1)),
    maze.tile(above),
    maze.tile(spot.shifted(1, 0)),
  )

  match sides {
    (:room(first), :room(second), :wall | :slope(_), :wall | :slope(_)) if first != second => Gate {
      spot,
      kind: :door,
      first,
      second,
      sill: maze.floor_of(spot),
    }
    (:wall | :slope(_), :wall | :slope(_), :room(first), :room(second)) if first != second => Gate {
      spot,
      kind: :hatch,
      first,
      second,
      sill: maze.floor_of(above),
    }
    else => fail PictureError.at(spot, :misplaced_gate)
  }
}
