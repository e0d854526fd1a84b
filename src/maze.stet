// The parts of a maze that never move: its squares, chambers, gates and pumps.

// Rows count down from the top, and columns from the left.
pub data Spot { row: Int, column: Int }

pub fn Spot.shifted(self, rows: Int, columns: Int) -> Spot {
  Spot { row: @row + rows, column: @column + columns }
}

// The side on which a slope is higher: `/` is high on the right, and `\` on the left.
pub type Side = left | right

// A slope is solid, like a wall. Only the squares of a chamber hold water.
pub type Tile = wall | slope(Side) | room(chamber: Size) | gate(number: Size) | exit

// A distance above the bottom of the maze. It's fine enough that the surfaces of two partly filled
// rows compare as their exact fractions would, in any maze that fits on a screen.
pub type Height = Size
pub const row_height = 1_000_000

// `levels[n]` is the height of the surface when the chamber holds n buckets, each of which fills
// one square. So `levels[0]` is its floor.
pub data Chamber { label: Spot, levels: List<Height> } where levels.size >= 1

pub fn Chamber.capacity(self) -> Size { @levels.size - 1 }

// A door joins two chambers side by side, and a hatch joins one above another.
pub type GateKind = door | hatch

// `first` is the chamber on the left or above. Water has to stand above `sill` to run through.
pub data Gate { spot: Spot, kind: GateKind, first: Size, second: Size, sill: Height }

pub data Pump { from: Size, to: Size }

pub data Maze {
  tiles: List<List<Tile>>,
  chambers: List<Chamber>,
  gates: List<Gate>,
  pumps: List<Pump>,
}

// Everything outside the maze counts as wall.
pub fn Maze.tile(self, spot: Spot) -> Tile {
  claim if 0 <= spot.row < @tiles.size and 0 <= spot.column < @tiles[spot.row].size {
    result == @tiles[spot.row][spot.column]
  } else {
    result is :wall
  }

  row = @tiles.get(spot.row) else return :wall
  row.get(spot.column) else :wall
}

pub fn floor_height(row: Int, row_count: Int) -> Height { (row_count - 1 - row) * row_height }

pub fn Maze.floor_of(self, spot: Spot) -> Height { floor_height(spot.row, @tiles.size) }
pub fn Maze.ceiling_of(self, spot: Spot) -> Height { @floor_of(spot) + row_height }

// Players know chambers as A, B, C and so on, and gates as 1, 2, 3.
pub fn chamber_name(chamber: Size) -> Char { Char('A' + u8(chamber)) }
pub fn gate_name(gate: Size) -> Int { gate + 1 }
