// Draws a maze from the side, three characters to a square, with the ball's last path.
import ./ball { State }
import ./maze { Maze, Spot, chamber_name, gate_name }
import ./water

pub type Style = plain | colored

// `codes` are a terminal's, and use only the 16 colors that nearly all of them have.
table Ink     | codes: Str {
  wall        | "90"
  slope       | "97;100"
  air         | "1"
  shallows    | "94"
  water       | "96;44"
  closed_gate | "30;43"
  open_gate   | "1;33"
  exit        | "30;42"
  ball        | "1;97;41"
}

// `path` ends where the ball is.
pub fn draw(maze: Maze, state: State, path: [Spot], style: Style = :plain) -> List<Text> {
  labels = List.filled_by(maze.chambers.size, chamber => label_spot(maze, chamber, path))
  List.filled_by(maze.tiles.size, row => {
    var line = ""
    for column in 0..maze.tiles[row].size {
      (ink, text) = square(maze, state, path, labels, Spot { row, column })
      line.add(match style {
        :plain => text
        :colored => "\u{1b}[{ink.codes}m{text}\u{1b}[0m"
      })
    }

    line
  })
}

fn square(maze: Maze, state: State, path: [Spot], labels: [Spot], spot: Spot) -> (Ink, Text) {
  if spot == state.ball { return (:ball, "(o)") }

  match maze.tile(spot) {
    :wall => (:wall, "███")
    :slope(:right) => (:slope, "///")
    :slope(:left) => (:slope, `\\\`)
    :exit => (:exit, "OUT")
    :gate(gate) if state.is_open[gate] => (:open_gate, ":{gate_name(gate)}:")
    :gate(gate) => (:closed_gate, "[{gate_name(gate)}]")
    :room(chamber) => {
      (ink, fill) = filling(maze, state, chamber, spot)
      mark = if spot == labels[chamber] {
        chamber_name(chamber)
      } else {
        arrow(path, spot) else fill
      }

      (ink, "{fill}{mark}{fill}")
    }
  }
}

fn filling(maze: Maze, state: State, chamber: Size, spot: Spot) -> (Ink, Char) {
  if ball.is_submerged(maze, state, spot) {
    (:water, '~')
  } else if water.level(maze, state.water, chamber) > maze.floor_of(spot) {
    (:shallows, '_')
  } else {
    (:air, ' ')
  }
}

// The way that the ball left this square.
fn arrow(path: [Spot], spot: Spot) -> Char? {
  next = try path.get(try path.find(spot) + 1)
  if next.row != spot.row {
    if next.row < spot.row { '^' } else { 'v' }
  } else {
    if next.column < spot.column { '<' } else { '>' }
  }
}

// A chamber's letter steps aside for the ball and its path, if there's room.
fn label_spot(maze: Maze, chamber: Size, path: [Spot]) -> Spot {
  usual = maze.chambers[chamber].label
  if not path.has(usual) { return usual }

  for row, tiles in maze.tiles {
    for column, tile in tiles {
      spot = Spot { row, column }
      if tile == :room(chamber) and not path.has(spot) { return spot }
    }
  }

  path.first_where(spot => maze.tile(spot) == :room(chamber)) else usual
}

// The lines that go under the picture.
pub fn gauges(maze: Maze, state: State) -> List<Text> {
  pools = List.filled_by(maze.chambers.size, chamber => {
    "{chamber_name(chamber)} {state.water[chamber]}/{maze.chambers[chamber].capacity()}"
  })

  gates = List.filled_by(maze.gates.size, gate => {
    position = if state.is_open[gate] { "open" } else { "closed" }
    "{gate_name(gate)} {position}"
  })

  pumps = maze.pumps.map(pump => "{chamber_name(pump.from)} to {chamber_name(pump.to)}")

  gauge("Water  ", pools) + gauge("Gates  ", gates) + gauge("Pumps  ", pumps)
}

const screen_width = 80

// Entries that don't fit on a line carry on below the first one.
fn gauge(label: Str, entries: [Text]) -> List<Text> {
  first = entries.first() else return ["{label}none"]
  var lines: List<Text> = ["{label}{first}"]
  for entry in entries[1..] {
    longer = "{lines[lines.size - 1]}   {entry}"
    if longer.size <= screen_width {
      lines[lines.size - 1] = longer
    } else {
      lines.push("{" ".repeat(label.size)}{entry}")
    }
  }

  lines
}
