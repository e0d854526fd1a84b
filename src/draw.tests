import ./moves
import ./samples
import ./tour

const pool = `
  ######*#
  #o ##/C#
  #A ##  #
  #\ ###2#
  ## 1  B#
  ##\\\  #
  ########
  `

fn pool_maze() -> Maze { samples.sketch_of(pool, "C to B, B to A").maze }

fn start() -> State {
  State { ball: samples.sketch_of(pool).ball, water: [5, 0, 1], is_open: [false, false] }
}

test "draws full rows, partly filled rows, closed gates and the ball" {
  expect draw(pool_maze(), start(), [start().ball]).join("\n") == `
    ██████████████████OUT███
    ███(o)___██████/// C ███
    ███~A~~~~██████______███
    ███\\\~~~█████████[2]███
    ██████~~~[1]       B ███
    ██████\\\\\\\\\      ███
    ████████████████████████
    `
}

test "draws an open gate and the ball's path, and moves a letter that's in the way" {
  move = moves.act(pool_maze(), start(), :open(0))
  expect draw(pool_maze(), move.state, move.path).join("\n") == `
    ██████████████████OUT███
    ███ v  A ██████/// C ███
    ███ >  v ██████______███
    ███\\\(o)█████████[2]███
    ██████~~~:1:_______B_███
    ██████\\\\\\\\\~~~~~~███
    ████████████████████████
    `
}

test "the gauges give each chamber, gate and pump" {
  expect gauges(pool_maze(), State { ..start(), is_open: [false, true] })
    == ["Water  A 5/6   B 0/5   C 1/3", "Gates  1 closed   2 open", "Pumps  C to B   B to A"]
}

test "a gauge with no entries says none" {
  bare = samples.sketch_of("##*#\n#Ao#\n####").maze
  expect gauges(bare, State { ..start(), water: [2], is_open: [] })
    == ["Water  A 2/2", "Gates  none", "Pumps  none"]
}

test "a long gauge carries on below its first entry" {
  expect gauge("Gates  ", List.filled_by(9, gate => "{gate + 1} closed")) == [
    "Gates  1 closed   2 closed   3 closed   4 closed   5 closed   6 closed",
    "       7 closed   8 closed   9 closed",
  ]
}

test "a gauge may fill all 80 columns, and no more" {
  wide = "x".repeat(69)
  expect gauge("Water  ", [wide, "y"]) == ["Water  {wide}   y"]
  expect gauge("Water  ", [wide, "yz"]) == ["Water  {wide}", "       yz"]
}

test "color adds nothing but a terminal's codes" {
  colored = draw(pool_maze(), start(), [start().ball], :colored).join("\n")
  expect colored.contains("\u{1b}[1;97;41m(o)\u{1b}[0m")

  stripped = colored.split('\u{1b}').filter_map(piece => piece.cut('m').1).join("")
  expect stripped == draw(pool_maze(), start(), [start().ball]).join("\n")
}

// Reads a drawing back, as the middle character of each square that has more than wall or water.
fn marks(drawn: [Text]) -> Map<Spot, Char> {
  var found = Map<Spot, Char>()
  for row, line in drawn {
    for at, mark in line.char_list() {
      if at % 3 == 1 and mark is not '█' | '/' | '\\' | '~' | '_' | ' ' {
        found[Spot { row, column: at / 3 }] = mark
      }
    }
  }

  found
}

table pointed_at(mark: Char) -> (Int, Int)? {
  '^'  => (-1, 0)
  'v'  => (1, 0)
  '<'  => (0, -1)
  '>'  => (0, 1)
  else => none
}

test "after any move, arrows lead along the ball's path, and each chamber has its letter" {
  set_time_limit(120s)
  tour.for_every_turn(turn => {
    path = turn.move.path
    shown = marks(draw(turn.maze, turn.move.state, path))
    expect shown.get(turn.move.state.ball) == 'o'

    var letters = List<Char>()
    for spot, mark in shown {
      :room(chamber) = turn.maze.tile(spot) else continue
      if pointed_at(mark) is some((rows, columns)) {
        expect path.find(spot) is some(at) and path.get(at + 1) == spot.shifted(rows, columns)
      } else if spot != turn.move.state.ball {
        expect mark == chamber_name(chamber)
        letters.push(mark)

        // A letter only takes an arrow's place if the path has covered its whole chamber.
        expect not path.has(spot)
          or path.count(other => turn.maze.tile(other) == :room(chamber))
            == turn.maze.chambers[chamber].capacity()
      }
    }

    expect path.all(spot => shown.has(spot))

    // The ball hides the letter of a chamber that has no other square.
    var names = List.filled_by(turn.maze.chambers.size, at => chamber_name(at))
    if turn.maze.tile(turn.move.state.ball) is :room(at)
        and turn.maze.chambers[at].capacity() == 1 {
      names.retain(name => name != chamber_name(at))
    }

    expect letters.sorted() == names
  })
}
