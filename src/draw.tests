import ./moves
import ./picture

const pool = `
  ######*#
  #o ##/C#
  #A ##  #
  #\ ###2#
  ## 1  B#
  ##\\\  #
  ########
  `

fn walls() -> Maze { picture.read_maze(pool, "CB BA") }

fn start() -> State {
  State { ball: picture.find_ball(pool), water: [5, 0, 1], is_open: [false, false] }
}

test "draws full rows, partly filled rows, closed gates and the ball" {
  expect draw(walls(), start(), [start().ball]).join("\n") == `
    ██████████████████OUT███
    ███(o)___██████/// C ███
    ███~A~~~~██████______███
    ███\\\~~~█████████[2]███
    ██████~~~[1]       B ███
    ██████\\\\\\\\\      ███
    ████████████████████████
    `
}

test "draws an open gate and the ball's path, and moves a letter that's in the way" {
  move = moves.act(walls(), start(), :open(0))
  expect draw(walls(), move.state, move.path).join("\n") == `
    ██████████████████OUT███
    ███ v  A ██████/// C ███
    ███ >  v ██████______███
    ███\\\(o)█████████[2]███
    ██████~~~:1:_______B_███
    ██████\\\\\\\\\~~~~~~███
    ████████████████████████
    `
}

test "the gauges give each chamber, gate and pump" {
  expect gauges(walls(), State { ..start(), is_open: [false, true] })
    == ["Water  A 5/6   B 0/5   C 1/3", "Gates  1 closed   2 open", "Pumps  C to B   B to A"]
}

test "color adds nothing but a terminal's codes" {
  colored = draw(walls(), start(), [start().ball], :colored).join("\n")
  expect colored.contains("\u{1b}[1;97;41m(o)\u{1b}[0m")

  stripped = colored.split('\u{1b}').filter_map(piece => piece.cut('m').1).join("")
  expect stripped == draw(walls(), start(), [start().ball]).join("\n")
}
