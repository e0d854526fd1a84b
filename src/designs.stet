// The seven mazes that are built in. Each is an ordinary maze file in designs/, which is read when
// the program is built.
import ./maze_file { Sketch }
import ./puzzle { Puzzle }

// Easiest first. The pars are listed so that the game can show them without solving every maze.
pub const all: List<Design> = [
  Design("shallow-end.txt", par: 3),
  Design("u-bend.txt", par: 6),
  Design("turn-of-the-tide.txt", par: 7),
  Design("lock-stairs.txt", par: 7),
  Design("flume.txt", par: 8),
  Design("half-measures.txt", par: 10),
  Design("deep-end.txt", par: 13),
]

pub const files: [(Str, Str)] = embed "designs/"

pub data Design { sketch: Sketch, par: Int } where not sketch.is_open.has(true)

pub data WrongPar { fewest_moves: Int }

pub fn file_named(name: Str) -> Str {
  (_, text) = files.first_where(file => file.0 == name) else panic("designs/ has no {name}")
  text
}

fn Design.new(file_name: Str, par: Int) -> Design {
  Design { sketch: maze_file.mazes_in(file_named(file_name))[0], par }
}

pub fn Design.check(self) -> Puzzle {
  // The par that's checked is the one in the list of mazes.
  claim if succeeds { result.par == @par and result.start.water == @sketch.water }

  // All the gates begin closed.
  claim if succeeds {
    result.start.is_open.size == result.maze.gates.size and not result.start.is_open.has(true)
  }

  solved = puzzle.solve(@sketch.maze, puzzle.starting_state(@sketch))
  if solved.par != @par { fail WrongPar { fewest_moves: solved.par } }
  solved
}
