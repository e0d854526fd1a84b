import cli
import io
import terminal
import ./designs
import ./draw
import ./session { Session }

type MazeNumber = Int where 1 <= it <= designs.all.size, "has to be the number of a maze"

// Free a trapped beach ball by opening gates and pumping water.
data Options {
  maze: MazeNumber = 1,  // the maze to begin with
}

Options is cli.Cli { maze as "-m --maze" }

fn style() -> draw.Style {
  if terminal.palette(:output) is :plain | :no_color { :plain } else { :colored }
}

fn main() -> u8 {
  options = cli.read<Options>("beachball") catch e { return cli.report(e) }
  var session = Session(options.maze - 1, style()), input = io.stdin()
  Console.print(session.greeting())
  while not session.has_quit {
    line = input.read_line() catch e { return io.report(1, "beachball: {e}") }
    Console.print(session.answer((line else break).utf8_lossy()))
  }

  0
}
