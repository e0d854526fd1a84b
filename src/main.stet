import cli
import io
import terminal
import ./designs
import ./draw
import ./session { Session }

type MazeNumber = Int where 1 <= it <= designs.all.size, "has to be the number of a maze"

// Free a trapped beach ball by opening gates and pumping water.
data Options {
  maze: MazeNumber = 1,  // the maze to begin with
}

Options is cli.Cli { maze as "-m --maze" }

fn style() -> draw.Style {
  if terminal.palette(:output) is :plain | :no_color { :plain } else { :colored }
}

fn main() -> u8 {
  options = cli.read<Options>("beachball") catch e { return cli.report(e) }
  var session = Session(options.maze - 1, style()), input = io.stdin()
  var answer = session.greeting()
  loop {
    io.write_stdout("{answer}\n") catch e { return report_lost_output(e) }
    if session.has_quit { return 0 }

    line = input.read_line() catch e { return io.report(1, "beachball: {e}") }
    answer = session.answer((line else return 0).utf8_lossy())
  }
}

// These are the usual exit codes for a closed pipe, which needs no message, and for lost output.
fn report_lost_output(error: io.Error) -> u8 {
  if error.reason is :closed { 141 } else { io.report(101, "beachball: {error}") }
}
