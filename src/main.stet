import cli
import io
import system
import terminal
import ./checker
import ./designs
import ./draw
import ./maze_file { Mistake, Sketch }
import ./session { Session }

type MazeNumber = Int where 1 <= it <= designs.all.size, "has to be the number of a maze"

// Free a trapped beach ball by opening gates and pumping water.
data Options {
  maze: MazeNumber?,  // the maze to begin with (1 by default)
  check: cli.File?,   // check the mazes in a file, and play nothing
} where check is none or maze is none, "--check can't be used with --maze"

Options is cli.Cli { maze as "-m --maze" }

fn style() -> draw.Style {
  if terminal.palette(:output) is :plain | :no_color { :plain } else { :colored }
}

fn main() -> u8 {
  options = cli.read<Options>("beachball") catch e { return cli.report(e) }
  if options.check is some(file) { return check_mazes(read_sketches(file.path()) else return 2) }

  play(Session((options.maze else 1) - 1, style()))
}

// Returns none, and says why, if the file can't be read or is badly written.
fn read_sketches(path: Path) -> List<Sketch>? {
  {
    var reader = io.reader(path)
    maze_file.read_mazes(() => reader.next())
  } catch e {
    match e {
      io.Error(error) => Log.line("beachball: {error}")
      Mistake(mistake) => Log.line("beachball: {path}: {system.unquoted_line(mistake.message())}")
    }

    none
  }
}

fn check_mazes(sketches: [Sketch]) -> u8 {
  var have_all_passed = true
  for index, sketch in sketches {
    verdict = checker.judge(sketch)
    if verdict is not :passed(_, _) { have_all_passed = false }
    io.write_stdout("{verdict.line(index, sketch.name)}\n") catch e { return report_lost_output(e) }
  }

  if have_all_passed { 0 } else { 1 }
}

fn play(take first: Session) -> u8 {
  var session = first, input = io.stdin()
  var answer = session.greeting()
  loop {
    io.write_stdout("{answer}\n") catch e { return report_lost_output(e) }
    if session.has_quit { return 0 }

    line = input.read_line() catch e { return io.report(1, "beachball: {e}") }
    answer = session.answer((line else return 0).utf8_lossy())
  }
}

// These are the usual exit codes for a closed pipe, which needs no message, and for lost output.
fn report_lost_output(error: io.Error) -> u8 {
  if error.reason is :closed { 141 } else { io.report(101, "beachball: {error}") }
}
