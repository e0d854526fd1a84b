import cli
import io
import system
import terminal
import ./checker
import ./draw
import ./listing { Listing }
import ./maze_file { Mistake, Sketch }
import ./session { Session }

// Free a trapped beach ball by opening gates and pumping water.
data Options {
  maze: Int?,        // the maze to begin with (1 by default)
  file: cli.File?,   // play the mazes in a file, in place of the seven
  check: cli.File?,  // check the mazes in a file, and play nothing
} where check is none or (file is none and maze is none), "--check can't go with --file or --maze"

Options is cli.Cli { maze as "-m --maze" }

fn style() -> draw.Style {
  if terminal.palette(:output) is :plain | :no_color { :plain } else { :colored }
}

fn main() -> u8 {
  options = read_options() catch e { return cli.report(e) }
  if options.check is some(file) { return check_mazes(read_sketches(file.path()) else return 2) }

  first = options.maze else 1
  file = options.file else {
    listings = listing.built_in()
    return if 1 <= first <= listings.size {
      play(listings, first - 1)
    } else {
      report_no_such_maze()
    }
  }

  sketches = read_sketches(file.path()) else return 2
  if not 1 <= first <= sketches.size { return report_no_such_maze() }
  play(accept_mazes(sketches) else return 1, first - 1)
}

fn read_options() -> Options {
  cli.read<Options>("beachball", reject_repeats: true, prints_help: false) catch e {
    // Help exits with 0, which would say that the file had passed.
    if e.reason is :help and Env.args().any(word => word.starts_with("--check")) {
      fail cli.invalid("beachball", "--check can't go with --help")
    }

    fail e
  }
}

fn report_no_such_maze() -> u8 {
  cli.report(cli.invalid("beachball", "--maze: has to be the number of a maze"))
}

// Returns none, and says why, if the file can't be read or is badly written.
fn read_sketches(path: Path) -> List<Sketch>? {
  {
    var reader = io.reader(path)
    maze_file.read_mazes(() => reader.next())
  } catch e {
    match e {
      io.Error(error) => Log.line("beachball: {error}")
      Mistake(mistake) => Log.line("beachball: {path}: {system.unquoted_line(mistake.message())}")
    }

    none
  }
}

fn check_mazes(sketches: [Sketch]) -> u8 {
  var have_all_passed = true
  for index, sketch in sketches {
    verdict = checker.judge(sketch)
    if verdict is not :passed(_, _) { have_all_passed = false }
    io.write_stdout("{verdict.line(index, sketch.name)}\n") catch e { return report_lost_output(e) }
  }

  if have_all_passed { 0 } else { 1 }
}

// Returns none if any maze is refused, and reports each one that is.
fn accept_mazes(sketches: [Sketch]) -> List<Listing>? {
  var listings = List<Listing>()
  for index, sketch in sketches {
    verdict = checker.judge(sketch)
    if verdict is :passed(puzzle, _) {
      listings.push(Listing(sketch.name, sketch.tip, puzzle))
    } else {
      io.print_error(verdict.line(index, sketch.name))
    }
  }

  if listings.size == sketches.size { listings } else { none }
}

fn play(take listings: List<Listing>, index: Size) -> u8 {
  var session = Session(listings, index, style()), input = io.stdin()
  var answer = session.greeting()
  loop {
    io.write_stdout("{answer}\n") catch e { return report_lost_output(e) }
    if session.has_quit { return 0 }

    line = input.read_line() catch e { return io.report(1, "beachball: {e}") }
    answer = session.answer((line else return 0).utf8_lossy())
  }
}

// These are the usual exit codes for a closed pipe, which needs no message, and for lost output.
fn report_lost_output(error: io.Error) -> u8 {
  if error.reason is :closed { 141 } else { io.report(101, "beachball: {error}") }
}
