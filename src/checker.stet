// Decides whether a maze from a file can be played, and puts the verdict into words.
import ./census { Census }
import ./command
import ./maze_file { Sketch }
import ./moves { Action }
import ./puzzle { Flaw, Puzzle }

const max_positions = 20_000

pub type Verdict = passed(Puzzle, Census) | too_many_positions | flawed(Flaw)

pub fn judge(sketch: Sketch) -> Verdict {
  // What's played is the maze that was drawn, with just the gates open that it lists.
  claim if result is :passed(solved, _) {
    solved.maze == sketch.maze
      and solved.start.ball == sketch.ball
      and solved.start.water == sketch.water
      and solved.start.is_open == sketch.is_open
  }

  claim terminates

  start = puzzle.starting_state(sketch) catch e { return :flawed(e) }

  // The count comes before the searches, which have no limit of their own.
  counts = Census.of(sketch.maze, start, max_positions) else return :too_many_positions
  solved = puzzle.solve(sketch.maze, start) catch e { return :flawed(e) }
  :passed(solved, counts)
}

// The line that `--check` prints for the maze at this index.
pub fn Verdict.line(self, index: Size, name: Str) -> Text {
  summary = match self {
    :passed(solved, counts) => {
      sizes = "par {solved.par}, {counts.positions} positions, {counts.lost} lost"
      "{sizes}: {spell_route(solved.route)}"
    }
    :too_many_positions => "refused, more than {max_positions} positions"
    :flawed(flaw) => "refused, {tell_flaw(flaw)}"
  }

  "{index + 1} {name}: {summary}"
}

fn tell_flaw(flaw: Flaw) -> Text {
  match flaw {
    :ball_not_submerged | :ball_not_trapped => "the ball isn't at rest under water"
    :water_not_settled => "the water isn't at rest"
    :no_escape => "no way out"
    :escapes_without_going(:up, route) => "out without a rise: {spell_route(route)}"
    :escapes_without_going(:down, route) => "out without a fall: {spell_route(route)}"
  }
}

fn spell_route(route: [Action]) -> Text { route.map(command.spell).join(", ") }
