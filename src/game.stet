// One attempt at a puzzle: the moves so far, which can be taken back.
import ./ball { State }
import ./maze { Spot }
import ./moves { Action, Move }
import ./puzzle { Puzzle }
import ./search

pub type AlreadyOut {}

spec fn belongs(puzzle: Puzzle, state: State) -> Bool {
  moves.is_sound(puzzle.maze, state)
    and ball.is_at_rest(puzzle.maze, state, state.ball)
    and state.water.sum() == puzzle.start.water.sum()
}

// After this many moves, there's no way to finish under par.
spec fn cannot_beat_par(puzzle: Puzzle, state: State, move_count: Int) -> Bool {
  not search.can_escape(puzzle.maze, state, none, puzzle.par - move_count - 1)
}

// `past` has the state before each move, and `path` is the way that the ball came in the last one.
pub type Game {
  pub readonly puzzle: Puzzle,
  pub readonly state: State,
  pub readonly past: List<State>,
  pub readonly path: List<Spot>,
}
  // Whatever the player does, the maze has all the water that it began with, which has settled, and
  // the ball is at rest outside anything solid.
  claim belongs(@puzzle, @state)
  claim every earlier in @past { belongs(@puzzle, earlier) }

  claim cannot_beat_par(@puzzle, @state, @past.size)
  claim every at, earlier in @past { cannot_beat_par(@puzzle, earlier, at) }

  // The path that's drawn leads to the ball, even after an undo.
  claim @path.last() == @state.ball

pub fn Game.new(take puzzle: Puzzle) -> Game {
  claim result.puzzle == puzzle and result.state == puzzle.start and result.past.is_empty()
  claim result.move_count() == 0 and result.path == [puzzle.start.ball]

  state = copy puzzle.start
  Game { puzzle, path: [state.ball], state, past: [] }
}

pub fn Game.move_count(self) -> Size { @past.size }

pub fn Game.is_won(self) -> Bool {
  claim result == (@puzzle.maze.tile(@state.ball) is :exit)

  // No game is won under par, whatever was played and taken back.
  claim if result { @move_count() >= @puzzle.par }

  moves.is_out(@puzzle.maze, @state)
}

pub fn Game.play(edit self, action: Action) {
  claim succeeds == (not (old self).is_won() and moves.is_legal(@puzzle.maze, old @state, action))
  claim if succeeds {
    moves.is_move(@puzzle.maze, old @state, action, Move { state: @state, path: @path })
  }

  claim @puzzle == old @puzzle
  claim if fails { self == old self }
  claim if succeeds { @move_count() == (old self).move_count() + 1 }
  claim if succeeds { @past == old @past + [old @state] and @state != old @state }
  claim if succeeds {
    ball.is_fair_path(@puzzle.maze, State { ..@state, ball: (old @state).ball }, @path)
      and @path.last() == @state.ball
  }

  if @is_won() { fail AlreadyOut {} }
  move = moves.act(@puzzle.maze, @state, action)
  @past.push(@state)
  @state = move.state
  @path = move.path
}

// Returns false if there's no move to take back.
pub fn Game.undo(edit self) -> Bool {
  claim result == not (old @past).is_empty()
  claim @puzzle == old @puzzle
  claim if result { old @past == @past + [@state] } else { self == old self }
  claim if result {
    @move_count() == (old self).move_count() - 1 and @path == [@state.ball]
  }

  @state = @past.pop() else return false
  @path = [@state.ball]
  true
}

// The fewest moves that would free the ball from here, or none if nothing would.
pub fn Game.way_out(self) -> List<Action>? {
  claim if result is some(actions) {
    search.is_escape(@puzzle.maze, @state, none, actions)
      and search.takes_exactly(@puzzle.maze, @state, none, actions.size)
  } else {
    search.is_trapped(@puzzle.maze, @state, none)
  }

  if @is_won() { return [] }
  search.shortest_escape(@puzzle.maze, @state)
}
