import ./designs
import ./maze { Pump }

const flood: Action = :pump(Pump { from: 2, to: 1 })

fn first_game() -> Game { Game(designs.all[0].check()) }

test "moves are counted, and refused ones aren't" {
  var game = first_game()
  game.play(:open(0))
  expect game.play(:open(0)) fails moves.Refusal.already_open
  game.play(:close(0))
  expect game.move_count() == 2 and not game.is_won()

  game.play(flood)
  expect game.move_count() == 3 and game.is_won()
  expect game.play(:open(0)) fails AlreadyOut {}
}

test "undo takes back the water, the ball, the gate and the count" {
  var game = first_game()
  game.play(:open(0))
  expect game.undo()
  expect game == first_game()
  expect not game.undo()
}

test "the way out is found from wherever the game has got to" {
  var game = first_game()
  game.play(:open(0))
  expect game.way_out() == [:close(0), flood]
  game.play(flood)
  expect game.way_out() is none
}

test "each maze's way out frees the ball in par, after both a rise and a fall" {
  var game = Game(designs.all[each(0..designs.all.size)].check())
  var has_risen = false, has_fallen = false
  for action in game.way_out() else panic("every maze has a way out") {
    row = game.state.ball.row
    game.play(action)
    has_risen = has_risen or game.state.ball.row < row
    has_fallen = has_fallen or game.state.ball.row > row
  }

  expect game.is_won() and game.move_count() == game.puzzle.par
  expect has_risen and has_fallen
}
