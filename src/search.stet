// Finds the shortest way to free the ball, by trying every move from every state in turn.
part proofs/search

import ./ball { Direction, State }
import ./maze { Maze }
import ./moves { Action, Move }

data Option { action: Action, move: Move }

// A state, and the visit and action that first led to it.
data Visit { state: State, reached_by: (Size, Action)? }

// Some action makes this move.
pub spec fn is_legal(maze: Maze, state: State, move: Move) -> Bool {
  moves.is_sound(maze, state)
    and any action: Action { moves.act(maze, state, action) returns made and made == move }
}

// These moves can be made one after another, and the last of them frees the ball.
pub spec fn is_escape(maze: Maze, start: State, play: [Move]) -> Bool {
  play.size >= 1
    and is_legal(maze, start, play[0])
    and (every at in 1..play.size { is_legal(maze, play[at - 1].state, play[at]) })
    and maze.tile(play[play.size - 1].state.ball) is :exit
}

// No play frees the ball, except by one in which it goes in the banned direction.
pub spec fn is_trapped(maze: Maze, start: State, banned: Direction?) -> Bool {
  every play: [Move] {
    if is_escape(maze, start, play) {
      banned is some(direction) and any move in play { moves.has_gone(move, direction) }
    }
  }
}

// Moves in which the ball goes in the `banned` direction are left out.
pub fn shortest_escape(maze: Maze, start: State, banned: Direction? = none) -> List<Action>? {
  proved require moves.is_sound(maze, start)
  claim if result is none { is_trapped(maze, start, banned) }

  var visits: List<Visit> = [Visit { state: start, reached_by: none }]
  var seen = Set<State>(), next = 0
  seen.add(start)
  while next < visits.size {
    invariant every visit in visits { moves.is_sound(maze, visit.state) }
    invariant every state in seen {
      any visit in visits { visit.state == state }
    }

    // No allowed move leads from a finished visit to the exit, or to a state that hasn't been seen.
    invariant every at in 0..next { is_explored(maze, visits[at].state, banned, seen) }

    choices = options(maze, visits[next].state, banned)
    spec seen_before = seen
    for at, option in choices {
      invariant every state in seen_before { seen.has(state) }
      invariant every earlier in 0..at { is_known(maze, choices[earlier].move, seen) }

      state = option.move.state
      if moves.is_out(maze, state) { return actions_to(visits, next) + [option.action] }
      if seen.has(state) { continue }
      seen.add(state)
      visits.push(Visit { state, reached_by: (next, option.action) })
    }

    next += 1
  }

  proof no_way_out(maze, start, banned, seen)
  none
}

fn options(maze: Maze, state: State, banned: Direction?) -> List<Option> {
  proved require moves.is_sound(maze, state)
  claim every option in result { moves.is_sound(maze, option.move.state) }
  claim every move: Move {
    if is_allowed(maze, state, banned, move) {
      any option in result { option.move == move }
    }
  }

  actions = moves.all_actions(maze, state)
  var found = List<Option>()
  for at, action in actions {
    invariant every earlier in 0..at {
      if moves.act(maze, state, actions[earlier]) returns made {
        is_banned(made, banned) or any option in found { option.move == made }
      }
    }

    move = moves.act(maze, state, action) catch moves.Refusal(_) { continue }
    if banned is some(direction) and move.goes(direction) { continue }
    found.push(Option { action, move })
  }

  found
}

fn actions_to(visits: [Visit], last: Size) -> List<Action> {
  var actions = List<Action>(), at = last
  while visits[at].reached_by is some((previous, action)) {
    actions.push(action)
    at = previous
  }

  actions.reversed()
}
