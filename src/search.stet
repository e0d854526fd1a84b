// Finds the shortest way to free the ball, by trying every move from every state in turn.
part proofs/search, proofs/finite

import ./ball { Direction, State }
import ./maze { Maze }
import ./moves { Action, Move }

data Option { action: Action, move: Move }

// A state, and the visit and action that first led to it. `route` is all the actions that did.
data Visit { state: State, reached_by: (Size, Action)?, route: ProofOnly<List<Action>> }

// The ball isn't out yet, and the rules allow this move, in which it doesn't go the banned way.
spec fn is_allowed(
  maze: Maze,
  state: State,
  banned: Direction?,
  action: Action,
  move: Move,
) -> Bool {
  maze.tile(state.ball) is not :exit
    and moves.is_move(maze, state, action, move)
    and not (banned is some(direction) and moves.has_gone(move, direction))
}

// The ball can be out after at most `limit` moves.
pub spec fn can_escape(maze: Maze, state: State, banned: Direction?, limit: Int) -> Bool {
  decreases max(limit + 1, 0)

  if limit < 0 { return false }
  maze.tile(state.ball) is :exit or any action: Action {
    any move: Move {
      is_allowed(maze, state, banned, action, move)
        and can_escape(maze, move.state, banned, limit - 1)
    }
  }
}

// No play frees the ball, except by a move in which it goes in the banned direction.
pub spec fn is_trapped(maze: Maze, start: State, banned: Direction?) -> Bool {
  every limit: Int { not can_escape(maze, start, banned, limit) }
}

// The ball can be out in that many moves, and in no fewer.
pub spec fn takes_exactly(maze: Maze, start: State, banned: Direction?, count: Int) -> Bool {
  can_escape(maze, start, banned, count) and not can_escape(maze, start, banned, count - 1)
}

// The actions can be taken one after another, and `end` is what comes of them.
spec fn leads_to(
  maze: Maze,
  start: State,
  banned: Direction?,
  actions: [Action],
  end: State,
) -> Bool {
  last = actions.last() else return end == start
  any before: State {
    leads_to(maze, start, banned, actions[..actions.size - 1], before) and any move: Move {
      is_allowed(maze, before, banned, last, move) and move.state == end
    }
  }
}

pub spec fn is_escape(maze: Maze, start: State, banned: Direction?, actions: [Action]) -> Bool {
  any end: State {
    leads_to(maze, start, banned, actions, end) and maze.tile(end.ball) is :exit
  }
}

// Moves in which the ball goes in the `banned` direction are left out. In a tie, the first move
// that differs decides, by the order of `moves.all_actions`.
pub fn shortest_escape(maze: Maze, start: State, banned: Direction? = none) -> List<Action>? {
  proved require moves.is_sound(maze, start) and maze.tile(start.ball) is not :exit
  claim if result is none { is_trapped(maze, start, banned) }
  claim if result is some(actions) {
    is_escape(maze, start, banned, actions) and takes_exactly(maze, start, banned, actions.size)
  }

  claim terminates

  var visits: List<Visit> = [Visit { state: start, reached_by: none, route: proof_only([]) }]
  var seen = Set<State>(), next = 0
  seen.add(start)
  while next < visits.size {
    invariant 0 <= next <= visits.size and is_linked(visits) and is_visited(visits, start, 0)
    invariant is_in_order(visits, next) and are_visited(visits, seen)

    // Each visit's route really leads to it, and every move from a finished one has been tried.
    invariant every visit in visits { is_genuine(maze, start, banned, visit) }
    invariant every at in 0..next { is_explored(maze, banned, visits, visits[at]) }

    // No state is visited twice, and there are only so many.
    invariant seen.size == visits.size and are_possible(maze, start.is_open.size, seen)
    decreases max(state_bound(maze, start.is_open.size) - next, 0)

    proof are_few(maze, start.is_open.size, seen)
    choices = options(maze, visits[next].state, banned)
    spec visits_before = visits
    spec here = visits[next]
    for at, option in choices {
      // Visits are only added, so what was explored stays explored.
      invariant visits_before.is_prefix_of(visits) and is_linked(visits)
      invariant every visit in visits { is_genuine(maze, start, banned, visit) }
      invariant is_in_order(visits, next) and are_visited(visits, seen)
      invariant every visit in visits { visit.state.is_open.size == start.is_open.size }
      invariant every earlier in 0..at {
        is_known(maze, visits, choices[earlier].move, here.route.size + 1)
      }

      state = option.move.state
      proof leads_further(maze, start, banned, here, option)
      if moves.is_out(maze, state) {
        proof all_stay_explored(maze, banned, visits_before, visits, next)
        proof takes_longer(maze, banned, visits, start, 0, here.route.size)
        proof escapes_in(maze, start, banned, here.route + [option.action], state, 0)
        return actions_to(visits, next) + [option.action]
      }

      if seen.has(state) { continue }
      seen.add(state)
      spec route = here.route + [option.action]
      visits.push(Visit { state, reached_by: (next, option.action), route: proof_only(route) })
    }

    prove is_explored(maze, banned, visits, here)
    next += 1
  }

  prove every limit: Int { not can_escape(maze, start, banned, limit) } by {
    takes_longer(maze, banned, visits, start, 0, limit)
  }

  none
}

fn options(maze: Maze, state: State, banned: Direction?) -> List<Option> {
  proved require moves.is_sound(maze, state) and maze.tile(state.ball) is not :exit
  claim every option in result {
    is_allowed(maze, state, banned, option.action, option.move)
      and moves.is_sound(maze, option.move.state)
      and option.move.state.is_open.size == state.is_open.size
  }

  claim every action: Action { is_listed(maze, state, banned, action, result) }

  actions = moves.all_actions(maze, state)
  var found = List<Option>()
  for at, action in actions {
    invariant every earlier in 0..at { is_listed(maze, state, banned, actions[earlier], found) }

    move = moves.act(maze, state, action) catch moves.Refusal(_) { continue }
    prove every other: Move {
      if moves.is_move(maze, state, action, other) { other == move }
    } by {
      moves.has_one_outcome(maze, state, action, other, move)
    }

    if banned is some(direction) and move.goes(direction) { continue }
    found.push(Option { action, move })
  }

  found
}

fn actions_to(visits: [Visit], last: Size) -> List<Action> {
  proved require is_linked(visits) and last < visits.size
  claim result == visits[last].route

  var actions = List<Action>(), at = last
  while visits[at].reached_by is some((previous, action)) {
    invariant at < visits.size and visits[at].route + actions.reversed() == visits[last].route
    decreases at

    actions.push(action)
    at = previous
  }

  actions.reversed()
}
