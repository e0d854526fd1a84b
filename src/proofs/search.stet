// Why the search is right. It visits states in order of the moves that they take, so by the time
// that it looks at one, it has tried every move from each state that takes fewer.
part of search

// Following `reached_by` gives each visit's route.
spec fn is_linked(visits: [Visit]) -> Bool {
  every at, visit in visits {
    if visit.reached_by is some((previous, action)) {
      previous < at and visit.route == visits[previous].route + [action]
    } else {
      visit.route.size == 0
    }
  }
}

spec fn is_genuine(maze: Maze, start: State, banned: Direction?, visit: Visit) -> Bool {
  moves.is_sound(maze, visit.state)
    and maze.tile(visit.state.ball) is not :exit
    and leads_to(maze, start, banned, visit.route, visit.state)
}

// The routes never get shorter, and none is over a move longer than that of the next visit.
spec fn is_in_order(visits: [Visit], next: Int) -> Bool {
  every at, visit in visits {
    (every earlier in 0..at { visits[earlier].route.size <= visit.route.size })
      and (visits.get(next) is not some(first) or visit.route.size <= first.route.size + 1)
  }
}

spec fn is_visited(visits: [Visit], state: State, limit: Int) -> Bool {
  any visit in visits { visit.state == state and visit.route.size <= limit }
}

spec fn are_visited(visits: [Visit], seen: Set<State>) -> Bool {
  every state in seen {
    any visit in visits { visit.state == state }
  }
}

spec fn is_known(maze: Maze, visits: [Visit], move: Move, limit: Int) -> Bool {
  maze.tile(move.state.ball) is not :exit and is_visited(visits, move.state, limit)
}

// No allowed move leads from the visit to the exit, or to a state that hasn't been found.
spec fn is_explored(maze: Maze, banned: Direction?, visits: [Visit], visit: Visit) -> Bool {
  opaque

  every action: Action {
    every move: Move {
      if is_allowed(maze, visit.state, banned, action, move) {
        is_known(maze, visits, move, visit.route.size + 1)
      }
    }
  }
}

spec fn is_listed(
  maze: Maze,
  state: State,
  banned: Direction?,
  action: Action,
  found: [Option],
) -> Bool {
  every move: Move {
    if is_allowed(maze, state, banned, action, move) {
      any option in found { option.move == move }
    }
  }
}

proof fn all_stay_explored(
  maze: Maze,
  banned: Direction?,
  before: [Visit],
  after: [Visit],
  count: Int,
) {
  require before.is_prefix_of(after), count <= before.size
  require every at in 0..count { is_explored(maze, banned, before, before[at]) }
  claim every at in 0..count { is_explored(maze, banned, after, after[at]) }
}

proof fn leads_further(maze: Maze, start: State, banned: Direction?, visit: Visit, option: Option) {
  require leads_to(maze, start, banned, visit.route, visit.state)
  require is_allowed(maze, visit.state, banned, option.action, option.move)
  claim leads_to(maze, start, banned, visit.route + [option.action], option.move.state)
}

// If every visit that takes fewer than `limit` moves is explored, no escape takes only that many.
proof fn takes_longer(
  maze: Maze,
  banned: Direction?,
  visits: [Visit],
  state: State,
  made: Int,
  limit: Int,
) {
  require maze.tile(state.ball) is not :exit, is_visited(visits, state, made)
  require every visit in visits {
    if visit.route.size < limit { is_explored(maze, banned, visits, visit) }
  }

  claim not can_escape(maze, state, banned, limit - made)
  decreases max(limit - made, 0)

  if made < limit {
    prove every action: Action {
      every move: Move {
        if is_allowed(maze, state, banned, action, move) {
          not can_escape(maze, move.state, banned, limit - made - 1)
        }
      }
    } by {
      takes_longer(maze, banned, visits, move.state, made + 1, limit)
    }
  }
}

proof fn escapes_in(
  maze: Maze,
  start: State,
  banned: Direction?,
  actions: [Action],
  end: State,
  more: Int,
) {
  require leads_to(maze, start, banned, actions, end), can_escape(maze, end, banned, more)
  claim can_escape(maze, start, banned, actions.size + more)
  decreases actions.size

  if actions.last() is some(last) {
    spec earlier = actions[..actions.size - 1]
    prove every before: State {
      every move: Move {
        if leads_to(maze, start, banned, earlier, before)
            and is_allowed(maze, before, banned, last, move)
            and move.state == end {
          can_escape(maze, start, banned, actions.size + more)
        }
      }
    } by {
      escapes_in(maze, start, banned, earlier, before, more + 1)
    }
  }
}
