// Why a search that runs out of states shows that there's no escape: no allowed move leads out of
// the states that it has seen.
part of search

spec fn is_banned(move: Move, banned: Direction?) -> Bool {
  banned is some(direction) and moves.has_gone(move, direction)
}

spec fn is_allowed(maze: Maze, state: State, banned: Direction?, move: Move) -> Bool {
  is_legal(maze, state, move) and not is_banned(move, banned)
}

spec fn is_known(maze: Maze, move: Move, seen: Set<State>) -> Bool {
  seen.has(move.state) and maze.tile(move.state.ball) is not :exit
}

spec fn is_explored(maze: Maze, state: State, banned: Direction?, seen: Set<State>) -> Bool {
  every move: Move {
    if is_allowed(maze, state, banned, move) { is_known(maze, move, seen) }
  }
}

proof fn no_way_out(maze: Maze, start: State, banned: Direction?, seen: Set<State>) {
  require seen.has(start), every state in seen { is_explored(maze, state, banned, seen) }
  claim is_trapped(maze, start, banned)

  prove every play: [Move] {
    if is_escape(maze, start, play) {
      any move in play { is_banned(move, banned) }
    }
  } by {
    stays_inside(maze, start, banned, seen, play, play.size - 1)
  }
}

proof fn stays_inside(
  maze: Maze,
  start: State,
  banned: Direction?,
  seen: Set<State>,
  play: [Move],
  at: Int,
) {
  require seen.has(start), every state in seen { is_explored(maze, state, banned, seen) }
  require is_escape(maze, start, play), 0 <= at < play.size
  claim is_known(maze, play[at], seen) or any move in play { is_banned(move, banned) }

  if at > 0 { stays_inside(maze, start, banned, seen, play, at - 1) }
}
