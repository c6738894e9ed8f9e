// Why the search misses nothing.
part of search

// Every legal move from the end of this route leads to a room that has a route of its own.
spec fn is_followed_up(habits: Habits, routes: [Route], route: Route) -> Bool {
  every move: Move {
    if route.room.setup.allows(move) {
      has_route(routes, blackout(habits, route.room, move), route.moves.size + 1)
    }
  }
}

// What holds all through a search, once the first `done` routes have been followed up.
spec fn is_under_way(
  habits: Habits,
  start: Room,
  routes: [Route],
  seen: Set<Int>,
  done: Int,
) -> Bool {
  0 <= done <= routes.size
    and has_route(routes, start, 0)
    and are_true(habits, start, routes)
    and are_in_order(routes)
    and (every i in 0..done { is_followed_up(habits, routes, routes[i]) })
    and every room: Room {
      if seen.has(fingerprint(room)) {
        any route in routes { route.room == room }
      }
    }
}

// No room is skipped for being mistaken for another.
proof fn fingerprint_is_unique(room: Room) {
  claim every other: Room {
    if fingerprint(other) == fingerprint(room) { other == room }
  }
}

proof fn nothing_is_missed(habits: Habits, start: Room, routes: [Route], limit: Int) {
  require has_route(routes, start, 0)
  require every route in routes {
    if route.moves.size < limit { is_followed_up(habits, routes, route) }
  }

  claim are_complete(habits, start, routes, limit)

  prove every moves: List<Move> {
    if moves.size <= limit and outcome(habits, start, moves) is some(end) {
      has_route(routes, end, moves.size)
    }
  } by {
    is_matched(habits, start, routes, limit, moves)
  }
}

// A route matches all but the last of the moves, by induction, and that route was followed up.
proof fn is_matched(habits: Habits, start: Room, routes: [Route], limit: Int, moves: [Move]) {
  require has_route(routes, start, 0)
  require every route in routes {
    if route.moves.size < limit { is_followed_up(habits, routes, route) }
  }

  claim if moves.size <= limit and outcome(habits, start, moves) is some(end) {
    has_route(routes, end, moves.size)
  }

  if moves.size > 0 {
    is_matched(habits, start, routes, limit, moves[..moves.size - 1])
  }
}

// No single blackout leads from this room to the goal.
spec fn is_dead_end(habits: Habits, room: Room, goal: Seating) -> Bool {
  every move: Move {
    if room.setup.allows(move) { blackout(habits, room, move).seating != goal }
  }
}

// A way of `depth` moves or fewer would make its last move from one of those dead ends.
proof fn none_is_shorter(
  habits: Habits,
  start: Room,
  goal: Seating,
  routes: [Route],
  depth: Int,
  limit: Int,
) {
  require start.seating != goal and depth <= limit
  require are_complete(habits, start, routes, limit - 1)
  require every route in routes {
    if route.moves.size < depth { is_dead_end(habits, route.room, goal) }
  }

  claim needs_at_least(habits, start, goal, depth + 1)
}
