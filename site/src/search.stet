// A breadth-first search through blackouts, which gives hints and sets each cold case's par.
import ./blackout { blackout }
import ./party { Habits }
import ./ring { chair_count }
import ./room { Move, Room, Seating }
import ./ways { arrives, needs_at_least, outcome }

part lemmas/search

// A room, and one of the shortest lists of moves that lead to it.
pub data Route { room: Room, moves: List<Move> }

// Each route's moves are legal, and lead to its room.
pub spec fn are_true(habits: Habits, start: Room, routes: [Route]) -> Bool {
  every route in routes { outcome(habits, start, route.moves) == route.room }
}

pub spec fn are_in_order(routes: [Route]) -> Bool {
  every later in 0..routes.size {
    every earlier in 0..later { routes[earlier].moves.size <= routes[later].moves.size }
  }
}

// Wherever a list of up to `limit` moves leads, a route leads there too, and is no longer.
pub spec fn are_complete(habits: Habits, start: Room, routes: [Route], limit: Int) -> Bool {
  every moves: List<Move> {
    if moves.size <= limit and outcome(habits, start, moves) is some(end) {
      has_route(routes, end, moves.size)
    }
  }
}

pub spec fn has_route(routes: [Route], room: Room, longest: Int) -> Bool {
  any route in routes { route.room == room and route.moves.size <= longest }
}

// Returns a route to each room that's within `limit` blackouts, with the shortest routes first.
pub fn explore(habits: Habits, start: Room, limit: Int) -> List<Route> {
  claim are_true(habits, start, result) and are_in_order(result)
  claim are_complete(habits, start, result, limit)
  claim every route in result { route.moves.size <= max(limit, 0) }

  var routes: List<Route> = [Route { room: start, moves: [] }]
  var seen = Set.of([fingerprint(start)])
  var next = 0
  while next < routes.size and routes[next].moves.size < limit {
    // The routes before `next` have been followed up, and the rest are in two layers at most.
    invariant is_under_way(habits, start, routes, seen, next)
    invariant every route in routes {
      route.moves.size <= max(limit, 0)
        and (next == routes.size or route.moves.size <= routes[next].moves.size + 1)
    }

    route = copy routes[next]
    next += 1
    moves = route.room.setup.moves()
    for tried, move in moves {
      // This route is followed up a move at a time.
      invariant is_under_way(habits, start, routes, seen, next - 1)
      invariant next <= routes.size and routes[next - 1] == route
      invariant every other in routes { other.moves.size <= route.moves.size + 1 }
      invariant every done in moves[..tried] {
        has_route(routes, blackout(habits, route.room, done), route.moves.size + 1)
      }

      room = blackout(habits, route.room, move)
      if seen.has(fingerprint(room)) { continue }
      proof fingerprint_is_unique(room)
      seen.add(fingerprint(room))
      routes.push(Route { room, moves: route.moves + [move] })
    }
  }

  proof nothing_is_missed(habits, start, routes, limit)
  routes
}

// Returns none if the goal is more than `limit` blackouts away.
pub fn shortest_way(habits: Habits, start: Room, goal: Seating, limit: Int) -> List<Move>? {
  // A way that's found is legal and arrives, and nobody could do it in fewer.
  claim if result is some(way) {
    arrives(habits, start, goal, way) and way.size <= max(limit, 0)
  }

  claim if result is some(way) { needs_at_least(habits, start, goal, way.size) }

  // It only gives up when there's no way within the limit.
  claim if result is none { needs_at_least(habits, start, goal, limit + 1) }

  if start.seating == goal { return some([]) }

  // Most rooms are in the last layer, so those are looked at without being kept.
  routes = explore(habits, start, limit - 1)
  for at, route in routes {
    invariant every done in 0..at { is_dead_end(habits, routes[done].room, goal) }

    if route.moves.size >= limit { break }
    proof none_is_shorter(habits, start, goal, routes, route.moves.size, limit)
    for move in route.room.setup.moves() {
      if blackout(habits, route.room, move).seating == goal { return route.moves + [move] }
    }
  }

  // Every route that's shorter than the limit was a dead end.
  proof none_is_shorter(habits, start, goal, routes, limit, limit)
  none
}

// A number that's different for each room, with a digit for each person and object.
fn fingerprint(room: Room) -> Int {
  var digits: Int = room.setup.detective
  for chair in room.setup.props { digits = digits * chair_count + chair }
  for chair in room.seating { digits = digits * chair_count + chair }
  digits
}
