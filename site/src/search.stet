// A breadth-first search through blackouts, which gives hints and sets each cold case's par.
import ./blackout { blackout }
import ./party { Habits }
import ./ring { chair_count }
import ./room { Move, Room, Seating }

// A room, and one of the shortest lists of moves that lead to it.
pub data Route { room: Room, moves: List<Move> }

// Returns a route to each room that's within `limit` blackouts, with the shortest routes first.
pub fn explore(habits: Habits, start: Room, limit: Int) -> List<Route> {
  var routes: List<Route> = [Route { room: start, moves: [] }]
  var seen = Set.of([fingerprint(start)])
  var next = 0
  while next < routes.size and routes[next].moves.size < limit {
    route = copy routes[next]
    next += 1
    for move in route.room.setup.moves() {
      room = blackout(habits, route.room, move)
      if seen.has(fingerprint(room)) { continue }
      seen.add(fingerprint(room))
      routes.push(Route { room, moves: route.moves + [move] })
    }
  }

  routes
}

// Returns none if the goal is more than `limit` blackouts away.
pub fn shortest_way(habits: Habits, start: Room, goal: Seating, limit: Int) -> List<Move>? {
  if start.seating == goal { return some([]) }

  // Most rooms are in the last layer, so those are looked at without being kept.
  for route in explore(habits, start, limit - 1) {
    if route.moves.size >= limit { break }
    for move in route.room.setup.moves() {
      if blackout(habits, route.room, move).seating == goal { return route.moves + [move] }
    }
  }

  none
}

// A number that's different for each room, with a digit for each person and object.
fn fingerprint(room: Room) -> Int {
  var digits: Int = room.setup.detective
  for chair in room.setup.props { digits = digits * chair_count + chair }
  for chair in room.seating { digits = digits * chair_count + chair }
  digits
}
