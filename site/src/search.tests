import random
import ./party { Prop, away, toward }
import ./ring { all_chairs }
import ./room { Setup }

const habits: Habits = [
  away(:suspect(:colonel)),
  away(:suspect(:professor)),
  toward(:prop(:sherry)),
  toward(:prop(:cat)),
  away(:detective),
  toward(:prop(:trifle)),
]

const start = Room { seating: [7, 4, 2, 5, 1, 0], setup: Setup { detective: 6, props: [5, 4, 3] } }

// Tries every list of moves, without remembering where it has been.
fn can_reach(from: Room, goal: Seating, limit: Int) -> Bool {
  if from.seating == goal { return true }
  if limit == 0 { return false }
  all_chairs.any(chair => {
    tries: List<Move> = [Move.sit(chair)] + Prop.all.map(prop => Move.place(prop, chair))
    tries.any(
      move => from.setup.allows(move) and can_reach(blackout(habits, from, move), goal, limit - 1)
    )
  })
}

fn played(moves: [Move]) -> Room {
  var now = start
  for move in moves { now = blackout(habits, now, move) }
  now
}

test "there are eight chairs to take, and five places for each of three objects" {
  expect start.setup.moves().size == 23
}

test "a way that's found arrives, and no shorter one does" {
  var rng = random.new(each(0..12)), now = start
  for _ in 0..3 {
    move = rng.choice(now.setup.moves()) else panic("there's always a move")
    now = blackout(habits, now, move)
  }

  way = shortest_way(habits, start, now.seating, 3) else panic("three moves led there")
  expect played(way).seating == now.seating
  expect not can_reach(start, now.seating, way.size - 1)
  expect shortest_way(habits, start, now.seating, way.size - 1) is none
}

test "there's nothing to do for a goal that's met already" {
  expect shortest_way(habits, start, start.seating, 0) == some([])
}

test "each route leads to its room, and no room is listed twice" {
  routes = explore(habits, start, 2)
  expect routes.all(route => played(route.moves) == route.room)
  expect Set.of(routes.map(route => route.room)).size == routes.size
}
