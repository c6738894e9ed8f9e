// What a list of moves leads to. This is only for claims, and knows nothing of how a search works.
import ./blackout { blackout }
import ./party { Habits }
import ./room { Move, Room, Seating }

// The room after each of the moves and its blackout, or none if one of them isn't legal.
pub spec fn outcome(habits: Habits, start: Room, moves: [Move]) -> Room? {
  last = moves.last() else return start
  before = try outcome(habits, start, moves[..moves.size - 1])
  if before.setup.allows(last) { blackout(habits, before, last) } else { none }
}

// The moves are all legal, and end with the suspects in these chairs.
pub spec fn arrives(habits: Habits, start: Room, goal: Seating, moves: [Move]) -> Bool {
  outcome(habits, start, moves) is some(end) and end.seating == goal
}

pub spec fn needs_at_least(habits: Habits, start: Room, goal: Seating, blackouts: Int) -> Bool {
  every moves: List<Move> {
    if arrives(habits, start, goal, moves) { moves.size >= blackouts }
  }
}

// It can be done in this many blackouts, and nobody could do it in fewer.
pub spec fn needs_exactly(habits: Habits, start: Room, goal: Seating, blackouts: Int) -> Bool {
  needs_at_least(habits, start, goal, blackouts) and any moves: List<Move> {
    moves.size == blackouts and arrives(habits, start, goal, moves)
  }
}

// The first move of a shortest way leaves one blackout fewer to go.
pub proof fn first_move_helps(habits: Habits, start: Room, goal: Seating, way: [Move]) {
  require start.seating != goal
  require arrives(habits, start, goal, way) and needs_at_least(habits, start, goal, way.size)
  claim way.size > 0 and start.setup.allows(way[0])
  claim needs_exactly(habits, blackout(habits, start, way[0]), goal, way.size - 1)

  prove way == [way[0]] + way[1..]

  starts_with(habits, start, way[0], way[1..])
  next = blackout(habits, start, way[0])
  prove arrives(habits, next, goal, way[1..])
  prove every rest: List<Move> {
    if arrives(habits, next, goal, rest) { rest.size >= way.size - 1 }
  } by {
    starts_with(habits, start, way[0], rest)
  }
}

// `outcome` takes the last move off a list, and this takes off the first.
proof fn starts_with(habits: Habits, start: Room, first: Move, rest: [Move]) {
  claim outcome(habits, start, [first] + rest)
    == if start.setup.allows(first) {
      outcome(habits, blackout(habits, start, first), rest)
    } else {
      none
    }

  if rest.size > 0 { starts_with(habits, start, first, rest[..rest.size - 1]) }
}
