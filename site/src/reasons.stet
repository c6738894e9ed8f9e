// Why each suspect chose as they did, for the replay with the lights on.
import ./blackout { blackout, chose_rightly, wish_at_turn, wish_of }
import ./choice { Wish, beats, is_right_choice }
import ./party { Habit, Habits, Suspect, suspect_count }
import ./ring { Chair, all_chairs, steps_clockwise }
import ./room { Move, Room, Seating }

pub data Reason {
  suspect: Suspect,
  habit: Habit,
  wish: Wish,
  own: Chair,
  chosen: Chair,
  // Those who had already sat down.
  seated: List<Suspect>,
  // The chairs that were left when the suspect's turn came.
  free: List<Chair>,
  // The chairs that would have fitted better.
  missed: List<Chair>,
  // The other free chairs that fitted just as well.
  tied: List<Chair>,
}

// How a chair, whether or not it's free, compares with the one that was chosen.
pub type Comparison = chosen | would_win | loses_tie | fits_worse

pub fn Reason.compare(self, chair: Chair) -> Comparison {
  claim (result == :chosen) == (chair == @chosen)
  claim (result == :fits_worse) == @wish.prefers(@chosen, chair)
  claim if result == :loses_tie {
    @wish.ties(chair, @chosen) and steps_clockwise(@own, @chosen) < steps_clockwise(@own, chair)
  }

  if chair == @chosen { return :chosen }
  if @wish.prefers(chair, @chosen) { return :would_win }
  if @wish.prefers(@chosen, chair) { return :fits_worse }
  comes_first = steps_clockwise(@own, chair) < steps_clockwise(@own, @chosen)
  if comes_first { :would_win } else { :loses_tie }
}

// Where everyone is once the first `seated` suspects have sat down.
pub fn places_after(seated: Int, before: Seating, after: Seating) -> Seating {
  claim every rank in 0..suspect_count {
    result[rank] == if rank < seated { after[rank] } else { before[rank] }
  }

  var places = before
  for rank in 0..suspect_count {
    if rank < seated { places[rank] = after[rank] }
  }

  places
}

pub fn explain(suspect: Suspect, habits: Habits, room: Room, move: Move) -> Reason {
  require room.setup.allows(move)
  spec rank = Int(suspect)
  spec real = blackout(habits, room, move)

  // The reason is about what really happened.
  claim result.suspect == suspect and result.habit == habits[rank]
  claim result.own == room.seating[rank] and result.chosen == real.seating[rank]
  claim result.wish == wish_at_turn(rank, habits[rank], real.setup, room.seating, real.seating)

  // Someone who is said to have sat down, or to be standing, was really where the reason says.
  claim every other: Suspect { result.seated.has(other) == (Int(other) < rank) }
  claim if result.habit.focus is :suspect(other) {
    result.wish.anchor
      == if result.seated.has(other) { real.chair_of(other) } else { room.chair_of(other) }
  }

  // Its lists hold just the chairs that they say they do.
  claim every chair: Chair {
    result.free.has(chair)
      == (chair != real.setup.detective and not real.seating[..rank].has(chair))
  }

  claim every chair: Chair {
    result.missed.has(chair) == result.wish.prefers(chair, result.chosen)
  }

  claim every chair: Chair {
    result.tied.has(chair)
      == (chair != result.chosen
        and result.free.has(chair)
        and result.wish.ties(chair, result.chosen))
  }

  // It makes no false excuse. The chosen chair was free, each better one had really gone, and each
  // equal one really came later, going clockwise.
  claim result.free.has(result.chosen)
  claim every chair in result.missed { not result.free.has(chair) }
  claim every chair in result.tied {
    steps_clockwise(result.own, result.chosen) < steps_clockwise(result.own, chair)
  }

  // Nobody is wrongly blamed, or let off. A chair would win exactly if someone has it, and the rule
  // of the game would have picked it over all the free ones.
  claim every chair: Chair {
    (result.compare(chair) == :would_win)
      == (not result.free.has(chair)
        and every other in result.free { beats(chair, other, result.wish, result.own) })
  }

  claim never panics

  after = blackout(habits, room, move)
  turn = Int(suspect)
  wish = wish_of(habits[turn], after.setup, places_after(turn, room.seating, after.seating))
  chosen = after.seating[turn]
  prove wish == wish_at_turn(turn, habits[turn], after.setup, room.seating, after.seating)
  prove chose_rightly(turn, habits, after.setup, room.seating, after.seating)
  prove is_right_choice(
    chosen,
    wish,
    room.seating[turn],
    [after.setup.detective] + after.seating[..turn],
  )
  free = all_chairs.filter(
    chair => chair != after.setup.detective and not after.seating[..turn].has(chair)
  )
  Reason {
    suspect,
    habit: habits[turn],
    wish,
    own: room.seating[turn],
    chosen,
    seated: Suspect.all.filter(other => Int(other) < turn),
    free,
    missed: all_chairs.filter(chair => wish.prefers(chair, chosen)),
    tied: free.filter(chair => chair != chosen and wish.ties(chair, chosen)),
  }
}
