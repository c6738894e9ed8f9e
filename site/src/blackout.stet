// What happens when the lights go out. Everyone but the detective stands up, and then the suspects
// sit down one at a time, in order of rank.
import ./choice { Wish, choose, is_right_choice }
import ./party { Habit, Habits, Suspect, suspect_count }
import ./ring { Chair }
import ./room { Move, Room, Seating, Setup }

// `places` has the new chairs of those who have sat down, and the old chairs of those who are still
// standing behind them.
pub fn wish_of(habit: Habit, setup: Setup, places: Seating) -> Wish {
  claim result.pull == habit.pull

  anchor = match habit.focus {
    :suspect(other) => places[Int(other)]
    :prop(prop) => setup.place_of(prop)
    :landmark(landmark) => landmark.chair
    :detective => setup.detective
  }

  Wish { pull: habit.pull, anchor }
}

// The wish of the suspect of this rank, when the turn comes. It's worked out from the seatings
// before and after the blackout, so that claims don't depend on how the blackout is run.
pub spec fn wish_at_turn(
  rank: Int,
  habit: Habit,
  setup: Setup,
  before: Seating,
  after: Seating,
) -> Wish {
  anchor = match habit.focus {
    :suspect(other) => if Int(other) < rank { after[Int(other)] } else { before[Int(other)] }
    :prop(prop) => setup.props[Int(prop)]
    :landmark(landmark) => landmark.chair
    :detective => setup.detective
  }

  Wish { pull: habit.pull, anchor }
}

// The suspect made the right choice among the chairs that neither the detective nor anyone of
// higher rank had taken.
pub spec fn chose_rightly(
  rank: Int,
  habits: Habits,
  setup: Setup,
  before: Seating,
  after: Seating,
) -> Bool {
  wish = wish_at_turn(rank, habits[rank], setup, before, after)
  is_right_choice(after[rank], wish, before[rank], [setup.detective] + after[..rank])
}

pub fn blackout(habits: Habits, room: Room, move: Move) -> Room {
  require room.setup.allows(move)
  claim result.setup == room.setup.after(move)
  claim every rank in 0..suspect_count {
    chose_rightly(rank, habits, result.setup, room.seating, result.seating)
  }

  // A Room can't be made with two people in one chair, so this also says that there never are.
  claim never panics
  claim terminates

  setup = room.setup.after(move)
  var places = room.seating
  var taken: List<Chair> = [setup.detective]
  for rank, habit in habits {
    // A later turn never spoils an earlier choice.
    invariant taken == [setup.detective] + places[..rank]
    invariant every done in 0..rank { chose_rightly(done, habits, setup, room.seating, places) }

    places[rank] = choose(wish_of(habit, setup, places), places[rank], taken)
    taken.push(places[rank])
  }

  Room { seating: places, setup }
}
