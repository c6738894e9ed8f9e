// Advice for a player who is stuck, from wherever they've got to.
import ./blackout { blackout }
import ./inquiry { Inquiry }
import ./mystery { longest_par }
import ./party { Prop }
import ./room { Move }
import ./search
import ./ways { needs_at_least, needs_exactly }
import ./words

// `move` starts one of the shortest ways to the old seating, and is none if there's no short way.
pub data Hint { text: Text, move: Move? }

pub type Nudge = nothing | chair | prop(Prop)

// The facts that a hint puts into words.
pub data Advice { move: Move, blackouts: Int, is_par_lost: Bool, nudge: Nudge }

pub fn advice_for(inquiry: Inquiry) -> Advice? {
  require not inquiry.is_solved()
  spec habits = inquiry.mystery.habits
  spec goal = inquiry.mystery.old_seating
  spec now = inquiry.room()

  claim (result is none) == needs_at_least(habits, now, goal, longest_par + 1)
  claim never panics

  // The count is the fewest that will do from here, and the move brings it down by one.
  claim if result is some(advice) { needs_exactly(habits, now, goal, advice.blackouts) }
  claim if result is some(advice) {
    now.setup.allows(advice.move)
      and needs_exactly(habits, blackout(habits, now, advice.move), goal, advice.blackouts - 1)
  }

  // Par is lost exactly when no way fits in the blackouts that are left of it.
  claim if result is some(advice) {
    advice.is_par_lost
      == needs_at_least(habits, now, goal, inquiry.mystery.par - inquiry.rounds.size + 1)
  }

  // The nudge names what the move changes.
  claim if result is some(advice) {
    next = now.setup.after(advice.move)
    match advice.nudge {
      :nothing => next == now.setup
      :chair => next.detective != now.setup.detective
      :prop(prop) => next.place_of(prop) != now.setup.place_of(prop)
    }
  }

  mystery = inquiry.mystery
  way = try search.shortest_way(mystery.habits, inquiry.room(), mystery.old_seating, longest_par)
  proof ways.first_move_helps(habits, now, goal, way)
  move = way[0]
  Advice {
    move,
    blackouts: way.size,
    is_par_lost: inquiry.rounds.size + way.size > mystery.par,
    nudge: match move {
      :sit(chair) if chair == inquiry.room().setup.detective => :nothing
      :sit(_) => :chair
      :place(prop, _) => :prop(prop)
    },
  }
}

pub fn hint_for(inquiry: Inquiry) -> Hint {
  require not inquiry.is_solved()
  claim result.move == advice_for(inquiry)?.move

  advice = advice_for(inquiry) else return Hint {
    text: "From here it would take more than {words.blackouts(longest_par)}. Undo, or start over.",
    move: none,
  }

  Hint { text: wording(advice), move: advice.move }
}

fn wording(advice: Advice) -> Text {
  count = words.blackouts(advice.blackouts)
  outlook = if advice.is_par_lost {
    "Par is out of reach unless you undo, but you can finish in {count}."
  } else {
    "You can finish in {count}."
  }

  nudge = match advice.nudge {
    :nothing => "Have you thought of doing nothing?"
    :chair => "Think about your own chair."
    :prop(prop) => "Think about the {prop.name}."
  }

  "{outlook} {nudge}"
}
