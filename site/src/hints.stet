// Advice for a player who is stuck, from wherever they've got to.
import ./inquiry { Inquiry }
import ./mystery { longest_par }
import ./room { Move }
import ./search
import ./words

// `move` starts one of the shortest ways to the old seating, and is none if there's no short way.
pub data Hint { text: Text, move: Move? }

pub fn hint_for(case: Inquiry) -> Hint {
  mystery = case.mystery
  way = search.shortest_way(mystery.habits, case.room(), mystery.old_seating, longest_par) else []
  move = way.first() else return Hint {
    text: "From here it would take more than {words.blackouts(longest_par)}. Undo, or start over.",
    move: none,
  }

  outlook = if case.rounds.size + way.size > mystery.par {
    "Par is out of reach unless you undo, but you can finish in {words.blackouts(way.size)}."
  } else {
    "You can finish in {words.blackouts(way.size)}."
  }

  nudge = match move {
    :sit(chair) if chair == case.room().setup.detective => "Have you thought of doing nothing?"
    :sit(_) => "Think about your own chair."
    :place(prop, _) => "Think about the {prop.name}."
  }

  Hint { text: "{outlook} {nudge}", move }
}
