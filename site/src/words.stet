// The game's terms, in English.
import ./party { Focus, Habit, Suspect, suspect_count }
import ./rehearsal { Step }
import ./ring { Chair }
import ./room { Move, Setup }

pub fn chair_name(chair: Chair) -> Text { "chair {chair + 1}" }

pub fn blackouts(count: Int) -> Text { count.with_noun("blackout", "blackouts") }

pub fn in_place(count: Int) -> Text { "{count} of {suspect_count} in place" }

// What `suspect` has a habit about. It can be themselves, which means the chair that they've left.
pub fn focus_name(focus: Focus, suspect: Suspect) -> Text {
  match focus {
    :suspect(other) if other == suspect => "{suspect.their} last chair"
    :suspect(other) => "the {other.title}"
    :prop(prop) => "the {prop.name}"
    :landmark(landmark) => "the {landmark.name}"
    :detective => "you"
  }
}

pub fn habit_text(habit: Habit, suspect: Suspect) -> Text {
  verb = if habit.pull == :toward { "edges toward" } else { "avoids" }
  "{verb} {focus_name(habit.focus, suspect)}"
}

// A move that's made from `setup`, as an order to the detective.
pub fn move_text(move: Move, setup: Setup) -> Text {
  if move == :sit(setup.detective) { return "Stay in {chair_name(setup.detective)}" }
  order_text(move)
}

// A step reads the same wherever it's moved to.
pub fn step_text(step: Step) -> Text {
  if step is :move(move) { order_text(move) } else { "Stay put" }
}

fn order_text(move: Move) -> Text {
  match move {
    :sit(chair) => "Take {chair_name(chair)}"
    :place(prop, chair) => "Move the {prop.name} to {chair_name(chair)}"
  }
}
