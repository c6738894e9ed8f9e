// Who and what is at the dinner, and the habits that a suspect can have.
import json { Json }
import ./choice { Pull }
import ./ring { Chair }

pub const suspect_count = 6
pub const prop_count = 3

// The suspects, from the highest rank to the lowest.
pub table Suspect | title: Str  | they: Str | their: Str {
  duchess         | "Duchess"   | "She"     | "her"
  bishop          | "Bishop"    | "He"      | "his"
  colonel         | "Colonel"   | "He"      | "his"
  professor       | "Professor" | "She"     | "her"
  actress         | "Actress"   | "She"     | "her"
  nephew          | "Nephew"    | "He"      | "his"
}

// The objects on the table, which the detective can move.
pub type Prop = sherry | cat | trifle
Prop is Json

// The parts of the room that never move, each with the chair that has its back to it.
pub table Landmark | chair: Chair {
  fire             | 7
  window           | 1
}

pub type Focus = suspect(Suspect) | prop(Prop) | landmark(Landmark) | detective

pub data Habit { pull: Pull, focus: Focus }

// One habit for each suspect, in order of rank.
pub type Habits = [Habit; suspect_count]

pub fn toward(focus: Focus) -> Habit { Habit { pull: :toward, focus } }

pub fn away(focus: Focus) -> Habit { Habit { pull: :away, focus } }
