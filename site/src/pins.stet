// Links and saved moves name a case by its number, so a number has to keep its puzzle. The tests
// and slow/all_cases.stet pin the puzzles with these, and the page doesn't use them.
import crc { crc32 }
import ./mystery { Mystery }
import ./party { Habit }
import ./ring { Chair }

// The whole puzzle, without its prose. Chairs count from 0.
pub fn describe(mystery: Mystery) -> Text {
  setup = mystery.start.setup
  "{mystery.title}: {mystery.habits.map(habit_code).join(", ")}; from {digits(mystery.start.seating)}"
    + " to {digits(mystery.old_seating)}; you {setup.detective}; objects {digits(setup.props)};"
    + " par {mystery.par}; thief {mystery.thief.name}"
}

pub fn checksum(mysteries: [Mystery]) -> u32 { crc32(0, mysteries.map(describe).join("\n")) }

fn digits(chairs: [Chair]) -> Text { chairs.map(chair => "{chair}").join("") }

fn habit_code(habit: Habit) -> Text {
  focus = match habit.focus {
    :suspect(suspect) => suspect.name
    :prop(prop) => prop.name
    :landmark(landmark) => landmark.name
    :detective => "you"
  }

  "{habit.pull.name} {focus}"
}
