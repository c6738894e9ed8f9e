// Links and saved moves name a case by its number, so a number has to keep its puzzle. The tests
// and slow/all_cases.stet pin the puzzles with these, and the page doesn't use them.
import crc { crc32 }
import ./mystery { Mystery }
import ./party { Habit }
import ./ring { Chair }

// The whole puzzle, without its prose. Chairs count from 0.
pub fn describe(case: Mystery) -> Text {
  setup = case.start.setup
  "{case.title}: {case.habits.map(habit_code).join(", ")}; from {digits(case.start.seating)}"
    + " to {digits(case.old_seating)}; you {setup.detective}; objects {digits(setup.props)};"
    + " par {case.par}; thief {case.thief.name}"
}

pub fn checksum(cases: [Mystery]) -> u32 { crc32(0, cases.map(describe).join("\n")) }

fn digits(chairs: [Chair]) -> Text { chairs.map(chair => "{chair}").join("") }

fn habit_code(habit: Habit) -> Text {
  focus = match habit.focus {
    :suspect(suspect) => suspect.name
    :prop(prop) => prop.name
    :landmark(landmark) => landmark.name
    :detective => "you"
  }

  "{habit.pull.name} {focus}"
}
