import ./party { away, toward }

const setup = Setup { detective: 7, props: [2, 4, 6] }
const start = Room { seating: [0, 1, 2, 3, 4, 5], setup }

fn everyone(habit: Habit) -> Habits { [habit; suspect_count] }

test "when all want the sherry, they fill the chairs round it in order of rank" {
  after = blackout(everyone(toward(:prop(:sherry))), start, :sit(7))
  expect after.seating == [2, 1, 3, 4, 0, 5]
}

test "the detective can take a suspect's chair, and keeps it" {
  after = blackout(everyone(toward(:prop(:sherry))), start, :sit(2))
  expect after.setup.detective == 2
  expect after.seating == [1, 3, 4, 0, 5, 7]
}

test "an object is moved before anyone chooses" {
  after = blackout(everyone(away(:prop(:cat))), start, :place(:cat, 0))
  expect after.setup == Setup { detective: 7, props: [2, 0, 6] }
  expect after.seating[0] == 4
}

test "someone of lower rank counts where they were, and someone of higher rank where they now sit" {
  var habits = everyone(away(:suspect(:colonel)))
  habits[Int(Suspect.colonel)] = toward(:prop(:cat))
  after = blackout(habits, start, :sit(7))
  expect after.seating[..4] == [6, 5, 4, 0]
}

test "two objects can't share a place" {
  expect not setup.allows(:place(:cat, 2)) and not setup.allows(:place(:cat, 4))
  expect setup.allows(:place(:cat, 3))
}
