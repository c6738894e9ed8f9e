test "a cold case can be solved in its par, and in no fewer blackouts" {
  case = cold_case(each(11..51))
  way = search.shortest_way(case.habits, case.start, case.old_seating, longest_par)
  expect way?.size == case.par
  expect case.count_placed(case.start) == 0
}

test "each object matters to somebody" {
  case = cold_case(each(9991..=9999))
  expect Prop.all.all(prop => case.habits.any(habit => habit.focus == :prop(prop)))
}

// Links and saved moves name a case by its number, so a change here would spoil them.
test "a number always gives the same case" {
  case = cold_case(12)
  expect case.title == "The Outrage at Nether Wallow"
  expect (case.start.seating, case.old_seating) == ([4, 3, 6, 1, 0, 5], [6, 5, 2, 4, 1, 3])
}
