import test_tabs { css }
import ./helpers/playing { open_game }
import ./helpers/reading { drawn_chair, drawn_place }
import ./pins

test "a cold case can be solved in its par, and in no fewer blackouts" {
  mystery = cold_case(each(11..51))
  way = search.shortest_way(mystery.habits, mystery.start, mystery.old_seating, longest_par)
  expect way?.size == mystery.par
  expect mystery.count_placed(mystery.start) == 0
}

test "each object matters to somebody" {
  mystery = cold_case(each(9991..=9999))
  expect Prop.all.all(prop => mystery.habits.any(habit => habit.focus == :prop(prop)))
}

// Links and saved moves name a case by its number, so a change here would spoil them.
test "a number always gives the same case" {
  mystery = cold_case(12)
  expect mystery.title == "The Outrage at Nether Wallow"
  expect (mystery.start.seating, mystery.old_seating) == ([4, 3, 6, 1, 0, 5], [6, 5, 2, 4, 1, 3])
}

expect pins.describe(cold_case(11))
  == "The Incident at Crumpet Hall: toward bishop, away professor, away colonel, away cat,"
    + " away sherry, toward trifle; from 037145 to 341507; you 2; objects 143; par 4; thief nephew"

// slow/all_cases.stet does this for every number.
test "the first hundred cold cases, and the last twenty, are as they were" {
  set_time_limit(120s)
  (from, to, pinned) = each((11, 110, u32(892108561)), (9980, 9999, u32(1621326322)))
  expect pins.checksum(List.filled_by(to - from + 1, i => cold_case(from + i))) == pinned
}

test "anyone can be the thief, and each has a confession of their own" {
  (number, thief, words) = each(
    (26, Suspect.duchess, "in my family for generations"),
    (13, Suspect.bishop, "in the belfry"),
    (17, Suspect.colonel, "merely escorting it"),
    (14, Suspect.professor, "cite the owner"),
    (12, Suspect.actress, "for a prop, darling"),
    (11, Suspect.nephew, "How frightfully odd"),
  )
  mystery = cold_case(number)
  expect mystery.thief == thief and mystery.confession.contains(words)
}

// The other tests run as native code, and the page makes its cases in JavaScript.
test "the page makes the same case from a number" with test_tabs {
  tab = open_game("/?case=9999")
  expect tab.texts(css(".brief h2")) == ["9999. The Muddle at Crumpet Hall"]
  expect tab.texts(css(".habit")) == [
    "The Duchess avoids the Professor",
    "The Bishop avoids the fire",
    "The Colonel avoids the cat",
    "The Professor avoids the sherry",
    "The Actress edges toward the Nephew",
    "The Nephew avoids the trifle",
  ]
  expect tab.texts(css(".chairs")) == ["3 → 6", "7 → 4", "6 → 3", "4 → 7", "1 → 8", "8 → 2"]
  expect drawn_chair(tab, "detective") == 2
  expect ["sherry", "cat", "trifle"].map(prop => drawn_place(tab, prop)) == [2, 5, 4]
}
