import ./blackout { blackout }
import ./mystery { longest_par }
import ./pins
import ./search

test "each case can be solved in its par, and in no fewer blackouts" {
  story = stories[each(0..stories.size)]
  way = search.shortest_way(story.habits, story.start, story.old_seating, longest_par)
  expect way?.size == story.par
}

test "the cases never get shorter, and each has its own title" {
  expect every i in 1..stories.size { stories[i - 1].par <= stories[i].par }
  expect Set.of(stories.map(story => story.title)).size == stories.size
}

test "the last case has only one way through in four, as its brief says" {
  story = stories[stories.size - 1]
  var now = story.start
  for left in reverse 0..story.par {
    onward = now.setup.moves()
      .map(move => blackout(story.habits, now, move))
      .filter(next => search.shortest_way(story.habits, next, story.old_seating, left) is not none)
    expect onward.size == 1
    now = onward[0]
  }
}

test "the first case is forgiving, and chair 1 solves it after any other chair" {
  story = stories[0]
  astray = blackout(story.habits, story.start, :sit(each(0..8)))
  expect blackout(story.habits, astray, :sit(0)).seating == story.old_seating
}

// Saved moves would mean something else if a puzzle changed.
test "the written puzzles are as they were" { expect pins.checksum(stories) == 2026319272 }
