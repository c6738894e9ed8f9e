import ./blackout { blackout }
import ./inquiry { Inquiry }
import ./mystery { longest_par }
import ./pins
import ./search

test "each case can be solved in its par, and in no fewer blackouts" {
  story = stories[each(0..stories.size)]
  way = search.shortest_way(story.habits, story.start, story.old_seating, longest_par)
  expect way?.size == story.par
}

test "the cases never get shorter, and each has its own title" {
  expect every i in 1..stories.size { stories[i - 1].par <= stories[i].par }
  expect Set.of(stories.map(story => story.title)).size == stories.size
}

test "the last case has only one way through in four, as its brief says" {
  story = stories[stories.size - 1]
  var now = story.start
  for left in reverse 0..story.par {
    onward = now.setup.moves()
      .map(move => blackout(story.habits, now, move))
      .filter(next => search.shortest_way(story.habits, next, story.old_seating, left) is not none)
    expect onward.size == 1
    now = onward[0]
  }
}

test "the first case is forgiving, and chair 1 solves it after any other chair" {
  story = stories[0]
  astray = blackout(story.habits, story.start, :sit(each(0..8)))
  expect blackout(story.habits, astray, :sit(0)).seating == story.old_seating
}

// A test of a brief finds its case by the words that it checks, so it fails if they're changed.
fn story_that_says(words: Str) -> Mystery {
  stories.first_where(story => story.brief.contains(words)) else panic("no brief says that")
}

// Every game that solves the case in par.
fn best_games(story: Mystery) -> List<Inquiry> {
  var games: List<Inquiry> = [Inquiry(story)]
  for left in reverse 0..story.par {
    games = games
      .flat_map(game => {
        game.room().setup.moves().map(move => Inquiry.resume(story, game.moves() + [move]))
      })
      .filter(
        game => search.shortest_way(story.habits, game.room(), story.old_seating, left) is not none
      )
  }

  if games.is_empty() { panic("every case can be solved in par") }
  games
}

test "the Nephew has to be where the seventh brief says, before the last blackout" {
  story = story_that_says("he has to be put in place a blackout early")
  for game in best_games(story) {
    expect game.rounds[story.par - 1].before.chair_of(:nephew) == story.old_chair(:nephew)
  }
}

// Saved moves would mean something else if a puzzle changed.
test "the written puzzles are as they were" { expect pins.checksum(stories) == 2026319272 }
