import ./blackout { blackout }
import ./inquiry { Inquiry, Round }
import ./mystery { longest_par }
import ./party { Suspect }
import ./pins
import ./ring { Chair, distance }
import ./search

test "each case can be solved in its par, and in no fewer blackouts" {
  story = stories[each(0..stories.size)]
  way = search.shortest_way(story.habits, story.start, story.old_seating, longest_par)
  expect way?.size == story.par
}

test "the cases never get shorter, and each has its own title" {
  expect every i in 1..stories.size { stories[i - 1].par <= stories[i].par }
  expect Set.of(stories.map(story => story.title)).size == stories.size
}

test "the first case is forgiving, and chair 1 solves it after any other chair" {
  story = stories[0]
  astray = blackout(story.habits, story.start, :sit(each(0..8)))
  expect blackout(story.habits, astray, :sit(0)).seating == story.old_seating
}

// A test of a brief finds its case by the words that it checks, so it fails if they're changed.
fn story_that_says(words: Str) -> Mystery {
  stories.first_where(story => story.brief.contains(words)) else panic("no brief says that")
}

// Every game that solves the case in par.
fn best_games(story: Mystery) -> List<Inquiry> {
  var games: List<Inquiry> = [Inquiry(story)]
  for left in reverse 0..story.par {
    games = games
      .flat_map(game => {
        game.room().setup.moves().map(move => Inquiry.resume(story, game.moves() + [move]))
      })
      .filter(
        game => search.shortest_way(story.habits, game.room(), story.old_seating, left) is not none
      )
  }

  if games.is_empty() { panic("every case can be solved in par") }
  games
}

// Every blackout that a player can see without going over par.
fn rounds_within_par(story: Mystery) -> List<Round> {
  search.explore(story.habits, story.start, story.par - 1).flat_map(route => {
    route.room.setup.moves().map(move => {
      Round { before: route.room, move, after: blackout(story.habits, route.room, move) }
    })
  })
}

fn things_moved(game: Inquiry) -> List<Text> {
  game.moves().map(move => match move {
    :sit(_) => "detective"
    :place(prop, _) => prop.name
  })
}

test "the first case is solved by driving the Duchess to chair 5, as its brief says" {
  story = story_that_says("belongs in chair 5. Where would you have to sit")
  expect story.old_chair(:duchess) == 4 and story.habits[0] == away(:detective)
  for game in best_games(story) { expect things_moved(game) == ["detective"] }
}

test "the second case is solved by the sherry, and no habit is about the detective" {
  story = story_that_says("Nobody minds where you sit tonight, so move an object instead.")
  expect story.habits.all(habit => habit.focus != :detective)
  expect story.habits[2] == toward(:prop(:sherry))
  for game in best_games(story) { expect things_moved(game) == ["sherry"] }
}

test "the third case has two things to mend" {
  for game in best_games(story_that_says("Two things are out of place")) {
    expect Set.of(things_moved(game)).size == 2
  }
}

test "in the fourth case, the Duchess has the fire's chair unless the detective does" {
  story = story_that_says("When two want the same chair, rank decides")
  expect story.habits[0] == story.habits[1]
  for round in rounds_within_par(story) {
    expect round.after.chair_of(:bishop) != 7
    expect (round.after.chair_of(:duchess) == 7) == (round.after.setup.detective != 7)
  }
}

// The suspect ends the blackout opposite `from`, unless the detective has that chair.
fn ends_opposite(round: Round, suspect: Suspect, from: Chair) -> Bool {
  [round.after.chair_of(suspect), round.after.setup.detective].any(
    chair => distance(chair, from) == 4
  )
}

test "in the fifth case, the Duchess flees from the Colonel's last chair" {
  for round in rounds_within_par(story_that_says("she flees from where he was")) {
    expect ends_opposite(round, :duchess, round.before.chair_of(:colonel))
  }
}

test "in the sixth case, the last two follow their betters, if their chairs are free" {
  story = story_that_says("Settle their betters, and they’ll follow.")
  settled = rounds_within_par(story).map(round => round.after).filter(room => {
    room.seating[..4] == story.old_seating[..4] and not story.old_seating.has(room.setup.detective)
  })

  expect not settled.is_empty() and settled.all(room => room.seating == story.old_seating)
}

test "the Nephew has to be where the seventh brief says, before the last blackout" {
  story = story_that_says("seat him a blackout early where he’ll drive her to chair 7")
  expect story.old_chair(:duchess) == 6 and story.habits[0] == away(:suspect(:nephew))
  for game in best_games(story) {
    expect distance(game.rounds[story.par - 1].before.chair_of(:nephew), 6) == 4
  }
}

test "in the eighth case, the Duchess crosses the table whenever she can" {
  for round in rounds_within_par(story_that_says("crosses the table whenever she can")) {
    expect ends_opposite(round, :duchess, round.before.chair_of(:duchess))
  }
}

test "in the ninth case, everything needs moving, and the same moves backward won't do" {
  story = story_that_says("Everything needs moving, and the order matters.")
  for game in best_games(story) {
    expect things_moved(game).sorted() == ["cat", "detective", "sherry", "trifle"]
    expect not Inquiry.resume(story, game.moves().reversed()).is_solved()
  }
}

test "the last case has only one way through in four, as its brief says" {
  story = story_that_says("only one way through in four")
  expect story.par == 4 and best_games(story).size == 1
}

// Saved moves would mean something else if a puzzle changed.
test "the written puzzles are as they were" { expect pins.checksum(stories) == 2026319272 }
