import random
import ./blackout { blackout }
import ./model
import ./party { Focus, Habit, Habits, Landmark, Prop, away, suspect_count, toward }
import ./reasons { explain }
import ./ring { all_chairs }
import ./room { Move, Seating, Setup }
import ./stories { stories }

const start = Room { seating: [0, 1, 2, 3, 4, 5], setup: Setup { detective: 7, props: [2, 4, 6] } }
const night: Seating = [2, 7, 5, 0, 1, 6]

// What's said of one suspect, when all six have the same habit.
fn told(suspect: Suspect, habit: Habit, move: Move = :sit(7)) -> Text {
  habits: Habits = [habit; suspect_count]
  reason = explain(suspect, habits, start, move)
  "{headline(reason)}: {account(reason, blackout(habits, start, move), night[Int(suspect)])}"
}

expect told(:duchess, toward(:prop(:sherry)))
  == "The Duchess takes chair 3: She edges toward the sherry, which is at chair 3. That very chair is free."
    + " That is her old chair, 3."

expect told(:bishop, toward(:prop(:sherry)))
  == "The Bishop keeps chair 2: He edges toward the sherry, which is at chair 3."
    + " Chair 3 would be nearer, but the Duchess has it."
    + " The nearest free chairs are 2 and 4, each 1 place away."
    + " One of them is his own, and that comes first."
    + " His old chair, 8, suits his habit less well, and besides, you have it."

expect told(:professor, toward(:prop(:sherry)))
  == "The Professor takes chair 5: She edges toward the sherry, which is at chair 3."
    + " Chairs 2, 3 and 4 would be nearer, but they’re taken."
    + " The nearest free chairs are 1 and 5, each 2 places away."
    + " Going clockwise from her own chair 4, chair 5 comes first."
    + " Her old chair, 1, is free, but loses the tie."

expect told(:duchess, away(:suspect(:colonel)), move: :sit(6))
  == "The Duchess takes chair 6: She avoids the Colonel, who is still standing behind chair 3."
    + " Chair 7 would be farther, but you have it."
    + " The farthest free chairs are 6 and 8, each 3 places away."
    + " Going clockwise from her own chair 1, chair 6 comes first."
    + " Her old chair, 3, is free, but suits her habit less well."

expect told(:duchess, away(:suspect(:duchess)))
  == "The Duchess takes chair 5: She avoids her last chair, which was chair 1."
    + " The farthest free chair is 5, which is 4 places away."
    + " Her old chair, 3, is free, but suits her habit less well."

expect told(:bishop, away(:suspect(:duchess)))
  == "The Bishop takes chair 1: He avoids the Duchess, who has just sat down in chair 5."
    + " The farthest free chair is 1, which is 4 places away."
    + " His old chair, 8, suits his habit less well, and besides, you have it."

expect told(:duchess, away(:detective)).contains("She avoids you, and you are in chair 8.")
expect told(:duchess, away(:landmark(:window))).contains("the window, which is behind chair 2.")

test "a taken chair that fits as well is only blamed on its holder if it would have won the tie" {
  habits: Habits = [toward(:prop(:sherry)); suspect_count]
  (yours, ending) = each(
    (Chair(1), " He would have taken his old chair, 2, but you have it."),
    (Chair(3), " His old chair, 4, would lose a tie with chair 2, and besides, you have it."),
  )
  reason = explain(:bishop, habits, start, :sit(yours))
  expect account(reason, blackout(habits, start, :sit(yours)), yours).ends_with(ending)
}

test "every reason can be told" (habits: Habits, chair: Chair, suspect: Suspect, old_chair: Chair) {
  reason = explain(suspect, habits, start, :sit(chair))
  text = account(reason, blackout(habits, start, :sit(chair)), old_chair)
  expect text.contains("would be") == not reason.missed.is_empty()
  expect text.contains("comes first") == not reason.tied.is_empty()
  expect text.split_text(". ").list().last()?.contains(" old chair, {old_chair + 1}") == true
}

fn expect_told_truly(habits: Habits, old_seating: Seating, room: Room, move: Move) {
  plain = model.play(habits, old_seating, model.dinner_of(room), move)
  after = blackout(habits, room, move)
  expect model.dinner_of(after) == plain.after
  for rank, suspect in Suspect.all {
    reason = explain(suspect, habits, room, move)
    expect headline(reason) == plain.headlines[rank]
    expect account(reason, after, old_seating[rank]) == plain.accounts[rank]
  }
}

test "every habit is told truly of every suspect, after every move" {
  focuses = Suspect.all.map(suspect => Focus.suspect(suspect))
    + Prop.all.map(prop => Focus.prop(prop))
    + Landmark.all.map(landmark => Focus.landmark(landmark))
    + [Focus.detective]
  for focus in focuses {
    for habit in [toward(focus), away(focus)] {
      for move in start.setup.moves() {
        expect_told_truly([habit; suspect_count], night, start, move)
      }
    }
  }
}

test "every first move of every written case is told truly" {
  for story in stories {
    for move in story.start.setup.moves() {
      expect_told_truly(story.habits, story.old_seating, story.start, move)
    }
  }
}

test "any blackout is told word for word as the plain model tells it" (habits: Habits, seed: u32) {
  var rng = random.new(seed)
  chairs = rng.sample(all_chairs, 7)
  places = rng.sample(all_chairs, 3)
  room = Room {
    seating: [chairs[0], chairs[1], chairs[2], chairs[3], chairs[4], chairs[5]],
    setup: Setup { detective: chairs[6], props: [places[0], places[1], places[2]] },
  }

  plates = rng.sample(all_chairs, 6)
  expect_told_truly(
    habits,
    [plates[0], plates[1], plates[2], plates[3], plates[4], plates[5]],
    room,
    rng.choice(room.setup.moves()) else panic("there's always a move"),
  )
}
