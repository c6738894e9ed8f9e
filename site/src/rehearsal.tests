import ./model
import ./stories { stories }
import ./ring { Chair }

fn place(prop: Prop, chair: Int) -> Step { :move(:place(prop, Chair(chair - 1))) }

fn sit(chair: Int) -> Step { :move(:sit(Chair(chair - 1))) }

fn outcomes(rehearsal: Rehearsal) -> List<Text> {
  List.filled_by(rehearsal.steps.size, index => match rehearsal.outcome(index) {
    :runs(round) => "{rehearsal.real.mystery.count_placed(round.after)}"
    :blocked(prop) => Text(prop.name)
    :not_reached => "-"
  })
}

test "the order of the steps decides their outcomes" {
  (cat, trifle) = (place(:cat, 3), place(:trifle, 1))
  start = Inquiry(stories[8])
  expect outcomes(Rehearsal(start, [sit(2), place(:sherry, 4), cat, trifle]))
    == ["1", "2", "3", "4"]
  expect outcomes(Rehearsal(start, [sit(2), place(:sherry, 4), trifle, cat]))
    == ["1", "2", "3", "6"]
}

test "a step is blocked by whatever stands there, even the object that it moves" {
  (prop, chair) = each(("sherry", 2), ("cat", 8), ("trifle", 7))
  rehearsal = Rehearsal(Inquiry(stories[8]), [sit(2), place(:cat, chair), sit(3)])
  expect outcomes(rehearsal) == ["1", prop, "-"]
  expect rehearsal.is_blocked() and not rehearsal.can_add()
}

test "once the seating is back, no step is reached, so none is blocked" {
  rehearsal = Rehearsal(Inquiry.resume(stories[2], [:sit(0)]), [place(:cat, 3), place(:cat, 3)])
  expect outcomes(rehearsal) == ["6", "-"]
  expect not rehearsal.is_blocked() and not rehearsal.can_add()
}

test "staying put follows the detective, and there's room for eight steps" {
  rehearsal = Rehearsal(Inquiry(stories[8]), [:stay_put, sit(3), :stay_put])
  expect rehearsal.imagined.moves() == [Move.sit(0), Move.sit(2), Move.sit(2)]
  count = each(0, 7, 8)
  expect Rehearsal(rehearsal.real, List.filled(count, Step.stay_put)).can_add() == (count != 8)
}

type Story = Int where 0 <= it < 10

test "a rehearsal agrees with a plain model" (story: Story, played: List<Move>, steps: Steps) {
  real = Inquiry.resume(stories[story], played)
  rehearsal = Rehearsal(real, steps)
  var now = model.dinner_of(real.room()), is_stuck = false
  for index, step in steps {
    outcome = rehearsal.outcome(index)
    if is_stuck or now.chairs == real.mystery.old_seating.map(chair => Int(chair)) {
      expect outcome == :not_reached
    } else if step is :move(:place(_, chair)) and now.objects.find(chair) is some(obstacle) {
      expect outcome == :blocked(Prop.all[obstacle])
      is_stuck = true
    } else {
      move = if step is :move(planned) { planned } else { Move.sit(Chair(now.detective)) }
      now = model.play(real.mystery.habits, real.mystery.old_seating, now, move).after
      expect outcome is :runs(round) and model.dinner_of(round.after) == now
    }
  }

  expect model.dinner_of(rehearsal.imagined.room()) == now and rehearsal.is_blocked() == is_stuck
}
