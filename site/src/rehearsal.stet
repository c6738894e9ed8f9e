// Steps that are tried out from the real room, without being played.
import json { Json }
import ./blackout { blackout }
import ./inquiry { Inquiry, Round }
import ./party { Prop }
import ./room { Move, Room, Setup }

pub const most_steps = 8

// Staying put names no chair, since an earlier step may come to leave the detective in another.
pub type Step = stay_put | move(Move)
Step is Json

pub type Steps = List<Step> where it.size <= most_steps

// The step that a plan stands for. A plan to keep the same chair, as a hint may make, is no move.
pub fn step_for(plan: Move?, setup: Setup) -> Step {
  claim result.move_from(setup) == (plan else Move.sit(setup.detective))
  claim if plan is none { result == :stay_put }

  if plan is some(move) and move != :sit(setup.detective) { :move(move) } else { :stay_put }
}

pub fn Step.move_from(self, setup: Setup) -> Move {
  claim if self is :move(move) { result == move }
  claim if self is :stay_put { setup.allows(result) and setup.after(result) == setup }

  match self {
    :stay_put => :sit(setup.detective)
    :move(move) => move
  }
}

pub type Outcome = runs(Round) | blocked(by: Prop) | not_reached

// `imagined` is the real game, followed by a blackout for each step that runs. As it's an Inquiry,
// those blackouts are bound by the same rules as real ones.
pub type Rehearsal {
  pub readonly real: Inquiry,
  pub readonly steps: Steps,
  pub readonly imagined: Inquiry,
}
  claim follows(@imagined, @real, @steps)
  // It only stops short if the seating is back, or the next step can't be made.
  claim if @steps.get(@imagined.rounds.size - @real.rounds.size) is some(next) {
    setup = @imagined.room().setup
    @imagined.is_solved() or not setup.allows(next.move_from(setup))
  }

// The game goes on from the real one, by the first few of these steps and nothing else.
spec fn follows(game: Inquiry, real: Inquiry, steps: [Step]) -> Bool {
  start = real.rounds.size
  game.mystery == real.mystery
    and start <= game.rounds.size <= start + steps.size
    and game.rounds[..start] == real.rounds
    and every i in start..game.rounds.size {
      game.rounds[i].move == steps[i - start].move_from(game.rounds[i].before.setup)
    }
}

pub fn Rehearsal.new(real: Inquiry, steps: Steps) -> Rehearsal {
  claim result.real == real and result.steps == steps

  var imagined = real
  for step in steps {
    if not imagined.play(step.move_from(imagined.room().setup)) { break }
  }

  Rehearsal { real, steps, imagined }
}

// How many of the steps run.
pub fn Rehearsal.reach(self) -> Int { @imagined.rounds.size - @real.rounds.size }

pub fn Rehearsal.outcome(self, index: Int) -> Outcome {
  require 0 <= index < @steps.size
  claim never panics

  // The steps that run come first, and each shows its own blackout.
  claim (result is :runs(_)) == (index < @reach())
  claim if result is :runs(round) { round == @imagined.rounds[@real.rounds.size + index] }

  // Only the step after those can be blocked, and what it names is really standing there.
  claim (result is :blocked(_)) == (index == @reach() and not @imagined.is_solved())
  claim if result is :blocked(obstacle) {
    @steps[index] is :move(:place(_, chair)) and @imagined.room().setup.place_of(obstacle) == chair
  }

  if index < @reach() { return :runs(@imagined.rounds[@real.rounds.size + index]) }
  if index > @reach() or @imagined.is_solved() { return :not_reached }
  setup = @imagined.room().setup
  :move(:place(_, chair)) = @steps[index] else panic("only an object can be blocked")
  obstacle = Prop.all.first_where(prop => setup.place_of(prop) == chair)
  :blocked(obstacle else panic("only an object can be in the way"))
}

pub fn Rehearsal.is_blocked(self) -> Bool {
  claim result == any index in 0..@steps.size { @outcome(index) is :blocked(_) }

  @reach() < @steps.size and not @imagined.is_solved()
}

pub fn Rehearsal.can_add(self) -> Bool {
  @steps.size < most_steps and not @is_blocked() and not @imagined.is_solved()
}

pub fn Rehearsal.can_play(self) -> Bool { not @steps.is_empty() and not @is_blocked() }

// A step that's reached has a room before it, in which another move can be planned.
pub fn Rehearsal.can_change(self, index: Int) -> Bool {
  0 <= index < @steps.size and @outcome(index) != :not_reached
}

// The game as it would stand just before this step.
pub fn Rehearsal.before(self, index: Int) -> Inquiry {
  require @can_change(index)
  claim result.mystery == @real.mystery
  claim result.rounds == @imagined.rounds[..@real.rounds.size + index]

  @imagined.first(@real.rounds.size + index)
}

pub fn Rehearsal.with_added(self, step: Step) -> Steps {
  require @can_add()
  claim result.size == @steps.size + 1 and result[..@steps.size] == @steps and result.last() == step

  @steps + [step]
}

pub fn Rehearsal.with_changed(self, index: Int, step: Step) -> Steps {
  require @can_change(index)
  claim result == @steps[..index] + [step] + @steps[index + 1..]

  var steps: List<Step> = @steps
  steps[index] = step
  steps
}

// This step and the next trade places.
pub fn Rehearsal.with_swapped(self, index: Int) -> Steps {
  require 0 <= index < @steps.size - 1
  claim result == @steps[..index] + [@steps[index + 1], @steps[index]] + @steps[index + 2..]

  var steps: List<Step> = @steps
  steps.swap(index, index + 1)
  steps
}

pub fn Rehearsal.without(self, index: Int) -> Steps {
  require 0 <= index < @steps.size
  claim result == @steps[..index] + @steps[index + 1..]

  var steps: List<Step> = @steps
  steps.remove(index)
  steps
}

// The room after the first few steps are played by hand, each with its own Lights out.
spec fn one_by_one(real: Inquiry, steps: [Step]) -> Room? {
  last = steps.last() else return real.room()
  before = try one_by_one(real, steps[..steps.size - 1])
  move = match last {
    :stay_put => Move.sit(before.setup.detective)
    :move(planned) => planned
  }

  if before.seating == real.mystery.old_seating or not before.setup.allows(move) { return none }
  blackout(real.mystery.habits, before, move)
}

// A step runs exactly if it could be played by hand, and shows the very room that that would give.
pub proof fn never_lies(rehearsal: Rehearsal, index: Int) {
  require 0 <= index < rehearsal.steps.size
  claim one_by_one(rehearsal.real, rehearsal.steps[..index + 1])
    == if rehearsal.outcome(index) is :runs(round) { some(round.after) } else { none }

  if index > 0 { never_lies(rehearsal, index - 1) }
}
