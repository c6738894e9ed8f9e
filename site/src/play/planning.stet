// The move that the player has in mind, the object in their hand, and any hint.
import ../hints { Hint }
import ../party { Prop }
import ../rehearsal { step_for }
import ../ring { Chair }
import ../room { Move }
import ../saved
import ./darkness
import ./game
import ./rehearsing
import ./replaying

// The move that will be made next, or tried. With none, the detective stays put.
pub var plan: Move? = none

// An object that has been picked up, and has yet to be put down.
pub var held: Prop? = none

pub var hint: Hint? = none

// The detective's chair and the objects' places, before the move.
pub live setup = game.on_show.room().setup

live needs_a_move =
  not darkness.has_fallen and not replaying.is_open and not game.on_show.is_solved()

pub live can_plan = @needs_a_move and not rehearsing.is_stuck
pub live can_go_ahead = @can_plan and @held is none

// While no step can be added, a hint still gives its nudge, but can't have its move planned.
pub live can_get_hint = @can_plan or (@needs_a_move and @hint?.move is none)

// Puts down whatever is held in front of this chair, or else takes the chair.
pub fn choose_chair(chair: Chair) {
  if not @can_plan { return }
  if @held is some(prop) {
    carry_to(chair)
    if has_room_for(prop, chair) { let_go() }
  } else {
    @plan = if chair == @setup.detective { none } else { Move.sit(chair) }
  }
}

pub fn pick_up(prop: Prop) {
  if not @can_plan { return }
  @held = prop

  // There's only one move for each blackout, so any other that was planned is taken back.
  if not (@plan is some(:place(planned, _)) and planned == prop) { @plan = none }
}

pub fn let_go() { @held = none }

// An object can go in an empty place, or back where it came from.
pub fn has_room_for(prop: Prop, chair: Chair) -> Bool {
  @setup.allows(:place(prop, chair)) or @setup.place_of(prop) == chair
}

// Moves whatever is held to this chair's place, if there's room, and keeps hold of it.
pub fn carry_to(chair: Chair) {
  prop = @held else return
  if not has_room_for(prop, chair) { return }
  @plan = if @setup.place_of(prop) == chair { none } else { Move.place(prop, chair) }
}

// The first request gets a nudge, and the second has the move planned.
pub fn ask_for_hint() {
  if not @can_get_hint { return }
  if @hint?.move is some(move) {
    @plan = move
    @held = none
  } else {
    @hint = hints.hint_for(game.on_show)
  }
}

// Makes the move that's planned: as a step in a rehearsal, and otherwise for real.
pub fn go_ahead() {
  if not @can_go_ahead { return }
  if rehearsing.is_open { rehearsing.try_step(step_for(@plan, @setup)) } else { lights_out() }
}

fn lights_out() {
  var next = copy game.inquiry
  if next.play(@plan else Move.sit(@setup.detective)) {
    darkness.fall(next, () => saved.record(game.number, next))
  }
}

internal fn drop_move() { @plan = none }

internal fn clear() {
  @plan = none
  @held = none
  @hint = none
}

// For a room that the plan wasn't made in. A hint is only true of its own room, so it goes.
internal fn keep_if_legal() {
  @hint = none
  if @plan is some(move) and not @setup.allows(move) { @plan = none }
}
