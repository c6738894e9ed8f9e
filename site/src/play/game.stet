// The state of play, and everything that the player can do to it.
import router
import ../hints { Hint }
import ../inquiry { Inquiry, Round }
import ../party { Prop, Suspect, suspect_count }
import ../progress { CaseNumber }
import ../reasons
import ../rehearsal { Rehearsal, Steps, step_for }
import ../ring { Chair }
import ../room { Move }
import ../saved
import ../scene
import ../sound
import ./darkness
import ./rehearsing
import ./replaying

live number_in_address = progress.parse_number(router.query("case") else "")
live saved_moves = saved.so_far.moves(@number)

pub var number: CaseNumber = @number_in_address else saved.so_far.latest
pub var inquiry = saved.so_far.resume(@number)

// The move that will be made next, or tried. With none, the detective stays put.
pub var plan: Move? = none

// An object that has been picked up, and has yet to be put down.
pub var held: Prop? = none

pub var hint: Hint? = none

// The game, real or imagined, whose room is on the table.
pub live on_show = match (rehearsing.rehearsal, rehearsing.changing) {
  (some(rehearsal), some(index)) => rehearsal.before(index)
  (some(rehearsal), none) => rehearsal.imagined
  (none, _) => @inquiry
}

pub live setup = @on_show.room().setup
live next_move = @plan else Move.sit(@setup.detective)
live is_waiting = not darkness.has_fallen and not replaying.is_open
pub live can_plan = @is_waiting and not @on_show.is_solved() and not rehearsing.is_stuck
pub live can_go_ahead = @can_plan and @held is none

pub live can_start_over =
  not darkness.has_fallen and not rehearsing.is_open and not @inquiry.rounds.is_empty()


pub live can_get_hint =
  @can_plan or (@is_waiting and not @on_show.is_solved() and @hint?.move is none)

// After starting over, this is the game that Undo brings back.
pub live offer = saved.so_far.offer(@number, @inquiry.mystery)

pub live can_undo = match rehearsing.rehearsal {
  some(rehearsal) => not rehearsal.steps.is_empty()
  none => @can_start_over or @offer is not none
}

pub live shown = match (darkness.current, replaying.current) {
  (some(dark), _) => scene.during(dark.round, dark.seated)
  (none, some(replay)) => scene.during(replay.round, replay.seated)
  (none, none) => scene.planning(@on_show.room(), @plan)
}

// The plates are ticked for this scene. In the dark it stands still, so that no tick comes early.
pub live ticked = if darkness.has_fallen { scene.planning(@inquiry.room(), @plan) } else { @shown }

// Nothing else goes on in the dark.
tested claim if darkness.has_fallen { not replaying.is_open and not rehearsing.is_open }

// The address says which case is open, so that links and the Back button work. Without a number
// that makes sense, it's given the number of the case that's showing.
task follow_address {
  restart on @number_in_address

  wanted = @number_in_address else return router.replace("?case={@number}")
  saved.note_opened(wanted)
  if wanted == @number { return }
  rehearsing.leave()
  @number = wanted
  show_saved()
}

// Another tab may play the same case. This one keeps up, or its next save would erase those moves.
task follow_saved_moves {
  restart on @saved_moves

  if @saved_moves != @inquiry.moves() + darkness.moves_under_way() { show_saved() }
}

task follow_saved_steps {
  restart on rehearsing.steps

  rehearsing.back_to_adding()
}

// Puts down whatever is held in front of this chair, or else takes the chair.
pub fn choose_chair(chair: Chair) {
  if not @can_plan { return }
  if @held is some(prop) {
    carry_to(chair)
    if has_room_for(prop, chair) { let_go() }
  } else {
    @plan = if chair == @setup.detective { none } else { Move.sit(chair) }
  }
}

pub fn pick_up(prop: Prop) {
  if not @can_plan { return }
  @held = prop

  // There's only one move for each blackout, so any other that was planned is taken back.
  if not (@plan is some(:place(planned, _)) and planned == prop) { @plan = none }
}

pub fn let_go() { @held = none }

// An object can go in an empty place, or back where it came from.
pub fn has_room_for(prop: Prop, chair: Chair) -> Bool {
  @setup.allows(:place(prop, chair)) or @setup.place_of(prop) == chair
}

// Moves whatever is held to this chair's place, if there's room, and keeps hold of it.
pub fn carry_to(chair: Chair) {
  prop = @held else return
  if not has_room_for(prop, chair) { return }
  @plan = if @setup.place_of(prop) == chair { none } else { Move.place(prop, chair) }
}

// The first request gets a nudge, and the second has the move planned.
pub fn ask_for_hint() {
  if not @can_get_hint { return }
  if @hint?.move is some(move) {
    @plan = move
    @held = none
  } else {
    @hint = hints.hint_for(@on_show)
  }
}

// Makes the move that's planned: as a step in a rehearsal, and otherwise for real.
pub fn go_ahead() {
  if not @can_go_ahead { return }
  if rehearsing.is_open { rehearsing.try_step(step_for(@plan, @setup)) } else { lights_out() }
}

fn lights_out() {
  var next = copy @inquiry
  if next.play(@next_move) { darkness.fall(next, () => saved.record(@number, next)) }
}

// Backs out of the latest thing that was begun.
pub fn cancel() {
  if replaying.is_open {
    replaying.close()
  } else if @held is not none {
    let_go()
  } else if @can_plan and @plan is not none {
    @plan = none
  } else if rehearsing.changing is not none {
    rehearsing.back_to_adding()
  } else {
    rehearsing.leave()
  }
}

pub fn undo() {
  if not @can_undo { return }
  if rehearsing.rehearsal is some(rehearsal) {
    return rehearsing.remove_step(rehearsal.steps.size - 1)
  }

  earlier = @offer else @inquiry.undone()
  saved.record(@number, earlier)
  show(earlier)
}

pub fn start_over() {
  if not @can_start_over { return }
  saved.start_over(@number)
  show(Inquiry(@inquiry.mystery))
}

fn show_saved() {
  darkness.cut_short()
  show(saved.so_far.resume(@number))
}

internal fn show(take next: Inquiry) {
  @inquiry = next
  rehearsing.follow_game()
  call_off()
}

// Another room is on the table, so whatever had been begun for the last one is dropped.
internal fn call_off() {
  replaying.clear()
  clear_plan()
}

internal fn clear_plan() {
  @plan = none
  @held = none
  @hint = none
}

// For a room that the plan wasn't made in. A hint is only true of its own room, so it goes.
internal fn keep_plan_if_legal() {
  @hint = none
  if @plan is some(move) and not @setup.allows(move) { @plan = none }
}
