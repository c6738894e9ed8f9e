// The rehearsal on the page: opening it, changing its steps, and playing it.
import ../rehearsal { Rehearsal, Step, Steps }
import ../saved
import ./darkness
import ./game
import ./planning

// What Try it will do: add a step, or replace the one at this index.
type Mode = closed | adding | changing(Int)

var mode = Mode.closed

pub live is_open = @mode != :closed
pub live changing: Int? = if @mode is :changing(index) { index } else { none }
live saved_steps = saved.so_far.steps(game.number)

// It's worked out again whenever the real game or the saved steps change.
pub live rehearsal: Rehearsal? = if @is_open { Rehearsal(game.inquiry, @saved_steps) } else { none }

// The steps are full, or one is blocked, or they would already do it.
internal live is_stuck = @mode == :adding and @rehearsal?.can_add() == false

// A rehearsal always starts from the real game, and there's none once that's solved.
tested claim if @rehearsal is some(rehearsal) {
  rehearsal.real == game.inquiry and not game.inquiry.is_solved()
}

// The plan is kept, if it can be tried after the steps that are already there.
pub fn open() {
  if @is_open or not planning.can_plan { return }
  @mode = :adding
  if @is_stuck { planning.clear() } else { planning.keep_if_legal() }
}

internal fn leave() {
  if @is_open { switch_to(:closed) }
}

pub fn open_or_leave() {
  if @is_open { leave() } else { open() }
}

// Makes real blackouts of the steps that run.
pub fn play() {
  played = copy @rehearsal else return
  if not played.can_play() { return }
  leave()
  darkness.fall(played.imagined, () => saved.play_out(game.number, played))
}

internal fn try_step(step: Step) {
  match (@rehearsal, @changing) {
    (some(rehearsal), some(index)) => keep_steps(rehearsal.with_changed(index, step))
    (some(rehearsal), none) => keep_steps(rehearsal.with_added(step))
    (none, _) => panic("a step is only tried in a rehearsal")
  }
}

// Asking again calls the change off.
pub fn change_step(index: Int) {
  switch_to(if @changing == index { :adding } else { :changing(index) })
}

// Calls off any change, plan or replay in the rehearsal, and shows the room after its steps.
internal fn back_to_adding() {
  if @is_open { switch_to(:adding) }
}

// A change was meant for the game as it was, and there's nothing to rehearse once that's solved.
internal fn follow_game() {
  @mode = if @is_open and not game.inquiry.is_solved() { :adding } else { :closed }
}

pub fn swap_with_next(index: Int) {
  if @rehearsal is some(rehearsal) { keep_steps(rehearsal.with_swapped(index)) }
}

pub fn remove_step(index: Int) {
  if @rehearsal is some(rehearsal) { keep_steps(rehearsal.without(index)) }
}

fn keep_steps(steps: Steps) {
  saved.keep_steps(game.number, steps)
  back_to_adding()
}

// Each mode has another room on the table.
fn switch_to(mode: Mode) {
  @mode = mode
  game.call_off_replay_and_plan()
}
