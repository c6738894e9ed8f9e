// The state of play, and everything that the player can do to it.
import router
import ../inquiry { Inquiry }
import ../progress { CaseNumber }
import ../saved
import ../scene
import ./darkness
import ./planning
import ./rehearsing
import ./replaying

live number_in_address = progress.parse_number(router.query("case") else "")
live saved_moves = saved.so_far.moves(@number)

pub var number: CaseNumber = @number_in_address else saved.so_far.latest
pub var inquiry = saved.so_far.resume(@number)

// The game, real or imagined, whose room is on the table.
pub live on_show = match (rehearsing.rehearsal, rehearsing.changing) {
  (some(rehearsal), some(index)) => rehearsal.before(index)
  (some(rehearsal), none) => rehearsal.imagined
  (none, _) => @inquiry
}

pub live can_start_over =
  not darkness.has_fallen and not rehearsing.is_open and not @inquiry.rounds.is_empty()

// After starting over, this is the game that Undo brings back.
pub live offer = saved.so_far.offer(@number, @inquiry.mystery)

pub live can_undo = match rehearsing.rehearsal {
  some(rehearsal) => not rehearsal.steps.is_empty()
  none => @can_start_over or @offer is not none
}

pub live shown = match (darkness.current, replaying.current) {
  (some(dark), _) => scene.during(dark.round, dark.seated)
  (none, some(replay)) => scene.during(replay.round, replay.seated)
  (none, none) => scene.planning(@on_show.room(), planning.plan)
}

// The plates are ticked for this scene. In the dark it stands still, so that no tick comes early.
pub live ticked = if darkness.has_fallen { scene.planning(@inquiry.room(), planning.plan) } else { @shown }

// Nothing else goes on in the dark.
tested claim if darkness.has_fallen { not replaying.is_open and not rehearsing.is_open }

// The address says which case is open, so that links and the Back button work. Without a number
// that makes sense, it's given the number of the case that's showing.
task follow_address {
  restart on @number_in_address

  wanted = @number_in_address else return router.replace("?case={@number}")
  saved.note_opened(wanted)
  if wanted == @number { return }
  rehearsing.leave()
  @number = wanted
  show_saved()
}

// Another tab may play the same case. This one keeps up, or its next save would erase those moves.
task follow_saved_moves {
  restart on @saved_moves

  if @saved_moves != @inquiry.moves() + darkness.moves_under_way() { show_saved() }
}

task follow_saved_steps {
  restart on rehearsing.steps

  rehearsing.back_to_adding()
}

// Backs out of the latest thing that was begun.
pub fn cancel() {
  if replaying.is_open {
    replaying.close()
  } else if planning.held is not none {
    planning.let_go()
  } else if planning.can_plan and planning.plan is not none {
    planning.drop_move()
  } else if rehearsing.changing is not none {
    rehearsing.back_to_adding()
  } else {
    rehearsing.leave()
  }
}

pub fn undo() {
  if not @can_undo { return }
  if rehearsing.rehearsal is some(rehearsal) {
    return rehearsing.remove_step(rehearsal.steps.size - 1)
  }

  earlier = @offer else @inquiry.undone()
  saved.record(@number, earlier)
  show(earlier)
}

pub fn start_over() {
  if not @can_start_over { return }
  saved.start_over(@number)
  show(Inquiry(@inquiry.mystery))
}

fn show_saved() {
  darkness.cut_short()
  show(saved.so_far.resume(@number))
}

internal fn show(take next: Inquiry) {
  @inquiry = next
  rehearsing.follow_game()
  call_off()
}

// Another room is on the table, so whatever had been begun for the last one is dropped.
internal fn call_off() {
  replaying.clear()
  planning.clear()
}

