// Taking things back, by Undo, Start over or Escape.
import ../inquiry { Inquiry }
import ../saved
import ./darkness
import ./game
import ./planning
import ./rehearsing
import ./replaying

// After starting over, this is the game that Undo brings back.
pub live offer = saved.so_far.offer(game.number, game.inquiry.mystery)

pub live can_start_over =
  not darkness.has_fallen and not rehearsing.is_open and not game.inquiry.rounds.is_empty()

pub live can_undo = match rehearsing.rehearsal {
  some(rehearsal) => not rehearsal.steps.is_empty()
  none => @can_start_over or @offer is not none
}

pub fn undo() {
  if not @can_undo { return }
  if rehearsing.rehearsal is some(rehearsal) {
    return rehearsing.remove_step(rehearsal.steps.size - 1)
  }

  earlier = @offer else game.inquiry.undone()
  saved.record(game.number, earlier)
  game.change_to(earlier)
}

pub fn start_over() {
  if not @can_start_over { return }
  saved.start_over(game.number)
  game.change_to(Inquiry(game.inquiry.mystery))
}

// Backs out of the latest thing that was begun.
pub fn cancel() {
  if replaying.is_open {
    replaying.close()
  } else if planning.held is not none {
    planning.let_go()
  } else if planning.can_plan and planning.plan is not none {
    planning.drop_move()
  } else if rehearsing.changing is not none {
    rehearsing.back_to_adding()
  } else {
    rehearsing.leave()
  }
}
