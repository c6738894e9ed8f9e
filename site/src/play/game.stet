// The case that's open, its real blackouts, and the room that's on the table. The other files in
// this folder each have one thing that the player can do to it, and the vars for that.
import router
import ../inquiry { Inquiry }
import ../progress { CaseNumber }
import ../saved
import ../scene
import ./darkness
import ./planning
import ./rehearsing
import ./replaying

live number_in_address = progress.parse_number(router.query("case") else "")

pub var number: CaseNumber = @number_in_address else saved.so_far.latest

// This is always the real game, even in a rehearsal.
pub var inquiry = saved.so_far.resume(@number)

// The game, real or imagined, whose room is on the table.
pub live on_show = match (rehearsing.rehearsal, rehearsing.changing) {
  (some(rehearsal), some(index)) => rehearsal.before(index)
  (some(rehearsal), none) => rehearsal.imagined
  (none, _) => @inquiry
}

pub live shown = match (darkness.current, replaying.current) {
  (some(dark), _) => scene.during(dark.round, dark.seated)
  (none, some(replay)) => scene.during(replay.round, replay.seated)
  (none, none) => scene.planning(@on_show.room(), planning.plan)
}

// The plates are ticked for this scene. In the dark it stands still, so that no tick comes early.
pub live ticked = if darkness.has_fallen {
  scene.planning(@inquiry.room(), planning.plan)
} else {
  @shown
}

// Nothing else goes on in the dark.
tested claim if darkness.has_fallen { not replaying.is_open and not rehearsing.is_open }

// The address says which case is open, so that links and the Back button work. Without a number
// that makes sense, it's given the number of the case that's showing.
task follow_address {
  restart on @number_in_address

  wanted = @number_in_address else return router.replace("?case={@number}")
  saved.note_opened(wanted)
  if wanted == @number { return }
  rehearsing.leave()
  @number = wanted
  resume_saved()
}

internal fn resume_saved() {
  darkness.cut_short()
  change_to(saved.so_far.resume(@number))
}

// The caller has already saved it.
internal fn change_to(take next: Inquiry) {
  @inquiry = next
  rehearsing.follow_game()
  call_off_replay_and_plan()
}

// For when another room comes onto the table, since these were meant for the last one.
internal fn call_off_replay_and_plan() {
  replaying.clear()
  planning.clear()
}
