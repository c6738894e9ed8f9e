// A blackout that's being played again with the lights on, one suspect at a time.
import ../inquiry { Round }
import ../party { Suspect, suspect_count }
import ../reasons
import ./darkness
import ./game
import ./planning
import ./rehearsing

// What a replay is of: a real blackout, or a step of the rehearsal. Both count from 0.
pub type Subject = blackout(Int) | step(Int)

pub data Replay { subject: Subject, round: Round, seated: Int }

pub var current: Replay? = none

pub live is_open = @current is not none
pub live can_start = not darkness.has_fallen and @latest is not none

// What the Replay button is for: the last step that runs, or else the last real blackout.
live latest: Subject? = match rehearsing.rehearsal {
  some(rehearsal) if rehearsal.reach() > 0 => Subject.step(rehearsal.reach() - 1)
  none if not game.inquiry.rounds.is_empty() => Subject.blackout(game.inquiry.rounds.size - 1)
  else => none
}

// Why the latest suspect to sit down chose that chair.
pub live reason = if @current is some(replay) and replay.seated > 0 {
  (habits, round) = (game.inquiry.mystery.habits, replay.round)
  some(reasons.explain(Suspect.all[replay.seated - 1], habits, round.before, round.move))
} else {
  none
}

// The plan is kept, so that a player can check a reason and then go on.
pub fn start(subject: Subject) {
  round = round_of(subject) else return
  if darkness.has_fallen { return }
  planning.let_go()
  @current = Replay { subject, round, seated: 0 }
}

pub fn start_latest() {
  if @latest is some(subject) { start(subject) }
}

fn round_of(subject: Subject) -> Round? {
  match subject {
    :blackout(index) => game.inquiry.rounds.get(index)
    :step(index) => {
      :runs(round) = try rehearsing.rehearsal?.outcome(index) else return none
      round
    }
  }
}

// Going on from the last suspect closes the replay.
pub fn next() {
  replay = @current else return
  if replay.seated == suspect_count { return close() }
  @current = Replay { ..replay, seated: replay.seated + 1 }
}

pub fn back() {
  replay = @current else return
  if replay.seated > 0 { @current = Replay { ..replay, seated: replay.seated - 1 } }
}

// The player is done with it, so the focus goes back to the Replay button.
pub fn close() {
  if not @is_open { return }
  clear()
  Window.focus("replay")
}

internal fn clear() { @current = none }
