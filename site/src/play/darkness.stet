// The seconds for which the lights are out. The blackouts are saved as they begin, but the game on
// the page only changes when the lights come back, so the ticks and the verdict wait for them.
import ../inquiry { Inquiry, Round }
import ../mystery { Stars }
import ../party { suspect_count }
import ../progress { CaseNumber }
import ../room { Move }
import ../saved
import ../sound
import ./game

// One darkness can hold several blackouts, if a rehearsal is played. It's the last that's seen.
pub data Darkness { earlier: List<Move>, round: Round, seated: Int, stars_before: Stars }

pub var current: Darkness? = none

pub live has_fallen = @current is not none

// The player may leave at any moment of a blackout, so all through it, it's already saved, once.
tested claim if @current is some(dark) {
  saved.so_far.moves(game.number) == game.inquiry.moves() + dark.earlier + [dark.round.move]
}

// The moves that have been saved, and that the game on the page doesn't have yet.
internal fn moves_under_way() -> List<Move> {
  dark = @current else return []
  dark.earlier + [dark.round.move]
}

// A blackout's stars are saved at once, but showing them in the dark would give the verdict away.
pub fn stars_shown(number: CaseNumber) -> Stars {
  if @current is some(dark) and number == game.number { return dark.stars_before }
  saved.so_far.stars(number)
}

// `next` is the game after the blackouts, and `save` records them.
internal fn fall(next: Inquiry, save: fn()) {
  stars_before = saved.so_far.stars(game.number)
  save()
  seat_everyone(next, stars_before)
}

// Its blackouts have been saved, so they aren't lost.
internal fn cut_short() {
  seat_everyone.stop()
  @current = none
}

action seat_everyone(next: Inquiry, stars_before: Stars) {
  skip if running

  last = next.rounds.size - 1
  earlier = next.rounds[game.inquiry.rounds.size..last].map(round => round.move)
  for seated in 0..=suspect_count {
    @current = Darkness { earlier, round: next.rounds[last], seated, stars_before }
    if seated == 0 { sound.lights_out() } else { sound.sit_down(seated - 1) }
    await sleep(if seated == 0 or seated == suspect_count { 650ms } else { 380ms })
  }

  if next.is_solved() { sound.reveal_thief() }
  @current = none
  game.change_to(next)
}
