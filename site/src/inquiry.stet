// A case that's being played, with every blackout so far.
import ./blackout { blackout }
import ./mystery { Mystery, Stars }
import ./party { Suspect }
import ./room { Move, Room }

pub data Round { before: Room, move: Move, after: Room }

pub type Inquiry { pub readonly mystery: Mystery, pub readonly rounds: List<Round> }
  // Each round starts where the last one ended, and is one blackout after one legal move. So
  // there's no other way for anyone to change chairs.
  claim every i, round in @rounds {
    round.before == (if i == 0 { @mystery.start } else { @rounds[i - 1].after })
      and round.before.setup.allows(round.move)
      and round.after == blackout(@mystery.habits, round.before, round.move)
  }

pub fn Inquiry.new(mystery: Mystery) -> Inquiry { Inquiry { mystery, rounds: [] } }

// Plays saved moves again, as far as they're legal.
pub fn Inquiry.resume(mystery: Mystery, moves: [Move]) -> Inquiry {
  var inquiry = Inquiry(mystery)
  for move in moves {
    if not inquiry.play(move) { break }
  }

  inquiry
}

pub fn Inquiry.room(self) -> Room { @rounds.last()?.after else @mystery.start }

pub fn Inquiry.moves(self) -> List<Move> { @rounds.map(round => round.move) }

pub fn Inquiry.is_solved(self) -> Bool { @room().seating == @mystery.old_seating }

pub fn Inquiry.stars(self) -> Stars {
  if @is_solved() { @mystery.stars(@rounds.size) } else { 0 }
}

// Returns false, and changes nothing, if the move isn't legal or the case is already solved.
pub fn Inquiry.play(edit self, move: Move) -> Bool {
  claim result == old (@room().setup.allows(move) and not @is_solved())
  claim if not result { identical(self, old self) }
  claim if result {
    @rounds.size == old @rounds.size + 1 and @rounds.last()?.move == move
  }

  before = @room()
  if @is_solved() or not before.setup.allows(move) { return false }
  @rounds.push(Round { before, move, after: blackout(@mystery.habits, before, move) })
  true
}

pub fn Inquiry.thief(self) -> Suspect? {
  // Nobody is accused until every suspect is in their old chair, and then somebody always is.
  claim (result is not none)
    == every suspect: Suspect { @room().chair_of(suspect) == @mystery.old_chair(suspect) }

  // The accused is whoever is sitting at the jewel case.
  claim if result is some(accused) {
    every suspect: Suspect {
      (@room().chair_of(suspect) == @mystery.jewel_case()) == (suspect == accused)
    }
  }

  if @is_solved() { @mystery.thief } else { none }
}
