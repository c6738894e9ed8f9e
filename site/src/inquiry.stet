// A case that's being played, with every blackout so far.
import ./blackout { blackout }
import ./mystery { Mystery, Stars }
import ./party { Suspect }
import ./room { Move, Room }
import ./ways { needs_exactly, outcome }

pub data Round { before: Room, move: Move, after: Room }

pub type Inquiry { pub readonly mystery: Mystery, pub readonly rounds: List<Round> }
  // Each round starts where the last one ended, and is one blackout after one legal move. So
  // there's no other way for anyone to change chairs.
  claim every i, round in @rounds {
    round.before == (if i == 0 { @mystery.start } else { @rounds[i - 1].after })
      and round.before.setup.allows(round.move)
      and round.after == blackout(@mystery.habits, round.before, round.move)
  }
  // Play stops once the old seating is back.
  claim every round in @rounds { round.before.seating != @mystery.old_seating }

pub fn Inquiry.new(mystery: Mystery) -> Inquiry { Inquiry { mystery, rounds: [] } }

// Plays saved moves again, as far as they're legal.
pub fn Inquiry.resume(mystery: Mystery, moves: [Move]) -> Inquiry {
  claim never panics
  claim result.mystery == mystery
  claim result.rounds.size <= moves.size and result.moves() == moves[..result.rounds.size]

  // It only leaves a move out if that one couldn't be played.
  claim if moves.get(result.rounds.size) is some(next) {
    result.is_solved() or not result.room().setup.allows(next)
  }

  var inquiry = Inquiry(mystery)
  for played, move in moves {
    invariant inquiry.mystery == mystery and inquiry.moves() == moves[..played]

    if not inquiry.play(move) { break }
  }

  inquiry
}

pub fn Inquiry.room(self) -> Room { @rounds.last()?.after else @mystery.start }

pub fn Inquiry.moves(self) -> List<Move> { @rounds.map(round => round.move) }

pub fn Inquiry.is_solved(self) -> Bool {
  claim result
    == every suspect: Suspect { @room().chair_of(suspect) == @mystery.old_chair(suspect) }

  @room().seating == @mystery.old_seating
}

pub fn Inquiry.stars(self) -> Stars {
  claim (result > 0) == @is_solved()
  claim if @is_solved() { result == @mystery.stars(@rounds.size) }

  if @is_solved() { @mystery.stars(@rounds.size) } else { 0 }
}

// Returns false, and changes nothing, if the move isn't legal or the case is already solved.
pub fn Inquiry.play(edit self, move: Move) -> Bool {
  claim result == old (@room().setup.allows(move) and not @is_solved())
  claim if not result { identical(self, old self) }
  claim if result {
    @rounds.size == old @rounds.size + 1 and @rounds.last()?.move == move
  }

  claim @mystery == old @mystery and @rounds[..old @rounds.size] == old @rounds

  before = @room()
  if @is_solved() or not before.setup.allows(move) { return false }
  @rounds.push(Round { before, move, after: blackout(@mystery.habits, before, move) })
  true
}

// The case as it was before the latest blackout.
pub fn Inquiry.undone(self) -> Inquiry {
  require @rounds.size > 0
  claim result.mystery == @mystery and result.rounds == @rounds[..@rounds.size - 1]

  @first(@rounds.size - 1)
}

// The case as it was after this many blackouts.
pub fn Inquiry.first(self, count: Int) -> Inquiry {
  require 0 <= count <= @rounds.size

  Inquiry { mystery: @mystery, rounds: @rounds[..count] }
}

pub fn Inquiry.thief(self) -> Suspect? {
  // Nobody is accused until every suspect is in their old chair, and then somebody always is.
  claim (result is not none)
    == every suspect: Suspect { @room().chair_of(suspect) == @mystery.old_chair(suspect) }

  // The accused is whoever is sitting at the jewel case.
  claim if result is some(accused) {
    every suspect: Suspect {
      (@room().chair_of(suspect) == @mystery.jewel_case()) == (suspect == accused)
    }
  }

  if @is_solved() { @mystery.thief } else { none }
}

// A case's moves are all that's saved, and they bring back the very same case.
pub proof fn resumes_exactly(inquiry: Inquiry) {
  claim Inquiry.resume(inquiry.mystery, inquiry.moves()) == inquiry

  again = Inquiry.resume(inquiry.mystery, inquiry.moves())
  prove every i in 0..again.rounds.size { again.rounds[i] == inquiry.rounds[i] }
}

// The claims about the search speak of `outcome`, and that's what a player really gets.
pub proof fn follows_its_moves(inquiry: Inquiry) {
  claim outcome(inquiry.mystery.habits, inquiry.mystery.start, inquiry.moves()) == inquiry.room()

  prove every n in 0..=inquiry.rounds.size {
    outcome(inquiry.mystery.habits, inquiry.mystery.start, inquiry.moves()[..n])
      == if n == 0 { inquiry.mystery.start } else { inquiry.rounds[n - 1].after }
  }
}

pub proof fn nobody_beats_par(inquiry: Inquiry) {
  require needs_exactly(
    inquiry.mystery.habits, inquiry.mystery.start, inquiry.mystery.old_seating, inquiry.mystery.par,
  )
  claim if inquiry.is_solved() { inquiry.rounds.size >= inquiry.mystery.par }

  follows_its_moves(inquiry)
}
