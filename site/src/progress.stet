// The numbered cases, and what the browser remembers about each.
import json { Json }
import ./cold_cases { cold_case }
import ./inquiry { Inquiry, resumes_exactly }
import ./mystery { Mystery, Stars }
import ./rehearsal { Rehearsal, Steps }
import ./room { Move }
import ./stories { stories }

pub const last_case = 9999

// The written cases come first, and all the rest are cold cases.
pub type CaseNumber = Int where 1 <= it <= last_case

pub fn mystery_of(number: CaseNumber) -> Mystery {
  if number <= stories.size { stories[number - 1] } else { cold_case(number) }
}

pub fn parse_number(text: Str) -> CaseNumber? { CaseNumber.of(try text.to_int()) }

// The page writes a case's number into its address, and reads it from there.
pub proof fn reads_back(number: CaseNumber) { claim parse_number("{number}") == number }

pub fn number_after(number: CaseNumber) -> CaseNumber {
  claim result == if number == last_case { 1 } else { number + 1 }

  number % last_case + 1
}

// `erased` has the moves that starting over took away, for as long as Undo offers them back.
pub data CaseFile {
  moves: List<Move> = [],
  stars: Stars = 0,
  erased: List<Move> = [],
  steps: Steps = [],
} where moves.is_empty() or erased.is_empty()

CaseFile is Json

pub data Progress {
  latest: CaseNumber = 1,
  files: Map<CaseNumber, CaseFile> = Map(),
  // Whether something had to be dropped when this was read. It's never saved.
  was_damaged: Bool = false,
}

Progress is Json { skip was_damaged }

pub fn Progress.stars(self, number: CaseNumber) -> Stars {
  claim result == if @files.has(number) { @files[number].stars } else { 0 }

  @files.get(number)?.stars else 0
}

pub fn Progress.moves(self, number: CaseNumber) -> List<Move> { @files.get(number)?.moves else [] }

pub fn Progress.erased(self, number: CaseNumber) -> List<Move> {
  @files.get(number)?.erased else []
}

pub fn Progress.steps(self, number: CaseNumber) -> Steps { @files.get(number)?.steps else [] }

pub fn Progress.resume(self, number: CaseNumber) -> Inquiry {
  claim result.mystery == mystery_of(number)

  // Whichever game of this case had its moves recorded, that's the game that comes back.
  claim every inquiry: Inquiry {
    if inquiry.mystery == result.mystery and inquiry.moves() == @moves(number) { result == inquiry }
  }

  resumed = Inquiry.resume(mystery_of(number), @moves(number))
  prove every inquiry: Inquiry {
    if inquiry.mystery == resumed.mystery and inquiry.moves() == @moves(number) {
      resumed == inquiry
    }
  } by {
    resumes_exactly(inquiry)
  }

  resumed
}

pub fn Progress.record(edit self, number: CaseNumber, moves: List<Move>, earned: Stars) {
  // Stars are never lost, in this case or any other, and those just earned are kept.
  claim every other: CaseNumber { @stars(other) >= old @stars(other) }
  claim @stars(number) == max(earned, old @stars(number))

  // These moves are kept, any offer of erased ones ends, and nothing else changes.
  claim @moves(number) == moves and @erased(number).is_empty() and @latest == old @latest
  claim @steps(number) == old @steps(number)
  claim every other: CaseNumber {
    other == number or @files.get(other) == (old @files).get(other)
  }

  @files[number] = CaseFile {
    moves,
    stars: max(earned, @stars(number)),
    erased: [],
    steps: @steps(number),
  }
}

pub fn Progress.keep_steps(edit self, number: CaseNumber, steps: Steps) {
  claim @steps(number) == steps and @files.has(number) and @latest == old @latest
  claim every other: CaseNumber {
    other == number or @files.get(other) == (old @files).get(other)
  }

  // Rehearsing changes no blackouts, stars or offer, in this case or any other.
  claim every other: CaseNumber {
    @moves(other) == old @moves(other)
      and @stars(other) == old @stars(other)
      and @erased(other) == old @erased(other)
  }

  @files.get_or_insert(number, CaseFile {}).steps = steps
}

// Makes real blackouts of the steps that run.
pub fn Progress.play_out(edit self, number: CaseNumber, rehearsal: Rehearsal) {
  require rehearsal.can_play()

  // The case is then the very game that was rehearsed, with every seating that it showed.
  claim if rehearsal.real.mystery == mystery_of(number) { @resume(number) == rehearsal.imagined }
  claim @stars(number) == max(rehearsal.imagined.stars(), old @stars(number))

  // The rehearsal is emptied, any offer ends, and nothing else changes.
  claim @steps(number).is_empty() and @erased(number).is_empty() and @latest == old @latest
  claim every other: CaseNumber {
    other == number or @files.get(other) == (old @files).get(other)
  }

  @record(number, rehearsal.imagined.moves(), rehearsal.imagined.stars())
  @keep_steps(number, [])
}

pub fn Progress.start_over(edit self, number: CaseNumber) {
  claim @moves(number).is_empty() and @stars(number) == old @stars(number)
  claim if old @moves(number).is_empty() {
    identical(self, old self)
  } else {
    @erased(number) == old @moves(number)
  }

  claim @latest == old @latest and @steps(number) == old @steps(number)
  claim every other: CaseNumber {
    other == number or @files.get(other) == (old @files).get(other)
  }

  erased = @moves(number)
  if not erased.is_empty() {
    @files[number] = CaseFile { moves: [], stars: @stars(number), erased, steps: @steps(number) }
  }
}

// The game that Undo offers to bring back, if any. The mystery is passed in, as it's slow to make.
pub fn Progress.offer(self, number: CaseNumber, mystery: Mystery) -> Inquiry? {
  claim if @erased(number).is_empty() { result is none }

  // Whichever game was erased, that's the game that comes back.
  claim every inquiry: Inquiry {
    if inquiry.mystery == mystery
        and inquiry.moves() == @erased(number)
        and inquiry.rounds.size > 0 {
      result == inquiry
    }
  }

  resumed = Inquiry.resume(mystery, @erased(number))
  prove every inquiry: Inquiry {
    if inquiry.mystery == mystery and inquiry.moves() == @erased(number) { resumed == inquiry }
  } by {
    resumes_exactly(inquiry)
  }

  if resumed.rounds.is_empty() { none } else { resumed }
}

// The cold cases that have been started, in order.
pub fn Progress.cold_cases(self) -> List<CaseNumber> {
  claim every number: CaseNumber {
    result.has(number) == (number > stories.size and @files.has(number))
  }

  claim every i in 1..result.size { result[i - 1] < result[i] }

  @files.keys().filter(number => number > stories.size).sorted()
}

// The first that hasn't been started, or the last case if they all have.
pub fn Progress.unstarted_cold_case(self) -> CaseNumber {
  claim result > stories.size and (result == last_case or not @files.has(result))
  claim every number: CaseNumber {
    if stories.size < number < result { @files.has(number) }
  }

  for number in stories.size + 1..last_case {
    if not @files.has(number) { return number }
  }

  last_case
}
