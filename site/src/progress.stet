// The numbered cases, and what the browser remembers about each.
import json { Json }
import ./cold_cases { cold_case }
import ./inquiry { Inquiry }
import ./mystery { Mystery, Stars }
import ./room { Move }
import ./stories { stories }

pub const last_case = 9999

// The written cases come first, and all the rest are cold cases.
pub type CaseNumber = Int where 1 <= it <= last_case

pub fn mystery_of(number: CaseNumber) -> Mystery {
  if number <= stories.size { stories[number - 1] } else { cold_case(number) }
}

pub fn parse_number(text: Str) -> CaseNumber? { CaseNumber.of(try text.to_int()) }

pub fn number_after(number: CaseNumber) -> CaseNumber { number % last_case + 1 }

pub data CaseFile { moves: List<Move> = [], stars: Stars = 0 }
CaseFile is Json

pub data Progress { latest: CaseNumber = 1, files: Map<CaseNumber, CaseFile> = Map() }
Progress is Json

pub fn Progress.stars(self, number: CaseNumber) -> Stars { @files.get(number)?.stars else 0 }

pub fn Progress.resume(self, number: CaseNumber) -> Inquiry {
  Inquiry.resume(mystery_of(number), (@files.get(number) else CaseFile {}).moves)
}

pub fn Progress.record(edit self, number: CaseNumber, moves: List<Move>, earned: Stars) {
  // Stars are never lost, in this case or any other, and those just earned are kept.
  claim every other: CaseNumber { @stars(other) >= old @stars(other) }
  claim @stars(number) >= earned

  @files[number] = CaseFile { moves, stars: max(earned, @stars(number)) }
}

// The cold cases that have been started, in order.
pub fn Progress.cold_cases(self) -> List<CaseNumber> {
  @files.keys().filter(number => number > stories.size).sorted()
}

pub fn Progress.unstarted_cold_case(self) -> CaseNumber {
  for number in stories.size + 1..last_case {
    if not @files.has(number) { return number }
  }

  last_case
}
