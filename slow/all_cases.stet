// Makes all 9999 cases, which shows that each can be made, and that none has changed under its
// number. Run it after a change to the rules, the search, the generator or Stet's version:
//
//     stet run slow/all_cases.stet
import parallel
import /site/src/pins { checksum }
import /site/src/progress { CaseNumber, last_case, mystery_of }

// The checksum of each thousand cases.
const pinned: List<u32> = [
  3527058614, 669649442, 2575775444, 2574220728, 1853929096, 2252001382, 4196791990, 2601407469,
  3682563144, 2720375064,
]

fn main() -> u8 {
  mysteries = parallel.filled_by(last_case, index => mystery_of(CaseNumber(index + 1)))
  found = mysteries.chunks(1000).map(thousand => checksum(thousand))
  if found != pinned {
    Log.line(
      "Some cases have changed. The checksums are now {found.map(sum => "{sum}").join(", ")}."
    )
    return 1
  }

  Console.print("All {mysteries.size} cases are as they were.")
  0
}
