// Reading a save that may be damaged, a case at a time.
import json { Json, RawJson }
import ./progress { CaseFile, CaseNumber, Progress }

// A save with its parts still unread, so that one can't spoil another.
data Outline is Json { latest: RawJson? = none, files: List<RawJson> }

// Returns none if the text can't be read as a save at all.
pub fn read_save(text: Str) -> Progress? {
  // Reading a sound save whole is quicker, and lets Stet check changes to Progress against saved/.
  some(json.decode_strict<Progress>(text)) catch _ { salvage(text) }
}

fn salvage(text: Str) -> Progress? {
  outline = try json.try_decode<Outline>(text)
  latest = json.try_decode<CaseNumber>(outline.latest?.text() else "")
  gather(latest, outline.files.map(entry => read_entry(entry.text())))
}

fn read_entry(text: Str) -> (CaseNumber, CaseFile)? {
  (number, file) = try json.try_decode<(CaseNumber, RawJson)>(text)
  (number, read_file(file.text()) catch _ { return none })
}

// A strange name is damage if it stands in place of a usual one. Beside those, it may be something
// that a later version of the page has added.
fn read_file(text: Str) -> CaseFile {
  fields = json.parse(text)
  is_complete = ["moves", "stars"].all(name => fields.root().get(name) is not none)
  json.decode_strict<CaseFile>(text, ignores_unknown_names: is_complete)
}

// A part that couldn't be read is none.
fn gather(latest: CaseNumber?, entries: [(CaseNumber, CaseFile)?]) -> Progress {
  claim result.latest == (latest else 1)

  // Whatever else is in the save, no case has fewer stars, moves or steps than an entry gives it.
  claim every entry in entries {
    if entry is some((number, file)) {
      result.files.has(number)
        and result.stars(number) >= file.stars
        and result.moves(number).size >= file.moves.size
        and result.steps(number).size >= file.steps.size
    }
  }

  // An entry is kept just as it is, unless another has its number, and no case is made up.
  claim every i, entry in entries {
    if entry is some((number, file))
        and not is_named(number, entries[..i])
        and not is_named(number, entries[i + 1..]) {
      result.files.get(number) == file
    }
  }

  claim every number, _ in result.files { is_named(number, entries) }

  // It's called damaged exactly when something was dropped.
  claim result.was_damaged == (latest is none or result.files.size < entries.size)

  var files = Map<CaseNumber, CaseFile>()
  for entry in entries {
    (number, file) = entry else continue
    files[number] = if files.get(number) is some(rival) { better_of(rival, file) } else { file }
  }

  Progress {
    latest: latest else 1,
    was_damaged: latest is none or files.size < entries.size,
    files,
  }
}

spec fn is_named(number: CaseNumber, entries: [(CaseNumber, CaseFile)?]) -> Bool {
  any entry in entries { entry is some((named, _)) and named == number }
}

// Damage can give an entry another case's number, and there's no telling which of the two is real.
fn better_of(first: CaseFile, second: CaseFile) -> CaseFile {
  is_longer = (second.moves.size, second.erased.size) > (first.moves.size, first.erased.size)
  CaseFile {
    ..(if is_longer { second } else { first }),
    stars: max(first.stars, second.stars),
    steps: if second.steps.size > first.steps.size { second.steps } else { first.steps },
  }
}
