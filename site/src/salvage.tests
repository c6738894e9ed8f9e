// What the page keeps of a damaged save, and what it says.
import test_tabs { BrowserTab, css, wait }
import ./helpers/playing { lights_out, move_prop, open_game }
import ./helpers/reading { heading, notebook, prompt, stars_in_casebook }
import ./helpers/saves { write_save }
import ./progress { CaseFile, CaseNumber }

const notice = "Some saved progress couldn’t be read."

const bad_second_entry = `{"latest":3,"files":[[1,{"moves":[{"sit":0}],"stars":3}],[2,{"moves":[{"sit":99}],"stars":2}],[3,{"moves":[{"sit":0}],"stars":0}]]}`

const cut_short = `{"latest":3,"files":[[1,{"mo`

fn first_stars(tab: BrowserTab) -> List<Int> { [1, 2, 3].map(n => stars_in_casebook(tab, n)) }

test "one bad entry costs only its own case, and the page says so" with test_tabs {
  tab = open_game("/", save: bad_second_entry)
  expect heading(tab) == "3. The Cat Came Back" and notebook(tab) == ["1. Take chair 1"]
  expect tab.is_visible(notice) and first_stars(tab) == [3, 0, 0]
  move_prop(tab, "cat", 3)
  lights_out(tab)
  tab.reload()
  expect first_stars(tab) == [3, 0, 3] and not tab.is_visible(notice)
}

test "text that's no save at all starts the game afresh, and the page says so" with test_tabs {
  tab = open_game("/", save: cut_short)
  expect heading(tab) == "1. The Cold Shoulder" and notebook(tab) == []
  expect tab.is_visible(notice)
  tab.click("Casebook")
  expect tab.count(css("dialog .stars")) == 10 and tab.count(css("dialog .earned")) == 0
}

test "the notice stays until it's dismissed, and doesn't return once the game is saved"
    with test_tabs {
  // Opening a case other than the latest saves the game at once.
  tab = open_game(each("/", "/?case=5"), save: each(bad_second_entry, cut_short))
  wait(10m)
  expect tab.count(css(".toast")) == 1 and tab.is_visible(notice)
  tab.click("Dismiss")
  lights_out(tab)
  expect not tab.is_visible(notice)
  other = open_game("/")
  lights_out(other)
  tab.reload()
  expect not tab.is_visible(notice) and not other.is_visible(notice)
}

test "damage is reported once, even if it happens while the page is open" with test_tabs {
  tab = open_game("/")
  expect not tab.is_visible(notice)
  write_save(tab, each(bad_second_entry, cut_short))
  expect tab.is_visible(notice)
  write_save(tab, bad_second_entry.replace("99", "98").replace("3}", "2}"))
  expect tab.count(css(".toast")) == 1
  tab.click("OK")
  tab.hide()
  tab.show()
  expect not tab.is_visible(notice)
}

test "a dismissed notice stays away while nothing can be saved" with test_tabs {
  tab = open_game("/", save: each(bad_second_entry, cut_short))
  tab.set_storage_full(true)
  tab.click("Dismiss")
  played = notebook(tab).size
  for _ in 0..2 { lights_out(tab) }
  expect notebook(tab).size == played + 2 and not tab.is_visible(notice)
}

test "a save from before Start over could be undone is sound" with test_tabs {
  tab = open_game("/", save: bad_second_entry.replace("99", "4"))
  expect first_stars(tab) == [3, 2, 0] and not tab.is_visible(notice)
}

test "of two entries with one number, the longer offer is kept beside the higher stars"
    with test_tabs {
  tab = open_game(
    "/",
    save: `{"latest":3,"files":[[3,{"moves":[],"stars":1,"erased":[{"sit":1}]}],[3,{"moves":[],"stars":0,"erased":[{"sit":0},{"sit":1}]}]]}`,
  )
  expect tab.is_visible(notice) and prompt(tab) == "Started over. Undo brings back 2 blackouts."
  tab.press("u")
  expect notebook(tab) == ["1. Take chair 1", "2. Take chair 2"] and stars_in_casebook(tab, 3) == 1
}

test "whatever the page saves is read back whole" (saved: Progress) {
  expect read_save(json.encode(saved)) == Progress { ..saved, was_damaged: false }
}

test "nothing is made of text that isn't a save" {
  expect read_save(
    each("", "soup", "null", "7", "[]", `{"soup":1}`, `{"latest":3,"files":7}`, cut_short)
  ) is none
}

test "a misspelled name is damage, but an added one isn't" {
  kept = read_save(
    `{"files":[[1,{"moves":[],"stxrs":3}],[2,{"moves":[],"stars":2,"notes":""}],[3,{"stars":1}]],"latest":2}`
  ) else panic("it's a save")
  expect kept.files.keys() == [2, 3] and kept.stars(2) == 2 and kept.was_damaged
}

test "an entry that has both moves and an offer is damaged" {
  expect read_entry(`[1,{"moves":[{"sit":0}],"stars":0,"erased":[{"sit":1}]}]`) is none
}

test "a save from before there were rehearsals opens whole, with no steps" {
  kept = read_save(
    `{"latest":3,"files":[[1,{"moves":[],"stars":2,"erased":[{"sit":0}]}],[3,{"moves":[{"sit":1}],"stars":1,"erased":[]}]]}`
  ) else panic("it's a save")
  expect kept.latest == 3 and kept.files.size == 2 and not kept.was_damaged
  expect kept.files[1] == CaseFile { stars: 2, erased: [:sit(0)], steps: [] }
  expect kept.files[3] == CaseFile { moves: [:sit(1)], stars: 1, steps: [] }
}

// Browsers keep this text, so it has to go on meaning the same.
test "saved steps are read, but more than eight are damage" {
  expect read_entry(`[9,{"moves":[],"stars":0,"steps":["stay_put",{"move":{"place":["cat",2]}}]}]`)
    == some((9, CaseFile { steps: [:stay_put, :move(:place(:cat, 2))] }))
  count = each(8, 9)
  steps = List.filled(count, `"stay_put"`).join(",")
  expect (read_entry("[9,\{\"steps\":[{steps}]}]") is none) == (count == 9)
}

test "of two entries with one number, the longer rehearsal is kept beside the longer game" {
  kept = read_save(`{"latest":1,"files":[[1,{"steps":["stay_put"]}],[1,{"moves":[{"sit":3}]}]]}`)
  expect kept?.files.get(1) == CaseFile { moves: [:sit(3)], steps: [:stay_put] }
}

// Each of these is JSON, but would be wrong at any place in a save.
table Junk  | written: Str {
  nothing   | "null"
  word      | `"soup"`
  truth     | "true"
  negative  | "-1"
  too_large | "10000"
  vast      | "1e999"
  fraction  | "1.5"
  list      | "[[]]"
  repeat    | `{"stars":1,"stars":2}`
  surrogate | `"\ud800"`
  deep      | "{"[".repeat(300)}{"]".repeat(300)}"
}

type Part =
  | entry
  | number
  | file
  | moves
  | move
  | chair
  | stars
  | erased
  | steps
  | step
  | extra_item

data Entry { file: CaseFile, damage: (Part, Junk)? }
type Entries = List<Entry> where it.size <= 12

fn Entry.written(self, number: Int) -> Text {
  (file, moves, stars) = (json.encode(@file), json.encode(@file.moves), @file.stars)
  (part, kind) = @damage else return "[{number},{file}]"
  junk = kind.written
  match part {
    :entry => junk
    :number => "[{junk},{file}]"
    :file => "[{number},{junk}]"
    :moves => "[{number},\{\"moves\":{junk},\"stars\":{stars}}]"
    :move => "[{number},\{\"moves\":[\{\"sit\":0},{junk}],\"stars\":{stars}}]"
    :chair => "[{number},\{\"moves\":[\{\"sit\":{junk}}],\"stars\":{stars}}]"
    :stars => "[{number},\{\"moves\":{moves},\"stars\":{junk}}]"
    :erased => "[{number},\{\"moves\":[],\"stars\":{stars},\"erased\":{junk}}]"
    :steps => "[{number},\{\"moves\":{moves},\"stars\":{stars},\"steps\":{junk}}]"
    :step => "[{number},\{\"moves\":{moves},\"stars\":{stars},\"steps\":[{junk}]}]"
    :extra_item => "[{number},{file},{junk}]"
  }
}

test "exactly the sound parts of a save are kept, whichever others are damaged" (
  entries: Entries,
  latest: CaseNumber,
  latest_damage: Junk?,
) {
  var files = List<Text>(), sound = Map<CaseNumber, CaseFile>()
  for index, entry in entries {
    files.push(entry.written(index + 1))
    if entry.damage is none { sound[index + 1] = entry.file }
  }

  written_latest = if latest_damage is some(junk) { Text(junk.written) } else { "{latest}" }
  kept = read_save("\{\"latest\":{written_latest},\"files\":[{files.join(",")}]}") else Progress {}
  expect kept.files == sound
  expect kept.latest == if latest_damage is none { latest } else { 1 }
  expect kept.was_damaged == (latest_damage is not none or sound.size < entries.size)
}

test "no slip of one character in an entry costs another case, so long as the save is still JSON" {
  (before, after) = (
    `{"latest":3,"files":[[1,{"moves":[{"sit":3},{"sit":0}],"stars":2}],`,
    `,[3,{"moves":[{"sit":0},{"place":["cat",2]}],"stars":3}]]}`,
  )
  entry = `[2,{"moves":[{"place":["sherry",4]}],"stars":1}]`
  whole = json.decode<Progress>(before + entry + after)
  for at in 0..entry.size {
    for slip in ["", "0", "1", "3", "9", "x", "-", ".", " ", ",", ":", `"`, "[", "]", "\{", "}"] {
      text = before + entry[..at] + slip + entry[at + 1..] + after
      if json.try_decode<json.RawJson>(text) is none { continue }
      kept = read_save(text) else Progress {}
      expect kept.files.get(1) == whole.files.get(1) and kept.files.get(3) == whole.files.get(3)
      expect kept.was_damaged == (kept.files.size < 3)
    }
  }
}
