// Puts case 3 at any stage of play, for the tests that try every kind of screen.
import test_tabs { BrowserTab }
import ./playing { press_keys }
import ./saves { write_save }

// Each kind of screen, with what's saved for it and the keys that are then pressed.
pub table Stage | entry: Str                                | keys: Str {
  fresh         | `"moves":[]`                              | "h"
  carrying      | `"moves":[]`                              | "c"
  playing       | `"moves":[{"sit":1},{"sit":2},{"sit":3}]` | "h"
  started_over  | `"erased":[{"sit":1},{"sit":2}]`          | ""
  replaying     | `"moves":[{"sit":0}]`                     | "r right"
  rehearsing    | `"moves":[{"sit":1},{"sit":2}]`           | "e 1 l 2 l s 3 l"
  solved        | `"moves":[{"sit":0},{"place":["cat",2]}],"stars":3` | ""
  playing_again | `"erased":[{"sit":0},{"place":["cat",2]}],"stars":3` | ""
}

// Loading the page is slow, so this saves as another tab would. The first two saves call off
// whatever the tab had begun, and close any rehearsal.
pub fn put_case_3_at(tab: BrowserTab, stage: Stage) {
  if tab.address() != "/?case=3" { tab.visit("/?case=3") }
  for saved in [Stage.fresh, Stage.solved, stage] {
    write_save(tab, `{"latest":3,"files":[[3,{` + saved.entry + "}]]}")
  }

  press_keys(tab, stage.keys)
}
