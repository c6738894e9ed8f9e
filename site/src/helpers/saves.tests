// Ways for page tests to write and read what the browser keeps.
import json
import test_tabs { BrowserTab }
import ../progress { Progress }

// Browsers already have saves under this key, so the tests don't take it from the page's code.
const save_key = "musical-chairs"

// A page that's open hears this as another tab's save.
pub fn write_save(tab: BrowserTab, save: Str) { tab.store(:local, save_key, save) }

pub fn saved_progress(tab: BrowserTab) -> Progress {
  json.decode<Progress>(tab.stored(:local, save_key) else panic("nothing is saved"))
}
