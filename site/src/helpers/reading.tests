// Ways for page tests to read the page. Chairs count from 1 here, as they do on the page.
import test_tabs { BrowserTab, css }

pub const suspects: List<Text> = ["duchess", "bishop", "colonel", "professor", "actress", "nephew"]

// The chair nearest to the angle in a transform that starts with "rotate(90deg)".
fn chair_at(tab: BrowserTab, selector: Str) -> Int {
  style = tab.attribute(css(selector), "style") else panic("it has no style")
  rest = style.cut_text("rotate(").1 else panic("it isn't rotated")
  degrees = rest.cut_text("deg").0.to_int() else panic("its angle isn't a number")
  (degrees + 22).floor_div(45).floor_mod(8) + 1
}

pub fn drawn_chair(tab: BrowserTab, person: Str) -> Int {
  chair_at(tab, "[data-person={person}] .glide")
}

pub fn drawn_seating(tab: BrowserTab) -> List<Int> { suspects.map(name => drawn_chair(tab, name)) }

pub fn drawn_place(tab: BrowserTab, prop: Str) -> Int { chair_at(tab, "[data-prop={prop}]") }

pub fn prompt(tab: BrowserTab) -> Text { tab.texts(css(".desk [role=status]")).join(" ") }

pub fn heading(tab: BrowserTab) -> Text { tab.texts(css(".brief h2")).join("") }

pub fn stars_in_casebook(tab: BrowserTab, number: Int) -> Int {
  tab.click("Casebook")
  stars = tab.count(css("dialog li a[href$='case={number}'] .earned"))
  tab.click("Close")
  stars
}

pub fn is_rehearsing(tab: BrowserTab) -> Bool { tab.count(css(".blueprint")) == 1 }

pub fn listed_steps(tab: BrowserTab) -> List<Text> { tab.texts(css(".step")) }

pub fn outcomes(tab: BrowserTab) -> List<Text> { tab.texts(css(".outcome")) }

pub fn in_place(counts: [Int]) -> List<Text> { counts.map(count => "{count} of 6 in place") }

pub fn notebook(tab: BrowserTab) -> List<Text> { tab.texts(css(".move")) }
