// Opens the page, presses its controls and reads it back.
import json
import test_tabs { BoundingBox, BrowserTab, css, open_blank_tab }
import ../../rules/day { Record }
import ../../rules/moves { Move }
import ../../rules/things { Thing }
import ./days { first_saturday, play, purchases, record_of, until_sundown }

// Opens the page on a day that has been played this far.
pub fn open_day(record: Record, is_touch: Bool = false) -> BrowserTab {
  open_save(json.encode(record), is_touch: is_touch)
}

pub fn open_save(text: Str, is_touch: Bool = false) -> BrowserTab {
  tab = open_blank_tab()
  if is_touch { tab.add_touch_screen() }
  tab.store(:local, "sundown", text)
  tab.visit("/")
  tab
}

// If the tab doesn't hear of it, it goes on showing the day that it had, as a frozen one would.
pub fn save_in_another_tab(tab: BrowserTab, record: Record, is_heard: Bool = true) {
  tab.store(:local, "sundown", json.encode(record), is_heard: is_heard)
}

pub fn ask(tab: BrowserTab, name: Str) {
  tab.click(name)
  tab.click(css("#ask"))
}

pub fn buy(tab: BrowserTab, name: Str) {
  tab.click(name)
  tab.click(css("#buy"))
}

pub fn bid(tab: BrowserTab, name: Str, quarters: Int) {
  tab.click(name)
  tab.type("Your bid", "{quarters}")
  tab.click(css("#bid"))
}

pub fn wait_turns(tab: BrowserTab, turns: Int) {
  for _ in 0..turns { tab.click("Wait 20 minutes") }
}

pub fn say_goodbye(tab: BrowserTab) {
  tab.click("Say goodbye")
  tab.click("Go home")
}

pub fn open_the_list(tab: BrowserTab) { tab.click("All eighteen things, and what was paid") }

// These read the ending's list, and count from 1.
pub fn row(tab: BrowserTab, number: Int) -> List<Text> {
  tab.texts(css("tbody tr:nth-child({number}) td"))
}

pub fn column(tab: BrowserTab, number: Int) -> List<Text> {
  tab.texts(css("tbody td:nth-child({number})"))
}

// These are the time, the purse and his trust, from the top bar.
pub fn figures(tab: BrowserTab) -> List<Text> { tab.texts(css("#time, #purse, #trust")) }

pub fn news_shown(tab: BrowserTab) -> List<Text> { tab.texts(css("#talk .news li")) }

pub const top_bar = css("#top > header")

// All of the box is below the top bar, in a window of this height. A page scrolls by whole pixels.
pub fn is_in_view(tab: BrowserTab, box: BoundingBox, height: Int) -> Bool {
  bar = tab.bounding_box(top_bar)
  bar.y + bar.height <= box.y and box.y + box.height < F64(height) + 1.0
}

pub const card = css("#card")
pub const talk = css("#talk")
pub const lawn = css(".yard")

// Plays these moves on the first Saturday, waits for sundown, buys `last`, and says goodbye.
pub fn end_of_day(moves: [Move], last: [Thing] = []) -> BrowserTab {
  tab = open_day(record_of(1, play(first_saturday, until_sundown(moves) + purchases(last)).turns))
  say_goodbye(tab)
  tab
}

pub fn drawn_in(tab: BrowserTab, picture: Str) -> List<Thing> {
  Thing.all.filter(thing => tab.count(css("{picture} [data-thing={thing.name}]")) == 1)
}
