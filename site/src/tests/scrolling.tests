// Whatever the page scrolls to shows from its start, clear of the top bar.
import random
import test_tabs { BoundingBox, BrowserTab, css, open_tab, wait }
import ../rules/day { Record }
import ../rules/things { Thing }
import ./helpers/days { half_a_day, longest_figures }
import ./helpers/errands { errands }
import ./helpers/tabs { card, is_in_view, lawn, open_day, save_in_another_tab, talk }

with test_tabs

test "on a short touch screen, each thing's card opens with its name in view" {
  set_time_limit(3m)
  (width, height) = each((375, 553), (320, 568), (667, 375), (844, 390))
  tab = open_day(Record {}, is_touch: true)
  tab.resize(width, height)
  for thing in Thing.all {
    tab.tap("The {thing.noun}")
    expect is_in_view(tab, tab.bounding_box(css("#card-title", text: "The {thing.noun}")), height)
    wait(1s)  // The next tap may be in the same place, and would otherwise count as a double one.
  }

  // The rest of the card is below, where scrolling reaches it.
  tab.tap("The floor lamp")
  buy_button = css("#buy", text: "Buy for $17.25")
  tab.scroll_by(css("#card-title"), 0.0, tab.bounding_box(buy_button).y - 200.0)
  expect is_in_view(tab, tab.bounding_box(buy_button), height)
}

test "on a short screen, Enter opens a card with its name in view, and gives it the focus" {
  tab = open_tab("/")
  tab.resize(844, 390)
  for _ in 0..18 { tab.press("tab") }
  expect tab.is_focused("The soup pot")
  tab.press("enter")
  expect is_in_view(tab, tab.bounding_box(css("#card-title", text: "The soup pot")), 390)
  expect tab.is_focused(css("#card"))
}

// These have one column and two, and each layout of the top bar. Most are shorter than a card.
const screens = [(320, 360), (667, 375), (844, 600), (960, 360), (1280, 480), (1920, 1080)]

// The top of the target is clear of the bar, with room below it for a name or a first line.
fn shows_start(tab: BrowserTab, target: Str, height: Int) -> Bool {
  is_in_view(tab, BoundingBox { ..tab.bounding_box(target), height: 64.0 }, height)
}

test "on any screen, a card and an answer show from the start, and a thing that's put down shows" {
  set_time_limit(5m)
  (width, height) = each(screens)
  tab = open_day(Record {})
  tab.resize(width, height)
  var rng = random.new(width)
  for thing in rng.sample(Thing.all, 8) {
    stall = css("#stall-{thing.name}")
    if rng.below(2) == 0 { tab.click(stall) } else { tab.press_in(stall, "enter") }
    expect shows_start(tab, card, height)

    // A story is the longest answer.
    tab.press_in(if tab.count(css("#ask")) == 1 { css("#ask") } else { "Wait 20 minutes" }, "enter")
    expect shows_start(tab, talk, height)

    tab.press_in("Put it down", "enter")
    expect is_in_view(tab, tab.bounding_box(stall), height)
  }
}

test "on a short screen, each control shows the start of its answer, or of the new day's lawn" {
  set_time_limit(5m)
  width = each(320, 960)
  errand = errands()[each(0..errands().size)]
  is_dropped = each(false, true)
  tab = errand.set_out()
  tab.resize(width, 360)
  if is_dropped { save_in_another_tab(tab, half_a_day(1), is_heard: false) }

  tab.press_in(errand.last, "enter")
  expect shows_start(tab, if errand.next == lawn and not is_dropped { lawn } else { talk }, 360)
}

test "on a phone on its side, an answer's first line is clear of the bar" {
  set_time_limit(3m)
  tab = open_day(Record {}, is_touch: true)
  tab.resize(each(667, 560, 730, 844), 375)
  for target in ["Wait 20 minutes", "Wait 20 minutes", "The floor lamp", css("#buy")] {
    tab.tap(target)
  }

  expect tab.texts(css("#purse, .deed")) == ["$14", "You pay $16 for the floor lamp."]
  expect is_in_view(tab, tab.bounding_box(css(".deed")), 375)
}

test "going up a card by Shift+Tab, each control is clear of the bar" {
  tab = open_day(Record {})
  tab.resize(640, 360)
  tab.click("The soup pot")
  for _ in 0..8 { tab.press("tab") }
  expect tab.is_focused("Buy for $11.50")
  for _ in 0..7 {
    tab.press("shift+tab")
    expect is_in_view(tab, tab.bounding_box(css(":focus")), 360)
  }

  expect tab.is_focused("Put it down")
}

test "at any width, all of the bar fits, and it's clear of an answer that the page scrolls up to" {
  set_time_limit(3m)

  // A touch screen has larger buttons.
  record = Record { moves: longest_figures }
  tab = open_day(record, is_touch: each(true, false))
  for width in List.filled_by(36, i => 320 + i * 20) + [767, 768, 959, 1280, 1920] {
    save_in_another_tab(tab, record)
    tab.resize(width, 360)
    tab.focus("Start the day over")
    tab.click("Wait 20 minutes")
    expect is_in_view(tab, tab.bounding_box(css(".deed")), 360)
    expect not tab.overflows_horizontally(css("html, #top > header, h1"))
  }
}

test "every control is in view while it has the focus, going down the page or up it" {
  set_time_limit(3m)
  tab = open_day(Record { moves: [:ask(:pot)] }, is_touch: true)
  tab.resize(each(320, 560, 730, 970, 1920), 360)
  tab.click("The soup pot")
  tab.focus("The brass bed")
  for (key, last) in [("tab", "Start the day over"), ("shift+tab", "The brass bed")] {
    for _ in 0..26 {
      tab.press(key)
      expect is_in_view(tab, tab.bounding_box(css(":focus")), 360)
    }

    expect tab.is_focused(last)
  }
}

test "the diary's button comes back on the screen when the keyboard reaches it" {
  tab = open_tab("/")
  tab.resize(375, 553)
  tab.click("The soup pot")
  hidden = tab.bounding_box("Diary")
  expect hidden.y + hidden.height <= 0.0

  tab.focus("Wait 20 minutes")
  tab.press("shift+tab")
  shown = tab.bounding_box("Diary")
  expect tab.is_focused("Diary") and 0.0 <= shown.y and shown.y + shown.height <= 553.0
}
