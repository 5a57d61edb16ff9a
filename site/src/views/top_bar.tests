import test_tabs { css }
import ../tests/helpers/days { longest_figures }
import ../tests/helpers/tabs { is_in_view, open_day, save_in_another_tab }
import ../rules/day { Record }

with test_tabs

test "on a phone on its side, an answer's first line is clear of the bar" {
  set_time_limit(3m)
  tab = open_day(Record {}, is_touch: true)
  tab.resize(each(667, 560, 730, 844), 375)
  for target in ["Wait 20 minutes", "Wait 20 minutes", "The floor lamp", css("#buy")] {
    tab.tap(target)
  }

  expect tab.texts(css("#purse, .deed")) == ["$14", "You pay $16 for the floor lamp."]
  expect is_in_view(tab, tab.bounding_box(css(".deed")), 375)
}

test "going up a card by Shift+Tab, each control is clear of the bar" {
  tab = open_day(Record {})
  tab.resize(640, 360)
  tab.click("The soup pot")
  for _ in 0..8 { tab.press("tab") }
  expect tab.is_focused("Buy for $11.50")
  for _ in 0..7 {
    tab.press("shift+tab")
    expect is_in_view(tab, tab.bounding_box(css(":focus")), 360)
  }

  expect tab.is_focused("Put it down")
}

test "at any width, all of the bar fits, and it's clear of an answer that the page scrolls up to" {
  set_time_limit(3m)

  // A touch screen has larger buttons.
  record = Record { moves: longest_figures }
  tab = open_day(record, is_touch: each(true, false))
  for width in List.filled_by(36, i => 320 + i * 20) + [767, 768, 959, 1280, 1920] {
    save_in_another_tab(tab, record)
    tab.resize(width, 360)
    tab.focus("Start the day over")
    tab.click("Wait 20 minutes")
    expect is_in_view(tab, tab.bounding_box(css(".deed")), 360)
    expect not tab.overflows_horizontally(css("html, #top > header, h1"))
  }
}

test "every control is in view while it has the focus, going down the page or up it" {
  set_time_limit(3m)
  tab = open_day(Record { moves: [:ask(:pot)] }, is_touch: true)
  tab.resize(each(320, 560, 730, 970, 1920), 360)
  tab.click("The soup pot")
  tab.focus("The brass bed")
  for (key, last) in [("tab", "Start the day over"), ("shift+tab", "The brass bed")] {
    for _ in 0..26 {
      tab.press(key)
      expect is_in_view(tab, tab.bounding_box(css(":focus")), 360)
    }

    expect tab.is_focused(last)
  }
}
