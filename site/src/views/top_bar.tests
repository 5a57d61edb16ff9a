import test_tabs { css }
import ../helpers { is_in_view, open_day }
import ../rules/day { Record }

with test_tabs

test "on a phone on its side, an answer's first line is clear of the bar" {
  set_time_limit(3m)
  tab = open_day(Record {}, is_touch: true)
  tab.resize(each(667, 560, 730, 844), 375)
  for target in ["Wait 20 minutes", "Wait 20 minutes", "The floor lamp", css("#buy")] {
    tab.tap(target)
  }

  expect tab.texts(css("#purse, .deed")) == ["$14", "You pay $16 for the floor lamp."]
  expect is_in_view(tab, tab.bounding_box(css(".deed")), 375)
}

test "going up a card by Shift+Tab, each control is clear of the bar" {
  tab = open_day(Record {})
  tab.resize(640, 360)
  tab.click("The soup pot")
  for _ in 0..8 { tab.press("tab") }
  expect tab.is_focused("Buy for $11.50")
  for _ in 0..7 {
    tab.press("shift+tab")
    expect is_in_view(tab, tab.bounding_box(css(":focus")), 360)
  }

  expect tab.is_focused("Put it down")
}
