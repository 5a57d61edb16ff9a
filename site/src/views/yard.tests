import test_tabs { BoundingBox, BrowserTab, css, open_tab, role, wait }
import ../tests/helpers/tabs { ask, bid, wait_turns }

with test_tabs

test "a tag puts a deadline only on an amount that he has promised" {
  tab = open_tab("/")
  bid(tab, "The floor lamp", 68)
  expect tab.texts(css("#tag-lamp")) == ["$17 till 1:50"]

  // His price falls below the offer, but that won't last until 1:50 if a story lifts it again.
  wait_turns(tab, 1)
  expect tab.texts(css("#tag-lamp")) == ["$16.25 held"]
  ask(tab, "The floor lamp")
  expect tab.texts(css("#time, #tag-lamp")) == ["1:50 pm", "$17 till 1:50"]
}

test "a tag says on a phone too how long its offer lasts, or that the thing is held" {
  tab = open_tab("/")
  tab.resize(360, 700)
  bid(tab, "The floor lamp", 68)
  expect tab.is_visible(css("#tag-lamp small", text: "till 1:50"))
  wait_turns(tab, 1)
  expect tab.is_visible(css("#tag-lamp small", text: "held"))
}
