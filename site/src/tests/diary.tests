// The diary, which keeps all that was said.
import test_tabs { css, open_tab }
import ../rules/day { Record }
import ./helpers/tabs { ask, buy, open_day }

with test_tabs

test "the diary has each turn, with the latest first" {
  tab = open_tab("/")
  tab.click("Diary")
  expect tab.has_text(css("dialog"), "Nothing has happened yet")
  tab.click("Close")
  ask(tab, "The camp cot")
  buy(tab, "The percolator")
  tab.click("Diary")
  expect tab.texts(css("dialog b")) == ["1:20", "1:00"]
  expect tab.texts(css("dialog .deed"))
    == ["You pay $5.25 for the percolator.", "You ask about the camp cot."]
}

test "the diary says who spoke in a deal" {
  tab = open_day(Record { moves: [:buy(:lamp), :sell_to_other(:lamp)] })
  tab.click("Diary")
  expect tab.texts(css("dialog .deed"))[0] == "You sell the floor lamp to Mrs. Vance for $18."
  expect tab.texts(css("dialog .speech b")) == ["Mrs. Vance:", "Amos:"]
}
