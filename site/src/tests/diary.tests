// The diary, which keeps all that was said.
import test_tabs { css, open_tab }
import ../rules/day { Record }
import ./helpers/tabs { ask, buy, open_day, say_goodbye, wait_turns }

with test_tabs

test "the diary has each turn, with the latest first" {
  tab = open_tab("/")
  tab.click("Diary")
  expect tab.has_text(css("dialog"), "Nothing has happened yet")
  tab.click("Close")
  ask(tab, "The camp cot")
  buy(tab, "The percolator")
  tab.click("Diary")
  expect tab.texts(css("dialog b")) == ["1:20", "1:00"]
  expect tab.texts(css("dialog .deed"))
    == ["You pay $5.25 for the percolator.", "You ask about the camp cot."]
}

test "the diary says who spoke in a deal" {
  tab = open_day(Record { moves: [:buy(:lamp), :sell_to_other(:lamp)] })
  tab.click("Diary")
  expect tab.texts(css("dialog .deed"))[0] == "You sell the floor lamp to Mrs. Vance for $18."
  expect tab.texts(css("dialog .speech b")) == ["Mrs. Vance:", "Amos:"]
}

test "once the day is over, the diary has all of it, from the goodbye back" {
  tab = open_tab("/")
  wait_turns(tab, 18)
  say_goodbye(tab)
  tab.click("Diary")
  times = tab.texts(css(".diary ol > li > b"))
  expect times.size == 19 and times.first() == "7:00" and times.last() == "1:00"
  expect tab.texts(css(".diary .exchange > *")).first()
    == "You say goodbye, as Josie's van turns into the street."
}
