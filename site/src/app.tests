import test_tabs { css, open_tab, role }
import ./rules/day { Record }
import ./tests/helpers/days { until_sundown }
import ./tests/helpers/tabs { buy, news_shown, open_day, wait_turns }

with test_tabs

test "the day opens at one, with everything on the lawn" {
  tab = open_tab("/")
  expect tab.texts(css("#time, #purse, #trust")) == ["1:00 pm", "$30", "2 of 20"]
  expect tab.count(css(".stall .drawing:has(.shape)")) == 18
  expect tab.texts(css("#tag-bed, #tag-percolator")) == ["$46", "$5.75"]
}

test "the sun goes down as the player waits, and the tags with it" {
  tab = open_tab("/")
  expect tab.attribute(css(".sun"), "transform") == "translate(520 34)"
  wait_turns(tab, 9)
  expect tab.attribute(css(".sun"), "transform") == "translate(720 65)"
  expect tab.texts(css("#time, #tag-bed")) == ["4:00 pm", "$32"]
}

test "two things for one need count once" {
  tab = open_tab("/")
  for name in ["The moon lamp", "The storm lantern", "The percolator"] { buy(tab, name) }
  expect tab.texts(css("#needs-title")) == ["Your apartment has 2 of the 6 things it needs"]
  expect tab.is_visible(role(:img, "Something for the kitchen: percolator"))
  expect tab.is_visible(role(:img, "Somewhere to sleep: nothing yet"))
}

test "a thing can be given back once its story is known, and only after a yes" {
  tab = open_tab("/")
  buy(tab, "The moon lamp")
  expect not tab.is_visible("Give it back to him")
  tab.click(css("#ask"))
  tab.click("Give it back to him")
  tab.press("escape")
  expect tab.texts(css("#tag-moon")) == ["Yours"]
  tab.click("Give it back to him")
  tab.click("Give it to him")
  expect tab.texts(css("#purse, #trust, #tag-moon")) == ["$22.50", "6 of 20", "His"]
  expect tab.is_visible("You bought it for $7.50 at 1:00, and gave it back.")
}

test "at sundown the player can still buy, even after starting to leave" {
  tab = open_tab("/")
  tab.click("The good china")
  tab.click("Having plates that match")
  wait_turns(tab, 17)
  tab.click("Wait 15 minutes")
  expect news_shown(tab).any(item => item.starts_with("It's sundown."))
  tab.click("Say goodbye")
  tab.click("Look again")
  expect tab.is_disabled(css("#ask")) and tab.count(css("#bid")) == 0
  tab.click("Buy for $8.25")
  expect tab.texts(css("#time, #purse")) == ["7:00 pm", "$21.75"]
}

test "before the player leaves, they're told what they still have to spend" {
  tab = open_day(Record { moves: until_sundown([:buy(:pot)]) })
  tab.click("Say goodbye")
  expect tab.has_text(css("dialog"), "You still have $18.50, and")
}

test "clicking at random never breaks the page" {
  set_time_limit(5m)
  open_tab("/").run_random_steps(150)
}
